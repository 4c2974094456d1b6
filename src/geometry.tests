import ./figures { is_near }

type Step = Int where -2 <= it <= 6

const origin: Vector = vec3(0.0, 0.0, 0.0)

fn level_square(x: F64, y: F64, z: F64, side: F64) -> Rectangle {
  Rectangle {
    origin: vec3(x, y, z),
    across: vec3(1.0, 0.0, 0.0),
    up: vec3(0.0, 1.0, 0.0),
    width: side,
    height: side,
  }
}

test "clipping keeps what's in front of the plane" {
  square = level_square(0.0, 0.0, 0.0, 4.0).corners()
  plane = Plane.through(vec3(1.0, 0.0, 0.0), vec3(1.0, 0.0, 0.0))
  expect is_near(area(plane.clip(square)), 12.0)
  expect is_near(area(plane.flipped().clip(square)), 4.0)
  expect Plane.through(origin, upward).clip(square).is_empty()
}

test "carving finds the overlap of two squares, and loses nothing" (x: Step, y: Step) {
  var outside = List<Polygon>()
  region = level_square(F64(x), F64(y), 1.0, 2.0).outline()
  inside = carve(copy level_square(0.0, 0.0, 0.0, 4.0).corners()[..], region, edit outside)
  overlap = F64(max(min(x + 2, 4) - max(x, 0), 0) * max(min(y + 2, 4) - max(y, 0), 0))
  expect is_near(area(inside else []), overlap)
  expect is_near(outside.sum(piece => area(piece)), 16.0 - overlap)
}

test "the form factor of a square that's overhead matches the textbook's" {
  // A point under one corner of a square, as far away as the square is wide.
  expected = 2.0 / 2.0.sqrt() * (1.0 / 2.0.sqrt()).atan() / tau
  expect is_near(form_factor(origin, upward, level_square(0.0, 0.0, 3.0, 3.0).corners()), expected)
}

test "a wall that has no end fills half of the floor's view" {
  wall = Rectangle.upright(vec3(-1e6, 1.0, 0.0), vec3(1e6, 1.0, 0.0), 1e6)
  expect is_near(form_factor(origin, upward, wall.corners()), 0.5, within: 1e-5)
}

test "an upright rectangle faces right, and its back faces left" {
  wall = Rectangle.upright(origin, vec3(4.0, 0.0, 0.0), 3.0)
  expect wall.normal() == vec3(0.0, -1.0, 0.0)
  expect wall.back().normal() == vec3(0.0, 1.0, 0.0)
  expect wall.back().center() == wall.center()
  expect is_near(wall.distance(vec3(7.0, 4.0, 1.0)), 5.0)
}

test "a polygon is halved across its longest side" {
  parts = halves(Rectangle.level(origin, vec3(2.0, 0.0, 0.0), 6.0).corners())
  expect parts.map(part => center(part)) == [vec3(1.0, 1.5, 0.0), vec3(1.0, 4.5, 0.0)]
  expect parts.all(part => is_near(area(part), 6.0) and is_near(radius(part), 3.25.sqrt()))
}

test "shrinking moves every side in, whichever way the corners run, until nothing is left" {
  square = level_square(0.0, 0.0, 0.0, 4.0).corners()
  for corners in [copy square[..], square.reversed()] {
    expect is_near(area(shrunk(corners, upward, 0.5) else []), 9.0)
    expect shrunk(corners, upward, 2.1) is none
  }
}
