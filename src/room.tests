import ./figures { is_near }
import ./rooms { Screen, partition, screened_room, small_room, small_room_with }

test "every surface of an empty room faces inward" {
  expect small_room_with([]).surfaces
    .all(surface => surface.shape.plane().has_in_front(vec3(2.0, 2.0, 1.0)))
}

test "a wall can have its own reflectance" {
  var described = small_room(0.5)
  described.reflectance.north_wall = 0.1
  dark = Room(described, []).surfaces.filter(surface => surface.reflectance == 0.1)
  expect dark.map(surface => surface.shape.center()) == [vec3(2.0, 4.0, 1.5)]
}

test "a partition has to fit in the room, and can't lie along a wall or another partition" {
  screen = partition("a", [2.0, 0.0], [2.0, 2.0], none)
  expect small_room_with([partition("a", [1.0, 1.0], [1.0, 1.0], none)]) fails Mistake {
    message: `partition "a" has no length`,
  }

  expect small_room_with([partition("a", [1.0, 1.0], [4.5, 1.0], none)]) fails Mistake {
    message: `partition "a" doesn't fit in the room`,
  }

  expect small_room_with([partition("a", [1.0, 1.0], [2.0, 1.0], 3.5)]) fails Mistake {
    message: `partition "a" doesn't fit in the room`,
  }

  expect small_room_with([partition("a", [1.0, 4.0], [2.0, 4.0], none)]) fails Mistake {
    message: `partition "a" overlaps the north wall`,
  }

  expect small_room_with([screen, partition("b", [2.0, 3.0], [2.0, 1.0], 1.0)]) fails Mistake {
    message: `partition "b" overlaps partition "a"`,
  }

  expect small_room_with([screen, partition("b", [2.0, 3.0], [2.0, 2.0], none)]).surfaces.size == 10
}

test "light passes over and beside a low partition, but not through it" {
  view =
    small_room_with([partition("a", [2.0, 1.0], [2.0, 3.0], 2.0)]).view_from(vec3(1.0, 2.0, 1.5))
  expect not view.sees(vec3(3.0, 2.0, 0.0)) and not view.sees(vec3(4.0, 2.0, 2.9))
  expect view.sees(vec3(3.0, 2.0, 2.6)) and view.sees(vec3(1.5, 2.0, 0.0))
  expect view.sees(vec3(2.5, 0.0, 1.0)) and view.sees(vec3(2.5, 4.0, 1.0))
}

test "a shadow takes exactly its own area from a wall" {
  screened = small_room_with([partition("a", [2.0, 1.5], [2.0, 2.5], 1.0)])
  east_wall = screened.surfaces[4].shape.corners()
  lit = screened.view_from(vec3(0.0, 2.0, 0.5)).measure_visible(east_wall, geometry.area)
  expect is_near(lit, 12.0 - 2.0 * 1.5)
}

test "from the floor, the visible surfaces fill the view exactly once" (screens: [Screen; 4]) {
  screened = screened_room(screens)
  eye = vec3(1.37, 2.71, 0.0)
  view = screened.view_from(eye)
  var filled = 0.0
  for surface in screened.surfaces {
    if not surface.shape.plane().has_in_front(eye) { continue }
    filled += view.measure_visible(
      surface.shape.corners(),
      piece => geometry.form_factor(eye, geometry.upward, piece),
    )
  }

  expect is_near(filled, 1.0)
}

type Percent = Int where 1 <= it <= 99

test "a point on any surface is seen from just those places that it can see" (
  screens: [Screen; 3],
  x: Percent,
  y: Percent,
) {
  screened = screened_room(screens)
  eye = vec3(1.3717, 2.7131, 2.4319)
  for surface in screened.surfaces {
    shape = surface.shape
    point = shape.at(shape.width * F64(x) / 100.0, shape.height * F64(y) / 100.0)
    expect screened.view_from(eye).sees(point) == screened.view_from(point).sees(eye)
  }
}

test "no light gets through the joint between two partitions" {
  halves = [
    partition("a", [2.0, 0.0], [2.0, 2.0], none),
    partition("b", [2.0, 2.0], [2.0, 4.0], none),
  ]
  expect not small_room_with(halves).view_from(vec3(0.0, 2.0, 1.5)).sees(vec3(3.0, 2.0, 2.0))
}

test "a shape's clearance is to the nearest surface that's in front of it" {
  shape = Rectangle.upright(vec3(1.5, 4.0, 1.0), vec3(2.5, 4.0, 1.0), 0.5)
  expect is_near(small_room_with([]).clearance(shape), 1.0)
  pointing_at_it = partition("a", [2.0, 2.0], [2.0, 3.9], none)
  expect is_near(small_room_with([pointing_at_it]).clearance(shape), 0.1)
}
