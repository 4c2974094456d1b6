// Flat shapes in space, in meters. x runs east, y runs north and z runs up.
import math { tau }
import vectors { Vec3, vec3 }

pub type Vector = Vec3<F64>

// The corners of a flat, convex shape, in order around it.
pub type Polygon = List<Vector>

// A point that's closer than this to a plane is on it.
pub const tolerance = 1e-9

pub const upward: Vector = vec3(0.0, 0.0, 1.0)

// The direction that has this cosine to the axis, and is this share of a full turn around it.
pub fn tilted(axis: Vector, cosine: F64, turn: F64) -> Vector {
  side = axis.unit_perpendicular() else panic("an axis has a length")
  around = side.scale((tau * turn).cos()) + axis.cross(side).scale((tau * turn).sin())
  axis.scale(cosine) + around.scale((1.0 - cosine * cosine).sqrt())
}

// The normal has a length of 1, and points to the plane's front.
pub data Plane { normal: Vector, offset: F64 }

pub fn Plane.through(point: Vector, normal: Vector) -> Plane {
  Plane { normal, offset: normal.dot(point) }
}

// The distance is negative behind the plane.
pub fn Plane.distance(self, point: Vector) -> F64 { @normal.dot(point) - @offset }

pub fn Plane.flipped(self) -> Plane { Plane { normal: @normal.scale(-1.0), offset: -@offset } }

pub fn Plane.has_in_front(self, point: Vector) -> Bool { @distance(point) > tolerance }

pub fn Plane.has_behind(self, point: Vector) -> Bool { @distance(point) < -tolerance }

pub fn Plane.crosses(self, polygon: [Vector]) -> Bool {
  polygon.any(corner => @has_in_front(corner)) and polygon.any(corner => @has_behind(corner))
}

// Returns the part of the polygon that's in front of the plane, which may be empty.
pub fn Plane.clip(self, polygon: [Vector]) -> Polygon {
  var kept = Polygon()
  if not polygon.any(corner => @has_in_front(corner)) { return kept }
  for at, corner in polygon {
    next = polygon[(at + 1) % polygon.size]
    if not @has_behind(corner) { kept.push(corner) }
    if @crosses([corner, next]) {
      kept.push(corner.mix(next, @distance(corner) / (@distance(corner) - @distance(next))))
    }
  }

  kept
}

// A region is the space in front of all its planes. This is a quick test, and a polygon that passes
// by one of the region's corners may be outside it even if this returns false.
pub fn is_plainly_outside(polygon: [Vector], region: [Plane]) -> Bool {
  region.any(plane => not polygon.any(corner => plane.has_in_front(corner)))
}

pub fn is_wholly_inside(polygon: [Vector], region: [Plane]) -> Bool {
  region.all(plane => polygon.all(corner => plane.has_in_front(corner)))
}

// Returns the part of the polygon that's in the region, and adds the rest to `outside` in pieces.
pub fn carve(take polygon: Polygon, region: [Plane], edit outside: List<Polygon>) -> Polygon? {
  var inside = polygon
  for at, plane in region {
    if is_plainly_outside(inside, region[at..]) {
      outside.push(inside)
      return none
    }

    if plane.crosses(inside) {
      outside.push(plane.flipped().clip(inside))
      inside = plane.clip(inside)
    }
  }

  inside
}

fn triangle_area(a: Vector, b: Vector, c: Vector) -> F64 { (b - a).cross(c - a).length() / 2.0 }

pub fn area(polygon: [Vector]) -> F64 {
  var total = 0.0
  for at in 2..polygon.size {
    total += triangle_area(polygon[0], polygon[at - 1], polygon[at])
  }

  total
}

// The mean of the corners, which is always inside the polygon.
pub fn center(polygon: [Vector]) -> Vector {
  var total = Vec3.zero<F64>()
  for corner in polygon { total = total + corner }
  total.scale(1.0 / F64(polygon.size))
}

// How far the polygon reaches from its center.
pub fn radius(polygon: [Vector]) -> F64 {
  middle = center(polygon)
  var farthest = 0.0
  for corner in polygon { farthest = max(farthest, (corner - middle).length()) }
  farthest
}

// Cuts the polygon across the middle of its longest side.
pub fn halves(polygon: [Vector]) -> [Polygon; 2] {
  var start = polygon[0], side = Vec3.zero<F64>()
  for at, corner in polygon {
    to_next = polygon[(at + 1) % polygon.size] - corner
    if to_next.length() > side.length() + tolerance { (start, side) = (corner, to_next) }
  }

  cut = Plane.through(start + side.scale(0.5), side.normalize_or_zero())
  [cut.flipped().clip(polygon), cut.clip(polygon)]
}

// Moves each side inward by the margin. Returns none if nothing is left.
pub fn shrunk(polygon: [Vector], normal: Vector, margin: F64) -> Polygon? {
  var inside = copy polygon
  for at, corner in polygon {
    side = polygon[(at + 1) % polygon.size] - corner
    if side.length() < margin { continue }
    along = Plane.through(corner, normal.cross(side).normalize_or_zero())
    inward = if along.distance(center(polygon)) > 0.0 { along } else { along.flipped() }
    inside = Plane { ..inward, offset: inward.offset + margin }.clip(inside)
  }

  if inside.is_empty() { none } else { inside }
}

// The form factor: how much of a point's view the polygon fills, from 0 to 1, with each direction
// weighted by its cosine to the normal. This is Lambert's formula, which is exact if none of the
// polygon is behind the point.
pub fn form_factor(point: Vector, normal: Vector, polygon: [Vector]) -> F64 {
  var total = 0.0, previous = polygon[polygon.size - 1] - point
  for corner in polygon {
    ray = corner - point
    perpendicular = previous.cross(ray)
    length = perpendicular.length()
    if length > 0.0 {
      total += length.atan2(previous.dot(ray)) * normal.dot(perpendicular) / length
    }

    previous = ray
  }

  total.abs() / tau
}

// `across` and `up` have a length of 1, and run right and up for someone who faces its front.
pub data Rectangle { origin: Vector, across: Vector, up: Vector, width: F64, height: F64 }

// A rectangle that stands on the floor. Its front is on the right, going from `start` to `end`.
pub fn Rectangle.upright(start: Vector, end: Vector, height: F64) -> Rectangle {
  across = (end - start).normalize() else panic("a rectangle has a width")
  Rectangle { origin: start, across, up: upward, width: (end - start).length(), height }
}

// A rectangle that faces up, and lies to the left, going from `start` to `end`.
pub fn Rectangle.level(start: Vector, end: Vector, depth: F64) -> Rectangle {
  standing = Rectangle.upright(start, end, depth)
  Rectangle { ..standing, up: upward.cross(standing.across) }
}

pub fn Rectangle.normal(self) -> Vector { @across.cross(@up) }

pub fn Rectangle.plane(self) -> Plane { Plane.through(@origin, @normal()) }

pub fn Rectangle.at(self, x: F64, y: F64) -> Vector { @origin + @across.scale(x) + @up.scale(y) }

pub fn Rectangle.center(self) -> Vector { @at(@width / 2.0, @height / 2.0) }

pub fn Rectangle.corners(self) -> [Vector; 4] {
  [@origin, @at(@width, 0.0), @at(@width, @height), @at(0.0, @height)]
}

// Divides it evenly, a row at a time.
pub fn Rectangle.cells(self, columns: Int, rows: Int) -> List<Rectangle> {
  (width, height) = (@width / F64(columns), @height / F64(rows))
  List.filled_by(columns * rows, at => Rectangle {
    ..self,
    origin: @at(F64(at % columns) * width, F64(at / columns) * height),
    width,
    height,
  })
}

// Cuts it from bottom to top, through each of the points that's within its width. They have to be
// in order from left to right.
pub fn Rectangle.cut_through(self, points: [Vector]) -> List<Rectangle> {
  var parts = List<Rectangle>(), left = 0.0
  for point in points {
    x = (point - @origin).dot(@across)
    if not (left + tolerance < x < @width - tolerance) { continue }
    parts.push(Rectangle { ..self, origin: @at(left, 0.0), width: x - left })
    left = x
  }

  parts + [Rectangle { ..self, origin: @at(left, 0.0), width: @width - left }]
}

// The same rectangle, seen from behind.
pub fn Rectangle.back(self) -> Rectangle {
  Rectangle { ..self, origin: @at(@width, 0.0), across: @across.scale(-1.0) }
}

// Moves each edge outward by the margin, or inward if that's negative.
pub fn Rectangle.grown(self, margin: F64) -> Rectangle {
  Rectangle {
    ..self,
    origin: @at(-margin, -margin),
    width: @width + 2.0 * margin,
    height: @height + 2.0 * margin,
  }
}

// The region that's straight in front of the rectangle, or straight behind it.
pub fn Rectangle.outline(self) -> [Plane; 4] {
  far_corner = @at(@width, @height)
  [
    Plane.through(@origin, @across),
    Plane.through(@origin, @up),
    Plane.through(far_corner, @across).flipped(),
    Plane.through(far_corner, @up).flipped(),
  ]
}

pub fn Rectangle.nearest_point(self, point: Vector) -> Vector {
  offset = point - @origin
  @at(offset.dot(@across).clamp(0.0, @width), offset.dot(@up).clamp(0.0, @height))
}

pub fn Rectangle.distance(self, point: Vector) -> F64 { (point - @nearest_point(point)).length() }
