// Finds the rectangle that each work, label and walkway takes up in the room.
import ./description { Facing, FloorPosition, Length, Mistake, Position, Thing, in_space, on_floor }
import ./geometry { Plane, Rectangle, upward }
import ./room { Room, millimeter }

// How far a given center may be from its surface, since real partitions and frames have a
// thickness.
const hanging_reach = 0.1

// A surface faces a compass direction if it's within 45 degrees of it.
const least_facing_cosine = 0.707

// A partition may touch this much of a face's edge. The extra micrometer keeps rounding from
// refusing one that's exactly a millimeter inside.
const edge_width = millimeter + 1e-6

// Whether the partition comes within a millimeter of the face from in front, inside its edges.
fn touches_face(partition: Rectangle, face: Rectangle) -> Bool {
  (corners, surface) = (partition.corners(), face.plane())
  reach = Plane { ..surface, offset: surface.offset + millimeter }

  // One that ends on the back of a slanting partition can't be typed so as to end exactly there.
  is_from_behind = corners.any(corner => surface.has_behind(corner)) and not reach.crosses(corners)
  if is_from_behind { return false }

  var in_front = surface.clip(corners)
  for edge in face.grown(-edge_width).outline() { in_front = edge.clip(in_front) }
  in_front.any(corner => not reach.has_in_front(corner))
}

// Lays a work or a label flat on the nearest wall or partition that faces the same way.
pub fn hang(room: Room, name: Str, at: Position, facing: Facing, size: [Length; 2]) -> Rectangle {
  center = in_space(at)
  candidates = room.surfaces.filter(
    surface => surface.shape.normal().dot(facing.direction()) >= least_facing_cosine
      and surface.shape.distance(center) <= hanging_reach
  )
  surface = candidates.min_by(each => each.shape.distance(center))
    else fail Mistake { message: "{name} isn't on a wall or a partition that faces {facing.name}" }

  wall = surface.shape
  offset = center - wall.origin
  origin = wall.at(offset.dot(wall.across) - size[0] / 2.0, offset.dot(wall.up) - size[1] / 2.0)
  shape = Rectangle { ..wall, origin, width: size[0], height: size[1] }
  if shape.corners().any(corner => wall.distance(corner) > geometry.tolerance) {
    fail Mistake { message: "{name} doesn't fit on {surface.name}" }
  }

  for other in room.surfaces {
    if room.partitions.has(other.shape) and touches_face(other.shape, shape) {
      fail Mistake { message: "{other.name} touches the face of {name}" }
    }
  }

  shape
}

// A walkway is a strip of floor, whose center line is given.
pub fn lay(
  room: Room,
  name: Str,
  from: FloorPosition,
  to: FloorPosition,
  width: Length,
) -> Rectangle {
  (start, end) = (on_floor(from), on_floor(to))
  if (end - start).length() < millimeter { fail Mistake { message: "{name} has no length" } }
  to_edge = upward.cross(end - start).normalize_or_zero().scale(width / 2.0)
  shape = Rectangle.level(start - to_edge, end - to_edge, width)
  if not shape.corners().all(corner => room.contains(corner)) {
    fail Mistake { message: "{name} doesn't fit in the room" }
  }

  shape
}

pub fn place(room: Room, thing: Thing) -> Rectangle {
  match thing.place {
    :hung(at, facing, size) => hang(room, thing.title(), at, facing, size)
    :laid(from, to, width) => lay(room, thing.title(), from, to, width)
  }
}
