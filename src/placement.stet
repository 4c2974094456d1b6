// Finds the rectangle that each work, label and walkway takes up in the room.
import ./description { Facing, Length, Mistake, Position, Walkway, in_space, on_floor }
import ./geometry { Rectangle, upward }
import ./room { Room, millimeter }

// How far a given center may be from its surface, since real partitions and frames have a
// thickness.
const hanging_reach = 0.1

// A surface faces a compass direction if it's within 45 degrees of it.
const least_facing_cosine = 0.707

// Lays a work or a label flat on the nearest wall or partition that faces the same way.
pub fn hang(
  gallery: Room,
  name: Str,
  at: Position,
  facing: Facing,
  size: [Length; 2],
) -> Rectangle {
  center = in_space(at)
  candidates = gallery.surfaces.filter(
    surface => surface.shape.normal().dot(facing.direction()) >= least_facing_cosine
      and surface.shape.distance(center) <= hanging_reach
  )
  surface = candidates.min_by(each => each.shape.distance(center))
    else fail Mistake { message: "{name} isn't on a wall or a partition that faces {facing.name}" }

  wall = surface.shape
  offset = center - wall.origin
  origin = wall.at(offset.dot(wall.across) - size[0] / 2.0, offset.dot(wall.up) - size[1] / 2.0)
  shape = Rectangle { ..wall, origin, width: size[0], height: size[1] }
  if shape.corners().any(corner => wall.distance(corner) > geometry.tolerance) {
    fail Mistake { message: "{name} doesn't fit on {surface.name}" }
  }

  shape
}

// A walkway is a strip of floor, whose center line is given.
pub fn lay(gallery: Room, name: Str, walkway: Walkway) -> Rectangle {
  (start, end) = (on_floor(walkway.from), on_floor(walkway.to))
  if (end - start).length() < millimeter { fail Mistake { message: "{name} has no length" } }
  to_edge = upward.cross(end - start).normalize_or_zero().scale(walkway.width / 2.0)
  shape = Rectangle.level(start - to_edge, end - to_edge, walkway.width)
  if not shape.corners().all(corner => gallery.contains(corner)) {
    fail Mistake { message: "{name} doesn't fit in the room" }
  }

  shape
}
