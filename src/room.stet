// The surfaces of a room, and the shadows that its partitions cast.
import vectors { vec3 }
import ./description { Mistake, Reflectance, on_floor }
import ./geometry { Plane, Polygon, Rectangle, Vector, tolerance }

// Things that are closer than this are taken to touch.
pub const millimeter = 0.001

// Something that's in a corner is treated as this many meters from it.
const least_clearance = 0.01

// One side of something. Its front faces the open room.
pub data Surface { name: Text, shape: Rectangle, reflectance: Reflectance }

// Each partition has no thickness, and both its sides are among the surfaces.
pub data Room { size: Vector, surfaces: List<Surface>, partitions: List<Rectangle> }

fn empty_room(described: description.Room) -> Room {
  paint = described.reflectance
  southwest = vec3(0.0, 0.0, 0.0)
  northwest = vec3(0.0, described.depth, 0.0)
  northeast = vec3(described.width, described.depth, 0.0)
  southeast = vec3(described.width, 0.0, 0.0)
  floor = Rectangle.level(southwest, southeast, described.depth)
  ceiling = Rectangle { ..floor, origin: vec3(0.0, 0.0, described.height) }.back()
  var surfaces: List<Surface> = [
    Surface { name: "the floor", shape: floor, reflectance: paint.floor },
    Surface { name: "the ceiling", shape: ceiling, reflectance: paint.ceiling },
  ]
  for (side, start, end, own_paint) in [
    ("west", southwest, northwest, paint.west_wall),
    ("north", northwest, northeast, paint.north_wall),
    ("east", northeast, southeast, paint.east_wall),
    ("south", southeast, southwest, paint.south_wall),
  ] {
    shape = Rectangle.upright(start, end, described.height)
    surfaces.push(Surface {
      name: "the {side} wall",
      shape,
      reflectance: own_paint else paint.walls,
    })
  }

  Room { size: vec3(described.width, described.depth, described.height), surfaces, partitions: [] }
}

pub fn Room.contains(self, point: Vector) -> Bool {
  (point - point.max(vec3(0.0, 0.0, 0.0)).min(@size)).length() <= tolerance
}

// Roughly how far it is from a shape on a wall to the nearest surface that could reflect onto it.
pub fn Room.clearance(self, shape: Rectangle) -> F64 {
  var nearest = F64.infinity()
  for surface in @surfaces {
    if geometry.is_plainly_outside(surface.shape.corners(), [shape.plane()]) { continue }
    nearest = min(nearest, shape.distance(surface.shape.nearest_point(shape.center())))
    for corner in shape.corners() { nearest = min(nearest, surface.shape.distance(corner)) }
  }

  max(nearest, least_clearance)
}

// Whether the two are in one plane and share some of it, so that light would be counted on both.
fn overlap(first: Rectangle, second: Rectangle) -> Bool {
  corners = first.corners()
  corners.all(corner => second.plane().distance(corner).abs() < millimeter)
    and not geometry.is_plainly_outside(corners, second.outline())
}

pub fn Surface.is_hung_on(self, surface: Surface) -> Bool {
  @shape.normal().dot(surface.shape.normal()) > 0.0 and overlap(@shape, surface.shape)
}

fn Room.add_partition(edit self, partition: description.Partition) {
  name = "partition \"{partition.name}\""
  (start, end) = (on_floor(partition.from), on_floor(partition.to))
  if (end - start).length() < millimeter { fail Mistake { message: "{name} has no length" } }
  shape = Rectangle.upright(start, end, partition.height else @size.z)
  if not shape.corners().all(corner => @contains(corner)) {
    fail Mistake { message: "{name} doesn't fit in the room" }
  }

  if @surfaces.first_where(surface => overlap(shape, surface.shape)) is some(other) {
    fail Mistake { message: "{name} overlaps {other.name}" }
  }

  @partitions.push(shape)
  for side in [shape, shape.back()] {
    @surfaces.push(Surface { name, shape: side, reflectance: partition.reflectance })
  }
}

pub fn Room.new(described: description.Room, partitions: [description.Partition]) -> Room {
  var room = empty_room(described)
  for partition in partitions { room.add_partition(partition) }
  room
}

// The region that a partition hides: behind it, and within its two ends and its top. The floor
// closes it from below.
type Shadow = [Plane; 4]

// What can be seen from one point.
pub type View { shadows: List<Shadow> }

// A partition that's seen edge on casts no shadow.
fn shadow(partition: Rectangle, eye: Vector) -> Shadow? {
  plane = partition.plane()
  if plane.distance(eye).abs() <= tolerance { return none }
  facing_eye = if plane.has_in_front(eye) { partition } else { partition.back() }
  rays = facing_eye.corners().map(corner => corner - eye)
  [
    facing_eye.plane().flipped(),
    Plane.through(eye, try rays[2].cross(rays[1]).normalize()),
    Plane.through(eye, try rays[3].cross(rays[2]).normalize()),
    Plane.through(eye, try rays[0].cross(rays[3]).normalize()),
  ]
}

pub fn Room.view_from(self, eye: Vector) -> View {
  View { shadows: @partitions.filter_map(partition => shadow(partition, eye)) }
}

// A partition doesn't hide its own surface. But its shadow includes the other edges, or a ray could
// pass through the joint between two partitions.
fn hides(region: Shadow, point: Vector) -> Bool {
  region[0].has_in_front(point) and not region.any(plane => plane.has_behind(point))
}

pub fn View.sees(self, point: Vector) -> Bool { not @shadows.any(region => hides(region, point)) }

// Whether a partition's edge comes between the two shapes: some corners are hidden from each other,
// but no one partition hides them all.
pub fn Room.partly_hides(self, first: [Vector], second: [Vector]) -> Bool {
  var is_partly_hidden = false
  for partition in @partitions {
    if not partition.plane().crosses(first + second) { continue }
    hidden = first.sum(eye => if shadow(partition, eye) is some(region) {
      second.count(point => hides(region, point))
    } else {
      0
    })

    if hidden == first.size * second.size { return false }
    if hidden > 0 { is_partly_hidden = true }
  }

  is_partly_hidden
}

// Adds up a measure, such as an area, over the parts of the polygon that no partition hides.
pub fn View.measure_visible(self, polygon: [Vector], measure: fn([Vector]) -> F64) -> F64 {
  // Most polygons are in full view or wholly hidden, and those need no cutting.
  first = @shadows.find_where(region => not geometry.is_plainly_outside(polygon, region))
    else return measure(polygon)
  if @shadows[first..].any(region => geometry.is_wholly_inside(polygon, region)) { return 0.0 }

  var pieces: List<Polygon> = [copy polygon]
  for region in @shadows[first..] {
    for piece in take replace(edit pieces, []) { _ = geometry.carve(piece, region, edit pieces) }
  }

  pieces.sum(piece => measure(piece))
}

// Divides the polygon into pieces that are each in full view or wholly hidden.
pub fn View.cut_by_shadows(self, polygon: [Vector]) -> List<Polygon> {
  var visible: List<Polygon> = [copy polygon], hidden = List<Polygon>()
  for region in @shadows {
    for piece in take replace(edit visible, []) {
      hidden.push(geometry.carve(piece, region, edit visible) else continue)
    }
  }

  if visible.is_empty() or hidden.is_empty() { [copy polygon] } else { visible + hidden }
}
