// Chooses where light is measured. A grid is enough where light changes slowly. A work's or a
// label's limit gets more points wherever the light could be brighter between those of its grid, at
// any dimmer levels. A label's or a walkway's minimum gets them wherever it could be dimmer.
import ./geometry { Plane, Polygon, Rectangle, Vector }
import ./lamp { Lamp }
import ./patches { Patch }
import ./room { Room, View, millimeter }

// The greatest distances between a grid's points, in meters, unless that takes too many cells.
const wall_spacing = 0.05
const floor_spacing = 0.25
const max_cells = 10_000.0

// Points are kept just inside the edges, so that none is in an adjoining wall or a shadow. It's
// tiny because the light at the fringe of a narrow beam can change by a few percent in a
// millimeter.
const edge_margin = 1e-6

// All the lamps together may hide this much between measuring points, which is half of a reading's
// last digit.
const negligible_lux = 0.05

// What's looked for. The light between two points may go that way from their mean by `allowed`,
// which is a share of the reading beside a limit, or of a minimum.
pub table Extreme | sign: F64 | allowed: F64 {
  brightest       | 1.0       | 0.005
  dimmest         | -1.0      | 0.015
}

// A cell that's this small, beside the detail of a lamp's light, can't hide a bulge from that lamp.
const smooth_size = 0.1

// A cell's radius is at most this share of its distance from a small patch.
const glow_size = 0.08

// Cells are never split below this radius, in meters.
const least_radius = 1e-5

fn step_count(length: F64, step: F64) -> Int {
  (length / step).ceil().to_int() else panic("lengths are bounded")
}

// A grid's points are the corners of these.
fn grid_cells(shape: Rectangle, spacing: F64) -> List<Rectangle> {
  inner = shape.grown(-edge_margin)
  step = max(spacing, (inner.width * inner.height / max_cells).sqrt())
  inner.cells(step_count(inner.width, step), step_count(inner.height, step))
}

// Patches are small where they're unevenly bright, and the light that one gives to a cell changes
// over about the distance between them.
fn is_coarse_for(cell: Rectangle, patch: Patch) -> Bool {
  radius = geometry.radius(cell.corners())
  radius > max(glow_size * cell.distance(patch.center), millimeter)
    and radius > geometry.radius(patch.corners)
}

// Splits a shape's cells until reflected light changes slowly across each.
fn smooth_cells(shape: Rectangle, patches: [Patch]) -> List<Rectangle> {
  var pending = grid_cells(shape, wall_spacing)
  reach = geometry.radius(pending[0].corners()) / glow_size
  near = patches.filter(
    patch => shape.plane().has_in_front(patch.center) and shape.distance(patch.center) < reach
  )
  var cells = List<Rectangle>()
  while pending.pop() is some(cell) {
    if near.any(patch => is_coarse_for(cell, patch)) {
      pending.append(cell.cells(2, 2))
    } else {
      cells.push(cell)
    }
  }

  cells
}

// Cuts a shape along the edges of shadows, so that each lamp lights all of a piece or none of it.
fn cut_by_shadows(shape: Rectangle, beams: [Beam], slack_lux: F64) -> List<Polygon> {
  var pieces: List<Polygon> = [copy shape.corners()[..]]
  for beam in beams {
    for piece in take replace(edit pieces, []) {
      if beam.lamp.most_lux_on(piece, shape.plane()) > slack_lux {
        pieces.append(beam.view.cut_by_shadows(piece))
      } else {
        pieces.push(piece)
      }
    }
  }

  pieces.filter_map(piece => geometry.shrunk(piece, shape.normal(), edge_margin))
}

fn nanometers(meters: F64) -> Int {
  (meters * 1e9).round().to_int() else panic("lengths are bounded")
}

// Neighboring cells share their corners, but for rounding.
type Place = (Int, Int, Int)

fn place_of(position: Vector) -> Place {
  (nanometers(position.x), nanometers(position.y), nanometers(position.z))
}

// A lamp, and the light that its bulges are compared with. For a limit, that's the most that it
// gives any of the points that the plan starts with. Otherwise it's the minimum.
data Beam { lamp: Lamp, view: View, scale_lux: F64 }

fn Beam.on_limit(room: Room, take lamp: Lamp, positions: [Vector], normal: Vector) -> Beam {
  view = room.view_from(lamp.position)
  var peak_lux = 0.0
  for position in positions {
    if view.sees(position) { peak_lux = max(peak_lux, lamp.lux_at(position, normal)) }
  }

  Beam { lamp, view, scale_lux: peak_lux }
}

// How far the light goes toward the extreme from the mean of two corners, halfway between them.
// It's a share of the lamp's scale, so that at any level it's no more than that share of the
// reading or the minimum. It takes no account of a shadow's edge in the cell.
fn Beam.bulge(self, cell: [Vector], plane: Plane, extreme: Extreme, slack_lux: F64) -> F64 {
  (center, width) = (geometry.center(cell), 2.0 * geometry.radius(cell))
  detail = @lamp.detail_at(center)
  if width < smooth_size * detail or not @view.sees(center) { return 0.0 }
  most = @lamp.most_lux_on(cell, plane)
  if most <= slack_lux { return 0.0 }

  // A beam that's narrower than the cell could be anywhere in it.
  if width > detail { return most / max(@scale_lux, most) }

  lux = cell.map(corner => @lamp.lux_at(corner, plane.normal))
  var bulge = 0.0
  for second in 1..cell.size {
    for first in 0..second {
      halfway = @lamp.lux_at(cell[first].mix(cell[second], 0.5), plane.normal)
      rise = extreme.sign * (halfway - (lux[first] + lux[second]) / 2.0)
      if rise > slack_lux { bulge = max(bulge, rise / max(@scale_lux, halfway)) }
    }
  }

  bulge
}

// Halves the cell until none of its parts is too coarse.
fn divide(cell: [Vector], is_coarse: fn([Vector]) -> Bool) -> List<Polygon> {
  var pending: List<Polygon> = [copy cell], parts = List<Polygon>()
  while pending.pop() is some(part) {
    if geometry.radius(part) > least_radius and is_coarse(part) {
      pending.extend(geometry.halves(part))
    } else {
      parts.push(part)
    }
  }

  parts
}

// `number` is a position in a plan's `positions`.
pub data Neighbor { number: Size, weight: F64 }

// A point that's there for its direct light. Reflected light takes far longer to work out, and
// changes slowly, so it's taken from the corners of the point's cell.
pub data Between { position: Vector, neighbors: [Neighbor; 4] }

// Where something is measured.
pub data Plan { positions: List<Vector>, between: List<Between> = [] }

// In the order of the points that are measured by it.
pub fn Plan.all_positions(self) -> List<Vector> { @positions + @between.map(each => each.position) }

type Planner { plan: Plan, numbers: Map<Place, Size>, places_between: Set<Place> }

fn Planner.new() -> Planner {
  Planner { plan: Plan { positions: [] }, numbers: Map(), places_between: Set() }
}

fn Planner.add(edit self, position: Vector) -> Size {
  number = @numbers.get_or_insert(place_of(position), @plan.positions.size)
  if number == @plan.positions.size { @plan.positions.push(position) }
  number
}

fn Planner.add_corners(edit self, cells: [Rectangle]) {
  for corner in cells.flat_map(cell => copy cell.corners()[..]) { _ = @add(corner) }
}

fn Planner.add_between(edit self, position: Vector, cell: Rectangle) {
  place = place_of(position)
  if @numbers.has(place) or @places_between.has(place) { return }
  @places_between.add(place)
  offset = position - cell.origin

  // Only rounding could put it outside the cell.
  x = (offset.dot(cell.across) / cell.width).clamp(0.0, 1.0)
  y = (offset.dot(cell.up) / cell.height).clamp(0.0, 1.0)
  corners = cell.corners()
  neighbors = [
    Neighbor { number: @add(corners[0]), weight: (1.0 - x) * (1.0 - y) },
    Neighbor { number: @add(corners[1]), weight: x * (1.0 - y) },
    Neighbor { number: @add(corners[2]), weight: x * y },
    Neighbor { number: @add(corners[3]), weight: (1.0 - x) * y },
  ]
  @plan.between.push(Between { position, neighbors })
}

// Adds the corners of the cells, and then the points within them that the beams call for. The
// pieces cover the shape that the cells are on.
fn Planner.fill(
  edit self,
  cells: [Rectangle],
  pieces: [Polygon],
  beams: [Beam],
  extreme: Extreme,
  slack_lux: F64,
) {
  @add_corners(cells)
  for cell in cells {
    (outline, plane) = (cell.outline(), cell.plane())
    for piece in pieces {
      if geometry.is_plainly_outside(piece, outline) { continue }
      var outside = List<Polygon>()
      parts = divide(
        geometry.carve(piece, outline, edit outside) else continue,
        part => beams.sum(beam => beam.bulge(part, plane, extreme, slack_lux)) > extreme.allowed,
      )
      for corner in parts.flat_map(part => part) { @add_between(corner, cell) }
    }
  }
}

fn slack_per_lamp(lamps: [Lamp]) -> F64 { negligible_lux / F64(lamps.size) }

fn lamps_on(shape: Rectangle, lamps: [Lamp]) -> List<Lamp> {
  lamps.filter(each => each.most_lux_on(shape.corners(), shape.plane()) > slack_per_lamp(lamps))
}

// The grid gets another column at each of the given distances across the work or the label.
pub fn plan_limit(
  room: Room,
  shape: Rectangle,
  lamps: [Lamp],
  patches: [Patch],
  columns: [F64] = [],
) -> Plan {
  var planner = Planner()

  // A work's minimum is for its center, so the search turns that point up as far as it may.
  _ = planner.add(shape.center())
  planner.add_corners(grid_cells(shape, wall_spacing))
  for each in lamps {
    hot_spot = each.hot_spot(shape.plane()) else continue
    _ = planner.add(shape.grown(-edge_margin).nearest_point(hot_spot))
  }

  slack_lux = slack_per_lamp(lamps)
  beams = lamps_on(shape, lamps)
    .map(each => Beam.on_limit(room, each, planner.plan.positions, shape.normal()))
  cuts = columns.map(across => shape.at(across, 0.0))
  cells = smooth_cells(shape, patches).flat_map(cell => cell.cut_through(cuts))
  planner.fill(cells, cut_by_shadows(shape, beams, slack_lux), beams, :brightest, slack_lux)
  planner.plan
}

fn beams_on_goal(room: Room, shape: Rectangle, lamps: [Lamp], min_lux: F64) -> List<Beam> {
  lamps_on(shape, lamps)
    .map(lamp => Beam { view: room.view_from(lamp.position), lamp, scale_lux: min_lux })
}

pub fn plan_label(room: Room, shape: Rectangle, lamps: [Lamp], min_lux: F64) -> Plan {
  (beams, slack_lux) = (beams_on_goal(room, shape, lamps, min_lux), slack_per_lamp(lamps))
  var planner = Planner()
  planner.fill(
    grid_cells(shape, wall_spacing),
    cut_by_shadows(shape, beams, slack_lux),
    beams,
    :dimmest,
    slack_lux,
  )
  planner.plan
}

// Shadows aren't followed here, or a sliver of floor beside a partition would fail the walkway.
pub fn plan_walkway(room: Room, shape: Rectangle, lamps: [Lamp], min_lux: F64) -> Plan {
  beams = beams_on_goal(room, shape, lamps, min_lux)
  var planner = Planner()
  planner.fill(
    grid_cells(shape, floor_spacing),
    [copy shape.corners()[..]],
    beams,
    :dimmest,
    slack_per_lamp(lamps),
  )
  planner.plan
}
