// Chooses where light is measured. A grid is enough where light changes slowly, and a work gets
// more points wherever it could be brighter between those of its grid, at any dimmer levels.
import ./geometry { Plane, Polygon, Rectangle, Vector }
import ./lamp { Lamp }
import ./room { Room, View }

// The greatest distances between a grid's points, in meters, unless that takes too many steps.
pub const wall_spacing = 0.05
pub const floor_spacing = 0.25
const max_steps = 100

// Points are kept just inside the edges, so that none is in an adjoining wall or a shadow. It's
// tiny because the light at the fringe of a narrow beam can change by a few percent in a
// millimeter.
const edge_margin = 1e-6

// All the lamps together may hide this much between a work's points, which is half of a reading's
// last digit.
const negligible_lux = 0.05

// The light between two points may rise above their mean by this share of the work's reading.
const allowed_bulge = 0.005

// A cell that's this small, beside the detail of a lamp's light, can't hide a bulge from that lamp.
const smooth_size = 0.1

// Cells are never split below this radius, in meters.
const least_radius = 1e-5

fn step_count(length: F64, spacing: F64) -> Int {
  (length / spacing).ceil().to_int_clamped(1, max_steps)
}

pub fn grid(shape: Rectangle, spacing: F64) -> List<Vector> {
  inner = shape.grown(-edge_margin)
  (columns, rows) = (step_count(inner.width, spacing), step_count(inner.height, spacing))
  var positions = List<Vector>()
  for row in 0..=rows {
    for column in 0..=columns {
      positions.push(
        inner.at(inner.width * F64(column) / F64(columns), inner.height * F64(row) / F64(rows))
      )
    }
  }

  positions
}

// The spaces between a work's grid points.
fn grid_cells(shape: Rectangle) -> List<Rectangle> {
  inner = shape.grown(-edge_margin)
  inner.cells(step_count(inner.width, wall_spacing), step_count(inner.height, wall_spacing))
}

// Cuts a work along the edges of shadows, so that each lamp lights all of a piece or none of it.
fn cut_by_shadows(shape: Rectangle, beams: [Beam], slack_lux: F64) -> List<Polygon> {
  var pieces: List<Polygon> = [copy shape.corners()[..]]
  for beam in beams {
    for piece in take replace(edit pieces, []) {
      if beam.lamp.most_lux_on(piece, shape.plane()) > slack_lux {
        pieces.append(beam.view.cut_by_shadows(piece))
      } else {
        pieces.push(piece)
      }
    }
  }

  pieces.filter_map(piece => geometry.shrunk(piece, shape.normal(), edge_margin))
}

fn nanometers(meters: F64) -> Int {
  (meters * 1e9).round().to_int() else panic("lengths are bounded")
}

// Neighboring cells share their corners, but for rounding.
fn without_repeats(positions: [Vector]) -> List<Vector> {
  var seen = Set<(Int, Int, Int)>(), kept = List<Vector>()
  for position in positions {
    key = (nanometers(position.x), nanometers(position.y), nanometers(position.z))
    if not seen.has(key) {
      seen.add(key)
      kept.push(position)
    }
  }

  kept
}

// A lamp, and the most that it gives any of the points that a work starts with.
data Beam { lamp: Lamp, view: View, peak_lux: F64 }

fn Beam.new(gallery: Room, take lamp: Lamp, positions: [Vector], normal: Vector) -> Beam {
  view = gallery.view_from(lamp.position)
  var peak_lux = 0.0
  for position in positions {
    if view.sees(position) { peak_lux = max(peak_lux, lamp.lux_at(position, normal)) }
  }

  Beam { lamp, view, peak_lux }
}

// How far the light rises above the mean of two corners, halfway between them. It's a share of the
// lamp's peak, so that at any level it's no more than that share of the work's reading. The cell
// has to be free of shadows' edges.
fn Beam.bulge(self, cell: [Vector], plane: Plane, slack_lux: F64) -> F64 {
  (center, width) = (geometry.center(cell), 2.0 * geometry.radius(cell))
  detail = @lamp.detail_at(center)
  if width < smooth_size * detail or not @view.sees(center) { return 0.0 }
  most = @lamp.most_lux_on(cell, plane)
  if most <= slack_lux { return 0.0 }

  // A beam that's narrower than the cell could be anywhere in it.
  if width > detail { return most / max(@peak_lux, most) }

  lux = cell.map(corner => @lamp.lux_at(corner, plane.normal))
  var bulge = 0.0
  for second in 1..cell.size {
    for first in 0..second {
      halfway = @lamp.lux_at(cell[first].mix(cell[second], 0.5), plane.normal)
      rise = halfway - (lux[first] + lux[second]) / 2.0
      if rise > slack_lux { bulge = max(bulge, rise / max(@peak_lux, halfway)) }
    }
  }

  bulge
}

// Adds the cell's corners, or those of its parts if it could be brighter between them.
fn add_corners(cell: [Vector], is_coarse: fn([Vector]) -> Bool, edit positions: List<Vector>) {
  var pending: List<Polygon> = [copy cell]
  while pending.pop() is some(part) {
    if geometry.radius(part) > least_radius and is_coarse(part) {
      pending.extend(geometry.halves(part))
    } else {
      positions.extend(part)
    }
  }
}

pub fn work_positions(gallery: Room, shape: Rectangle, lamps: [Lamp]) -> List<Vector> {
  plane = shape.plane()
  var positions = grid(shape, wall_spacing)
  for each in lamps {
    hot_spot = each.hot_spot(plane) else continue
    positions.push(shape.grown(-edge_margin).nearest_point(hot_spot))
  }

  slack_lux = negligible_lux / F64(lamps.size)
  reaching = lamps.filter(each => each.most_lux_on(shape.corners(), plane) > slack_lux)
  beams = reaching.map(each => Beam(gallery, each, positions, plane.normal))
  cells = grid_cells(shape)
  for piece in cut_by_shadows(shape, beams, slack_lux) {
    for cell in cells {
      var outside = List<Polygon>()
      add_corners(
        geometry.carve(piece, cell.outline(), edit outside) else continue,
        part => beams.sum(beam => beam.bulge(part, plane, slack_lux)) > allowed_bulge,
        edit positions,
      )
    }
  }

  without_repeats(positions)
}
