// Chooses where light is measured. A grid is enough where light changes slowly, and a work gets
// more points wherever it could be brighter between those of its grid, at any dimmer levels.
import ./geometry { Polygon, Rectangle, Vector }
import ./lamp { Lamp }
import ./room { Room }

// The greatest distances between a grid's points, in meters, unless that takes too many steps.
pub const wall_spacing = 0.05
pub const floor_spacing = 0.25
const max_steps = 100

// Points are kept just inside the edges, so that none is in an adjoining wall or a shadow. It's
// tiny because the light at the fringe of a narrow beam can change by a few percent in a
// millimeter.
const edge_margin = 1e-6

// All the lamps together may hide this much between a work's points, which is half of a reading's
// last digit.
const negligible_lux = 0.05

fn step_count(length: F64, spacing: F64) -> Int {
  (length / spacing).ceil().to_int_clamped(1, max_steps)
}

pub fn grid(shape: Rectangle, spacing: F64) -> List<Vector> {
  inner = shape.grown(-edge_margin)
  (columns, rows) = (step_count(inner.width, spacing), step_count(inner.height, spacing))
  var positions = List<Vector>()
  for row in 0..=rows {
    for column in 0..=columns {
      positions.push(
        inner.at(inner.width * F64(column) / F64(columns), inner.height * F64(row) / F64(rows))
      )
    }
  }

  positions
}

// The spaces between a work's grid points.
fn grid_cells(shape: Rectangle) -> List<Rectangle> {
  inner = shape.grown(-edge_margin)
  inner.cells(step_count(inner.width, wall_spacing), step_count(inner.height, wall_spacing))
}

// Cuts a work along the edges of shadows, so that each lamp lights all of a piece or none of it.
fn cut_by_shadows(gallery: Room, shape: Rectangle, lamps: [Lamp]) -> List<Polygon> {
  var pieces: List<Polygon> = [copy shape.corners()[..]]
  for each in lamps {
    view = gallery.view_from(each.position)
    for piece in take replace(edit pieces, []) {
      if each.most_lux_on(piece, shape.plane()) > negligible_lux / F64(lamps.size) {
        pieces.append(view.cut_by_shadows(piece))
      } else {
        pieces.push(piece)
      }
    }
  }

  pieces.filter_map(piece => geometry.shrunk(piece, shape.normal(), edge_margin))
}

fn nanometers(meters: F64) -> Int {
  (meters * 1e9).round().to_int() else panic("lengths are bounded")
}

// Neighboring cells share their corners, but for rounding.
fn without_repeats(positions: [Vector]) -> List<Vector> {
  var seen = Set<(Int, Int, Int)>(), kept = List<Vector>()
  for position in positions {
    key = (nanometers(position.x), nanometers(position.y), nanometers(position.z))
    if not seen.has(key) {
      seen.add(key)
      kept.push(position)
    }
  }

  kept
}

pub fn work_positions(gallery: Room, shape: Rectangle, lamps: [Lamp]) -> List<Vector> {
  var positions = grid(shape, wall_spacing)
  for each in lamps {
    hot_spot = each.hot_spot(shape.plane()) else continue
    positions.push(shape.grown(-edge_margin).nearest_point(hot_spot))
  }

  cells = grid_cells(shape)
  for piece in cut_by_shadows(gallery, shape, lamps) {
    for cell in cells {
      var outside = List<Polygon>()
      positions.append(geometry.carve(piece, cell.outline(), edit outside) else continue)
    }
  }

  without_repeats(positions)
}
