// A bright patch casts shadows as a lamp does, so the light that it throws past the ends of
// partitions can lie in a strip between the columns of a limit's grid. This module finds where more
// columns are needed. Partitions stand on the floor, so no such strip runs sideways.
import ./geometry { Rectangle, Vector }
import ./radiosity { Glow }
import ./room { Room, millimeter }

// The light that comes or goes between two columns may be this share of the limit, or half of
// a reading's last digit.
const allowed_change = 0.01
const negligible_lux = 0.05

const least_spacing = 0.5 * millimeter

// A shadow's edge is looked at from this many meters to each side.
const beside_edge = 1e-6

// The upright edge of a shadow, this far across a shape, and the light that ends at it.
data ShadowEdge { across: F64, lux: F64 }

// How far across the shape a partition's end casts its shadow, if that's on the shape.
fn shadow_across(shape: Rectangle, source: Vector, end: Vector) -> F64? {
  (far, near) = (shape.plane().distance(source), shape.plane().distance(end))
  if not (0.0 < near < far) { return none }
  across = (source.mix(end, far / (far - near)) - shape.origin).dot(shape.across)
  if 0.0 < across < shape.width { across } else { none }
}

// An edge doesn't show if both its sides are hidden, or if the light passes over it. A higher point
// sees all that a lower one does.
fn is_showing(room: Room, shape: Rectangle, source: Vector, across: F64) -> Bool {
  (view, sides) = (room.view_from(source), [across - beside_edge, across + beside_edge])
  sides.any(x => view.sees(shape.at(x, shape.height)))
    and sides.any(x => not view.sees(shape.at(x, 0.0)))
}

fn shadow_edges(room: Room, shape: Rectangle, glows: [Glow]) -> List<ShadowEdge> {
  ends = room.partitions.flat_map(each => [each.origin, each.at(each.width, 0.0)])
  var edges = List<ShadowEdge>()
  for glow in glows {
    for end in ends {
      across = shadow_across(shape, glow.patch.center, end) else continue
      point = shape.at(across, shape.height / 2.0)
      if glow.patch.plane.has_in_front(point)
          and is_showing(room, shape, glow.patch.center, across) {
        lux = glow.exitance * geometry.form_factor(point, shape.normal(), glow.patch.corners)
        edges.push(ShadowEdge { across, lux })
      }
    }
  }

  edges.sorted_by(edge => edge.across)
}

// Returns the distances across the work or the label, in order. Each is midway between two edges.
pub fn columns(room: Room, shape: Rectangle, glows: [Glow], limit_lux: F64) -> List<F64> {
  edges = shadow_edges(room, shape, glows)
  var found = List<F64>(), changed_lux = 0.0
  for at, edge in edges {
    changed_lux += edge.lux
    next = edges.get(at + 1)?.across else shape.width
    middle = (edge.across + next) / 2.0
    if changed_lux > max(allowed_change * limit_lux, negligible_lux)
        and next - edge.across > beside_edge
        and middle - (found.last() else 0.0) > least_spacing {
      found.push(middle)
      changed_lux = 0.0
    }
  }

  found
}
