import ./description { Partition }
import ./figures { is_near }
import ./patches { Patch }
import ./placement
import ./rooms { partition, small_room_with }

// The columns for a work on the north wall that faces one bright patch on the south wall.
fn columns_behind(screens: [Partition], limit_lux: F64 = 50.0) -> List<F64> {
  room = small_room_with(screens)
  spot = placement.hang(room, "spot", [2.0, 0.0, 1.5], :north, [0.1, 0.1])
  patch = Patch {
    corners: copy spot.corners()[..],
    center: spot.center(),
    plane: spot.plane(),
    reflectance: 0.5,
  }

  shape = placement.hang(room, "it", [2.0, 4.0, 1.5], :south, [0.5, 0.4])
  columns(room, shape, [Glow { patch, exitance: 100_000.0 }], limit_lux)
}

test "a column runs down the middle of the strip that a gap lets through, if it's bright enough" {
  screens = [
    partition("a", [1.0, 2.0], [2.01, 2.0], none),
    partition("b", [2.02, 2.0], [3.0, 2.0], none),
  ]
  expect is_near(columns_behind(screens)[0], 0.28)
  expect columns_behind(screens, limit_lux: 100_000.0).is_empty()
}

test "a joint, or a partition that the light passes over, needs no column" {
  joined = [
    partition("a", [1.0, 2.0], [2.01, 2.0], none),
    partition("b", [2.01, 2.0], [3.0, 2.0], none),
  ]
  expect columns_behind(joined).is_empty()
  expect columns_behind([partition("low", [1.0, 2.0], [2.01, 2.0], 1.0)]).is_empty()
}
