import ./description { Spotlight }
import ./figures { is_near }
import ./placement
import ./rooms { Screen, screened_room, small_room_with }

// A narrow beam lands on the west wall, this far from the corner beside a work.
fn refined_for(room: Room, from_corner: F64, max_lux: Threshold) -> List<Patch> {
  y = 4.0 - from_corner
  spotlight = Spotlight {
    circuit: "c",
    at: [0.3, y, 2.9],
    aim: [0.0, y, 1.5],
    lumens: 200,
    beam: 10.0,
  }

  shape = placement.hang(room, "it", [0.5, 4.0, 1.5], :south, [0.5, 0.4])
  refine(
    room,
    patches.divide(room, 1.0),
    [lamp.place(spotlight, 1, room)],
    [Target(room, shape, max_lux)],
  ).patches
}

test "patches are only split where a spot matters to a work" {
  room = small_room_with([])
  expect refined_for(room, 0.4, 100_000).size == 80
  expect 80 < refined_for(room, 3.4, 50).size < refined_for(room, 0.4, 50).size
}

test "split patches cover the same area, and keep their reflectance" (screens: [Screen; 2]) {
  room = screened_room(screens)
  var total = 0.0
  for patch in refined_for(room, 0.37, 200) catch _ { return } {
    total += geometry.area(patch.corners) * patch.reflectance
  }

  expect is_near(total, room.surfaces.sum(each => each.shape.width * each.shape.height) / 2.0)
}

test "spots that would take too many patches are split as far as they can be, and it says so" {
  room = small_room_with([])
  lamps = [0.5, 1.0, 1.5, 2.0, 2.5].map(
    z => lamp.place(
      Spotlight {
        circuit: "c",
        at: [1.0, 3.7, z],
        aim: [0.0, 3.7, z],
        lumens: 100_000,
        beam: 30.0,
      },
      1,
      room,
    )
  )
  shape = placement.hang(room, "it", [0.5, 4.0, 1.5], :south, [0.5, 0.4])
  coarse = patches.divide(room, 1.0)
  expect refine(room, coarse, lamps, [Target(room, shape, 100_000)]).is_complete
  refined = refine(room, coarse, lamps, [Target(room, shape, 5)])
  expect not refined.is_complete and 1000 < refined.patches.size <= 3080
}
