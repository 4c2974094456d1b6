import ./figures { is_near }
import ./placement
import ./rooms { Screen, partition, screened_room, small_room, small_room_with }

test "an empty room is divided into a grid" {
  expect divide(small_room_with([]), 1.0).size == 2 * 16 + 4 * 12
  expect divide(small_room_with([]), 0.9).size == 2 * 25 + 4 * 20
  expect divide(small_room_with([]), 1000.0).size == 6
  expect size_for(small_room_with([]), 80) == 1.0
}

test "the patches have the same area as the surfaces" (screens: [Screen; 3]) {
  room = screened_room(screens)
  expect is_near(
    divide(room, 0.9).sum(patch => geometry.area(patch.corners)),
    room.surfaces.sum(surface => surface.shape.width * surface.shape.height),
  )
}

test "no patch is on both sides of a partition that divides the room" {
  room = small_room_with([partition("slant", [1.3, 0.0], [2.9, 4.0], none)])
  expect not divide(room, 1.0).any(patch => room.partitions[0].plane().crosses(patch.corners))
}

test "a panel covers its own area, on just its own side of a partition" {
  room = small_room_with([partition("screen", [2.0, 1.0], [2.0, 3.0], 2.0)])
  shape = placement.hang(room, "it", [2.0, 2.1, 1.2], :east, [0.7, 0.5])
  patches = divide(room, 1.0, [Surface { name: "it", shape, reflectance: 0.9 }])
  covered = patches.filter(each => each.reflectance == 0.9)
  expect is_near(covered.sum(each => geometry.area(each.corners)), 0.35)
  expect covered.all(each => each.plane.normal.x == 1.0)
  expect is_near(patches.sum(each => geometry.area(each.corners)), 88.0)
}

test "patches that wouldn't fit in memory are refused" {
  expect divide(small_room_with([]), 0.01) fails Mistake {
    message: "this room would take over 20000 patches: use a smaller --patches",
  }
}

test "the usual count is enough, unless a patch would be wider than the room is high" {
  room = small_room_with([])
  expect is_enough(room, 3000) and not is_enough(room, 2999)
  vast = Room(description.Room { ..small_room(0.5), width: 200.0, depth: 100.0 }, [])
  expect not is_enough(vast, 3000) and is_enough(vast, 5000)
}
