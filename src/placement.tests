import vectors { vec3 }
import ./description { FloorPosition }
import ./figures { is_near }
import ./rooms { partition, small_room_with }

fn hung(at: Position, facing: Facing) -> Rectangle {
  screens = [
    partition("screen", [2.0, 1.0], [2.0, 3.0], 2.0),
    partition("slant", [2.5, 0.5], [3.5, 1.5], none),
  ]
  hang(small_room_with(screens), "it", at, facing, [1.0, 0.5])
}

fn laid(from: FloorPosition, to: FloorPosition) -> Rectangle {
  lay(small_room_with([]), "it", from, to, 1.0)
}

test "a work is laid flat on the wall behind it" {
  shape = hung([1.0, 3.95, 1.5], :south)
  expect shape.center() == vec3(1.0, 4.0, 1.5) and shape.normal() == vec3(0.0, -1.0, 0.0)
}

test "the way that a work faces chooses the side of a partition" {
  expect hung([2.0, 2.0, 1.5], :east).normal() == vec3(1.0, 0.0, 0.0)
  expect hung([2.0, 2.0, 1.5], :west).normal() == vec3(-1.0, 0.0, 0.0)
  expect hung([3.0, 1.0, 1.5], :south) == hung([3.0, 1.0, 1.5], :east)
  expect is_near(hung([3.0, 1.0, 1.5], :north).normal().y, 0.5.sqrt())
}

test "a work has to be on a surface, and fit there" {
  expect hung([1.0, 3.8, 1.5], :south) fails Mistake {
    message: "it isn't on a wall or a partition that faces south",
  }

  expect hung([1.0, 4.0, 1.5], :north) fails Mistake {
    message: "it isn't on a wall or a partition that faces north",
  }

  expect hung([0.4, 4.0, 1.5], :south) fails Mistake { message: "it doesn't fit on the north wall" }
  expect hung([2.0, 2.0, 1.8], :east) fails Mistake {
    message: `it doesn't fit on partition "screen"`,
  }

  expect hung([0.5, 4.0, 2.75], :south).width == 1.0
}

test "a work may reach the end of a partition that meets a wall at a sharp angle" {
  wedge = small_room_with([partition("wedge", [1.0, 4.0], [3.4, 3.3], none)])
  expect hang(wedge, "it", [1.48, 3.86, 1.5], :north, [1.0, 0.5]).width == 1.0
}

test "a walkway may cross a partition" {
  crossed = small_room_with([partition("screen", [2.0, 1.0], [2.0, 3.0], none)])
  expect lay(crossed, "it", [1.0, 2.0], [3.0, 2.0], 1.0).width == 2.0
}

test "a walkway lies on both sides of its center line" {
  shape = laid([0.5, 4.0], [0.5, 0.0])
  expect shape.center() == vec3(0.5, 2.0, 0.0) and shape.normal() == upward
  expect laid([0.4, 4.0], [0.4, 0.0]) fails Mistake { message: "it doesn't fit in the room" }
  expect laid([1.0, 1.0], [1.0, 1.0]) fails Mistake { message: "it has no length" }
}
