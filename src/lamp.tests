import vectors { vec3 }
import ./description { Beam, Position }
import ./figures { is_near, is_within_percent }
import ./geometry { upward }
import ./rooms { Meter, partition, small_room_with, spotlight }

type Degrees = Int where 1 <= it <= 170

fn lamp(at: Position, aim: Position, beam: Beam) -> Lamp {
  room = small_room_with([partition("screen", [3.0, 0.0], [3.0, 1.0], 2.0)])
  place(spotlight(at, aim, beam), 7, room)
}

test "a beam of 120 degrees follows the cosine and inverse square laws" {
  downlight = lamp([2.0, 2.0, 2.0], [2.0, 2.0, 0.0], 120.0)
  below = 1000.0 / math.pi / 4.0
  expect is_near(downlight.lux_at(vec3(2.0, 2.0, 0.0), upward), below)
  expect is_near(downlight.lux_at(vec3(4.0, 2.0, 0.0), upward), below / 4.0)
  expect downlight.lux_at(vec3(2.0, 2.0, 0.0), upward.scale(-1.0)) == 0.0
  expect downlight.lux_at(vec3(2.0, 2.0, 3.0), upward.scale(-1.0)) == 0.0
}

test "the intensity is half at the edge of the beam" (beam: Degrees) {
  downlight = lamp([2.0, 2.0, 2.0], [2.0, 2.0, 0.0], F64(beam))
  half = (F64(beam) / 2.0).to_radians()
  edge = downlight.candela(vec3(half.sin(), 0.0, -half.cos()))
  expect is_within_percent(edge, downlight.peak_candela / 2.0, 0.001)
}

test "all of a lamp's lumens land on the room" (beam: Degrees, aim: [Meter; 3]) {
  spot = lamp([1.3, 2.2, 2.9], [F64(aim[0]), F64(aim[1]), F64(aim[2])], F64(beam))
  landed = small_room_with([]).surfaces.sum(surface => spot.lumens_on(surface.shape.corners()))
  expect is_within_percent(landed, 1000.0, 1.0)
}

test "no point near the hot spot is brighter" (beam: Degrees, x: Meter, z: Meter) {
  spot = lamp([1.3, 2.2, 2.9], [F64(x), 2.0, F64(z)], F64(beam))
  hottest = spot.hot_spot(Plane.through(vec3(0.0, 0.0, 0.0), upward)) else panic("it's lit")
  for (east, north) in [(0.01, 0.0), (-0.01, 0.0), (0.0, 0.01), (0.0, -0.01)] {
    expect spot.lux_at(hottest + vec3(east, north, 0.0), upward) <= spot.lux_at(hottest, upward)
  }
}

test "no point of a square gets more than the bound" (beam: Degrees, aim: [Meter; 3], side: Meter) {
  spot = lamp([1.3, 2.2, 0.9], [F64(aim[0]), F64(aim[1]), F64(aim[2])], F64(beam))
  width = 0.1 + F64(side) / 2.0
  square = geometry.Rectangle.level(vec3(1.0, 1.0, 0.0), vec3(1.0 + width, 1.0, 0.0), width)
  most = spot.most_lux_on(square.corners(), square.plane())
  for at in 0..121 {
    point = square.at(width * F64(at % 11) / 10.0, width * F64(at / 11) / 10.0)
    expect spot.lux_at(point, upward) <= most * (1.0 + 1e-9)
  }
}

test "a lamp has to be in the open room, and aimed somewhere" {
  expect lamp([2.0, 2.0, 3.1], [2.0, 2.0, 0.0], 20.0) fails Mistake {
    message: `spotlight 7, on circuit "c", is outside the room`,
  }

  expect lamp([2.0, 2.0, 3.0], [2.0, 2.0, 3.0], 20.0) fails Mistake {
    message: `spotlight 7, on circuit "c", is aimed at itself`,
  }

  expect lamp([3.0, 0.5, 1.0], [2.0, 2.0, 0.0], 20.0) fails Mistake {
    message: `spotlight 7, on circuit "c", is inside a partition: move it to one side`,
  }
}
