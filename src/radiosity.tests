import vectors { vec3 }
import ./figures { is_near, is_within_percent }
import ./geometry { upward }
import ./patches { divide }
import ./rooms { Screen, partition, screened_room, small_room, small_room_with, spotlight }

fn solved(room: Room, patch_size: F64, circuits: [Lamps]) -> Solution {
  solve(room, divide(room, patch_size), circuits)
}

// The lumens that a room absorbs from its first circuit. None of its reflectances may be 0.
fn absorbed_lumens(solution: Solution) -> F64 {
  var lumens = 0.0
  for at, patch in solution.patches {
    lux = F64(solution.exitances[0][at]) / patch.reflectance
    lumens += lux * (1.0 - patch.reflectance) * geometry.area(patch.corners)
  }

  lumens
}

test "a black room has no reflected light" {
  room = Room(small_room(0.0), [])
  downlight = lamp.place(spotlight([2.0, 2.0, 2.0], [2.0, 2.0, 0.0], 120.0), 1, room)
  light = solved(room, 1.0, [[downlight]]).light_at(vec3(2.0, 2.0, 0.0), upward)[0]
  expect is_near(light.direct, 1000.0 / math.pi / 4.0) and light.reflected == 0.0
}

test "a room absorbs as much light as its lamp gives" {
  screens = [
    partition("a", [1.0, 0.0], [2.2, 2.0], none),
    partition("b", [1.0, 3.1], [3.0, 3.1], 2.0),
  ]
  for room in [Room(small_room(0.8), []), small_room_with(screens)] {
    spot = lamp.place(spotlight([3.0, 1.0, 2.9], [4.0, 2.3, 1.4], 10.0), 1, room)
    expect is_within_percent(absorbed_lumens(solved(room, 0.5, [[spot]])), 1000.0, 2.0)
  }
}

test "every patch's form factors add up to 1" (screens: [Screen; 3]) {
  room = screened_room(screens)
  coarse = divide(room, 1.9)
  for patch in coarse {
    factors = form_factors(room, coarse, patch.center, patch.plane.normal)
    expect is_near(factors.sum(factor => F64(factor)), 1.0, within: 1e-5)
  }
}

test "no light gets past a partition that closes the room, and some gets over a lower one" {
  for (height, is_dark) in [(3.0, true), (2.5, false)] {
    room = small_room_with([partition("slant", [1.3, 0.0], [2.9, 4.0], height)])
    spot = lamp.place(spotlight([0.5, 2.0, 2.0], [2.0, 2.0, 0.0], 60.0), 1, room)
    beyond = solved(room, 1.0, [[spot]]).light_at(vec3(2.5, 2.0, 0.0), upward)[0]
    expect beyond.direct == 0.0 and (beyond.reflected == 0.0) == is_dark
  }
}

test "two lamps on one circuit give the sum of what each gives alone" {
  room = small_room_with([])
  first = lamp.place(spotlight([1.0, 1.0, 3.0], [0.0, 1.0, 1.0], 30.0), 1, room)
  second = lamp.place(spotlight([3.0, 2.0, 3.0], [2.0, 2.0, 0.0], 50.0), 1, room)
  light =
    solved(room, 1.0, [[first], [second], [first, second]]).light_at(vec3(1.5, 1.5, 0.0), upward)
  expect is_near(light[0].direct + light[1].direct, light[2].direct)
  expect is_near(light[0].reflected + light[1].reflected, light[2].reflected, within: 0.001)
}
