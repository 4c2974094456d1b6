// Checks the radiosity against another method, which follows random photons around one room. The
// photons use none of the program's geometry, beams or shadows.
import math { pi, tau }
import random { Rng }
import vectors { Vec3, vec3 }
import ./description { Spotlight }
import ./figures { is_within_percent }
import ./lamp
import ./patches
import ./radiosity
import ./room
import ./rooms { partition, small_room }

type Triple = Vec3<F64>

// The room is 4 m by 4 m by 3 m. A screen that's 2 m high runs from (1, 1) to (3, 2).
const lamp_position: Triple = vec3(2.5, 0.5, 2.8)
const lamp_target: Triple = vec3(2.0, 1.5, 1.6)
const photon_count = 100_000

data Hit { distance: F64, normal: Triple, reflectance: F64 }

fn unit(direction: Triple) -> Triple { direction.normalize() else panic("it has a length") }

fn screen_hit(start: Triple, direction: Triple) -> Hit? {
  normal = unit(vec3(-1.0, 2.0, 0.0))
  distance = normal.dot(vec3(1.0, 1.0, 0.0) - start) / normal.dot(direction)
  spot = start + direction.scale(distance)
  if not (distance > 1e-7 and 1.0 <= spot.x <= 3.0 and 0.0 <= spot.z <= 2.0) { return none }
  Hit {
    distance,
    normal: normal.scale(-normal.dot(direction)).normalize_or_zero(),
    reflectance: 0.5,
  }
}

fn first_hit(start: Triple, direction: Triple) -> Hit {
  var nearest = screen_hit(start, direction)
  for (normal, offset, reflectance) in [
    (vec3(1.0, 0.0, 0.0), 0.0, 0.7),
    (vec3(-1.0, 0.0, 0.0), 4.0, 0.3),
    (vec3(0.0, 1.0, 0.0), 0.0, 0.7),
    (vec3(0.0, -1.0, 0.0), 4.0, 0.7),
    (vec3(0.0, 0.0, 1.0), 0.0, 0.2),
    (vec3(0.0, 0.0, -1.0), 3.0, 0.7),
  ] {
    if normal.dot(direction) >= 0.0 { continue }
    distance = (normal.dot(start) + offset) / -normal.dot(direction)
    if distance < (nearest?.distance else 99.0) { nearest = Hit { distance, normal, reflectance } }
  }

  nearest else panic("the room is closed")
}

// A direction whose likelihood is its cosine to the axis, raised to the power.
fn scatter(axis: Triple, power: F64, edit rng: Rng) -> Triple {
  cosine = rng.float().pow(1.0 / (power + 1.0))
  turn = tau * rng.float()
  side = axis.unit_perpendicular() else panic("it has a length")
  around = side.scale(turn.cos()) + axis.cross(side).scale(turn.sin())
  axis.scale(cosine) + around.scale((1.0 - cosine * cosine).sqrt())
}

// The lux that a meter gets from one lumen that leaves a matte surface.
fn glow(spot: Triple, spot_normal: Triple, meter: Triple, meter_normal: Triple) -> F64 {
  (direction, distance) = (unit(meter - spot), (meter - spot).length())
  if screen_hit(spot, direction) is some(hit) and hit.distance < distance - 1e-7 { return 0.0 }
  max(spot_normal.dot(direction), 0.0) * max(-meter_normal.dot(direction), 0.0)
    / (pi * distance * distance)
}

// The lamp gives 1,000 lumens in a beam of 40 degrees.
fn reflected_lux(meter: Triple, meter_normal: Triple) -> F64 {
  var rng = random.new(1), lux = 0.0
  power = 0.5.ln() / (pi / 9.0).cos().ln()
  for _ in 0..photon_count {
    var spot = lamp_position
    var direction = scatter(unit(lamp_target - lamp_position), power, edit rng)
    loop {
      hit = first_hit(spot, direction)
      if rng.float() >= hit.reflectance { break }
      spot = spot + direction.scale(hit.distance)
      lux += glow(spot, hit.normal, meter, meter_normal) * 1000.0 / F64(photon_count)
      direction = scatter(hit.normal, 1.0, edit rng)
    }
  }

  lux
}

test "radiosity agrees with traced photons, in the open and behind a screen" {
  var described = small_room(0.7)
  described.reflectance.floor = 0.2
  described.reflectance.east_wall = 0.3
  gallery = room.build(described, [partition("screen", [1.0, 1.0], [3.0, 2.0], 2.0)])
  spotlight = Spotlight {
    circuit: "c",
    at: [2.5, 0.5, 2.8],
    aim: [2.0, 1.5, 1.6],
    lumens: 1000,
    beam: 40.0,
  }

  solution =
    radiosity.solve(gallery, patches.divide(gallery, 0.25), [[lamp.place(spotlight, 1, gallery)]])
  for (meter, normal) in [
    (vec3(2.0, 0.0, 1.5), vec3(0.0, 1.0, 0.0)),
    (vec3(4.0, 3.0, 1.5), vec3(-1.0, 0.0, 0.0)),
    (vec3(2.0, 2.8, 0.0), vec3(0.0, 0.0, 1.0)),
  ] {
    expect is_within_percent(
      solution.light_at(meter, normal)[0].reflected,
      reflected_lux(meter, normal),
      2.0,
    )
  }
}
