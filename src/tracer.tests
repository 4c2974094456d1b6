// Works out the light in a described room by another method, which follows random photons. It uses
// none of the program's geometry, beams or shadows.
import math { pi, tau }
import random { Rng }
import vectors { Vec3, vec3 }
import ./description { Gallery, Partition, Position, Spotlight }

pub type Triple = Vec3<F64>

pub data Meter { at: Triple, normal: Triple }

data Hit { distance: F64, normal: Triple, reflectance: F64 }

fn triple(position: Position) -> Triple { vec3(position[0], position[1], position[2]) }

fn unit(direction: Triple) -> Triple { direction.normalize() else panic("it has a length") }

fn screen_hit(screen: Partition, start: Triple, direction: Triple) -> Hit? {
  from = vec3(screen.from[0], screen.from[1], 0.0)
  along = vec3(screen.to[0], screen.to[1], 0.0) - from
  normal = vec3(-along.y, along.x, 0.0)
  distance = normal.dot(from - start) / normal.dot(direction)
  spot = start + direction.scale(distance)
  is_on_it = 0.0 <= along.dot(spot - from) <= along.dot(along)
    and spot.z <= (screen.height else F64.infinity())
  if not (distance > 1e-7 and is_on_it) { return none }
  Hit {
    distance,
    normal: unit(normal.scale(-normal.dot(direction))),
    reflectance: screen.reflectance,
  }
}

fn first_hit(gallery: Gallery, start: Triple, direction: Triple) -> Hit {
  (room, paint) = (gallery.room, gallery.room.reflectance)
  var nearest = Hit { distance: F64.infinity(), normal: direction, reflectance: 0.0 }
  for screen in gallery.partitions {
    hit = screen_hit(screen, start, direction) else continue
    if hit.distance < nearest.distance { nearest = hit }
  }

  for (normal, offset, reflectance) in [
    (vec3(1.0, 0.0, 0.0), 0.0, paint.west_wall else paint.walls),
    (vec3(-1.0, 0.0, 0.0), room.width, paint.east_wall else paint.walls),
    (vec3(0.0, 1.0, 0.0), 0.0, paint.south_wall else paint.walls),
    (vec3(0.0, -1.0, 0.0), room.depth, paint.north_wall else paint.walls),
    (vec3(0.0, 0.0, 1.0), 0.0, paint.floor),
    (vec3(0.0, 0.0, -1.0), room.height, paint.ceiling),
  ] {
    if normal.dot(direction) >= 0.0 { continue }
    distance = (normal.dot(start) + offset) / -normal.dot(direction)
    if distance < nearest.distance { nearest = Hit { distance, normal, reflectance } }
  }

  nearest
}

// A direction whose likelihood is its cosine to the axis, raised to the power.
fn scatter(axis: Triple, power: F64, edit rng: Rng) -> Triple {
  cosine = rng.float().pow(1.0 / (power + 1.0))
  turn = tau * rng.float()
  side = axis.unit_perpendicular() else panic("it has a length")
  around = side.scale(turn.cos()) + axis.cross(side).scale(turn.sin())
  axis.scale(cosine) + around.scale((1.0 - cosine * cosine).sqrt())
}

// The lux that a meter gets from one lumen that's scattered like that. A matte surface's power
// is 1.
fn glow(gallery: Gallery, spot: Triple, axis: Triple, power: F64, meter: Meter) -> F64 {
  (direction, distance) = (unit(meter.at - spot), (meter.at - spot).length())
  (leaving, arriving) = (axis.dot(direction), -meter.normal.dot(direction))
  if leaving <= 0.0 or arriving <= 0.0 { return 0.0 }
  for screen in gallery.partitions {
    if screen_hit(screen, spot, direction) is some(hit) and hit.distance < distance - 1e-7 {
      return 0.0
    }
  }

  (power + 1.0) / tau * leaving.pow(power) * arriving / (distance * distance)
}

fn beam(lamp: Spotlight) -> (Triple, F64) {
  (unit(triple(lamp.aim) - triple(lamp.at)), 0.5.ln() / (lamp.beam * pi / 360.0).cos().ln())
}

// This is exact, and is for a lamp at 100%.
pub fn direct_lux(gallery: Gallery, lamp: Spotlight, meter: Meter) -> F64 {
  (axis, power) = beam(lamp)
  F64(lamp.lumens) * glow(gallery, triple(lamp.at), axis, power, meter)
}

// Each meter's lux. A photon fades at each bounce, and is only lost by chance once it's faint.
pub fn reflected_lux(
  gallery: Gallery,
  lamp: Spotlight,
  meters: [Meter],
  photons: Int,
) -> List<F64> {
  var rng = random.new(1), lux = List.filled(meters.size, 0.0)
  (axis, power) = beam(lamp)
  for _ in 0..photons {
    var spot = triple(lamp.at), direction = scatter(axis, power, edit rng), strength = 1.0
    loop {
      hit = first_hit(gallery, spot, direction)
      if strength > 0.5 {
        strength *= hit.reflectance
      } else if rng.float() >= hit.reflectance {
        break
      }

      spot = spot + direction.scale(hit.distance)
      lumens = strength * F64(lamp.lumens) / F64(photons)
      for at, meter in meters {
        lux[at] += lumens * glow(gallery, spot, hit.normal, 1.0, meter)
      }

      direction = scatter(hit.normal, 1.0, edit rng)
    }
  }

  lux
}

// Meters in rows and columns over the first work, which has to face south, out to its edges.
pub fn meters_on_work(gallery: Gallery, columns: Int, rows: Int) -> List<Meter> {
  work = gallery.works[0]
  expect work.facing == :south
  List.filled_by(columns * rows, at => {
    x = (F64(at % columns) / F64(columns - 1) - 0.5) * (work.size[0] - 2e-6)
    z = (F64(at / columns) / F64(rows - 1) - 0.5) * (work.size[1] - 2e-6)
    Meter { at: triple(work.at) + vec3(x, 0.0, z), normal: vec3(0.0, -1.0, 0.0) }
  })
}
