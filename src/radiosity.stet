// Solves the balance of light that bounces among the patches, for each circuit at full power.
import math
import parallel
import ./geometry { Plane, Vector }
import ./lamp { Lamp }
import ./patches { Patch }
import ./room { Room }

// Bouncing stops when all the later bounces together couldn't add this many lux anywhere.
const negligible_lux = 0.0001

// One number for each patch. Single precision halves the memory that the form factors take.
type PerPatch = List<F32>

// The lamps that share a dimmer.
pub type Lamps = List<Lamp>

// For each circuit, `exitances` has the lumens that leave each square meter of each patch.
pub type Solution {
  room: Room,
  circuits: List<Lamps>,
  patches: List<Patch>,
  exitances: List<PerPatch>,
}

// A patch, and the lumens that leave each square meter of it with every circuit at full power.
pub data Glow { patch: read Patch, exitance: F64 }

pub data Illuminance { direct: F64, reflected: F64 }

// How much of the view each patch fills, from a point that faces along the normal.
fn form_factors(room: Room, patches: [Patch], eye: Vector, normal: Vector) -> PerPatch {
  (view, horizon) = (room.view_from(eye), Plane.through(eye, normal))
  patches.map(patch => {
    if not patch.plane.has_in_front(eye) or geometry.is_plainly_outside(patch.corners, [horizon]) {
      return F32(0)
    }

    F32(
      if horizon.crosses(patch.corners) {
        view.measure_visible(
          horizon.clip(patch.corners),
          piece => geometry.form_factor(eye, normal, piece),
        )
      } else {
        view.measure_visible(patch.corners, piece => geometry.form_factor(eye, normal, piece))
      }
    )
  })
}

// What each patch reflects of the light that comes straight from these lamps.
fn first_bounce(room: Room, patches: [Patch], lamps: [Lamp]) -> PerPatch {
  views = lamps.map(each => room.view_from(each.position))
  parallel.map(patches, patch => {
    var lumens = 0.0
    for at, each in lamps {
      if not patch.plane.has_in_front(each.position) { continue }
      lumens += views[at].measure_visible(patch.corners, piece => each.lumens_on(piece))
    }

    F32(patch.reflectance * lumens / geometry.area(patch.corners))
  })
}

simd fn gathered_lux(factors: [F32], exitance: [F32]) -> F32 { math.dot(factors, exitance) }

// All the circuits bounce together, so that each row of form factors is read from memory once.
fn next_bounces(patches: [Patch], factors: [PerPatch], bounces: [PerPatch]) -> List<PerPatch> {
  by_patch = parallel.filled_by(
    patches.size,
    at => bounces.map(bounce => F32(patches[at].reflectance) * gathered_lux(factors[at], bounce)),
  )
  List.filled_by(bounces.size, circuit => by_patch.map(reflected => reflected[circuit]))
}

// A patch's form factors add up to 1, so no bounce is brighter than the one before it, times the
// highest reflectance. That bounds the sum of all the bounces from this one on.
fn most_to_come(bounces: [PerPatch], highest_reflectance: F64) -> F64 {
  bounces.sum(bounce => F64(bounce.max() else panic("a room has patches")))
    / (1.0 - highest_reflectance)
}

pub fn solve(take room: Room, take patches: List<Patch>, take circuits: List<Lamps>) -> Solution {
  factors =
    parallel.map(patches, patch => form_factors(room, patches, patch.center, patch.plane.normal))
  highest_reflectance =
    patches.map(patch => patch.reflectance).max() else panic("a room has patches")
  var bounces = circuits.map(lamps => first_bounce(room, patches, lamps))
  var exitances = copy bounces
  while most_to_come(bounces, highest_reflectance) > negligible_lux {
    bounces = next_bounces(patches, factors, bounces)
    for circuit, bounce in bounces {
      for at, added in bounce { exitances[circuit][at] += added }
    }
  }

  Solution { room, circuits, patches, exitances }
}

pub fn Solution.glows(self) -> List<Glow> {
  List.filled_by(@patches.size, at => Glow {
    patch: @patches[at],
    exitance: @exitances.sum(circuit => F64(circuit[at])),
  })
}

// The lux that each circuit's lamps shine straight onto a point that faces along the normal.
pub fn Solution.direct_at(self, point: Vector, normal: Vector) -> List<F64> {
  view = @room.view_from(point)
  @circuits.map(lamps => lamps.sum(each => if view.sees(each.position) {
    each.lux_at(point, normal)
  } else {
    0.0
  }))
}

// The lux that each circuit gives to a point that faces along the normal.
pub fn Solution.light_at(self, point: Vector, normal: Vector) -> List<Illuminance> {
  (direct, factors) = (@direct_at(point, normal), form_factors(@room, @patches, point, normal))
  List.filled_by(@circuits.size, circuit => Illuminance {
    direct: direct[circuit],
    reflected: F64(gathered_lux(factors, @exitances[circuit])),
  })
}
