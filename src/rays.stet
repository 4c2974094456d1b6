// Estimates the reflected light at one point with no patches, by following random paths. So a
// narrow space can't mislead it as it can the patches, and it knows how far off it may be.
//
// A path from a lamp would seldom find a work behind a gap, and one from a work would seldom find a
// small spot. So one is followed from each end, and every stop on one is joined to every stop on
// the other. This is bidirectional path tracing.
import math { pi }
import random { Rng }
import ./geometry { Plane, Rectangle, Vector }
import ./lamp { Lamp }
import ./room { Room, Surface }

// A ray that starts this near a plane is on it. That's far below geometry's tolerance, since among
// millions of rays, one would start that near a partition and pass through it.
const touching = 1e-12

// Each round adds this share of the paths so far, and at least so many for each lamp.
const growth = 0.6
const least_paths_per_lamp = 16

// A surface, with the works and labels on it that have reflectances of their own.
type Face { shape: Rectangle, plane: Plane, reflectance: F64, panels: List<Surface> }

pub type Scene { faces: List<Face>, partitions: List<Face> }

pub fn Scene.new(room: Room, panels: [Surface]) -> Scene {
  faces = room.surfaces.map(surface => Face {
    shape: surface.shape,
    plane: surface.shape.plane(),
    reflectance: surface.reflectance,
    panels: panels.filter(panel => panel.is_hung_on(surface)),
  })

  Scene { partitions: faces.filter(face => room.partitions.has(face.shape)), faces }
}

// The point has to be in the shape's plane.
fn covers(shape: Rectangle, point: Vector) -> Bool {
  offset = point - shape.origin
  -touching <= offset.dot(shape.across) <= shape.width + touching
    and -touching <= offset.dot(shape.up) <= shape.height + touching
}

fn Face.reflectance_at(self, point: Vector) -> F64 {
  @panels.first_where(panel => covers(panel.shape, point))?.reflectance else @reflectance
}

// Which face a ray meets, and how far away. It's none if a lamp on a wall points out of the room.
fn Scene.first_hit(self, start: Vector, direction: Vector) -> (Size, F64)? {
  var nearest: Size? = none, distance = F64.infinity()
  for at, face in @faces {
    (height, descent) = (face.plane.distance(start), -face.plane.normal.dot(direction))
    if height > touching
        and height < descent * distance
        and covers(face.shape, start + direction.scale(height / descent)) {
      (nearest, distance) = (at, height / descent)
    }
  }

  (try nearest, distance)
}

fn Scene.is_clear(self, from: Vector, to: Vector) -> Bool {
  not @partitions.any(face => {
    (first, second) = (face.plane.distance(from), face.plane.distance(to))
    min(first, second) < -touching
      and max(first, second) > touching
      and covers(face.shape, from.mix(to, first / (first - second)))
  })
}

// A place on a path. Each leg of a path spreads its light over some area, which is one over the
// chance of landing on a square meter at its end. `spread` is the sum of those areas so far.
data Stop { position: Vector, normal: Vector, reflectance: F64, spread: F64 }

// Adds the stops that a ray makes until it's absorbed. `likelihood` is the chance that it had of
// taking its direction, for each steradian.
fn Scene.follow(
  self,
  start: Vector,
  first_direction: Vector,
  first_likelihood: F64,
  edit rng: Rng,
  edit stops: List<Stop>,
) {
  var position = start, direction = first_direction, likelihood = first_likelihood, spread = 0.0
  loop {
    (at, distance) = @first_hit(position, direction) else return
    position = position + direction.scale(distance)
    (normal, reflectance) = (@faces[at].plane.normal, @faces[at].reflectance_at(position))
    spread += distance * distance / (likelihood * -normal.dot(direction))
    stops.push(Stop { position, normal, reflectance, spread })
    if not rng.chance(reflectance) { return }
    direction = matte_direction(normal, edit rng)
    likelihood = normal.dot(direction) / pi
  }
}

fn matte_direction(normal: Vector, edit rng: Rng) -> Vector {
  geometry.tilted(normal, (1.0 - rng.float()).sqrt(), rng.float())
}

// The lux that a lumen gives along these two paths. Any one of a route's legs could have been the
// join, so each counts in proportion to its spread, which leaves just the sum of the spreads.
fn Scene.join(self, lamp: Lamp, from_lamp: [Stop], from_point: [Stop]) -> F64 {
  var lux = 0.0
  for at, near in from_point {
    // At the point itself, that would be direct light.
    lit = if at == 0 { 0.0 } else { lamp.lux_at(near.position, near.normal) }
    if lit > 0.0 and @is_clear(lamp.position, near.position) {
      lux += near.reflectance / (near.spread + lamp.lumens() / lit)
    }

    for far in from_lamp {
      leg = far.position - near.position
      (rise, fall) = (near.normal.dot(leg), -far.normal.dot(leg))
      if min(rise, fall) > touching and @is_clear(near.position, far.position) {
        spread = pi * leg.length_squared().powi(2) / (rise * fall)
        lux += near.reflectance * far.reflectance / (near.spread + spread + far.spread)
      }
    }
  }

  lux
}

// `error` is the standard error. `work` counts the joins that were tried, as a measure of time.
pub data Estimate { lux: F64, error: F64, work: Int }

// With one seed, every point gets the same paths from the lamp. So neighbors err alike, and the
// brightest of them isn't just the luckiest.
fn Scene.sample(
  self,
  lamp: Lamp,
  position: Vector,
  normal: Vector,
  paths: Int,
  seed: u64,
) -> Estimate {
  var lamp_rng = random.stream(seed, 0), point_rng = random.stream(seed, 1)
  var from_lamp = List<Stop>(), from_point = List<Stop>(), sum = 0.0, squares = 0.0, work = 0
  for _ in 0..paths {
    from_lamp.clear()
    (beamed, likelihood) = lamp.random_direction(edit lamp_rng)
    @follow(lamp.position, beamed, likelihood, edit lamp_rng, edit from_lamp)

    from_point.clear()
    from_point.push(Stop { position, normal, reflectance: 1.0, spread: 0.0 })
    gaze = matte_direction(normal, edit point_rng)
    @follow(position, gaze, normal.dot(gaze) / pi, edit point_rng, edit from_point)

    lux = lamp.lumens() * @join(lamp, from_lamp, from_point)
    sum += lux
    squares += lux * lux
    work += (from_lamp.size + 1) * from_point.size
  }

  mean = sum / F64(paths)
  variance = max(squares / F64(paths) - mean * mean, 0.0)  // Only rounding could take it below 0.
  Estimate { lux: mean, error: (variance / F64(paths - 1)).sqrt(), work }
}

// A point that faces along the normal, and how hard to look for its light.
pub data Probe { position: Vector, normal: Vector, seed: Int, first_paths: F64, max_work: Int }

// Follows more and more paths, until the estimate is good enough or has taken `max_work`. In each
// round, half of them go to the lamps by their lumens, and half by how much their light varied in
// the round before.
pub fn Scene.reflected(
  self,
  lamps: [Lamp],
  probe: Probe,
  is_enough: fn(Estimate) -> Bool,
) -> Estimate {
  var deviations = lamps.map(each => each.lumens())
  var seeds = random.new(probe.seed), paths = probe.first_paths
  var all_paths = 0.0, sum = 0.0, variance = 0.0, work = 0
  all_lumens = deviations.sum()
  loop {
    all_deviations = deviations.sum()
    for at, each in lamps {
      by_lumens = each.lumens() / all_lumens
      by_deviation = if all_deviations > 0.0 { deviations[at] / all_deviations } else { by_lumens }
      share = (paths * (by_lumens + by_deviation) / 2.0).to_int() else panic("work is bounded")
      count = least_paths_per_lamp + share
      part = @sample(each, probe.position, probe.normal, count, seeds.next())
      deviations[at] = part.error * F64(count).sqrt()

      // A round's weight is fixed beforehand, so that luck in the earlier ones can't bias the mean.
      sum += paths * part.lux
      variance += (paths * part.error).powi(2)
      work += part.work
    }

    all_paths += paths
    estimate = Estimate { lux: sum / all_paths, error: variance.sqrt() / all_paths, work }
    if is_enough(estimate) or work >= probe.max_work { return estimate }
    paths = growth * all_paths
  }
}
