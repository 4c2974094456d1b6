// A spotlight is a point whose intensity falls with the angle from its axis, as a power of the
// cosine. Its beam angle is the full width at which the intensity is half of the peak.
import math { pi, tau }
import random { Rng }
import ./description { Mistake, Spotlight, in_space }
import ./geometry { Plane, Vector }
import ./light { Level }
import ./room { Room, millimeter }

// Directions that get less than this share of the peak are left out of the reflected light.
const faintest_share = 1e-9

// A beam is integrated in at least this many steps across its width.
const steps_across_beam = 16.0

pub type Lamp {
  pub readonly position: Vector,
  axis: Vector,
  beam_radians: F64,
  exponent: F64,
  peak_candela: F64,
}

// `number` counts from 1, and is only for messages.
pub fn place(spotlight: Spotlight, number: Int, room: Room) -> Lamp {
  name = "spotlight {number}, on circuit \"{spotlight.circuit}\","
  position = in_space(spotlight.at)
  if not room.contains(position) { fail Mistake { message: "{name} is outside the room" } }
  if room.partitions.any(partition => partition.distance(position) < millimeter) {
    fail Mistake { message: "{name} is inside a partition: move it to one side" }
  }

  to_target = in_space(spotlight.aim) - position
  if to_target.length() < millimeter { fail Mistake { message: "{name} is aimed at itself" } }
  beam_radians = spotlight.beam.to_radians()
  exponent = 0.5.ln() / (beam_radians / 2.0).cos().ln()
  Lamp {
    position,
    axis: to_target.normalize_or_zero(),
    beam_radians,
    exponent,
    peak_candela: F64(spotlight.lumens) * (exponent + 1.0) / tau,
  }
}

fn Lamp.candela(self, direction: Vector) -> F64 {
  cosine = @axis.dot(direction)
  if cosine > 0.0 { @peak_candela * cosine.pow(@exponent) } else { 0.0 }
}

pub fn Lamp.lumens(self) -> F64 { @peak_candela * tau / (@exponent + 1.0) }

pub fn Lamp.dimmed_to(self, level: Level) -> Lamp {
  Lamp { ..self, peak_candela: @peak_candela * F64(level) / 100.0 }
}

// Where a random ray of its light goes, and the chance of that for each steradian.
pub fn Lamp.random_direction(self, edit rng: Rng) -> (Vector, F64) {
  outside = 1.0 - rng.float()  // This share of its light is further from the axis.
  cosine = outside.pow(1.0 / (@exponent + 1.0))
  (geometry.tilted(@axis, cosine, rng.float()), (@exponent + 1.0) / tau * outside / cosine)
}

fn unit(vector: Vector) -> Vector { vector.normalize() else panic("the lamp is off the surface") }

// The light on a point that faces along the normal, if nothing is in the way.
pub fn Lamp.lux_at(self, point: Vector, normal: Vector) -> F64 {
  if not Plane.through(point, normal).has_in_front(@position) { return 0.0 }
  ray = point - @position
  direction = unit(ray)
  @candela(direction) * -normal.dot(direction) / ray.length_squared()
}

fn angle_between(a: Vector, b: Vector) -> F64 { a.cross(b).length().atan2(a.dot(b)) }

// No point of the polygon gets more light than this. The smaller it is, the closer the bound.
pub fn Lamp.most_lux_on(self, polygon: [Vector], plane: Plane) -> F64 {
  if not plane.has_in_front(@position) { return 0.0 }
  (ray, radius) = (geometry.center(polygon) - @position, geometry.radius(polygon))
  spread = if radius < ray.length() { (radius / ray.length()).asin() } else { pi }
  cosine = max(angle_between(@axis, ray) - spread, 0.0).cos()
  height = plane.distance(@position)
  nearest = max(ray.length() - radius, height)
  @peak_candela * max(cosine, 0.0).pow(@exponent) * height / nearest.powi(3)
}

// How far one has to go, near this point, for the lamp's light to change much. Across a beam, it's
// the standard deviation of the bell curve that the light follows.
pub fn Lamp.detail_at(self, point: Vector) -> F64 {
  (point - @position).length() / (@exponent + 3.0).sqrt()
}

// The solid angle between three directions, by the formula of Van Oosterom and Strackee.
fn solid_angle(a: Vector, b: Vector, c: Vector) -> F64 {
  2.0 * a.dot(b.cross(c)).abs().atan2(1.0 + a.dot(b) + b.dot(c) + c.dot(a))
}

// Splits the triangle of directions until its parts are small beside the beam, so that a narrow
// beam isn't missed in a large patch.
fn Lamp.lumens_between(self, a: Vector, b: Vector, c: Vector) -> F64 {
  middle = unit(a + b + c)
  width = max(angle_between(a, b), max(angle_between(b, c), angle_between(c, a)))
  if width <= @beam_radians / steps_across_beam { return @candela(middle) * solid_angle(a, b, c) }
  edge_of_light = faintest_share.pow(1.0 / @exponent).acos()
  if angle_between(@axis, middle) > edge_of_light + width { return 0.0 }

  (ab, bc, ca) = (unit(a + b), unit(b + c), unit(c + a))
  @lumens_between(a, ab, ca)
    + @lumens_between(ab, b, bc)
    + @lumens_between(ca, bc, c)
    + @lumens_between(ab, bc, ca)
}

// All the light that lands on a polygon that faces the lamp, if nothing is in the way.
pub fn Lamp.lumens_on(self, polygon: [Vector]) -> F64 {
  directions = polygon.map(corner => unit(corner - @position))
  var lumens = 0.0
  for at in 2..directions.size {
    lumens += @lumens_between(directions[0], directions[at - 1], directions[at])
  }

  lumens
}

// The point of the plane that this lamp lights most, or none if it doesn't light the plane's front.
pub fn Lamp.hot_spot(self, plane: Plane) -> Vector? {
  if not plane.has_in_front(@position) { return none }

  // At an angle x from the normal, with the axis at an angle a, the light goes with
  // cos(a - x)^n cos(x)^3. That peaks where t = tan x solves 3 sin(a) t² + (n + 3) cos(a) t = n sin
  // a.
  cosine = -plane.normal.dot(@axis)
  sideways = @axis + plane.normal.scale(cosine)
  linear = (@exponent + 3.0) * cosine
  divisor = linear + (linear * linear + 12.0 * @exponent * sideways.length_squared()).sqrt()
  if divisor <= 0.0 { return none }
  ray = sideways.scale(2.0 * @exponent / divisor) - plane.normal
  @position + ray.scale(plane.distance(@position))
}
