// Every lamp adds a little to everything, so an underlit goal would turn up the whole room for a
// few lux. It only counts the light of its main circuits instead.
import ./light { Level, microlux }
import ./rules { is_main_circuit, is_usable }
import ./survey { Goal, Survey }

fn usable_circuits(survey: Survey) -> List<Size> {
  claim every circuit in result { circuit < survey.circuits.size }
  claim every circuit in 0..survey.circuits.size {
    result.has(circuit) == is_usable(survey, circuit)
  }

  var usable = List<Size>()
  for at, circuit in survey.circuits {
    lowest = circuit.level_above(0)
    is_safe_alone = survey.limits.all(
      limit => limit.points.all(
        point => point.shares[at].total() * lowest <= microlux(limit.max_lux)
      )
    )
    if is_safe_alone { usable.push(at) }
  }

  usable
}

pub fn main_circuits(survey: Survey, goal: Goal) -> List<Size> {
  claim every circuit in 0..survey.circuits.size {
    result.has(circuit) == is_main_circuit(survey, goal, circuit)
  }

  usable = usable_circuits(survey)
  usable.filter(circuit => goal.points.any(point => {
    gain = point.shares[circuit].total()
    400 * gain >= microlux(goal.min_lux)
      or usable.all(other => point.shares[other].total() <= 4 * gain)
  }))
}

// A goal beside its main circuits. `narrowed` is the same goal, with just their light.
pub data MainLight { goal: Goal, circuits: List<Size>, narrowed: Goal }

// All of a goal's main circuits count at all of its points.
pub fn MainLight.new(survey: Survey, goal: Goal) -> MainLight {
  circuits = main_circuits(survey, goal)
  narrowed = Goal { ..goal, points: goal.points.map(point => point.with_only(circuits)) }
  MainLight { goal, circuits, narrowed }
}

// The least that the main circuits give any of its points, in microlux.
pub fn MainLight.reached(self, levels: [Level]) -> Int {
  @narrowed.dimmest_point(levels).light(levels)
}

// These microlux, as a share of the minimum.
pub fn MainLight.share_of(self, reached: Int) -> F64 { F64(reached) / F64(microlux(@goal.min_lux)) }

// The share of its minimum that it gets from its main circuits, or 1 if it's met.
pub fn MainLight.share(self, levels: [Level]) -> F64 {
  if @goal.is_met(levels) { 1.0 } else { @share_of(@reached(levels)) }
}

// The same, rounded down to a tenth of a lux as a reading is.
pub fn MainLight.rounded_share(self, levels: [Level]) -> F64 {
  if @goal.is_met(levels) { 1.0 } else { @share_of(microlux(@narrowed.reading(levels).total)) }
}
