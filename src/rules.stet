// The terms in which claims state the rules that staff rely on. None of them runs, and they share
// no code with the functions that they judge.
import ./light { Level, exact_gain, exact_light, exact_microlux }
import ./survey { Circuit, Goal, Limit, Survey }

pub spec fn is_respected(limit: Limit, levels: [Level]) -> Bool {
  every point in limit.points { exact_light(point, levels) <= exact_microlux(limit.max_lux) }
}

pub spec fn is_safe(limits: [Limit], levels: [Level]) -> Bool {
  every limit in limits { is_respected(limit, levels) }
}

// Each circuit has a level, and is off or at its lowest level or above.
pub spec fn is_steady(circuits: [Circuit], levels: [Level]) -> Bool {
  levels.size == circuits.size
    and every at in 0..levels.size { levels[at] == 0 or levels[at] >= circuits[at].lowest_level }
}

pub spec fn is_underlit(goal: Goal, levels: [Level]) -> Bool {
  any point in goal.points { exact_light(point, levels) < exact_microlux(goal.min_lux) }
}

pub spec fn lacks_essential_light(goal: Goal, levels: [Level]) -> Bool {
  any point in goal.points {
    exact_light(point, levels) < exact_microlux(goal.essential_lux)
  }
}

// A goal's reading is the light at its dimmest point, in whole tenths of a lux.
pub spec fn reads_higher(goal: Goal, raised: [Level], levels: [Level]) -> Bool {
  any dimmest in goal.points {
    every point in goal.points {
      exact_light(point, raised) / 100_000 > exact_light(dimmest, levels) / 100_000
    }
  }
}

// By itself, at the lowest level at which it's on, the circuit keeps within every limit.
pub spec fn is_usable(survey: Survey, circuit: Int) -> Bool {
  0 <= circuit < survey.circuits.size and every limit in survey.limits {
    every point in limit.points {
      exact_gain(point, circuit) * max(survey.circuits[circuit].lowest_level, 1)
        <= exact_microlux(limit.max_lux)
    }
  }
}

// At 100%, a main circuit gives one of the goal's points a quarter of the minimum, or a quarter of
// what any usable circuit would.
pub spec fn is_main_circuit(survey: Survey, goal: Goal, circuit: Int) -> Bool {
  is_usable(survey, circuit) and any point in goal.points {
    4 * 100 * exact_gain(point, circuit) >= exact_microlux(goal.min_lux)
      or every other in 0..survey.circuits.size {
        if is_usable(survey, other) { 4 * exact_gain(point, circuit) >= exact_gain(point, other) }
      }
  }
}

// A step is one percent, or from off to the circuit's lowest level.
pub spec fn one_step_helps(survey: Survey, goal: Goal, levels: [Level], circuit: Int) -> Bool {
  if not (0 <= circuit < min(levels.size, survey.circuits.size) and levels[circuit] < 100) {
    return false
  }

  raised =
    levels.with_item_at(circuit, max(levels[circuit] + 1, survey.circuits[circuit].lowest_level))
  reads_higher(goal, raised, levels) and is_safe(survey.limits, raised)
}

pub spec fn is_needlessly_dim(survey: Survey, goal: Goal, levels: [Level]) -> Bool {
  is_underlit(goal, levels) and any circuit in 0..levels.size {
    is_main_circuit(survey, goal, circuit) and one_step_helps(survey, goal, levels, circuit)
  }
}

// Nothing that's underlit would read higher with a step up on one of its main circuits,
// unless that put a work or a label over its limit.
pub spec fn uses_spare_light(survey: Survey, levels: [Level]) -> Bool {
  every goal in survey.goals { not is_needlessly_dim(survey, goal, levels) }
}

pub spec fn is_no_higher(lower: [Level], higher: [Level]) -> Bool {
  lower.size == higher.size and every circuit in 0..lower.size { lower[circuit] <= higher[circuit] }
}
