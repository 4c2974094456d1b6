// Says why a goal is underlit, so that staff know what to move or replace.
import ./light { Level, Lux, exact_gain, exact_light, exact_microlux }
import ./rules { is_no_higher, is_respected, is_safe, is_steady, is_underlit, reads_higher }
import ./survey { Goal, Limit, Survey }

pub type Obstacle =
  | weak_lamps(most: Lux)          // It's underlit even with every dimmer at 100%.
  | limits(positions: List<Size>)  // More light for it would exceed these of the survey's limits.

// The positions are those of the limits that are exceeded, and of no others.
spec fn lists_the_exceeded(positions: [Size], limits: [Limit], levels: [Level]) -> Bool {
  (every at in positions { at < limits.size })
    and every at in 0..limits.size { positions.has(at) == not is_respected(limits[at], levels) }
}

spec fn lights(goal: Goal, circuit: Int) -> Bool {
  any point in goal.points { exact_gain(point, circuit) > 0 }
}

// No circuit is turned down, and only those that light the goal are turned up.
spec fn is_turned_up_for(goal: Goal, levels: [Level], raised: [Level]) -> Bool {
  is_no_higher(levels, raised) and every circuit in 0..levels.size {
    raised[circuit] == levels[circuit] or lights(goal, circuit)
  }
}

fn exceeded(limits: [Limit], levels: [Level]) -> List<Size> {
  claim lists_the_exceeded(result, limits, levels)
  claim result.is_empty() == is_safe(limits, levels)

  var positions = List<Size>()
  for at, limit in limits {
    if limit.reading(levels).total > limit.max_lux { positions.push(at) }
  }

  positions
}

// The circuit that gives most to the goal's dimmest point, of those that can still be turned up.
fn best_circuit(goal: Goal, levels: [Level]) -> Size {
  claim lights(goal, result)

  shares = goal.dimmest_point(levels).shares
  var best: Size? = none, most = 0
  for circuit, share in shares {
    if levels[circuit] < 100 and share.total() > most { (best, most) = (circuit, share.total()) }
  }

  best else panic("it's met with all at 100%")
}

// Turns up the circuits that help the goal most, until it's met, or it reads higher and a limit is
// exceeded. Stopping at the first such limit could leave out another that's as much in the
// way, as when a walkway has one at each end.
fn turn_up(survey: Survey, goal: Goal, levels: [Level]) -> List<Level> {
  proved require is_steady(survey.circuits, levels)
  claim is_steady(survey.circuits, result)
  claim is_turned_up_for(goal, levels, result) and reads_higher(goal, result, levels)
  claim not (is_underlit(goal, result) and is_safe(survey.limits, result))

  start = goal.reading(levels).total
  var raised = copy levels
  loop {
    circuit = best_circuit(goal, raised)
    raised[circuit] = survey.circuits[circuit].level_above(raised[circuit])
    if goal.reading(raised).total <= start { continue }
    if goal.is_met(raised) or not exceeded(survey.limits, raised).is_empty() { return raised }
  }
}

// Returns none if the goal can be met with no limit in the way, which a search that was cut short
// may have missed.
pub fn find(survey: Survey, goal: Goal, levels: [Level]) -> Obstacle? {
  proved require is_steady(survey.circuits, levels)
  require not goal.is_met(levels)

  // When the lamps are blamed, no levels at all would read higher than is said, or be enough.
  claim if result is some(:weak_lamps(most)) {
    most < goal.min_lux and every other: List<Level> {
      if other.size == levels.size {
        any point in goal.points { exact_light(point, other) < exact_microlux(most) + 100_000 }
      }
    }
  }

  // When limits are blamed, the lamps would be enough. Turning some of the goal's own circuits up
  // makes it read higher, and exceeds just those limits.
  claim if result is some(:limits(positions)) {
    not positions.is_empty()
      and (any other: List<Level> { not is_underlit(goal, other) })
      and any raised: List<Level> {
        is_turned_up_for(goal, levels, raised)
          and is_steady(survey.circuits, raised)
          and reads_higher(goal, raised, levels)
          and lists_the_exceeded(positions, survey.limits, raised)
      }
  }

  claim if result is none {
    any raised: List<Level> {
      is_no_higher(levels, raised)
        and is_steady(survey.circuits, raised)
        and is_safe(survey.limits, raised)
        and not is_underlit(goal, raised)
    }
  }

  all_full: List<Level> = List.filled(levels.size, 100)
  if not goal.is_met(all_full) { return :weak_lamps(goal.reading(all_full).total) }

  positions = exceeded(survey.limits, turn_up(survey, goal, levels))
  if positions.is_empty() { none } else { :limits(positions) }
}
