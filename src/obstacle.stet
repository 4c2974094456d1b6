// Says why a goal is underlit, so that staff know what to move or replace.
import ./balance { Goal, Limit, Survey }
import ./light { Level, Lux }

pub type Obstacle =
  | weak_lamps(most: Lux)     // It's underlit even with every dimmer at 100%.
  | works(names: List<Text>)  // More light for it would put these over their limits.

fn exceeded_names(limits: [Limit], levels: [Level]) -> List<Text> {
  var names = List<Text>()
  for limit in limits {
    if limit.reading(levels).total > limit.max_lux { names.push(limit.name) }
  }

  names
}

// The circuit that gives most to the goal's dimmest point, of those that can still be turned up.
fn best_circuit(goal: Goal, levels: [Level]) -> Size {
  shares = goal.dimmest_point(levels).shares
  var best: Size? = none, most = 0
  for circuit, share in shares {
    if levels[circuit] < 100 and share.total() > most { (best, most) = (circuit, share.total()) }
  }

  best else panic("it's met with all at 100%")
}

// Turns up the circuits that help the goal most, until it's met, or it reads higher and a work is
// over its limit. Stopping at the first such work could leave out another that's as much in the
// way, as when a walkway has one at each end.
fn turn_up(limits: [Limit], goal: Goal, levels: [Level]) -> List<Level> {
  start = goal.reading(levels).total
  var raised = copy levels
  loop {
    raised[best_circuit(goal, raised)] += 1
    if goal.reading(raised).total <= start { continue }
    if goal.is_met(raised) or not exceeded_names(limits, raised).is_empty() { return raised }
  }
}

// Returns none if the goal can be met with no work in the way, which a search that was cut short
// may have missed.
pub fn find(survey: Survey, goal: Goal, levels: [Level]) -> Obstacle? {
  require not goal.is_met(levels)

  all_full: List<Level> = List.filled(levels.size, 100)
  if not goal.is_met(all_full) { return :weak_lamps(goal.reading(all_full).total) }

  names = exceeded_names(survey.limits, turn_up(survey.limits, goal, levels))
  if names.is_empty() { none } else { :works(names) }
}
