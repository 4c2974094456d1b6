// Says why a goal is underlit, so that staff know what to move or replace.
import ./balance { Goal, Survey }
import ./light { Level, Lux }

pub type Obstacle =
  | weak_lamps(most: Lux)     // It's underlit even with every dimmer at 100%.
  | works(names: List<Text>)  // More light for it would put these over their limits.

// Turns up the circuits that help the goal most, until a work is in the way. Returns none if the
// goal is met first, which a search that was cut short may have missed.
pub fn find(survey: Survey, goal: Goal, levels: [Level]) -> Obstacle? {
  all_full: List<Level> = List.filled(levels.size, 100)
  if not goal.is_met(all_full) { return :weak_lamps(goal.reading(all_full).total) }

  var raised = copy levels
  while not goal.is_met(raised) {
    shares = goal.dimmest_point(raised).shares
    circuits =
      List.filled_by(levels.size, circuit => circuit).filter(circuit => raised[circuit] < 100)
    best =
      circuits.max_by(circuit => shares[circuit].total()) else panic("it's met with all at 100%")
    raised[best] += 1
    exceeded = survey.limits.filter(limit => limit.reading(raised).total > limit.max_lux)
    if not exceeded.is_empty() { return :works(exceeded.map(limit => limit.name)) }
  }

  none
}
