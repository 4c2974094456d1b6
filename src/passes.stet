// The searches only propose dimmer levels. These proved passes decide which are used: they dim what
// isn't safe, top up what's underlit and switch off what nothing needs.
import ./light { Level, Point, exact_light, exact_microlux, microlux }
import ./main_light { MainLight, main_circuits }
import ./rules {
  is_needlessly_dim, is_no_higher, is_respected, is_safe, is_steady, is_underlit,
  lacks_essential_light, one_step_helps, uses_spare_light,
}
import ./survey { Goal, Limit, Survey, Threshold, underlit_goals }

// Lowers the circuit that gives this point the most light, a percent at a time, until it's safe.
fn dim_for_point(point: Point, max_lux: Threshold, edit levels: List<Level>) {
  claim exact_light(point, levels) <= exact_microlux(max_lux)
  claim is_no_higher(levels, old levels)
  claim if exact_light(point, old levels) <= exact_microlux(max_lux) { levels == old levels }

  while point.light(levels) > microlux(max_lux) { levels[point.strongest_circuit(levels)] -= 1 }
}

fn dim_for_limit(limit: Limit, edit levels: List<Level>) {
  claim is_respected(limit, levels)
  claim is_no_higher(levels, old levels)
  claim if is_respected(limit, old levels) { levels == old levels }

  for at, point in limit.points {
    // Dimming for this point can't brighten the earlier ones, so one pass is enough.
    spec before = levels
    dim_for_point(point, limit.max_lux, edit levels)
    prove every done in 0..at {
      exact_light(limit.points[done], levels) <= exact_light(limit.points[done], before)
    } by {
      light.dimmer_is_darker(limit.points[done], levels, before)
    }
  }
}

proof fn dimmer_is_respected(limit: Limit, lower: [Level], higher: [Level]) {
  require is_no_higher(lower, higher), is_respected(limit, higher)
  claim is_respected(limit, lower)

  prove every point in limit.points { exact_light(point, lower) <= exact_light(point, higher) } by {
    light.dimmer_is_darker(point, lower, higher)
  }
}

// Returns the proposal, with any dimmers turned down that have to be to keep within the limits.
fn dim_to_limits(limits: [Limit], proposal: [Level]) -> List<Level> {
  claim is_safe(limits, result)
  claim is_no_higher(result, proposal)
  claim if is_safe(limits, proposal) { result == proposal }

  var levels = copy proposal
  for at, limit in limits {
    spec before = levels
    dim_for_limit(limit, edit levels)
    prove every done in 0..at { is_respected(limits[done], levels) } by {
      dimmer_is_respected(limits[done], levels, before)
    }
  }

  levels
}

// Returns the proposal, with any dimmers turned down that have to be, and any that would then
// flicker switched off.
pub fn make_usable(survey: Survey, proposal: [Level]) -> List<Level> {
  require proposal.size == survey.circuits.size
  claim is_safe(survey.limits, result) and is_steady(survey.circuits, result)
  claim is_no_higher(result, proposal)
  claim if is_safe(survey.limits, proposal) and is_steady(survey.circuits, proposal) {
    result == proposal
  }

  dimmed = dim_to_limits(survey.limits, proposal)
  levels: List<Level> = List.filled_by(dimmed.size, at => {
    if dimmed[at] < survey.circuits[at].lowest_level { 0 } else { dimmed[at] }
  })

  prove every limit in survey.limits { is_respected(limit, levels) }

  levels
}

// Returns the levels with the circuit a step higher, if that's safe and the goal reads higher.
fn one_step_up(survey: Survey, goal: Goal, levels: [Level], circuit: Size) -> List<Level>? {
  claim (result is not none) == one_step_helps(survey, goal, levels, circuit)
  claim if result is some(raised) {
    is_safe(survey.limits, raised) and is_no_higher(levels, raised)
  }

  claim if result is some(raised) and is_steady(survey.circuits, levels) {
    is_steady(survey.circuits, raised)
  }

  if levels[circuit] == 100 { return none }
  var raised = copy levels
  raised[circuit] = survey.circuits[circuit].level_above(levels[circuit])
  if goal.reading(raised).total <= goal.reading(levels).total { return none }
  for limit in survey.limits {
    if limit.reading(raised).total > limit.max_lux { return none }
  }

  raised
}

// Of the circuits that can be turned up a step for an underlit goal, takes the one that helps
// most.
fn best_step_up(survey: Survey, goal: Goal, levels: [Level]) -> List<Level>? {
  claim if result is none { not is_needlessly_dim(survey, goal, levels) }
  claim if result is some(raised) {
    is_safe(survey.limits, raised) and is_no_higher(levels, raised)
  }

  claim if result is some(raised) and is_steady(survey.circuits, levels) {
    is_steady(survey.circuits, raised)
  }

  if goal.is_met(levels) { return none }
  steps =
    main_circuits(survey, goal).filter_map(circuit => one_step_up(survey, goal, levels, circuit))
  steps.max_by(raised => goal.reading(raised).total)
}

// Gives underlit goals the light that the limits can still spare: walkways first, and then by
// priority and kind. Unlike a search it's never cut short, since it takes at most 100 steps for
// each circuit.
fn top_up(survey: Survey, proposal: [Level]) -> List<Level> {
  proved require is_safe(survey.limits, proposal), is_steady(survey.circuits, proposal)
  claim is_safe(survey.limits, result) and is_steady(survey.circuits, result)
  claim is_no_higher(proposal, result)
  claim uses_spare_light(survey, result)

  goals =
    survey.goals.sorted_by(goal => (goal.kind != :walkway, Int(goal.priority), Int(goal.kind)))
  var levels = copy proposal
  loop {
    // Light for one goal can change which point of another is dimmest, so they're all tried again.
    var is_changed = false
    for at, goal in goals {
      invariant is_changed
        or every done in 0..at { not is_needlessly_dim(survey, goals[done], levels) }

      while best_step_up(survey, goal, levels) is some(raised) {
        levels = raised
        is_changed = true
      }
    }

    if not is_changed { return levels }
  }
}

// The fringe of every beam gives a trace of light, and less than this many microlux doesn't count.
const least_loss = 10_000

// Whether these lower levels keep the goal's minimum and its essential light, if it has them.
fn keeps_its_standing(goal: Goal, levels: [Level], lower: [Level]) -> Bool {
  (goal.is_met(lower) or not goal.is_met(levels))
    and (goal.is_below_essential(levels) or not goal.is_below_essential(lower))
}

// Whether switching the circuit off would take light that counts from an underlit goal.
fn draws_on(underlit: MainLight, circuit: Size, levels: [Level], without: [Level]) -> Bool {
  if not underlit.circuits.has(circuit) { return false }
  underlit.reached(levels) - underlit.reached(without) >= least_loss
    or underlit.goal.reading(without).total < underlit.goal.reading(levels).total
}

// Switches off each circuit that nothing would miss, starting with those that use the most lumens.
fn switch_off_needless(survey: Survey, proposal: [Level]) -> List<Level> {
  proved require is_safe(survey.limits, proposal), is_steady(survey.circuits, proposal)
  claim is_safe(survey.limits, result) and is_steady(survey.circuits, result)

  // Nothing loses its minimum or its essential light by it.
  claim every goal in survey.goals {
    (is_underlit(goal, proposal) or not is_underlit(goal, result))
      and (lacks_essential_light(goal, proposal) or not lacks_essential_light(goal, result))
  }

  underlit = underlit_goals(survey.goals, proposal).map(at => MainLight(survey, survey.goals[at]))
  var levels = copy proposal
  circuits: List<Size> = List.filled_by(levels.size, at => at)
  for circuit in circuits.sorted_by(at => -survey.circuits[at].lumens * proposal[at]) {
    if levels[circuit] == 0 { continue }
    var without = copy levels
    without[circuit] = 0
    if survey.goals.all(goal => keeps_its_standing(goal, levels, without))
        and not underlit.any(each => draws_on(each, circuit, levels, without)) {
      prove every limit in survey.limits { is_respected(limit, without) } by {
        dimmer_is_respected(limit, without, levels)
      }

      levels = without
    }
  }

  levels
}

// A search can leave light to spare if it's cut short, or where it left out stray light. Using that
// can make another circuit needless, and switching that off leaves more to spare. Stray light could
// keep the two going round, so this stops at the first levels that come up again.
pub fn tidy(survey: Survey, found: [Level]) -> List<Level> {
  proved require is_safe(survey.limits, found), is_steady(survey.circuits, found)
  claim is_safe(survey.limits, result) and is_steady(survey.circuits, result)
  claim uses_spare_light(survey, result)

  var levels = top_up(survey, found), tried = Set<List<Level>>()
  while not tried.has(levels) {
    tried.add(levels)
    levels = top_up(survey, switch_off_needless(survey, levels))
  }

  levels
}
