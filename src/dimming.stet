// Chooses the dimmer levels, in a series of searches. This file has the order of the steps, and
// steps.stet has what each one does, with the searches in searches.stet and the work in
// budget.stet. Each step keeps what the earlier ones gained, which is in secured.stet, quota.stet
// and reserve.stet.
part budget, quota, reserve, searches, secured, steps

import ./branching { Answer, Problem }
import ./light { Level, Point, microlux }
import ./main_light { MainLight }
import ./passes { make_usable, tidy }
import ./rules { is_safe, is_steady, uses_spare_light }
import ./simplex { Constraint, Term, Variable }
import ./survey { Goal, Kind, Priority, Survey, Threshold }

// What a search tries for: more goals with their essential light, more with their minimums, or more
// light on those that are underlit.
pub type Aim = essentials | minimums | nearness

// If the search for an aim was cut short, other levels might do better by it.
pub data Choice { levels: List<Level>, cut_short: Set<Aim> = Set() }

// Nothing is reserved for a walkway that asks for no light, or would read 0 with all of it.
fn walkways_in_reach(survey: Survey) -> List<Goal> {
  all_full: List<Level> = List.filled(survey.circuits.size, 100)
  survey.goals.filter(
    goal => goal.kind == :walkway and min(goal.min_lux, goal.reading(all_full).total) > 0
  )
}

fn without_walkways(survey: Survey) -> Survey {
  Survey { ..survey, goals: survey.goals.filter(goal => goal.kind != :walkway) }
}

// The steps can be taken in two ways. Unless staff have said what gives way, the goals fall into
// just three groups, which one search can weigh against each other. That joint search usually
// settles steps 2 to 5 by itself, and so it's the quicker way. With essential light or priorities
// there are too many groups for a float's precision. This then returns none, and each step searches
// for its groups in turn.
fn joint_search(survey: Survey, budget: Budget) -> Answer? {
  if survey.goals.any(goal => goal.priority != :normal or goal.essential_lux > 0) { return none }
  meet_most_goals(survey, survey.goals, Secured {}, all_off(survey), budget.joint)
}

fn meets_every_walkway(survey: Survey, values: [F64]) -> Bool {
  levels = safe_levels(survey, values)
  survey.goals.all(goal => goal.kind != :walkway or goal.is_met(levels))
}

// The steps are numbered as in README.md. Step 1, the limits, is part of every search.
fn take_steps(survey: Survey, budget: Budget) -> Choice {
  claim is_safe(survey.limits, result.levels)
  claim is_steady(survey.circuits, result.levels)

  var progress = Progress { values: all_off(survey) }
  joint = joint_search(survey, budget)

  // A joint search only counts what's met. So it can't settle an underlit walkway's light, which
  // comes before any label or work.
  if joint is some(answer) and meets_every_walkway(survey, answer.values) {
    progress.adopt(answer, :minimums)
    return progress.finish(survey, budget)
  }

  (walkways, rest) = (walkways_in_reach(survey), without_walkways(survey))
  progress.meet_essentials(survey, walkways, budget.walkways)        // Step 2
  progress.light_walkways(survey, walkways, joint, budget.walkways)  // Step 3
  progress.meet_essentials(survey, rest.goals, budget.essentials)    // Step 4
  progress.meet_minimums(survey, rest.goals, joint, budget)          // Step 5
  progress.finish(rest, budget)                                      // Steps 6 and 7
}

pub fn choose(survey: Survey, max_work: Size = usual_max_work) -> Choice {
  claim is_safe(survey.limits, result.levels)
  claim uses_spare_light(survey, result.levels)
  claim is_steady(survey.circuits, result.levels)

  var choice = take_steps(survey, Budget(max_work))
  choice.levels = tidy(survey, choice.levels)

  // No levels could meet more than all of them.
  if survey.goals.all(goal => goal.is_met(choice.levels)) {
    _ = choice.cut_short.swap_remove(:minimums)
  }

  choice
}
