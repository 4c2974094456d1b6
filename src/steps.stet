// Chooses levels when staff have said what gives way. One search can't weigh so many groups against
// each other within a float's precision, so each priority gets its own, and leaves a quota.
part of dimming

// The best values so far, and what later searches have to keep.
data Progress { values: List<F64>, secured: Secured = Secured {} }

fn Progress.keep(edit self, survey: Survey, goals: [Goal]) {
  levels = safe_levels(survey, @values)
  for kind in Kind.all {
    @secured.quotas.push(Quota(goals.filter(goal => goal.kind == kind), levels))
  }
}

// Looks only for levels that meet every goal. If there are any, that finds them far sooner than a
// search for the most does. A search that gets lost among dim levels starts again from bright ones.
fn meet_all(survey: Survey, goals: [Goal], secured: Secured, max_work: Size) -> List<F64>? {
  demands = goals.map(goal => Demand { goal, lux: goal.min_lux, terms: :required })
  all_off = List.filled(survey.circuits.size, 0.0)
  signs = [1.0, -1.0]
  for sign in signs {
    posed = problem(survey, secured, demands, sign * token_lumen_cost(survey), 0.99)
    answer = branching.minimize(posed, all_off, max_work / signs.size, values => {
      levels = safe_levels(survey, values)
      if secured.is_kept(levels) and goals.all(goal => goal.is_met(levels)) { 0.0 } else { 1.0 }
    })

    if answer.cost == 0.0 { return answer.values }
    if answer.is_best { break }
  }

  none
}

// A search that has to fill quotas can be cut short before it finds any levels at all. So this
// starts with an easier one, which leaves them filled as they are. Each may take `max_work`.
fn Progress.search_for(self, survey: Survey, goals: [Goal], max_work: Size) -> Answer {
  if not @secured.quotas.any(quota => quota.has_choice()) {
    return meet_most_goals(survey, goals, @secured, @values, max_work)
  }

  pinned = @secured.with_quotas_pinned_at(safe_levels(survey, @values))
  first = meet_most_goals(survey, goals, pinned, @values, max_work)
  meet_most_goals(survey, goals, @secured, first.values, max_work)
}

// Meets as many of the goals as it can, by priority and then by kind. Returns false if a search was
// cut short.
fn Progress.meet_most(edit self, survey: Survey, goals: [Goal], max_work: Size) -> Bool {
  ranks = Priority.all
    .map(priority => goals.filter(goal => goal.priority == priority))
    .filter(rank => not rank.is_empty())
  var is_best = true
  for rank in ranks {
    answer = @search_for(survey, rank, max_work / ranks.size)
    @values = answer.values
    @keep(survey, rank.filter(goal => goal.kind != :work))
    works = rank.filter(goal => goal.kind == :work)
    if not answer.is_best {
      is_best = false

      // It may have spent all its time on one more label, and never come to the works.
      if 0 < works.size < rank.size {
        @values = @search_for(survey, works, second_try_work(max_work / ranks.size)).values
      }
    }

    @keep(survey, works)
  }

  is_best
}

// Brings any underlit walkways near their minimums. That counts the met ones itself, so it only
// needs the quotas for essential light. Returns false if the search was cut short.
fn Progress.bring_near(
  edit self,
  survey: Survey,
  walkways: [Goal],
  quotas: [Quota],
  max_work: Size,
) -> Bool {
  levels = safe_levels(survey, @values)
  if walkways.all(goal => goal.is_met(levels)) { return true }
  (secured, nearest) = brighten_walkways(survey, walkways, quotas, @values, max_work)
  self = Progress { values: nearest.values, secured }
  nearest.is_best
}

// Each is met when its original has its essential light.
fn essentials(goals: [Goal]) -> List<Goal> {
  goals
    .filter(goal => goal.essential_lux > 0)
    .map(goal => Goal { ..goal, min_lux: goal.essential_lux })
}

// Returns false if a search was cut short.
fn Progress.meet_essentials(edit self, survey: Survey, goals: [Goal], max_work: Size) -> Bool {
  wanted = essentials(goals)
  if wanted.is_empty() { return true }
  @values =
    meet_all(survey, wanted, @secured, max_work) else return @meet_most(survey, wanted, max_work)
  @keep(survey, wanted)
  true
}

fn choose_in_steps(survey: Survey, budget: Budget) -> Choice {
  claim is_safe(survey.limits, result.levels)
  claim is_steady(survey.circuits, result.levels)

  (walkways, rest) = (walkways_in_reach(survey), without_walkways(survey))
  var progress = Progress { values: List.filled(survey.circuits.size, 0.0) }
  saves_most_walkways = progress.meet_essentials(survey, walkways, budget.walkways)
  walkway_quotas = progress.secured.quotas
  meets_most_walkways = progress.meet_most(survey, walkways, budget.walkways)
  walkways_come_nearest = progress.bring_near(survey, walkways, walkway_quotas, budget.walkways)
  saves_most_others = progress.meet_essentials(survey, rest.goals, budget.essentials)

  // The last searches keep each minimum that's met, so quotas for those would only slow them down.
  secured = progress.secured
  meets_most_others = progress.meet_most(survey, rest.goals, budget.minimums)
  (levels, others_come_nearest) = finish(rest, secured, progress.values, budget)
  Choice {
    levels,
    meets_most: meets_most_walkways and meets_most_others,
    comes_nearest: walkways_come_nearest and others_come_nearest,
    meets_most_essentials: saves_most_walkways and saves_most_others,
  }
}
