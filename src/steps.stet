// The steps of the search. Where there's no joint search to go on from, each priority gets a search
// of its own, and leaves a quota for the later ones.
part of dimming

// The best values so far, what later searches have to keep, and which aims were cut short.
data Progress { values: List<F64>, secured: Secured = Secured {}, cut_short: Set<Aim> = Set() }

fn Progress.adopt(edit self, answer: Answer, aim: Aim) {
  @values = answer.values
  if not answer.is_best { @cut_short.add(aim) }
}

// Secures as many of each kind of these goals as are met now.
fn Progress.keep(edit self, survey: Survey, goals: [Goal]) {
  levels = safe_levels(survey, @values)
  for kind in Kind.all {
    @secured.quotas.push(Quota(goals.filter(goal => goal.kind == kind), levels))
  }
}

// Looks only for levels that meet every goal. If there are any, that finds them far sooner than a
// search for the most does. A search that gets lost among dim levels starts again from bright ones.
fn meet_all(survey: Survey, goals: [Goal], secured: Secured, max_work: Size) -> List<F64>? {
  demands = goals.map(goal => Demand { goal, lux: goal.min_lux, terms: :required })
  signs = [1.0, -1.0]
  for sign in signs {
    posed = problem(survey, secured, demands, sign * token_lumen_cost(survey), 0.99)
    answer = branching.minimize(posed, all_off(survey), max_work / signs.size, values => {
      levels = safe_levels(survey, values)
      if secured.is_kept(levels) and goals.all(goal => goal.is_met(levels)) { 0.0 } else { 1.0 }
    })

    if answer.cost == 0.0 { return answer.values }
    if answer.is_best { break }
  }

  none
}

// A search that has to fill quotas can be cut short before it finds any levels at all. So this
// starts with an easier one, which leaves them filled as they are. Each may take `max_work`.
fn Progress.search_for(self, survey: Survey, goals: [Goal], max_work: Size) -> Answer {
  if not @secured.quotas.any(quota => quota.has_choice()) {
    return meet_most_goals(survey, goals, @secured, @values, max_work)
  }

  pinned = @secured.with_quotas_pinned_at(safe_levels(survey, @values))
  first = meet_most_goals(survey, goals, pinned, @values, max_work)
  meet_most_goals(survey, goals, @secured, first.values, max_work)
}

// Meets as many of the goals as it can, by priority and then by kind.
fn Progress.meet_most(edit self, survey: Survey, goals: [Goal], aim: Aim, max_work: Size) {
  ranks = Priority.all
    .map(priority => goals.filter(goal => goal.priority == priority))
    .filter(rank => not rank.is_empty())
  for rank in ranks {
    answer = @search_for(survey, rank, max_work / ranks.size)
    @adopt(answer, aim)
    @keep(survey, rank.filter(goal => goal.kind != :work))
    works = rank.filter(goal => goal.kind == :work)

    // It may have spent all its time on one more label, and never come to the works.
    if not answer.is_best and 0 < works.size < rank.size {
      @adopt(@search_for(survey, works, second_try_work(max_work / ranks.size)), aim)
    }

    @keep(survey, works)
  }
}

// Each is met when its original has its essential light.
fn essentials(goals: [Goal]) -> List<Goal> {
  goals
    .filter(goal => goal.essential_lux > 0)
    .map(goal => Goal { ..goal, min_lux: goal.essential_lux })
}

// Gives as many of the goals as it can their essential light.
fn Progress.meet_essentials(edit self, survey: Survey, goals: [Goal], max_work: Size) {
  wanted = essentials(goals)
  if wanted.is_empty() { return }
  if meet_all(survey, wanted, @secured, max_work) is some(values) {
    @values = values
    @keep(survey, wanted)
  } else {
    @meet_most(survey, wanted, :essentials, max_work)
  }
}

// Meets as many of the walkways as it can, and brings the others near their minimums.
fn Progress.light_walkways(
  edit self,
  survey: Survey,
  walkways: [Goal],
  joint: Answer?,
  max_work: Size,
) {
  // The reserve counts the met walkways itself, so it only needs the quotas for essential light.
  quotas = @secured.quotas
  if joint is some(answer) {
    // A walkway outweighs everything else there, so a joint search that finished has met the most.
    @values = answer.values
    if not answer.is_best {
      @adopt(meet_most_goals(survey, walkways, @secured, @values, max_work), :minimums)
    }
  } else {
    @meet_most(survey, walkways, :minimums, max_work)
    levels = safe_levels(survey, @values)
    if walkways.all(goal => goal.is_met(levels)) { return }
  }

  (secured, nearest) = brighten_walkways(survey, walkways, quotas, @values, max_work)
  @secured = secured
  @adopt(nearest, :nearness)
}

// Meets as many of the labels and works as it can.
fn Progress.meet_minimums(
  edit self,
  survey: Survey,
  goals: [Goal],
  joint: Answer?,
  budget: Budget,
) {
  if joint is some(answer) {
    // That answer still stands if it gives the walkways all that's reserved for them.
    if @secured.is_kept(safe_levels(survey, answer.values)) {
      @adopt(answer, :minimums)
    } else {
      @adopt(meet_most_goals(survey, goals, @secured, @values, budget.joint), :minimums)
    }
  } else {
    // The last searches keep each minimum that's met, so these quotas would only slow them down.
    secured = @secured
    @meet_most(survey, goals, :minimums, budget.minimums)
    @secured = secured
  }
}

// Keeps each of the survey's goals that's met, brings the others near, and then saves lumens.
fn Progress.finish(edit self, survey: Survey, budget: Budget) -> Choice {
  claim is_safe(survey.limits, result.levels)
  claim is_steady(survey.circuits, result.levels)

  narrowed = without_stray_light(survey, safe_levels(survey, @values))
  @adopt(brighten_the_rest(narrowed, @secured, @values, budget.brightening), :nearness)

  // If this search is cut short, that only costs lumens, which the report doesn't mention.
  leanest = use_least_light(narrowed, @secured, @values, budget.saving)
  Choice { levels: safe_levels(survey, leanest.values), cut_short: @cut_short }
}
