// Chooses levels when staff have said what gives way. One search can't weigh so many groups against
// each other within a float's precision, so each priority gets its own, and leaves a quota.
part of dimming

// The best values so far, what later searches have to keep, and which aims were cut short.
data Progress { values: List<F64>, secured: Secured = Secured {}, cut_short: Set<Aim> = Set() }

fn Progress.adopt(edit self, answer: Answer, aim: Aim) {
  @values = answer.values
  if not answer.is_best { @cut_short.add(aim) }
}

fn Progress.keep(edit self, survey: Survey, goals: [Goal]) {
  levels = safe_levels(survey, @values)
  for kind in Kind.all {
    @secured.quotas.push(Quota(goals.filter(goal => goal.kind == kind), levels))
  }
}

// Looks only for levels that meet every goal. If there are any, that finds them far sooner than a
// search for the most does. A search that gets lost among dim levels starts again from bright ones.
fn meet_all(survey: Survey, goals: [Goal], secured: Secured, max_work: Size) -> List<F64>? {
  demands = goals.map(goal => Demand { goal, lux: goal.min_lux, terms: :required })
  all_off = List.filled(survey.circuits.size, 0.0)
  signs = [1.0, -1.0]
  for sign in signs {
    posed = problem(survey, secured, demands, sign * token_lumen_cost(survey), 0.99)
    answer = branching.minimize(posed, all_off, max_work / signs.size, values => {
      levels = safe_levels(survey, values)
      if secured.is_kept(levels) and goals.all(goal => goal.is_met(levels)) { 0.0 } else { 1.0 }
    })

    if answer.cost == 0.0 { return answer.values }
    if answer.is_best { break }
  }

  none
}

// A search that has to fill quotas can be cut short before it finds any levels at all. So this
// starts with an easier one, which leaves them filled as they are. Each may take `max_work`.
fn Progress.search_for(self, survey: Survey, goals: [Goal], max_work: Size) -> Answer {
  if not @secured.quotas.any(quota => quota.has_choice()) {
    return meet_most_goals(survey, goals, @secured, @values, max_work)
  }

  pinned = @secured.with_quotas_pinned_at(safe_levels(survey, @values))
  first = meet_most_goals(survey, goals, pinned, @values, max_work)
  meet_most_goals(survey, goals, @secured, first.values, max_work)
}

// Meets as many of the goals as it can, by priority and then by kind.
fn Progress.meet_most(edit self, survey: Survey, goals: [Goal], aim: Aim, max_work: Size) {
  ranks = Priority.all
    .map(priority => goals.filter(goal => goal.priority == priority))
    .filter(rank => not rank.is_empty())
  for rank in ranks {
    answer = @search_for(survey, rank, max_work / ranks.size)
    @adopt(answer, aim)
    @keep(survey, rank.filter(goal => goal.kind != :work))
    works = rank.filter(goal => goal.kind == :work)

    // It may have spent all its time on one more label, and never come to the works.
    if not answer.is_best and 0 < works.size < rank.size {
      @adopt(@search_for(survey, works, second_try_work(max_work / ranks.size)), aim)
    }

    @keep(survey, works)
  }
}

// Brings any underlit walkways near their minimums. That counts the met ones itself, so it only
// needs the quotas for essential light.
fn Progress.bring_near(
  edit self,
  survey: Survey,
  walkways: [Goal],
  quotas: [Quota],
  max_work: Size,
) {
  (secured, nearest) = brighten_walkways(survey, walkways, quotas, @values, max_work)
  @secured = secured
  @adopt(nearest, :nearness)
}

// Each is met when its original has its essential light.
fn essentials(goals: [Goal]) -> List<Goal> {
  goals
    .filter(goal => goal.essential_lux > 0)
    .map(goal => Goal { ..goal, min_lux: goal.essential_lux })
}

fn Progress.meet_essentials(edit self, survey: Survey, goals: [Goal], max_work: Size) {
  wanted = essentials(goals)
  if wanted.is_empty() { return }
  if meet_all(survey, wanted, @secured, max_work) is some(values) {
    @values = values
    @keep(survey, wanted)
  } else {
    @meet_most(survey, wanted, :essentials, max_work)
  }
}

// Goes on from levels that meet the most of the survey's goals.
fn Progress.finish(edit self, survey: Survey, budget: Budget) -> Choice {
  claim is_safe(survey.limits, result.levels)
  claim is_steady(survey.circuits, result.levels)

  narrowed = without_stray_light(survey, safe_levels(survey, @values))
  @adopt(brighten_the_rest(narrowed, @secured, @values, budget.brightening), :nearness)

  // If this search is cut short, that only costs lumens, which the report doesn't mention.
  leanest = use_least_light(narrowed, @secured, @values, budget.saving)
  Choice { levels: safe_levels(survey, leanest.values), cut_short: @cut_short }
}

fn choose_in_steps(survey: Survey, budget: Budget) -> Choice {
  claim is_safe(survey.limits, result.levels)
  claim is_steady(survey.circuits, result.levels)

  (walkways, rest) = (walkways_in_reach(survey), without_walkways(survey))
  var progress = Progress { values: List.filled(survey.circuits.size, 0.0) }
  progress.meet_essentials(survey, walkways, budget.walkways)
  walkway_quotas = progress.secured.quotas
  progress.meet_most(survey, walkways, :minimums, budget.walkways)
  levels = safe_levels(survey, progress.values)
  if not walkways.all(goal => goal.is_met(levels)) {
    progress.bring_near(survey, walkways, walkway_quotas, budget.walkways)
  }

  progress.meet_essentials(survey, rest.goals, budget.essentials)

  // The last searches keep each minimum that's met, so quotas for those would only slow them down.
  secured = progress.secured
  progress.meet_most(survey, rest.goals, :minimums, budget.minimums)
  progress.secured = secured
  progress.finish(rest, budget)
}
