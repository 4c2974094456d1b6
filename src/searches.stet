// The searches that the steps are made of. Each poses a linear program, in which the levels are
// whole numbers, and judges the answers exactly.
part of dimming

// When light isn't what a search is about, all the lamps at 100% cost this much. It only breaks
// ties.
const token_light_cost = 0.0001

// The simplex method goes in circles among variables that cost nothing. So those of a quota or a
// reserve get unequal costs, which are small shares of this.
const token_variable_cost = 0.00001

// A search for more light on underlit goals only looks for what would save more than this.
const least_brightening = 0.001

// Light comes in whole microlux, so this much leeway lets no other levels through. Without it,
// rounding could shut out levels that meet a limit or a minimum exactly.
const leeway_microlux = 0.5

type Terms = required | all_or_nothing(reward: F64) | in_proportion(reward: F64)

// What one search asks for one goal.
data Demand { goal: read Goal, lux: Threshold, terms: Terms }

// What a search gains by meeting the demand in full.
fn Demand.reward(self) -> F64 {
  match @terms {
    :required => 0.0
    :all_or_nothing(worth) | :in_proportion(worth) => worth
  }
}

// What the demand adds to a search's cost at these levels.
fn Demand.cost(self, levels: [Level]) -> F64 {
  (reached, wanted) = (@goal.dimmest_point(levels).light(levels), microlux(@lux))
  if reached >= wanted { return -@reward() }
  match @terms {
    :required => F64.infinity()
    :all_or_nothing(_) => 0.0
    :in_proportion(worth) => -worth * F64(reached) / F64(wanted)
  }
}

fn term(variable: Size, weight: F64) -> Term { Term { variable, weight } }

fn light_terms(point: Point, scale: F64) -> List<Term> {
  List.filled_by(point.shares.size, variable => Term {
    variable,
    weight: F64(point.shares[variable].total()) * scale,
  })
}

fn requirements(goal: Goal, lux: Threshold) -> List<Constraint> {
  goal.points.map(
    point => Constraint(light_terms(point, 1.0), F64(microlux(lux)) - leeway_microlux)
  )
}

// There's a variable for each circuit's level, and then one for how much of each optional demand is
// met, from 0 to 1. A required one has none, since variables that are fixed at 1 cost the simplex
// method many steps, and can make it stall.
fn problem(
  survey: Survey,
  secured: Secured,
  demands: [Demand],
  lumen_cost: F64,
  least_saving: F64,
) -> Problem {
  var variables = survey.circuits.map(circuit => Variable {
    low: 0.0,
    high: 100.0,
    cost: F64(circuit.lumens) * lumen_cost,
  })

  var constraints = List<Constraint>(), whole = List<Size>()
  for limit in survey.limits {
    for point in limit.points {
      constraints.push(
        Constraint(light_terms(point, -1.0), -F64(microlux(limit.max_lux)) - leeway_microlux)
      )
    }
  }

  for demand in demands {
    if demand.terms is :required {
      constraints.append(requirements(demand.goal, demand.lux))
      continue
    }

    met = Term { variable: variables.size, weight: -F64(microlux(demand.lux)) }
    is_whole = demand.terms is :all_or_nothing(_)
    if is_whole { whole.push(met.variable) }
    variables.push(Variable { low: 0.0, high: 1.0, cost: -demand.reward() })
    for point in demand.goal.points {
      constraints.push(
        Constraint(light_terms(point, 1.0) + [met], if is_whole { -leeway_microlux } else { 0.0 })
      )
    }
  }

  var posed = Problem { variables, constraints, whole, least_saving }
  secured.add_to(edit posed)
  for at, circuit in survey.circuits {
    posed.whole.push(at)
    if circuit.lowest_level > 1 { posed.gaps[at] = F64(circuit.lowest_level) }
  }

  posed
}

fn all_off(survey: Survey) -> List<F64> { List.filled(survey.circuits.size, 0.0) }

// The only way from a search's numbers to dimmer levels.
fn safe_levels(survey: Survey, values: [F64]) -> List<Level> {
  claim is_safe(survey.limits, result)
  claim is_steady(survey.circuits, result)

  proposal: List<Level> =
    List.filled_by(survey.circuits.size, circuit => values[circuit].to_int_clamped(0, 100))
  make_usable(survey, proposal)
}

fn search(
  survey: Survey,
  secured: Secured,
  demands: [Demand],
  lumen_cost: F64,
  least_saving: F64,
  start: [F64],
  max_work: Size,
) -> Answer {
  kept = secured.with_quotas_at(safe_levels(survey, start))
  branching.minimize(
    problem(survey, kept, demands, lumen_cost, least_saving),
    start,
    max_work,
    values => {
      levels = safe_levels(survey, values)
      var cost = kept.cost(levels) + demands.sum(demand => demand.cost(levels))
      for at, circuit in survey.circuits { cost += F64(circuit.lumens * levels[at]) * lumen_cost }
      cost
    },
  )
}

fn token_lumen_cost(survey: Survey) -> F64 {
  token_light_cost / F64(100 * survey.circuits.sum(circuit => circuit.lumens) + 1)
}

// A goal is worth more than all those of the later kinds together.
fn reward(kind: Kind, goals: [Goal]) -> F64 {
  var worth = 1
  for later in Kind.all {
    if Int(later) > Int(kind) { worth *= goals.count(goal => goal.kind == later) + 1 }
  }

  F64(worth)
}

// Rewards are whole numbers, so meeting another goal saves nearly 1 at least.
fn meet_most_goals(
  survey: Survey,
  goals: [Goal],
  secured: Secured,
  start: [F64],
  max_work: Size,
) -> Answer {
  demands = goals.map(goal => Demand {
    goal,
    lux: goal.min_lux,
    terms: :all_or_nothing(reward(goal.kind, goals)),
  })

  search(survey, secured, demands, token_lumen_cost(survey), 0.99, start, max_work)
}

// From here on, a goal that these levels leave underlit only counts its main circuits.
fn without_stray_light(survey: Survey, levels: [Level]) -> Survey {
  goals = survey.goals.map(goal => {
    if goal.is_met(levels) { goal } else { MainLight(survey, goal).narrowed }
  })

  Survey { ..survey, goals }
}

// What a whole share of a minimum is worth. A tenth of a lux has to be worth looking for, even if
// it's a tiny share of one.
fn share_worth(goals: [Goal]) -> F64 {
  var worth = 1.0
  for goal in goals {
    worth = max(worth, least_brightening * F64(goal.min_lux.units))
  }

  worth
}

// Raises the sum of the shares that the underlit walkways get of their minimums, and reserves that
// light. As many stay met as at the start, but they needn't be the same ones.
fn brighten_walkways(
  survey: Survey,
  walkways: [Goal],
  quotas: [Quota],
  start: [F64],
  max_work: Size,
) -> (Secured, Answer) {
  reserve = Reserve {
    walkways: walkways.map(goal => MainLight(survey, goal)),
    quota: Quota(walkways, safe_levels(survey, start)),
    worth: share_worth(walkways),
  }

  wanted = Secured { quotas, reserve }
  nearest = search(survey, wanted, [], token_lumen_cost(survey), least_brightening, start, max_work)
  (Secured { quotas, reserve: reserve.fixed_at(safe_levels(survey, nearest.values)) }, nearest)
}

// Raises the sum of the shares that the underlit goals get of their minimums.
fn brighten_the_rest(survey: Survey, secured: Secured, start: [F64], max_work: Size) -> Answer {
  levels = safe_levels(survey, start)
  worth = share_worth(survey.goals.filter(goal => not goal.is_met(levels)))
  demands = survey.goals.map(goal => Demand {
    goal,
    lux: goal.min_lux,
    terms: if goal.is_met(levels) { :required } else { :in_proportion(worth) },
  })

  search(survey, secured, demands, token_lumen_cost(survey), least_brightening, start, max_work)
}

// Light that no goal needs only ages the works. The costs here are whole numbers too.
fn use_least_light(survey: Survey, secured: Secured, start: [F64], max_work: Size) -> Answer {
  levels = safe_levels(survey, start)
  demands = survey.goals.map(goal => Demand {
    goal,
    lux: min(goal.min_lux, goal.reading(levels).total),
    terms: :required,
  })

  search(survey, secured, demands, 1.0, 0.99, start, max_work)
}
