// What a step leaves for the later ones to keep: how many goals of a group are met, but not which.
part of dimming

data Quota { goals: List<Goal>, least_met: Size }

// Asks for as many as these levels meet.
fn Quota.new(goals: [Goal], levels: [Level]) -> Quota {
  Quota { goals, least_met: goals.count(goal => goal.is_met(levels)) }
}

// Asks for the very goals that these levels meet, which makes a search much easier.
fn Quota.pinned_at(self, levels: [Level]) -> Quota {
  Quota(@goals.filter(goal => goal.is_met(levels)), levels)
}

fn Quota.has_choice(self) -> Bool { 0 < @least_met < @goals.size }

fn Quota.is_kept(self, levels: [Level]) -> Bool {
  @goals.count(goal => goal.is_met(levels)) >= @least_met
}

// `mets` has a variable for each goal, which is 1 if it's met.
fn Quota.constraint(self, mets: [Size]) -> Constraint {
  Constraint(mets.map(met => term(met, 1.0)), F64(@least_met))
}

// If there's a choice, each goal gets a variable for whether it's met.
fn Quota.add_to(self, edit posed: Problem) {
  if @least_met == 0 { return }
  if @least_met == @goals.size {
    for goal in @goals { posed.constraints.append(requirements(goal, goal.min_lux)) }
    return
  }

  var mets = List<Size>()
  for goal in @goals {
    met = posed.variables.size
    posed.variables.push(Variable { low: 0.0, high: 1.0, cost: token_variable_cost / F64(met + 1) })
    wanted = term(met, -F64(microlux(goal.min_lux)))
    for point in goal.points {
      posed.constraints.push(Constraint(light_terms(point, 1.0) + [wanted], -leeway_microlux))
    }

    mets.push(met)
  }

  posed.constraints.push(@constraint(mets))
  posed.whole.append(mets)
}
