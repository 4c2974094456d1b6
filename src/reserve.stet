// The light that's set aside for the walkways when some of them fall short. It's a quota and a sum,
// and not an amount for each, so that where several ways are as good for the walkways, the labels
// can choose among them.
part of dimming

// Sums of shares that are this close differ only by rounding.
const share_leeway = 1e-13

// The walkways' quota has to be filled, and their shares have to add up to `least_shares`. A search
// gains `worth` for each whole share.
data Reserve { walkways: List<MainLight>, quota: Quota, least_shares: F64 = 0.0, worth: F64 = 0.0 }

fn Reserve.shares(self, levels: [Level]) -> F64 { @walkways.sum(walkway => walkway.share(levels)) }

// Asks for what these levels give the walkways, apart from light that doesn't show in a reading.
fn Reserve.fixed_at(self, levels: [Level]) -> Reserve {
  // What's given up could all be taken from one walkway, so it's at most a tenth of a lux for any.
  shares = @shares(levels)
  var least = @walkways.sum(walkway => walkway.rounded_share(levels))
  for walkway in @walkways { least = max(least, shares - walkway.share_of(microlux(0.1))) }

  Reserve {
    ..self,
    quota: Quota(@quota.goals, levels),
    least_shares: least - share_leeway,
    worth: 0.0,
  }
}

fn Reserve.is_kept(self, levels: [Level]) -> Bool {
  @quota.is_kept(levels) and @shares(levels) >= @least_shares
}

// If it's met, its share is 1 and any light counts. Otherwise only its main circuits do. Being
// partly met adds no more than its stray light could, which saves the search most of its work.
fn walkway_constraints(walkway: MainLight, met: Size, share: Size) -> List<Constraint> {
  wanted = F64(microlux(walkway.goal.min_lux))
  var all: List<Constraint> = [Constraint([term(share, 1.0), term(met, -1.0)], 0.0)]
  for at, point in walkway.goal.points {
    main = walkway.narrowed.points[at]
    all_full: List<Level> = List.filled(point.shares.size, 100)
    stray = term(met, min(wanted, F64(point.light(all_full) - main.light(all_full))))
    all.push(Constraint(light_terms(point, 1.0) + [term(share, -wanted)], -leeway_microlux))
    all.push(Constraint(light_terms(main, 1.0) + [stray, term(share, -wanted)], -leeway_microlux))
  }

  all
}

// Each walkway gets a variable for whether it's met, and another for its share.
fn Reserve.add_to(self, edit posed: Problem) {
  if @walkways.is_empty() { return }
  var mets = List<Size>(), shares = List<Size>()
  for at, walkway in @walkways {
    (met, share) = (posed.variables.size, posed.variables.size + 1)
    token = token_variable_cost / F64(@walkways.size + at)
    posed.variables.push(Variable { low: 0.0, high: 1.0, cost: token })
    posed.variables.push(Variable { low: 0.0, high: 1.0, cost: -@worth - token })
    posed.constraints.append(walkway_constraints(walkway, met, share))
    mets.push(met)
    shares.push(share)
  }

  // An earlier search found that no more can be met, and saying so narrows this one.
  posed.constraints.push(@quota.constraint(mets))
  posed.constraints.push(Constraint(mets.map(met => term(met, -1.0)), -F64(@quota.least_met)))
  posed.constraints.push(Constraint(shares.map(share => term(share, 1.0)), @least_shares))
  posed.whole.append(mets)
}
