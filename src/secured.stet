// What the steps so far have gained, which every later search has to keep.
part of dimming

// There's a quota for each group of goals that a step has settled, and a reserve if some walkways
// fall short.
data Secured { quotas: List<Quota> = [], reserve: Reserve? = none }

// After a search that was cut short, a later one may happen to meet more of its goals. That gain is
// kept too.
fn Secured.with_quotas_at(self, levels: [Level]) -> Secured {
  Secured { ..self, quotas: @quotas.map(quota => Quota(quota.goals, levels)) }
}

fn Secured.with_quotas_pinned_at(self, levels: [Level]) -> Secured {
  Secured { ..self, quotas: @quotas.map(quota => quota.pinned_at(levels)) }
}

fn Secured.is_kept(self, levels: [Level]) -> Bool {
  if @reserve is some(reserve) and not reserve.is_kept(levels) { return false }
  @quotas.all(quota => quota.is_kept(levels))
}

// What it adds to a search's cost at these levels, which is infinite if they give any of it up.
fn Secured.cost(self, levels: [Level]) -> F64 {
  if not @is_kept(levels) { return F64.infinity() }
  if @reserve is some(reserve) { -reserve.worth * reserve.shares(levels) } else { 0.0 }
}

fn Secured.add_to(self, edit posed: Problem) {
  for quota in @quotas { quota.add_to(edit posed) }
  if @reserve is some(reserve) { reserve.add_to(edit posed) }
}
