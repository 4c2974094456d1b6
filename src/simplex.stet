// Linear programming by the dual simplex method, for a few variables and many constraints.
//
// It starts at the cheapest corner of the variables' bounds. Each step finds a constraint that's
// broken, and moves to the cheapest corner that meets it. So a bound can be tightened later, and
// the work goes on from where it was.

// A constraint that's missed by less than this is met.
const slack = 1e-9

// An edge that approaches a constraint more slowly than this is parallel to it, unless the corner
// is so near that a short step would still get there.
const least_slope = 1e-9
const short_step = 1000.0

// A solution takes a few steps for each variable, so this many mean that it's going in circles.
const max_steps_per_variable = 200

// A corner that misses a constraint by more than this has too few digits left to go on from.
const max_shortfall = 1e12

pub data Term { variable: Size, weight: F64 }

// The weighted sum of the variables has to be at least `floor`.
pub type Constraint { terms: List<Term>, floor: F64 }

// The weights are scaled to a length of 1, so that all constraints are missed in the same units.
pub fn Constraint.new(terms: [Term], floor: F64) -> Constraint {
  length = terms.sum(term => term.weight * term.weight).sqrt()
  scale = if length > 0.0 { 1.0 / length } else { 1.0 }
  Constraint {
    terms: terms
      .filter(term => term.weight != 0.0)
      .map(term => Term { ..term, weight: term.weight * scale }),
    floor: floor * scale,
  }
}

fn Constraint.weigh(self, values: [F64]) -> F64 {
  @terms.sum(term => term.weight * values[term.variable])
}

fn Constraint.shortfall(self, values: [F64]) -> F64 { @floor - @weigh(values) }

// Few of the constraints ever matter, so those that have mattered are looked at first. `work`
// counts the multiplications so far, roughly, as a measure of time.
pub type Constraints { all: List<Constraint>, watched: List<Constraint>, pub readonly work: Int }

pub fn Constraints.new(take all: List<Constraint>) -> Constraints {
  Constraints { all, watched: [], work: 0 }
}

fn most_broken(constraints: [Constraint], values: [F64], edit work: Int) -> Constraint? {
  work += constraints.sum(constraint => constraint.terms.size)
  worst = try constraints.max_by(constraint => constraint.shortfall(values))
  if worst.shortfall(values) > slack { worst } else { none }
}

fn Constraints.find_broken_watched(edit self, values: [F64]) -> Constraint? {
  most_broken(@watched, values, edit @work)
}

fn Constraints.find_broken(edit self, values: [F64]) -> Constraint? {
  if @find_broken_watched(values) is some(broken) { return broken }
  broken = try most_broken(@all, values, edit @work)
  @watched.push(broken)
  broken
}

pub data Variable { low: F64, high: F64, cost: F64 }

// A way to leave a corner, which lets go of one of the constraints that meet there and keeps to the
// rest. Its cost is never negative.
data Edge { leaves: Frozen<Constraint>, direction: List<F64>, cost: F64 }

// No point that meets all the constraints is cheaper than this corner.
pub type Corner {
  pub readonly variables: List<Variable>,
  pub readonly values: List<F64>,
  edges: List<Edge>,
}

// A corner that has stalled shows nothing, since rounding may have spoiled its values and its cost.
pub type Outcome = optimal | infeasible | too_costly | stalled

pub fn Corner.cheapest(take variables: List<Variable>) -> Corner {
  values = variables.map(each => if each.cost >= 0.0 { each.low } else { each.high })
  edges = List.filled_by(variables.size, at => {
    weight = if variables[at].cost >= 0.0 { 1.0 } else { -1.0 }
    bound = Constraint { terms: [Term { variable: at, weight }], floor: weight * values[at] }
    var direction = List.filled(variables.size, 0.0)
    direction[at] = weight
    Edge { leaves: Frozen.of(bound), direction, cost: variables[at].cost.abs() }
  })

  Corner { variables, values, edges }
}

pub fn Corner.cost(self) -> F64 {
  var total = 0.0
  for at, variable in @variables { total += variable.cost * @values[at] }
  total
}

// Bounds can only be tightened, since the corner may be resting on them.
pub fn Corner.require_at_least(edit self, variable: Size, low: F64) {
  @variables[variable].low = max(@variables[variable].low, low)
}

pub fn Corner.require_at_most(edit self, variable: Size, high: F64) {
  @variables[variable].high = min(@variables[variable].high, high)
}

fn Corner.most_broken_bound(self) -> Constraint? {
  var worst: Constraint? = none, worst_miss = slack
  for variable, bounds in @variables {
    (below, above) = (bounds.low - @values[variable], @values[variable] - bounds.high)
    if max(below, above) <= worst_miss { continue }
    worst_miss = max(below, above)
    (weight, floor) = if below > above { (1.0, bounds.low) } else { (-1.0, -bounds.high) }
    worst = Constraint { terms: [Term { variable, weight }], floor }
  }

  worst
}

simd fn add_scaled(edit values: [F64], direction: [F64], scale: F64) {
  require values.size == direction.size

  for at in 0..values.size { values[at] += direction[at] * scale }
}

// A step between constraints that are nearly parallel is long, and loses digits. This moves the
// corner back onto its constraints, or one that it only just meets might seem to be broken.
fn Corner.correct_drift(edit self) {
  for edge in @edges {
    miss = edge.leaves.value.shortfall(@values)
    if miss != 0.0 { add_scaled(edit @values, edge.direction, miss) }
  }
}

// Moves along the edge that meets the constraint most cheaply. Returns false if no edge meets it.
fn Corner.step_to(edit self, broken: Constraint) -> Bool {
  slopes = @edges.map(edge => broken.weigh(edge.direction))
  shortfall = broken.shortfall(@values)
  parallel_slope = min(least_slope, shortfall / short_step)
  var cheapest: Size? = none, price = F64.infinity()
  for at, slope in slopes {
    if slope > parallel_slope and @edges[at].cost / slope < price {
      (cheapest, price) = (at, @edges[at].cost / slope)
    }
  }

  chosen = cheapest else return false
  direction = @edges[chosen].direction.map(each => each / slopes[chosen])
  add_scaled(edit @values, direction, shortfall)
  for at, edit edge in @edges {
    if at == chosen or slopes[at] == 0.0 { continue }
    add_scaled(edit edge.direction, direction, -slopes[at])
    edge.cost = max(edge.cost - price * slopes[at], 0.0)  // Only rounding could take it below 0.
  }

  @edges[chosen] = Edge { leaves: Frozen.of(broken), direction, cost: price }
  @correct_drift()
  true
}

fn Corner.settle_by(
  edit self,
  edit constraints: Constraints,
  cutoff: F64,
  find_broken: fn(edit Constraints, [F64]) -> Constraint?,
) -> Outcome {
  for _ in 0..=max_steps_per_variable * @variables.size {
    // The cost only rises. A hopeless corner that went on would stray far outside the bounds.
    if @cost() >= cutoff { return :too_costly }
    broken = @most_broken_bound() else find_broken(edit constraints, @values) else return :optimal
    if broken.shortfall(@values) > max_shortfall { return :stalled }
    constraints.work += @edges.size * (@values.size + broken.terms.size)
    if not @step_to(broken) { return :infeasible }
  }

  :stalled
}

// Moves to the cheapest point that meets the bounds and the constraints, if it costs less than the
// cutoff.
pub fn Corner.settle(
  edit self,
  edit constraints: Constraints,
  cutoff: F64 = F64.infinity(),
) -> Outcome {
  @settle_by(edit constraints, cutoff, Constraints.find_broken)
}

// Goes part of the way, and much faster, by heeding only the constraints that have mattered before.
pub fn Corner.settle_roughly(edit self, edit constraints: Constraints, cutoff: F64) -> Outcome {
  @settle_by(edit constraints, cutoff, Constraints.find_broken_watched)
}
