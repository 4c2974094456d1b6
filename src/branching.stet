// Finds whole numbers for a linear program's variables, by branch and bound.
import ./simplex { Constraint, Constraints, Corner, Variable }

// A value that's this near to a whole number is taken for it.
const whole_tolerance = 1e-7

// A variable that's a key here can't be between 0 and its number, which is whole and within its
// bounds.
pub type Gaps = Map<Size, F64>

pub data Problem {
  variables: List<Variable>,
  constraints: List<Constraint>,

  // The variables that have to be whole numbers.
  whole: List<Size>,
  gaps: Gaps = Map(),

  // An answer is only worth looking for if it would be cheaper by more than this.
  least_saving: F64,
}

// `is_best` is false if the search was cut short, and a cheaper answer may exist.
pub data Answer { values: List<F64>, cost: F64, is_best: Bool }

type Search { constraints: Constraints, gaps: Gaps, least_saving: F64, best: Answer }

// Where the variable's gap ends, if the value is in it.
fn gap_end(gaps: Gaps, variable: Size, value: F64) -> F64? {
  end = try gaps.get(variable)
  if whole_tolerance < value < end - whole_tolerance { end } else { none }
}

fn Search.cutoff(self) -> F64 { @best.cost - @least_saving }

// Returns none if the corner can't lead to a better answer.
fn Search.trial(edit self, take corner: Corner) -> Corner? {
  match corner.settle_roughly(edit @constraints, @cutoff()) {
    :infeasible | :too_costly => none
    :stalled => Corner.cheapest(corner.variables)
    :optimal => corner
  }
}

// Splits a variable's range between the values that it can take on each side of its own, and
// returns the halves that are worth searching.
fn Search.halves(edit self, corner: Corner, variable: Size) -> List<Corner> {
  bounds = corner.variables[variable]
  cut = corner.values[variable].floor().clamp(bounds.low, bounds.high - 1.0)
  end = gap_end(@gaps, variable, cut + 0.5)
  var below = corner, above = corner
  below.require_at_most(variable, if end is none { cut } else { 0.0 })
  above.require_at_least(variable, end else (cut + 1.0))
  [@trial(below), @trial(above)].filter_map(half => half)
}

// Tries splitting on each variable, and keeps the split that raises the costs most. That's slower
// than taking the first, but it doesn't double the search for each variable that doesn't matter.
fn Search.best_split(edit self, corner: Corner, candidates: [Size]) -> List<Corner> {
  var best = List<Corner>(), best_score = -1.0
  for variable in candidates {
    halves = @halves(corner, variable)
    if halves.size < 2 { return halves }
    score = (halves[0].cost() - corner.cost()).abs() * (halves[1].cost() - corner.cost()).abs()
    if score > best_score { (best, best_score) = (halves, score) }
  }

  best
}

fn distance_from_whole(value: F64) -> F64 { (value - value.round()).abs() }

// The variables that a corner could be split on. One that seems whole may still miss a constraint
// by a hair once it's rounded, so there's always one until they're all fixed.
fn splittable(corner: Corner, whole: [Size], gaps: Gaps) -> List<Size> {
  free = whole.filter(at => corner.variables[at].low < corner.variables[at].high)
  unusable = free.filter(at => {
    value = corner.values[at]
    distance_from_whole(value) > whole_tolerance or gap_end(gaps, at, value) is not none
  })

  if not unusable.is_empty() { return unusable }
  [free.max_by(at => distance_from_whole(corner.values[at])) else return []]
}

// The nearest values that the variables can take, and the nearest that are no lower.
fn roundings(values: [F64], gaps: Gaps) -> [List<F64>; 2] {
  var nearest = values.map(value => value.round())
  var above = values.map(value => (value - whole_tolerance).ceil())
  for variable, value in values {
    end = gap_end(gaps, variable, value) else continue
    nearest[variable] = if value < end / 2.0 { 0.0 } else { end }
    above[variable] = end
  }

  [nearest, above]
}

// Rounding up across a gap can cost a lot, so a search that's cut short ends by trying each such
// variable at 0, from the dearest down.
fn Search.drop_needless(edit self, variables: [Variable], cost_of: fn([F64]) -> F64) {
  for variable in @gaps.keys().sorted_by(at => -variables[at].cost * @best.values[at]) {
    var values = copy @best.values
    values[variable] = 0.0
    cost = cost_of(values)
    if cost < @best.cost { @best = Answer { ..@best, values, cost } }
  }
}

// `cost_of` judges any rounded values exactly, and returns infinity for those that won't do. So an
// error in the floats here can make the answer worse, but can't make it wrong.
pub fn minimize(
  take problem: Problem,
  start: [F64],
  max_work: Size,
  cost_of: fn([F64]) -> F64,
) -> Answer {
  var search = Search {
    constraints: Constraints(take problem.constraints),
    gaps: problem.gaps,
    least_saving: problem.least_saving,
    best: Answer { values: start, cost: cost_of(start), is_best: true },
  }

  var pending: List<Corner> = [Corner.cheapest(problem.variables)]
  while pending.pop() is some(next) {
    var corner = next
    outcome = corner.settle(edit search.constraints, search.cutoff())
    if outcome is :infeasible | :too_costly { continue }

    // A stalled corner shows nothing, so its bounds are split afresh.
    if outcome is :stalled { corner = Corner.cheapest(corner.variables) }
    for values in roundings(corner.values, search.gaps) {
      cost = cost_of(values)
      if cost < search.best.cost { search.best = Answer { ..search.best, values, cost } }
    }

    if outcome is :optimal and corner.cost() >= search.cutoff() { continue }
    candidates = splittable(corner, problem.whole, search.gaps)
    if candidates.is_empty() { continue }
    if search.constraints.work < max_work {
      // The cheaper half is searched first, since it's the last to be pushed.
      pending.append(search.best_split(corner, candidates).sorted_by(half => -half.cost()))
    } else {
      // One last quick descent, so that even a huge problem gets a fair answer.
      search.best.is_best = false
      pending = search.halves(corner, candidates[0]).sorted_by(half => half.cost())
      pending.truncate(1)
    }
  }

  if not search.best.is_best { search.drop_needless(problem.variables, cost_of) }
  search.best
}
