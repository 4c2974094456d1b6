import ./simplex { Term }

type Weight = Int where 1 <= it <= 9
data Item { weight: Weight, worth: Weight }

// Packs up to two of each of three items, for the most worth within the capacity.
fn pack(items: [Item; 3], capacity: Int, max_work: Size) -> Answer {
  terms = List.filled_by(3, variable => Term { variable, weight: -F64(items[variable].weight) })
  problem = Problem {
    variables: items.map(item => Variable { low: 0.0, high: 2.0, cost: -F64(item.worth) }),
    constraints: [Constraint(terms, -F64(capacity))],
    whole: [0, 1, 2],
    least_saving: 0.99,
  }

  minimize(problem, [0.0, 0.0, 0.0], max_work, counts => {
    var weight = 0.0, worth = 0.0
    for at, item in items {
      weight += counts[at] * F64(item.weight)
      worth += counts[at] * F64(item.worth)
    }

    if weight <= F64(capacity) { -worth } else { F64.infinity() }
  })
}

test "it packs as well as trying every load" (items: [Item; 3], spare: Weight) {
  capacity = 2 * spare + 1
  var most = 0
  for load in 0..27 {
    (a, b, c) = (load % 3, load / 3 % 3, load / 9)
    if a * items[0].weight + b * items[1].weight + c * items[2].weight <= capacity {
      most = max(most, a * items[0].worth + b * items[1].worth + c * items[2].worth)
    }
  }

  answer = pack(items, capacity, 1_000_000)
  expect answer.cost == -F64(most) and answer.is_best
}

test "a search that is cut short says so" {
  items = [Item { weight: 7, worth: 9 }, Item { weight: 5, worth: 6 }, Item { weight: 9, worth: 1 }]
  expect not pack(items, 10, 0).is_best
  expect pack(items, 10, 1_000_000)
    == Answer { values: [0.0, 2.0, 0.0], cost: -12.0, is_best: true }
}

type GapEnd = Int where 0 <= it <= 9

// Infinity if the order weighs too little.
fn price(items: [Item; 2], counts: [F64], least_weight: Int) -> F64 {
  weight = counts[0] * F64(items[0].weight) + counts[1] * F64(items[1].weight)
  if weight < F64(least_weight) { return F64.infinity() }
  counts[0] * F64(items[0].worth) + counts[1] * F64(items[1].worth)
}

// Up to 9 of each item can be ordered, but a supplier won't send just a few.
test "it orders as cheaply as trying every order, and never proposes a value in a gap" (
  items: [Item; 2],
  ends: [GapEnd; 2],
  wanted: Weight,
) {
  least_weight = 2 * wanted
  var cheapest = F64.infinity()
  for first in 0..=9 {
    for second in 0..=9 {
      if 0 < first < ends[0] or 0 < second < ends[1] { continue }
      cheapest = min(cheapest, price(items, [F64(first), F64(second)], least_weight))
    }
  }

  terms = List.filled_by(2, variable => Term { variable, weight: F64(items[variable].weight) })
  problem = Problem {
    variables: items.map(item => Variable { low: 0.0, high: 9.0, cost: F64(item.worth) }),
    constraints: [Constraint(terms, F64(least_weight))],
    whole: [0, 1],
    gaps: Map.of_pairs([(0, F64(ends[0])), (1, F64(ends[1]))]),
    least_saving: 0.99,
  }

  answer = minimize(problem, [9.0, 9.0], 1_000_000, counts => {
    for at, count in counts { expect not (0.0 < count < F64(ends[at])) }
    price(items, counts, least_weight)
  })

  expect answer.cost == cheapest and answer.is_best
}
