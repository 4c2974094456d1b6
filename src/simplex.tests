import ./figures { is_near }

type Small = Int where -4 <= it <= 4

fn at_least(x: Int, y: Int, floor: Int) -> Constraint {
  Constraint(
    [Term { variable: 0, weight: F64(x) }, Term { variable: 1, weight: F64(y) }],
    F64(floor),
  )
}

fn square(x_cost: Int, y_cost: Int) -> Corner {
  Corner.cheapest([x_cost, y_cost].map(cost => Variable { low: 0.0, high: 10.0, cost: F64(cost) }))
}

test "it finds the textbook's optimum, and goes on after a bound is tightened" {
  var constraints = Constraints([at_least(-1, 0, -4), at_least(0, -2, -12), at_least(-3, -2, -18)])
  var corner = square(-3, -5)
  expect corner.settle(edit constraints) == :optimal
  expect is_near(corner.values[0], 2.0) and is_near(corner.values[1], 6.0)

  corner.require_at_least(0, 3.0)
  expect corner.settle(edit constraints) == :optimal
  expect is_near(corner.cost(), -31.5)

  corner.require_at_least(1, 5.0)
  expect corner.settle(edit constraints) == :infeasible
}

test "it stops once the cost reaches the cutoff" {
  var constraints = Constraints([at_least(1, 0, 4), at_least(0, 1, 3)])
  var corner = square(1, 1)
  expect corner.settle(edit constraints, 4.0) == :too_costly and corner.values == [4.0, 0.0]
  expect corner.settle(edit constraints, 7.5) == :optimal and corner.values == [4.0, 3.0]
}

test "a corner that strays too far to be trusted has stalled" {
  var constraints = Constraints([at_least(100_000_000, 1, 10_000_000_000_000)])
  var corner = square(1, 0)
  expect corner.settle(edit constraints) == :stalled
}

// The best of the points where two lines cross, among those that meet every constraint.
fn best_crossing(lines: [[Int; 3]], x_cost: Int, y_cost: Int) -> F64? {
  var costs = List<F64>()
  for a in lines {
    for b in lines {
      divisor = a[0] * b[1] - a[1] * b[0]
      (x, y) = (a[2] * b[1] - a[1] * b[2], a[0] * b[2] - a[2] * b[0])
      if divisor > 0 and lines.all(line => line[0] * x + line[1] * y >= line[2] * divisor) {
        costs.push(F64(x_cost * x + y_cost * y) / F64(divisor))
      }
    }
  }

  costs.min()
}

test "it agrees with trying every corner" (rows: [[Small; 3]; 3], x_cost: Small, y_cost: Small) {
  var lines: List<[Int; 3]> = [[1, 0, 0], [0, 1, 0], [-1, 0, -10], [0, -1, -10]]
  for row in rows { lines.push([row[0], row[1], row[2]]) }
  var constraints = Constraints(rows.map(row => at_least(row[0], row[1], row[2])))
  var corner = square(x_cost, y_cost)
  outcome = corner.settle(edit constraints)
  match best_crossing(lines, x_cost, y_cost) {
    some(cost) => expect outcome == :optimal and is_near(corner.cost(), cost)
    none => expect outcome == :infeasible
  }
}
