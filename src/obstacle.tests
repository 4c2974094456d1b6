import ./surveys { goal, point, survey_of, with_lowest_levels, work }

fn obstacle_for(label_lux: [Int], levels: [Level]) -> Obstacle? {
  works = [work("near", 50, [100, 0]), work("far", 50, [0, 100]), work("twin", 25, [50, 0])]
  label = goal(:label, "1", 100, label_lux)
  find(survey_of([1, 1], works, [label]), label, levels)
}

test "lamps that could never be enough are blamed before any work" {
  expect obstacle_for([60, 30], [50, 50]) == :weak_lamps(90)
}

test "the works that hold back the label's best circuit are named" {
  expect obstacle_for([150, 10], [50, 50]) == :limits([0, 2])
  expect obstacle_for([10, 150], [50, 20]) == :limits([1])
}

test "nothing is blamed if nothing is in the way" { expect obstacle_for([400, 0], [10, 0]) is none }

test "a walkway that's held back at both ends names the work at each, and no other" {
  aisle = Goal {
    name: "a",
    kind: :walkway,
    min_lux: 90,
    points: [point([100, 0, 0]), point([0, 100, 0])],
  }

  works = [
    work("west", 50, [100, 0, 0]),
    work("east", 50, [0, 100, 0]),
    work("elsewhere", 50, [0, 0, 100]),
  ]
  expect find(survey_of([1, 1, 1], works, [aisle]), aisle, [50, 50, 50]) == :limits([0, 1])
}

test "the works that a circuit's lowest level would put over their limits are named" {
  label = goal(:label, "1", 100, [2000])
  surveyed = survey_of([1], [work("near", 50, [500]), work("far", 50, [100])], [label])
  expect find(with_lowest_levels([10], surveyed), label, [0]) is none
  expect find(with_lowest_levels([11], surveyed), label, [0]) == :limits([0])
  expect find(with_lowest_levels([100], surveyed), label, [0]) == :limits([0, 1])
}
