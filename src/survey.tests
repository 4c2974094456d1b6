import ./surveys { goal, point }

test "a work is read at its brightest point, and a goal at its dimmest" {
  points: Points = [point([20]), point([90]), point([10]), point([30])]
  expect Limit { name: "drawing", kind: :work, max_lux: 50, points }.reading([50]).total == 45
  expect Goal { name: "1", kind: :label, min_lux: 50, points }.reading([50]).total == 5
}

test "a goal that gets exactly its minimum isn't underlit" {
  goals = [
    goal(:label, "1", 50, [100]),
    goal(:label, "2", 50.1, [100]),
    goal(:walkway, "w", 1, [0]),
  ]
  expect underlit_goals(goals, [50]) == [1, 2]
}
