import ./survey { Kind, Priority }
import ./surveys { goal, point, survey_of, with_lowest_levels, work }

test "a level is rounded down to protect a work, and may reach its limit exactly" {
  expect dim_to_limits([work("drawing", 50, [300])], [100]) == [16]
  expect dim_to_limits([work("drawing", 50, [200])], [100]) == [25]
}

test "a work that may get no light turns off only the circuits that reach it" {
  expect dim_to_limits([work("photograph", 0, [1, 0])], [100, 100]) == [0, 100]
}

test "every point of every work is protected" {
  drawing = Limit {
    name: "drawing",
    kind: :work,
    max_lux: 50,
    points: [point([100, 0, 0]), point([0, 500, 0])],
  }

  expect dim_to_limits([drawing, work("print", 30, [0, 0, 100])], [90, 90, 90]) == [50, 10, 30]
}

test "any proposal can be made safe" (
  lux: [[u16; 3]; 2],
  max_lux: Threshold,
  proposal: [Level; 3],
) {
  works = lux.map(row => work("drawing", max_lux, row.map(each => Int(each))))
  levels = dim_to_limits(works, proposal)
  expect works.all(limit => limit.reading(levels).total <= max_lux)
}

test "spare light goes to a walkway before a label, and only as far as its minimum" {
  goals = [goal(:label, "1", 50, [100, 0]), goal(:walkway, "aisle", 50, [0, 100])]
  expect top_up(survey_of([1, 1], [work("drawing", 60, [100, 100])], goals), [0, 0]) == [10, 50]
}

test "spare light goes to walkways, and then by priority, with labels before works" {
  var order: List<(Kind, Priority)> = [(:walkway, :normal)]
  for priority in [Priority.high, :normal, :low] {
    order += [(:label, priority), (:work, priority)]
  }

  at = each(1..order.size)
  goals = [
    Goal { ..goal(order[at].0, "later", 50, [100, 0]), priority: order[at].1 },
    Goal { ..goal(order[at - 1].0, "earlier", 50, [0, 100]), priority: order[at - 1].1 },
  ]
  expect top_up(survey_of([1, 1], [work("drawing", 60, [100, 100])], goals), [0, 0]) == [10, 50]
}

test "spare light comes from the circuit that helps most, and never from a stray one" {
  label = goal(:label, "1", 300, [100, 200, 49])
  expect top_up(survey_of([1, 1, 1], [work("drawing", 60, [100, 100, 0])], [label]), [0, 0, 0])
    == [0, 60, 0]
}

test "a goal is topped up again when another's light changes its dimmest point" {
  aisle = Goal {
    name: "aisle",
    kind: :walkway,
    min_lux: 90,
    points: [point([100, 0, 20]), point([0, 100, 0])],
  }

  goals = [aisle, goal(:label, "1", 100, [0, 0, 100])]
  expect top_up(survey_of([1, 1, 1], [work("drawing", 50, [100, 0, 0])], goals), [50, 50, 0])
    == [50, 70, 100]
}

test "a circuit that would have to be dimmed below its lowest level is switched off" {
  surveyed = survey_of([1, 1], [work("drawing", 50, [500, 0])], [])
  expect make_usable(with_lowest_levels([10, 20], surveyed), [100, 20]) == [10, 20]
  expect make_usable(with_lowest_levels([11, 20], surveyed), [100, 19]) == [0, 0]
}

test "spare light switches a circuit on at its lowest level, or not at all" {
  surveyed = survey_of([1], [work("drawing", 60, [100])], [goal(:label, "1", 5, [100])])
  expect top_up(with_lowest_levels([60], surveyed), [0]) == [60]
  expect top_up(with_lowest_levels([61], surveyed), [0]) == [0]
}

test "of two circuits that would each light a label, the one with more lumens is switched off" {
  label = goal(:label, "1", 50, [100, 100])
  expect switch_off_needless(survey_of([100, 200], [], [label]), [50, 50]) == [50, 0]
  expect switch_off_needless(survey_of([200, 100], [], [label]), [50, 50]) == [0, 50]
}

test "stray light on something underlit only keeps a circuit on if it's essential" {
  label = goal(:label, "1", 100, [100, 10])
  for (essential_lux, level) in [(light.Lux.units(500), 0), (55, 100)] {
    surveyed = survey_of([1, 1], [], [Goal { ..label, essential_lux }])
    expect switch_off_needless(surveyed, [50, 100]) == [50, level]
  }
}
