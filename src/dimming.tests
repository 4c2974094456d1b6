import ./many_circuits { Bays, Effort, essential_show }
import ./report
import ./surveys { goal, point, survey_of, with_lowest_levels, work }

fn levels_for(lumens: [Size], limits: [survey.Limit], goals: [Goal]) -> List<Level> {
  steady_levels(List.filled(lumens.size, 0), survey_of(lumens, limits, goals))
}

fn steady_levels(lowest: [Level], surveyed: Survey) -> List<Level> {
  choice = choose(with_lowest_levels(lowest, surveyed))
  expect choice.cut_short.is_empty()
  choice.levels
}

test "a label gets just enough light, and a circuit that nothing needs stays off" {
  expect levels_for([100, 100], [], [goal(:label, "1", 100, [300, 0])]) == [34, 0]
}

test "with no lamps or no goals, there's nothing to turn on" {
  expect levels_for([], [work("w", 50, [])], [goal(:label, "1", 100, [])]).is_empty()
  expect levels_for([100], [work("w", 50, [10])], []) == [0]
}

test "the work's limit wins, and the label gets what's left" {
  expect levels_for([100], [work("w", 50, [150])], [goal(:label, "1", 100, [200])]) == [33]
}

test "the work's limit wins when only a fraction of a percent would suit both" {
  expect levels_for([100], [work("w", 50, [150])], [goal(:label, "1", 99.5, [300])]) == [33]
}

test "a circuit that spares the work is used, even if it takes more light" {
  expect levels_for([100, 900], [work("w", 10, [100, 0])], [goal(:label, "1", 50, [100, 100])])
    == [10, 40]
}

test "stray light is used to make a label readable, but not to make it a little less dim" {
  drawing = work("w", 50, [100, 0])
  expect levels_for([100, 900], [drawing], [goal(:label, "1", 55, [100, 10])]) == [50, 50]
  expect levels_for([100, 900], [drawing], [goal(:label, "1", 100, [100, 10])]) == [50, 0]
  expect levels_for([100, 900], [drawing], [goal(:label, "1", 100, [100, 25])]) == [50, 100]
}

test "two readable labels beat three that are nearly readable" {
  labels = [
    goal(:label, "1", 35, [100, 0, 0]),
    goal(:label, "2", 35, [0, 100, 0]),
    goal(:label, "3", 70, [0, 0, 100]),
  ]
  expect levels_for([1, 1, 1], [work("w", 100, [100, 100, 100])], labels) == [35, 35, 30]
}

test "a walkway comes before any number of labels, and a label before any work" {
  drawing = work("w", 60, [100, 100])
  for (first, second) in [(Kind.walkway, Kind.label), (Kind.label, Kind.work)] {
    goals = [
      goal(second, "a", 50, [100, 0]),
      goal(second, "b", 50, [100, 0]),
      goal(first, "c", 50, [0, 100]),
    ]
    expect levels_for([1, 1], [drawing], goals) == [10, 50]
  }
}

test "of two walkways that compete, the one is lit that leaves the other nearest" {
  // Lighting "a" would leave "b" 10 of its 50 lux. Lighting "b" leaves "a" 20 of its 60.
  goals = [
    goal(:walkway, "a", 60, [100, 0]),
    goal(:walkway, "b", 50, [0, 100]),
    goal(:label, "1", 60, [100, 0]),
  ]
  expect levels_for([1, 1], [work("w", 70, [100, 100])], goals) == [20, 50]
}

test "a label chooses between two ways that are as good for the walkways" {
  aisles = [goal(:walkway, "a", 50, [100, 0]), goal(:walkway, "b", 50, [0, 100])]
  drawing = work("w", 70, [100, 100])
  expect levels_for([1, 1], [drawing], aisles + [goal(:label, "1", 50, [100, 0])]) == [50, 20]
  expect levels_for([1, 1], [drawing], aisles + [goal(:label, "1", 50, [0, 100])]) == [20, 50]
}

test "a walkway that would read 0 with every dimmer at 100% costs a label nothing" {
  shares: List<light.Share> = [900, 0].map(reflected => light.Share { direct: 0, reflected })
  closet = Goal { name: "a", kind: :walkway, min_lux: 0.1, points: [Point { shares }] }
  goals = [closet, goal(:label, "1", each(50, 60), [0, 100])]
  expect levels_for([1, 1], [work("w", 50, [100, 100])], goals) == [0, 50]
}

test "a search that's cut short as it brightens a walkway says so" {
  aisle = Goal {
    name: "a",
    kind: :walkway,
    min_lux: 1000,
    points: [point([140, 0, 0]), point([48, 184, 46])],
  }

  surveyed = survey_of([300, 700, 500], [work("w", 2, [35, 28, 103])], [aisle])
  expect report.text(surveyed, choose(surveyed, max_work: 0))
    .ends_with("The search was cut short, so other levels might give these more light.\n")
  expect not report.text(surveyed, choose(surveyed)).contains("cut short")
}

test "a search that's cut short says so, and still protects the works" {
  // Fractional levels could light all three, so it takes a search to show that whole ones can't.
  goals = [
    goal(:label, "1", 59.5, [100, 0, 0]),
    goal(:label, "2", 59.5, [0, 100, 0]),
    goal(:label, "3", 59.5, [0, 0, 100]),
  ]
  choice = choose(survey_of([1, 2, 3], [work("w", 179, [100, 100, 100])], goals), max_work: 0)
  expect choice.levels.sum() <= 179
  expect choice.cut_short.has(:minimums)
}

test "a label is lit when it and a work have no room to spare, and two circuits are nearly alike" {
  labels = [
    goal(:label, "1", 100, [101, 100]),
    goal(:label, "2", 1, [100, 88]),
    goal(:label, "3", 1, [0, 12]),
  ]
  expect levels_for([300, 700], [work("w", 1, [100, 99])], labels) == [1, 0]
}

test "a walkway that can only miss its minimum by a millionth of a lux doesn't end the search" {
  shares: List<light.Share> = [3_030_303, 0].map(direct => light.Share { direct, reflected: 0 })
  aisle = Goal { name: "a", kind: :walkway, min_lux: 100, points: [Point { shares }] }
  label = goal(:label, "1", 33, [0, 100])
  expect levels_for([1, 1], [work("w", 33, [100, 100])], [aisle, label]) == [33, 0]
  expect levels_for([1, 1], [work("w", 33, [100, 0])], [aisle, label]) == [33, 33]
}

test "a search that's cut short as it brightens underlit labels says so" {
  labels = [
    Goal { name: "1", kind: :label, min_lux: 1, points: [point([6, 2, 2]), point([0, 0, 34])] },
    Goal {
      name: "2",
      kind: :label,
      min_lux: 10,
      points: [point([140, 0, 0]), point([48, 184, 46])],
    },
  ]
  surveyed = survey_of([300, 700, 500], [work("w", 2, [35, 28, 103])], labels)
  expect choose(surveyed).levels == [4, 2, 0]
  expect report.text(surveyed, choose(surveyed, max_work: 0)).contains("cut short")
}

test "a walkway's dimmest end is turned up, when stray light makes its other end brighter" {
  aisle = Goal {
    name: "a",
    kind: :walkway,
    min_lux: 90,
    points: [point([100, 0, 20]), point([0, 100, 0])],
  }

  label = goal(:label, "1", 100, [0, 0, 100])
  expect levels_for([1, 1, 1], [work("w", 50, [100, 0, 0])], [aisle, label]) == [50, 70, 100]
}

test "a label gets all that it can, however far that is from its minimum" {
  label = goal(:label, "1", 1_000_000, [200, 150])
  expect levels_for([1, 1], [work("w", 50, [200, 100])], [label]) == [0, 50]
}

test "a label that needs less than its lamp's lowest level gets that level" {
  (lowest, level) = each((0, 5), (1, 5), (5, 5), (6, 6), (10, 10), (100, 100))
  surveyed = survey_of([100, 100], [], [goal(each(Kind.all), "1", 100, [2000, 0])])
  expect steady_levels([lowest, lowest], surveyed) == [level, 0]
}

test "a circuit stays off if another can do its job with fewer lumens" {
  surveyed = survey_of([1000, 300], [], [goal(:label, "1", 100, [2000, 200])])
  expect steady_levels([14, 0], surveyed) == [14, 0]
  expect steady_levels([16, 0], surveyed) == [0, 50]
}

test "a circuit stays off if its lowest level is too much for a work, whatever is essential" {
  label = needing(each(0, 50), goal(each(Kind.all), "1", 100, [2000]))
  surveyed = survey_of([100], [work("w", 50, [500])], [label])
  expect steady_levels([10], surveyed) == [10]
  expect steady_levels([11], surveyed) == [0]
}

test "another circuit is turned down to make room for one's lowest level" {
  goals = [goal(:label, "1", 5, [100, 0]), goal(:work, "w", 50, [0, 100])]
  expect steady_levels([20, 0], survey_of([1, 1], [work("w", 60, [100, 100])], goals)) == [20, 40]
}

type Strength = Int where 0 <= it <= 400
type Wanted = Int where 0 <= it <= 150

// Something with one point, which two circuits light.
data Spot { lux_at_full: [Strength; 2], lux: Wanted }

fn Spot.hundredths(self, levels: [Int]) -> Int {
  @lux_at_full[0] * levels[0] + @lux_at_full[1] * levels[1]
}

fn Spot.is_lit(self, levels: [Int]) -> Bool { @hundredths(levels) >= 100 * @lux }

// What it gets from its main circuits.
fn Spot.main_hundredths(self, works: [Spot], levels: [Int]) -> Int {
  usable = [0, 1].map(at => if works.all(each => each.lux_at_full[at] <= 100 * each.lux) {
    @lux_at_full[at]
  } else {
    0
  })

  [0, 1].sum(at => if 4 * usable[at] >= min(@lux, usable[1 - at]) {
    usable[at] * levels[at]
  } else {
    0
  })
}

// The first goal is a walkway, and the rest are labels.
fn met_counts(goals: [Spot], levels: [Int]) -> (Int, Int) {
  (Int(goals[0].is_lit(levels)), goals[1..].count(spot => spot.is_lit(levels)))
}

test "no other levels meet more goals, or meet them all with less light" (
  works: [Spot; 2],
  goals: [Spot; 4],
) {
  chosen = levels_for(
    [300, 700],
    works.map(
      spot => work("w", light.Lux.units(10 * spot.lux), spot.lux_at_full.map(lux => Int(lux)))
    ),
    List.filled_by(
      4,
      at => goal(
        if at == 0 { :walkway } else { :label },
        "g",
        light.Lux.units(10 * goals[at].lux),
        goals[at].lux_at_full.map(lux => Int(lux)),
      ),
    ),
  ).map(level => Int(level))
  expect works.all(spot => spot.hundredths(chosen) <= 100 * spot.lux)
  for first in 0..=100 {
    for second in 0..=100 {
      other = [first, second]
      if works.any(spot => spot.hundredths(other) > 100 * spot.lux) { break }

      // No label may be lit at the cost of a walkway that falls short.
      is_aisle_short = not goals[0].is_lit(chosen) and not goals[0].is_lit(other)
      if is_aisle_short
          and goals[0].main_hundredths(works, other) < goals[0].main_hundredths(works, chosen) {
        continue
      }

      expect met_counts(goals, other) <= met_counts(goals, chosen)
      if met_counts(goals, other) == (1, 3) {
        expect 300 * first + 700 * second >= 300 * chosen[0] + 700 * chosen[1]
      }
    }
  }
}

type Count = Int where 1 <= it <= 100
type Percent = Int where 1 <= it <= 99
type Microlux = Int where -3 <= it <= 3

// With the first circuit at some level and the second at 1%, this gets its lux, but for a hair.
data Tie { tens_of_lux: Count, first_share: Percent, miss: Microlux }

fn Tie.lux(self) -> Threshold { light.Lux.units(100 * @tens_of_lux) }

fn Tie.points(self, level: Count) -> survey.Points {
  total = microlux(@lux()) + @miss
  first = total * @first_share / 100 / level
  [
    Point {
      shares: [first, total - first * level].map(direct => light.Share { direct, reflected: 0 }),
    },
  ]
}

fn tied_survey(level: Count, drawing: Tie, labels: [Tie; 2]) -> Survey {
  limit = survey.Limit {
    name: "w",
    kind: :work,
    max_lux: drawing.lux(),
    points: drawing.points(level),
  }

  goals = labels.map(label => Goal {
    name: "g",
    kind: :label,
    min_lux: label.lux(),
    points: label.points(level),
  })

  survey_of([300, 700], [limit], goals)
}

fn tie(tens_of_lux: Count, first_share: Percent, miss: Microlux) -> Tie {
  Tie { tens_of_lux, first_share, miss }
}

test "levels that exactly meet a limit and a minimum are found, when the two are nearly in proportion" {
  expect choose(tied_survey(2, tie(2, 2, 2), [tie(1, 1, 0), tie(89, 2, 1)]))
    == Choice { levels: [100, 0] }
}

test "a label is lit if trading one circuit for another slowly makes up its last microlux" {
  expect choose(tied_survey(1, tie(4, 98, 0), [tie(5, 98, -2), tie(1, 1, 0)])).levels == [0, 50]
}

test "a small search is finished even if the simplex method stalls" {
  choice = choose(tied_survey(2, tie(1, 1, 3), [tie(2, 1, 2), tie(5, 99, 1)]))
  expect choice.cut_short.is_empty()
}

test "a small search is exact, however narrowly levels meet or miss a limit or a minimum" (
  level: Count,
  drawing: Tie,
  labels: [Tie; 2],
) {
  tied = tied_survey(level, drawing, labels)
  (limit, goals) = (tied.limits[0], tied.goals)
  chosen = levels_for([300, 700], tied.limits, goals)
  for first in 0..=100 {
    for second in 0..=100 {
      if limit.reading([first, second]).total > limit.max_lux { break }
      expect goals.count(each => each.is_met([first, second]))
        <= goals.count(each => each.is_met(chosen))
    }
  }
}

test "a small search for walkways is finished and exact, however narrowly they meet or miss" (
  level: Count,
  drawing: Tie,
  aisles: [Tie; 2],
  is_second_a_label: Bool,
) {
  var tied = tied_survey(level, drawing, aisles)
  tied.goals[0].kind = :walkway
  if not is_second_a_label { tied.goals[1].kind = :walkway }
  chosen = levels_for([300, 700], tied.limits, tied.goals)
  (limit, walkways) = (tied.limits[0], tied.goals.filter(each => each.kind == :walkway))
  for first in 0..=100 {
    for second in 0..=100 {
      if limit.reading([first, second]).total > limit.max_lux { break }
      expect walkways.count(each => each.is_met([first, second]))
        <= walkways.count(each => each.is_met(chosen))
    }
  }
}

test "a small search is exact, however narrowly a lowest level meets or misses" (
  level: Count,
  drawing: Tie,
  things: [Tie; 2],
  kind: Kind,
  second_lowest: Level,
) {
  var tied = tied_survey(level, drawing, things)
  for edit thing in tied.goals { thing.kind = kind }
  lowest: [Level; 2] = [min(level + each(0, 1), 100), each(0, second_lowest)]
  chosen = steady_levels(lowest, tied)
  expect [0, 1].all(at => not (0 < chosen[at] < lowest[at]))
  for first in 0..=100 {
    for second in 0..=100 {
      if 0 < first < lowest[0] or 0 < second < lowest[1] { continue }
      if tied.limits[0].reading([first, second]).total > tied.limits[0].max_lux { break }
      expect tied.goals.count(thing => thing.is_met([first, second]))
        <= tied.goals.count(thing => thing.is_met(chosen))
    }
  }
}

fn needing(essential_lux: Threshold, wanted: Goal) -> Goal { Goal { ..wanted, essential_lux } }

test "a later step chooses among equally large sets that get their essential light" {
  (a, b) = each(([100, 0], [0, 100]), ([0, 100], [100, 0]))
  kind = each(Kind.all)

  // Only "b" can reach a minimum of 60. It can't reach 80, but its light is still worth more.
  goals = [needing(40, goal(kind, "a", 100, a)), needing(50, goal(kind, "b", each(60, 80), b))]
  expect levels_for([1, 1], [work("w", 60, [100, 100])], goals).map(level => Int(level))
    == b.map(lux => lux * 60 / 100)
}

test "stray light counts as essential light, and no more of it is used" {
  wanted = needing(55, goal(each(Kind.all), "1", 100, [100, 10]))
  expect levels_for([100, 900], [work("w", 50, [100, 0])], [wanted]) == [50, 50]
}

test "something whose essential light is out of reach is still brought near" {
  wanted = needing(90, goal(each(Kind.all), "1", 100, [100, 10]))
  expect levels_for([100, 900], [work("w", 50, [100, 0])], [wanted]) == [50, 0]
}

test "a small search for essential light is finished and exact, however narrowly it's met" (
  level: Count,
  drawing: Tie,
  things: [Tie; 2],
  kind: Kind,
) {
  var tied = tied_survey(level, drawing, things)
  (limit, wanted) = (tied.limits[0], tied.goals)
  tied.goals = wanted.map(each => Goal { ..each, kind, min_lux: 2000, essential_lux: each.min_lux })
  chosen = levels_for([300, 700], tied.limits, tied.goals)
  for first in 0..=100 {
    for second in 0..=100 {
      if limit.reading([first, second]).total > limit.max_lux { break }
      expect wanted.count(each => each.is_met([first, second]))
        <= wanted.count(each => each.is_met(chosen))
    }
  }
}

test "a search that's cut short gives up nothing that an earlier step gained" (
  seed: u64,
  bays: Bays,
  effort: Effort,
) {
  // Every fifth thing now needs its whole minimum, so that some have to go without.
  var show = essential_show(seed, bays).survey
  for at in 0..show.goals.size by 5 { show.goals[at].essential_lux = show.goals[at].min_lux }
  rest = without_walkways(show)
  var progress = Progress { values: all_off(show) }
  var gains = List<(List<Goal>, Int)>()
  for goals in [walkways_in_reach(show), essentials(rest.goals), rest.goals] {
    progress.meet_most(show, goals, :minimums, effort.max_work)
    levels = safe_levels(show, progress.values)
    for _, group in goals.group_by(each => (each.priority, each.kind)) {
      gains.push((group, group.count(each => each.is_met(levels))))
    }
  }

  last = progress.finish(rest, Budget(effort.max_work)).levels
  for (group, count) in gains { expect group.count(each => each.is_met(last)) >= count }
}
