// Checks the search with dozens of circuits, where it can't be compared with every set of levels.
// Each show is made up around levels that are known to be safe, and the search has to do as well as
// those, or say that it was cut short. Light is added up here without the program's code.
import random { Rng }
import ./dimming { Choice }
import ./figures { between }
import ./light { Level, Lux, Point, Share }
import ./report
import ./survey { Circuit, Goal, Kind, Limit, Survey }
import ./surveys { survey_of }

// Each bay has a drawing, a label and a lamp for each. The last circuit lights the aisle.
pub type Bays = Int where 12 <= it <= 20

pub data Show { survey: Survey, known: List<Level> }

// Gets about this many lux from these circuits at 100%. As in a real room, it also gets a little
// stray light from every circuit, and nearly the same as the points around it.
fn point(lux: [(Int, F64)], stray: [F64], edit rng: Rng) -> Point {
  var shares = List<Share>()
  for circuit, reflected in stray {
    direct = lux.first_where(each => each.0 == circuit)?.1 else 0.0
    shares.push(Share {
      direct: (1e4 * direct * between(0.7, 1.0, edit rng)).to_int() else panic("it's small"),
      reflected: (1e4 * reflected * between(0.98, 1.0, edit rng)).to_int() else panic("it's small"),
    })
  }

  Point { shares }
}

fn microlux(spot: Point, levels: [Level]) -> Int {
  var total = 0
  for at, share in spot.shares { total += (share.direct + share.reflected) * levels[at] }
  total
}

fn dimmest(points: [Point], levels: [Level]) -> Int {
  points.map(spot => microlux(spot, levels)).min() else panic("there are points")
}

fn is_lit(goal: Goal, levels: [Level]) -> Bool {
  dimmest(goal.points, levels) >= goal.min_lux.units * 100_000
}

fn is_safe(limits: [Limit], levels: [Level]) -> Bool {
  limits.all(
    limit => limit.points.all(spot => microlux(spot, levels) <= limit.max_lux.units * 100_000)
  )
}

fn is_steady(circuits: [Circuit], levels: [Level]) -> Bool {
  for at, circuit in circuits {
    if 0 < levels[at] < circuit.lowest_level { return false }
  }

  true
}

// The known levels just reach its minimum.
fn goal_for(kind: Kind, points: [Point], known: [Level]) -> Goal {
  Goal { name: "g", kind, min_lux: Lux.units(dimmest(points, known) / 100_000), points }
}

// The known levels light everything, and leave each drawing under 2 lux to spare.
fn show(seed: u64, bays: Bays) -> Show {
  var rng = random.new(seed), known = List<Level>(), limits = List<Limit>(), goals = List<Goal>()
  aisle = 2 * bays
  for _ in 0..=aisle { known.push(10 + rng.below(60)) }
  for bay in 0..bays {
    var stray = List<F64>()
    for circuit in 0..aisle {
      stray.push(between(0.2, 0.5, edit rng) / F64(1 + (circuit / 2 - bay).abs()))
    }

    stray.push(10.0)
    (for_drawing, for_label, spill) = (2 * bay, 2 * bay + 1, between(5.0, 120.0, edit rng))
    center = point([(for_drawing, 100.0), (for_label, spill / 8.0)], stray, edit rng)
    var drawing: List<Point> = [center], label = List<Point>()
    for _ in 0..2 {
      drawing.push(point([(for_drawing, 75.0), (for_label, spill)], stray, edit rng))
      label.push(point([(for_drawing, 30.0), (for_label, 300.0)], stray, edit rng))
    }

    brightest = drawing.map(spot => microlux(spot, known)).max() else panic("there are points")
    max_lux = Lux.units(brightest / 100_000 + 1 + rng.below(19))
    limits.push(Limit { name: "w", kind: :work, max_lux, points: drawing })
    goals.push(goal_for(:work, [center], known))
    goals.push(goal_for(:label, label, known))
  }

  floor = point([(aisle, 80.0)], List.filled(aisle + 1, 0.1), edit rng)
  goals.push(goal_for(:walkway, [floor], known))
  lumens: List<Size> =
    List.filled_by(aisle + 1, at => if at == aisle { 9600 } else { 300 - at % 2 * 150 })
  Show { survey: survey_of(lumens, limits, goals), known }
}

// Some labels now ask for 2 to 5 times as much.
fn crowded_show(seed: u64, bays: Bays) -> Show {
  var made = show(seed, bays), rng = random.new(seed)
  for edit goal in made.survey.goals {
    if goal.kind == :label and rng.below(6) == 0 {
      goal.min_lux = Lux.units(goal.min_lux.units * (2 + rng.below(4)))
    }
  }

  made
}

// The aisle asks for 2 to 5 times as much too, which the drawings or its lamps seldom allow.
fn dark_show(seed: u64, bays: Bays) -> Show {
  var made = crowded_show(seed, bays)
  for edit goal in made.survey.goals {
    if goal.kind == :walkway {
      goal.min_lux = Lux.units(goal.min_lux.units * (2 + Int(seed % 4)))
    }
  }

  made
}

fn lit_counts(goals: [Goal], levels: [Level]) -> List<Int> {
  [Kind.walkway, :label, :work].map(
    kind => goals.count(goal => goal.kind == kind and is_lit(goal, levels))
  )
}

// The same goal, with just the light of its main circuits.
fn narrowed(made: Survey, goal: Goal) -> Goal {
  usable = List.filled_by(made.circuits.size, at => {
    var alone: List<Level> = List.filled(made.circuits.size, 0)
    alone[at] = max(made.circuits[at].lowest_level, 1)
    is_safe(made.limits, alone)
  })

  var is_main = List.filled(usable.size, false)
  for spot in goal.points {
    gains = List.filled_by(usable.size, at => if usable[at] {
      spot.shares[at].direct + spot.shares[at].reflected
    } else {
      0
    })

    least = min(goal.min_lux.units * 1000, gains.max() else panic("there are circuits"))
    for at, gain in gains {
      if usable[at] and 4 * gain >= least { is_main[at] = true }
    }
  }

  var points = copy goal.points
  for edit spot in points {
    for at, edit each in spot.shares {
      if not is_main[at] { each = Share { direct: 0, reflected: 0 } }
    }
  }

  Goal { ..goal, points }
}

fn share(goal: Goal, levels: [Level]) -> F64 {
  F64(dimmest(goal.points, levels)) / F64(goal.min_lux.units * 100_000)
}

// The search works to 0.11 lux, and the later steps may then take up to 0.1 lux more from each.
fn most_share(goal: Goal, chosen: [Level]) -> F64 {
  share(goal, chosen) + 2.1 / F64(goal.min_lux.units)
}

// The known levels, the aisle's lamps alone, and the chosen levels with one bay's lamps moved by up
// to 3% or set as known.
fn rivals(made: Show, chosen: [Level]) -> List<List<Level>> {
  var all: List<List<Level>> = [made.known]
  for level in 0..=100 {
    all.push(List.filled_by(chosen.size, at => if at == chosen.size - 1 { level } else { 0 }))
  }

  for first in 0..chosen.size - 1 by 2 {
    var rival = copy chosen
    (rival[first], rival[first + 1]) = (made.known[first], made.known[first + 1])
    all.push(rival)
    for step in 0..49 {
      rival[first] = Level.of(chosen[first] + step % 7 - 3) else continue
      rival[first + 1] = Level.of(chosen[first + 1] + step / 7 - 3) else continue
      all.push(rival)
    }
  }

  all.filter(rival => is_safe(made.survey.limits, rival) and is_steady(made.survey.circuits, rival))
}

// Returns whether the report says that the search finished.
fn check_no_rival_is_better(made: Show, max_work: Size) -> Bool {
  (goals, choice) = (made.survey.goals, dimming.choose(made.survey, max_work))
  expect is_safe(made.survey.limits, made.known) and is_safe(made.survey.limits, choice.levels)
  expect [made.known, choice.levels].all(levels => is_steady(made.survey.circuits, levels))
  printed = report.text(made.survey, choice)
  if printed.contains("might leave fewer underlit") { return false }
  aisle = goals.last() else panic("there's an aisle")
  main_aisle = narrowed(made.survey, aisle)
  all_rivals = rivals(made, choice.levels)
  others = all_rivals.filter(rival => {
    is_lit(aisle, choice.levels)
      or is_lit(aisle, rival)
      or share(main_aisle, rival) >= share(main_aisle, choice.levels)
  })

  counts = lit_counts(goals, choice.levels)
  expect others.all(rival => lit_counts(goals, rival) <= counts)
  if printed.contains("cut short") { return false }
  if not is_lit(aisle, choice.levels) {
    expect all_rivals.all(
      rival => share(main_aisle, rival) <= most_share(main_aisle, choice.levels)
    )
  }

  lit = goals.filter(goal => is_lit(goal, choice.levels))
  underlit = goals
    .filter(goal => goal.kind != :walkway and not is_lit(goal, choice.levels))
    .map(goal => narrowed(made.survey, goal))
  most = underlit.sum(goal => most_share(goal, choice.levels))
  for rival in others {
    if lit.all(goal => is_lit(goal, rival)) {
      expect underlit.sum(goal => share(goal, rival)) <= most
    }
  }

  true
}

// A search that's allowed little or no work stands in for one in a room that's too large for it.
pub table Effort | max_work: Size {
  hurried        | 0
  brief          | 20_000_000
}

test "everything is lit if some levels light it all, unless the search was cut short" (
  seed: u64,
  bays: Bays,
  effort: Effort,
) {
  _ = check_no_rival_is_better(show(seed, bays), effort.max_work)
}

test "no rival lights more or comes nearer, unless the search was cut short" (
  seed: u64,
  bays: Bays,
  effort: Effort,
) {
  _ = check_no_rival_is_better(crowded_show(seed, bays), effort.max_work)
}

test "an aisle that falls short gets its light first, unless the search was cut short" (
  seed: u64,
  bays: Bays,
  effort: Effort,
) {
  _ = check_no_rival_is_better(dark_show(seed, bays), effort.max_work)
}

// A search that always gave up would pass the tests above.
test "given time, the search finishes with 33 circuits" {
  set_time_limit(180s)
  seed = u64(each(0..10))
  expect check_no_rival_is_better(show(seed, 16), 1_000_000_000)
  expect check_no_rival_is_better(crowded_show(seed, 16), 2_000_000_000)
}

test "given time, the search finishes with 33 circuits and an aisle that falls short" {
  set_time_limit(180s)
  expect check_no_rival_is_better(dark_show(u64(each(0..10)), 16), 2_000_000_000)
}

// The known levels just give everything its essential light, and just keep within each label's
// limit. The labels and works would like a quarter more.
pub fn essential_show(seed: u64, bays: Bays) -> Show {
  var made = show(seed, bays), rng = random.new(seed)
  for edit goal in made.survey.goals {
    goal.essential_lux = goal.min_lux
    if goal.kind == :walkway { continue }
    goal.min_lux = Lux.units(goal.min_lux.units * 5 / 4)
    goal.priority = survey.Priority.all[rng.below(3)]
    if goal.kind != :label { continue }
    brightest =
      goal.points.map(spot => microlux(spot, made.known)).max() else panic("there are points")
    max_lux = max(goal.min_lux, Lux.units(brightest / 100_000 + 1))
    made.survey.limits.push(Limit { name: "g", kind: :label, max_lux, points: goal.points })
  }

  made
}

fn has_essential(goal: Goal, levels: [Level]) -> Bool {
  dimmest(goal.points, levels) >= goal.essential_lux.units * 100_000
}

// Returns whether everything gets its essential light.
fn check_essential_light(made: Show, max_work: Size) -> Bool {
  choice = dimming.choose(made.survey, max_work)
  expect is_safe(made.survey.limits, made.known) and is_safe(made.survey.limits, choice.levels)
  expect [made.known, choice.levels].all(levels => is_steady(made.survey.circuits, levels))
  has_all = made.survey.goals.all(goal => has_essential(goal, choice.levels))
  expect has_all != report.text(made.survey, choice).contains("fewer below their essential light")
  has_all
}

test "everything gets its essential light if it all can, unless the search was cut short" (
  seed: u64,
  bays: Bays,
  effort: Effort,
) {
  _ = check_essential_light(essential_show(seed, bays), effort.max_work)
}

test "given time, everything gets its essential light with 41 circuits" {
  set_time_limit(180s)
  expect check_essential_light(essential_show(u64(each(0..5)), 20), 200_000_000)
}

// Each circuit gets a lowest level of up to its known one, and often just that.
fn unsteady(seed: u64, take made: Show) -> Show {
  var rng = random.new(seed)
  for at, edit circuit in made.survey.circuits {
    circuit.lowest_level = min(made.known[at], rng.below(60))
  }

  made
}

test "with lowest levels, no rival does better, unless the search was cut short" (
  seed: u64,
  bays: Bays,
  effort: Effort,
) {
  made =
    unsteady(seed, if seed % 2 == 0 { crowded_show(seed, bays) } else { dark_show(seed, bays) })
  _ = check_no_rival_is_better(made, effort.max_work)
}

test "given time, the search finishes with 33 circuits that have lowest levels" {
  set_time_limit(180s)
  seed = u64(each(0..5))
  expect check_no_rival_is_better(unsteady(seed, show(seed, 16)), 1_000_000_000)
  expect check_no_rival_is_better(unsteady(seed, crowded_show(seed, 16)), 2_000_000_000)
  expect check_essential_light(unsteady(seed, essential_show(seed, 16)), 200_000_000)
}

// Each label is lit by four of the circuits, and any one of those would do.
fn overlapping_washes(seed: u64, bays: Bays) -> Survey {
  var rng = random.new(seed), goals = List<Goal>(), lumens = List<Size>()
  stray = List.filled(2 * bays, 0.1)
  for _ in 0..2 * bays {
    var lux = List<(Int, F64)>()
    for _ in 0..4 {
      lux.push((rng.below(2 * bays), between(150.0, 900.0, edit rng)))
    }

    goals.push(Goal {
      name: "g",
      kind: :label,
      min_lux: 100,
      points: [point(lux, stray, edit rng)],
    })

    lumens.push(100 + rng.below(900))
  }

  var made = survey_of(lumens, [], goals)
  for edit circuit in made.circuits { circuit.lowest_level = 10 + rng.below(91) }
  made
}

test "a circuit that nothing needs isn't left at its lowest level, even by a search that's cut short" (
  seed: u64,
  bays: Bays,
  effort: Effort,
) {
  washes = overlapping_washes(seed, bays)
  levels = dimming.choose(washes, effort.max_work).levels
  expect is_steady(washes.circuits, levels) and washes.goals.all(goal => is_lit(goal, levels))
  for at, level in levels {
    var without = copy levels
    without[at] = 0
    expect level == 0 or not washes.goals.all(goal => is_lit(goal, without))
  }
}
