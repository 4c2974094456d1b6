// Checks the order of what gives way against every set of levels, in generated surveys of three
// circuits. Light is added up here without the program's code.
import ./balance { Goal, Kind, Limit, Priority, Survey }
import ./dimming { Choice }
import ./light { Level, Lux }
import ./report
import ./surveys { point, survey, with_lowest_levels }

type Strength = Int where 0 <= it <= 400
type Wanted = Int where 1 <= it <= 150

// How much of a minimum is essential.
type Quarters = Int where 0 <= it <= 4

// The lux that each circuit gives a point at 100%.
type Spot = [Strength; 3]

data Cap { spot: Spot, lux: Wanted }
data Need { kind: Kind, priority: Priority, spots: [Spot; 2], lux: Wanted, quarters: Quarters }
type Needs = List<Need> where 3 <= it.size <= 6

// The first cap is a work's limit, and the second a label's.
data Show { caps: [Cap; 2], needs: Needs, lowest: [Level; 3], is_hurried: Bool }

const six_groups: List<(Priority, Kind)> = [
  (:high, :label),
  (:high, :display),
  (:normal, :label),
  (:normal, :display),
  (:low, :label),
  (:low, :display),
]

fn hundredths(spot: Spot, levels: [Level]) -> Int {
  spot[0] * levels[0] + spot[1] * levels[1] + spot[2] * levels[2]
}

fn Need.tenths(self, levels: [Level]) -> Int {
  min(hundredths(@spots[0], levels), hundredths(@spots[1], levels)) / 10
}

fn Need.gets(self, lux: Int, levels: [Level]) -> Bool { @tenths(levels) >= 10 * lux }

fn Need.is_met(self, levels: [Level]) -> Bool { @gets(@lux, levels) }

fn Need.essential_lux(self) -> Int { @lux * @quarters / 4 }

fn Need.has_essential(self, levels: [Level]) -> Bool { @gets(@essential_lux(), levels) }

// The search works to 0.11 lux, and the later steps may then take up to 0.1 lux more from each.
fn Need.closeness(self) -> F64 { 0.21 / F64(@lux) }

fn Show.is_safe(self, levels: [Level]) -> Bool {
  @caps.all(cap => hundredths(cap.spot, levels) <= 100 * cap.lux)
}

fn Show.is_usable(self, circuit: Int) -> Bool {
  @caps.all(each => each.spot[circuit] * max(@lowest[circuit], 1) <= 100 * each.lux)
}

fn Show.is_main(self, need: Need, circuit: Int) -> Bool {
  @is_usable(circuit) and need.spots.any(spot => {
    var best = 0
    for other in 0..3 {
      if @is_usable(other) { best = max(best, spot[other]) }
    }

    4 * spot[circuit] >= min(need.lux, best)
  })
}

// The share of its minimum that it gets from its main circuits.
fn Show.share(self, need: Need, levels: [Level]) -> F64 {
  var main: [Level; 3] = [0, 0, 0]
  for at in 0..3 {
    if @is_main(need, at) { main[at] = levels[at] }
  }

  reached = min(hundredths(need.spots[0], main), hundredths(need.spots[1], main))
  F64(reached) / F64(100 * need.lux)
}

// A test runs both with no lowest levels and with these.
fn each_way(lowest: [Level; 3]) -> [Level; 3] {
  if each(false, true) { lowest } else { [0, 0, 0] }
}

fn Show.flickers(self, circuit: Int, level: Int) -> Bool { 0 < level < @lowest[circuit] }

fn Show.is_steady(self, levels: [Level]) -> Bool {
  not [0, 1, 2].any(circuit => @flickers(circuit, levels[circuit]))
}

fn Show.survey(self) -> Survey {
  limits = List.filled_by(2, at => Limit {
    name: "c",
    max_lux: Lux.units(10 * @caps[at].lux),
    points: [point(@caps[at].spot.map(lux => Int(lux)))],
    is_label: at == 1,
  })

  goals = @needs.map(need => Goal {
    name: "g",
    kind: need.kind,
    min_lux: Lux.units(10 * need.lux),
    points: need.spots.map(spot => point(spot.map(lux => Int(lux)))),
    priority: if need.kind == :walkway { :normal } else { need.priority },
    essential_lux: Lux.units(10 * need.essential_lux()),
  })

  with_lowest_levels(@lowest, survey([300, 700, 500], limits, goals))
}

// Every safe and steady setting of the first two circuits, with the third as high as it can go.
// More light never makes anything worse, so no others have to be tried.
fn Show.rivals(self) -> List<[Level; 3]> {
  var all = List<[Level; 3]>()
  for first in 0..=100 {
    var third = 100
    for second in 0..=100 {
      while third >= 0 and not @is_safe([first, second, third]) { third -= 1 }
      if third < 0 { break }
      rival: [Level; 3] = [first, second, if @flickers(2, third) { 0 } else { third }]
      if @is_steady(rival) { all.push(rival) }
    }
  }

  all
}

fn Show.sum_underlit_walkways(self, levels: [Level], amount: fn(Need) -> F64) -> F64 {
  @needs.sum(need => if need.kind == :walkway and not need.is_met(levels) {
    amount(need)
  } else {
    0.0
  })
}

fn Show.walkway_score(self, levels: [Level]) -> ([Int; 2], F64) {
  counts: [Int; 2] = [
    @needs.count(need => need.kind == :walkway and need.has_essential(levels)),
    @needs.count(need => need.kind == :walkway and need.is_met(levels)),
  ]
  (counts, @sum_underlit_walkways(levels, need => @share(need, levels)))
}

fn Show.counts(self, is_counted: fn(Need) -> Bool) -> List<Int> {
  six_groups.map(
    group => @needs.count(need => (need.priority, need.kind) == group and is_counted(need))
  )
}

fn Show.others_score(self, levels: [Level]) -> List<Int> {
  @counts(need => need.has_essential(levels)) + @counts(need => need.is_met(levels))
}

fn Show.choice(self) -> Choice {
  if @is_hurried { dimming.choose(@survey(), max_work: 0) } else { dimming.choose(@survey()) }
}

fn Show.check(self) {
  (surveyed, choice) = (@survey(), @choice())
  levels = choice.levels
  expect @is_safe(levels) and @is_steady(levels)
  if report.text(surveyed, choice).contains("cut short") {
    expect @is_hurried
    return
  }

  (walkway_counts, walkway_shares) = @walkway_score(levels)
  most_walkway_shares = walkway_shares + @sum_underlit_walkways(levels, need => need.closeness())
  others_score = @others_score(levels)
  met = @needs.filter(need => need.kind != :walkway and need.is_met(levels))
  underlit = @needs.filter(need => need.kind != :walkway and not need.is_met(levels))
  most_shares = underlit.sum(need => @share(need, levels) + need.closeness())
  for rival in @rivals() {
    for_walkways = @walkway_score(rival)
    expect for_walkways <= (walkway_counts, most_walkway_shares)
    if for_walkways < (walkway_counts, walkway_shares) { continue }
    for_others = @others_score(rival)
    expect for_others <= others_score
    if for_others == others_score and met.all(need => need.is_met(rival)) {
      expect underlit.sum(need => @share(need, rival)) <= most_shares
    }
  }
}

test "no levels do better by the order, unless the report says that it was cut short" (show: Show) {
  Show { ..show, lowest: each_way(show.lowest) }.check()
}

fn lumens(levels: [Level]) -> Int { 300 * levels[0] + 700 * levels[1] + 500 * levels[2] }

test "if everything can be lit, saying what gives way costs no lumens" (drawn: Show) {
  show = Show { ..drawn, lowest: each_way(drawn.lowest) }
  var plain = show.survey()
  for edit goal in plain.goals { (goal.priority, goal.essential_lux) = (:normal, 0) }
  levels = dimming.choose(plain).levels
  if show.needs.all(need => need.is_met(levels)) {
    expect lumens(dimming.choose(show.survey()).levels) == lumens(levels)
  }
}

test "if everything is lit, no steady levels light it with fewer lumens" (drawn: Show) {
  // Strong lamps and weak needs are what bring levels near the bottom of their range.
  needs = drawn.needs.map(need => Need { ..need, lux: need.lux.ceil_div(5) })
  show = Show {
    ..drawn,
    needs,
    caps: [Cap { ..drawn.caps[0], lux: 150 }, Cap { ..drawn.caps[1], lux: 150 }],
  }

  levels = dimming.choose(show.survey()).levels
  expect show.is_steady(levels)
  if not needs.all(need => need.is_met(levels)) { return }
  for first in 0..=100 {
    for second in 0..=100 {
      // The brightest that the third can be, with fewer lumens in all.
      third = min(100, (lumens(levels) - 1 - lumens([first, second, 0])).floor_div(500))
      if third < 0 { break }
      for level in reverse 0..=third {
        rival: [Level; 3] = [first, second, level]
        if not needs.all(need => need.is_met(rival)) { break }
        expect not (show.is_safe(rival) and show.is_steady(rival))
      }
    }
  }
}

type Circuit = Int where 0 <= it <= 2
type Tens = Int where 1 <= it <= 6

data Claimant {
  kind: Kind,
  priority: Priority,
  circuit: Circuit,
  tens_of_lux: Tens,
  quarters: Quarters,
}

// Each has one lamp, and all three lamps spill alike onto a label. So they nearly always compete,
// and there are often several ways to meet as many.
test "things that compete give way in order, and ties are left to the later steps" (
  claimants: [Claimant; 6],
  limit: Tens,
  lowest: [Level; 3],
) {
  needs = claimants.map(claimant => {
    var spot: Spot = [0, 0, 0]
    spot[claimant.circuit] = 100
    Need {
      kind: claimant.kind,
      priority: claimant.priority,
      spots: [spot, spot],
      lux: 10 * claimant.tens_of_lux,
      quarters: claimant.quarters,
    }
  })

  caps = [Cap { spot: [0, 0, 0], lux: 50 }, Cap { spot: [100, 100, 100], lux: 20 + 10 * limit }]
  Show { caps, needs, lowest: each_way(lowest), is_hurried: false }.check()
}

// Whether it would lose its minimum, its essential light, or light from one of its main circuits.
fn Show.is_needed_by(self, need: Need, circuit: Int, levels: [Level]) -> Bool {
  var without = copy levels
  without[circuit] = 0
  if need.is_met(levels) { return not need.is_met(without) }
  is_dimmer =
    @share(need, without) < @share(need, levels) or need.tenths(without) < need.tenths(levels)
  need.has_essential(without) != need.has_essential(levels)
    or (is_dimmer and @is_main(need, circuit))
}

fn Show.check_every_circuit_is_needed(self) {
  levels = @choice().levels
  for circuit, level in levels {
    expect level == 0 or @needs.any(need => @is_needed_by(need, circuit, levels))
  }
}

test "no circuit is on that nothing relies on, even if the search was cut short" (show: Show) {
  Show { ..show, lowest: each_way(show.lowest) }.check_every_circuit_is_needed()
}

// Each end of an aisle has a lamp that spills onto the other end, onto a drawing and onto a label.
// The label has its own lamp too, which it may or may not need.
test "no circuit is on that nothing relies on, where an aisle's lamps also light a label" (
  drawing: Cap,
  label_spot: Spot,
  spill: Tens,
  priority: Priority,
  lowest: [Level; 3],
) {
  ends: [Spot; 2] = [[200, 5 * spill, 0], [5 * spill, 200, 0]]
  needs: Needs = [
    Need { kind: :walkway, priority, spots: ends, lux: 150, quarters: 0 },
    Need { kind: :label, priority, spots: [label_spot, label_spot], lux: 10, quarters: 0 },
    Need { kind: :display, priority, spots: [drawing.spot, drawing.spot], lux: 1, quarters: 0 },
  ]
  Show {
    caps: [drawing, drawing],
    needs,
    lowest,
    is_hurried: each(false, true),
  }.check_every_circuit_is_needed()
}
