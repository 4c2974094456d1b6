// Checks the order of what gives way against every set of levels, in generated shows of three
// circuits that have essential light and priorities.
import ./dimming
import ./light { Level }
import ./model { Cap, Need, Show, Spot, Wanted, lumens }
import ./survey { Kind, Priority }

// How much of a minimum is essential.
type Quarters = Int where 0 <= it <= 4

data DrawnNeed { kind: Kind, priority: Priority, spots: [Spot; 2], lux: Wanted, quarters: Quarters }
type DrawnNeeds = List<DrawnNeed> where 3 <= it.size <= 6
data Drawn { caps: [Cap; 2], needs: DrawnNeeds, lowest: [Level; 3], is_hurried: Bool }

fn DrawnNeed.need(self) -> Need {
  Need {
    kind: @kind,
    spots: @spots,
    lux: @lux,
    priority: @priority,
    essential_lux: @lux * @quarters / 4,
  }
}

fn Drawn.show(self) -> Show {
  Show {
    caps: @caps,
    needs: @needs.map(drawn => drawn.need()),
    lowest: @lowest,
    is_hurried: @is_hurried,
  }
}

const six_groups: List<(Priority, Kind)> = [
  (:high, :label),
  (:high, :work),
  (:normal, :label),
  (:normal, :work),
  (:low, :label),
  (:low, :work),
]

fn Show.counts(self, is_counted: fn(Need) -> Bool) -> List<Int> {
  six_groups.map(
    group => @needs.count(need => (need.priority, need.kind) == group and is_counted(need))
  )
}

fn Show.others_score(self, levels: [Level]) -> List<Int> {
  @counts(need => need.has_essential(levels)) + @counts(need => need.is_met(levels))
}

fn Show.check(self) {
  levels = @finished_levels() else return
  (walkway_counts, walkway_shares) = @walkway_score(levels)
  most_walkway_shares = walkway_shares + @sum_underlit_walkways(levels, need => need.closeness())
  others_score = @others_score(levels)
  met = @needs.filter(need => need.kind != :walkway and need.is_met(levels))
  underlit = @needs.filter(need => need.kind != :walkway and not need.is_met(levels))
  most_shares = underlit.sum(need => @share(need, levels) + need.closeness())
  for rival in @rivals() {
    for_walkways = @walkway_score(rival)
    expect for_walkways <= (walkway_counts, most_walkway_shares)
    if for_walkways < (walkway_counts, walkway_shares) { continue }
    for_others = @others_score(rival)
    expect for_others <= others_score
    if for_others == others_score and met.all(need => need.is_met(rival)) {
      expect underlit.sum(need => @share(need, rival)) <= most_shares
    }
  }
}

test "no levels do better by the order, unless the report says that it was cut short" (
  drawn: Drawn,
) {
  drawn.show().each_way().check()
}

test "if everything can be lit, saying what gives way costs no lumens" (drawn: Drawn) {
  show = drawn.show().each_way()
  var plain = show.survey()
  for edit goal in plain.goals { (goal.priority, goal.essential_lux) = (:normal, 0) }
  levels = dimming.choose(plain).levels
  if show.needs.all(need => need.is_met(levels)) {
    expect lumens(dimming.choose(show.survey()).levels) == lumens(levels)
  }
}

test "if everything is lit, no steady levels light it with fewer lumens" (drawn: Drawn) {
  // Strong lamps and weak needs are what bring levels near the bottom of their range.
  needs = drawn.needs.map(need => DrawnNeed { ..need, lux: need.lux.ceil_div(5) }.need())
  show = Show {
    ..drawn.show(),
    needs,
    caps: [Cap { ..drawn.caps[0], lux: 150 }, Cap { ..drawn.caps[1], lux: 150 }],
  }

  levels = dimming.choose(show.survey()).levels
  expect show.is_steady(levels)
  if not needs.all(need => need.is_met(levels)) { return }
  for first in 0..=100 {
    for second in 0..=100 {
      // The brightest that the third can be, with fewer lumens in all.
      third = min(100, (lumens(levels) - 1 - lumens([first, second, 0])).floor_div(500))
      if third < 0 { break }
      for level in reverse 0..=third {
        rival: [Level; 3] = [first, second, level]
        if not needs.all(need => need.is_met(rival)) { break }
        expect not (show.is_safe(rival) and show.is_steady(rival))
      }
    }
  }
}

type Circuit = Int where 0 <= it <= 2
type Tens = Int where 1 <= it <= 6

data Claimant {
  kind: Kind,
  priority: Priority,
  circuit: Circuit,
  tens_of_lux: Tens,
  quarters: Quarters,
}

// Each has one lamp, and all three lamps spill alike onto a label. So they nearly always compete,
// and there are often several ways to meet as many.
test "things that compete give way in order, and ties are left to the later steps" (
  claimants: [Claimant; 6],
  limit: Tens,
  lowest: [Level; 3],
) {
  needs = claimants.map(claimant => {
    var spot: Spot = [0, 0, 0]
    spot[claimant.circuit] = 100
    DrawnNeed {
      kind: claimant.kind,
      priority: claimant.priority,
      spots: [spot, spot],
      lux: 10 * claimant.tens_of_lux,
      quarters: claimant.quarters,
    }.need()
  })

  caps = [Cap { spot: [0, 0, 0], lux: 50 }, Cap { spot: [100, 100, 100], lux: 20 + 10 * limit }]
  Show { caps, needs, lowest }.each_way().check()
}

// Whether it would lose its minimum, its essential light, or light from one of its main circuits.
fn Show.is_needed_by(self, need: Need, circuit: Int, levels: [Level]) -> Bool {
  var without = copy levels
  without[circuit] = 0
  if need.is_met(levels) { return not need.is_met(without) }
  is_dimmer =
    @share(need, without) < @share(need, levels) or need.tenths(without) < need.tenths(levels)
  need.has_essential(without) != need.has_essential(levels)
    or (is_dimmer and @is_main(need, circuit))
}

fn Show.check_every_circuit_is_needed(self) {
  levels = @choice().levels
  for circuit, level in levels {
    expect level == 0 or @needs.any(need => @is_needed_by(need, circuit, levels))
  }
}

test "no circuit is on that nothing relies on, even if the search was cut short" (drawn: Drawn) {
  drawn.show().each_way().check_every_circuit_is_needed()
}

// Each end of an aisle has a lamp that spills onto the other end, onto a drawing and onto a label.
// The label has its own lamp too, which it may or may not need.
test "no circuit is on that nothing relies on, where an aisle's lamps also light a label" (
  drawing: Cap,
  label_spot: Spot,
  spill: Tens,
  priority: Priority,
  lowest: [Level; 3],
) {
  ends: [Spot; 2] = [[200, 5 * spill, 0], [5 * spill, 200, 0]]
  needs: List<Need> = [
    Need { kind: :walkway, priority, spots: ends, lux: 150 },
    Need { kind: :label, priority, spots: [label_spot, label_spot], lux: 10 },
    Need { kind: :work, priority, spots: [drawing.spot, drawing.spot], lux: 1 },
  ]
  Show {
    caps: [drawing, drawing],
    needs,
    lowest,
    is_hurried: each(false, true),
  }.check_every_circuit_is_needed()
}
