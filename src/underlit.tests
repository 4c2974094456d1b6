// Checks how much light underlit things get, and why they get no more, in generated shows of three
// circuits that have no essential light or priorities.
import ./dimming
import ./light { Level, Lux }
import ./model { Cap, Need, Show, Spot, Wanted }
import ./obstacle
import ./survey { Kind, Survey }
import ./surveys { survey_of, with_lowest_levels, work }

data DrawnNeed { kind: Kind, spots: [Spot; 2], lux: Wanted, is_hopeless: Bool }
type DrawnNeeds = List<DrawnNeed> where 2 <= it.size <= 4
data Drawn { caps: [Cap; 2], needs: DrawnNeeds, lowest: [Level; 3], is_hurried: Bool }

fn DrawnNeed.need(self) -> Need {
  Need { kind: @kind, spots: @spots, lux: if @is_hopeless { 6000 * @lux } else { @lux } }
}

fn Drawn.show(self) -> Show {
  Show {
    caps: @caps,
    needs: @needs.map(drawn => drawn.need()),
    lowest: @lowest,
    is_hurried: @is_hurried,
  }
}

test "a step up on a main circuit can't safely raise an underlit reading" (drawn: Drawn) {
  show = drawn.show().each_way()
  levels = show.choice().levels
  expect show.is_safe(levels) and show.is_steady(levels)
  for circuit in 0..3 {
    if levels[circuit] == 100 { continue }
    var raised = copy levels
    raised[circuit] += 1
    while show.flickers(circuit, raised[circuit]) { raised[circuit] += 1 }
    for need in show.needs {
      if need.is_met(levels) or not show.is_main(need, circuit) { continue }
      expect need.tenths(raised) == need.tenths(levels) or not show.is_safe(raised)
    }
  }
}

fn Show.met_count(self, kind: Kind, levels: [Level]) -> Int {
  @needs.count(need => need.kind == kind and need.is_met(levels))
}

fn Show.check_walkways_come_first(self) {
  levels = @finished_levels() else return
  underlit = @needs.filter(need => need.kind == :walkway and not need.is_met(levels))
  (counts, shares) = @walkway_score(levels)
  for rival in @rivals() {
    expect @walkway_score(rival) <= (counts, shares + underlit.sum(need => need.closeness()))

    // Nor could one have had more light at the cost of just labels and works.
    spares_walkways = @needs.all(need => {
      if need.kind != :walkway or need.is_met(rival) { return true }
      not need.is_met(levels) and @share(need, rival) >= @share(need, levels)
    })

    if spares_walkways {
      expect underlit.all(need => @share(need, rival) <= @share(need, levels) + need.closeness())
    }
  }
}

fn Show.check_the_rest_come_next(self) {
  levels = @finished_levels() else return
  others = @needs.filter(need => need.kind != :walkway)
  met = others.filter(need => need.is_met(levels))
  underlit = others.filter(need => not need.is_met(levels))
  most = underlit.sum(need => @share(need, levels) + need.closeness())
  for rival in @rivals() {
    if @walkway_score(rival) < @walkway_score(levels) { continue }
    expect (@met_count(:label, rival), @met_count(:work, rival))
      <= (@met_count(:label, levels), @met_count(:work, levels))
    if met.all(need => need.is_met(rival)) {
      expect underlit.sum(need => @share(need, rival)) <= most
    }
  }
}

test "no levels do better for the walkways, unless the report says that it was cut short" (
  drawn: Drawn,
) {
  drawn.show().each_way().check_walkways_come_first()
}

test "no levels that are as good for the walkways do better for the rest, unless it was cut short" (
  drawn: Drawn,
) {
  drawn.show().each_way().check_the_rest_come_next()
}

type Circuit = Int where 0 <= it <= 2
type Tens = Int where 1 <= it <= 10

// Two walkways and a label have a lamp each, and all three spill alike onto one drawing. So the
// walkways often compete, and there are often several ways to do as well for them.
test "walkways that compete are settled first, and a tie between them is left to the label" (
  tens_of_lux: [Tens; 3],
  limit: Tens,
  label_circuit: Circuit,
  lowest: [Level; 3],
) {
  needs = List.filled_by(3, at => {
    var spot: Spot = [0, 0, 0]
    spot[if at == 2 { label_circuit } else { at }] = 100
    kind = if at == 2 { Kind.label } else { Kind.walkway }
    Need { kind, spots: [spot, spot], lux: 10 * tens_of_lux[at] }
  })

  drawing = Cap { spot: [100, 100, 100], lux: 10 * limit }
  show = Show { caps: [drawing, drawing], needs, lowest }.each_way()
  show.check_walkways_come_first()
  show.check_the_rest_come_next()
}

// The most that it could read with no circuit turned down, if the named caps were lifted.
fn Show.most_without(self, named: [Size], need: Need, levels: [Level]) -> Int {
  kept = [0, 1].filter(at => not named.has(at)).map(at => @caps[at])
  var most = 0
  for first in levels[0]..=100 {
    var third = 100
    for second in levels[1]..=100 {
      while third >= levels[2] and not kept.all(cap => cap.is_kept([first, second, third])) {
        third -= 1
      }

      if third < levels[2] { break }
      most = max(most, need.tenths(@steady(first, second, third) else continue))
    }
  }

  most
}

test "the reason that's given for something underlit is true" (drawn: Drawn) {
  show = drawn.show().each_way()
  (surveyed, choice) = (show.survey(), show.choice())
  levels = choice.levels
  for at, need in show.needs {
    if need.is_met(levels) { continue }
    found = obstacle.find(surveyed, surveyed.goals[at], levels)
    match found {
      some(:weak_lamps(most)) => {
        expect most.units == need.tenths([100, 100, 100]) and not need.is_met([100, 100, 100])
      }
      some(:limits(named)) => {
        expect need.is_met([100, 100, 100])
        expect show.most_without(named, need, levels) > need.tenths(levels)

        // Each is over its limit when just the circuits that light this thing are turned right up.
        turned_up: List<Level> = List.filled_by(3, circuit => {
          if need.spots.any(spot => spot[circuit] > 0) { 100 } else { levels[circuit] }
        })

        for number, cap in show.caps {
          if named.has(number) { expect not cap.is_kept(turned_up) }
        }
      }
      none => {}
    }

    // Only a search that was cut short can leave it underlit with nothing in the way.
    is_within_reach = show.most_without([], need, levels) >= 10 * need.lux
    expect is_within_reach or found is not none
    expect not is_within_reach or choice.cut_short.has(:minimums)
  }
}

type Flood = Int where 0 <= it <= 5000

// A label has its own lamp, which spares the drawing and is too weak. A flood lights them both.
fn flooded(kind: Kind, own_lux: Int, min_lux: Int, flood: [Flood; 2], lowest: Level) -> Survey {
  drawing = work("w", 50, [0, flood[0]])
  label = surveys.goal(kind, "1", Lux.units(10 * min_lux), [own_lux, flood[1]])
  with_lowest_levels([0, lowest], survey_of([50, 6000], [drawing], [label]))
}

test "describing a flood never dims something whose own lamp gives it a quarter of its minimum" (
  kind: Kind,
  own_lux: Wanted,
  flood: [Flood; 2],
  lowest: Level,
) {
  surveyed = flooded(kind, own_lux, own_lux * each(1..=4), flood, lowest)
  expect surveyed.goals[0].reading(dimming.choose(surveyed).levels).total.units >= 10 * own_lux - 2
}

test "describing a flood that can't be switched on never dims anything" (
  kind: Kind,
  own_lux: Wanted,
  flood: [Flood; 2],
  lowest: Level,
) {
  surveyed = flooded(kind, own_lux, 1000, flood, lowest)
  if flood[0] * max(lowest, 1) <= 5000 { return }
  expect surveyed.goals[0].reading(dimming.choose(surveyed).levels).total.units >= 10 * own_lux - 2
}

// Each end of an aisle has a strong lamp, which spills onto the other end. The third is a label's.
test "an aisle reads as high as its own lamps can safely make it, whatever a label needs" (
  caps: [Cap; 2],
  spills: [Wanted; 2],
  label_lux: Wanted,
  lowest: [Level; 3],
) {
  ends: [Spot; 2] = [[400, spills[0], 0], [spills[1], 400, 0]]
  aisle = Need { kind: :walkway, spots: ends, lux: 150 }
  label = Need { kind: :label, spots: [[0, 0, 200], [0, 0, 200]], lux: label_lux }

  show = Show { caps, needs: [aisle, label], lowest }.each_way()
  reached = aisle.tenths(show.choice().levels)
  expect show.rivals().all(rival => min(aisle.tenths(rival), 1500) <= reached + 2)
}
