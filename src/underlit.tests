// Checks how much light underlit things get, and why they get no more, in generated surveys of
// three circuits.
import ./balance { Goal, Kind, Survey }
import ./dimming { Choice }
import ./light { Level, Lux }
import ./obstacle
import ./report
import ./surveys { point, survey, with_lowest_levels, work }

type Strength = Int where 0 <= it <= 400
type Wanted = Int where 1 <= it <= 150

// The lux that each circuit gives a point at 100%.
type Spot = [Strength; 3]

data Drawing { spot: Spot, max_lux: Wanted }
data Need { kind: Kind, spots: [Spot; 2], lux: Wanted, is_hopeless: Bool }
type Needs = List<Need> where 2 <= it.size <= 4
data Show { drawings: [Drawing; 2], needs: Needs, lowest: [Level; 3], is_hurried: Bool }

fn hundredths(spot: Spot, levels: [Level]) -> Int {
  spot[0] * levels[0] + spot[1] * levels[1] + spot[2] * levels[2]
}

fn Need.min_lux(self) -> Int {
  if @is_hopeless { 6000 * @lux } else { @lux }
}

fn Need.tenths(self, levels: [Level]) -> Int {
  min(hundredths(@spots[0], levels), hundredths(@spots[1], levels)) / 10
}

fn Need.is_met(self, levels: [Level]) -> Bool { @tenths(levels) >= 10 * @min_lux() }

fn Show.is_safe(self, levels: [Level]) -> Bool {
  @drawings.all(drawing => hundredths(drawing.spot, levels) <= 100 * drawing.max_lux)
}

fn Show.is_usable(self, circuit: Int) -> Bool {
  @drawings.all(each => each.spot[circuit] * max(@lowest[circuit], 1) <= 100 * each.max_lux)
}

fn Show.is_main(self, need: Need, circuit: Int) -> Bool {
  @is_usable(circuit) and need.spots.any(spot => {
    var best = 0
    for other in 0..3 {
      if @is_usable(other) { best = max(best, spot[other]) }
    }

    4 * spot[circuit] >= min(need.min_lux(), best)
  })
}

// The share of its minimum that it gets from its main circuits.
fn Show.share(self, need: Need, levels: [Level]) -> F64 {
  var main: [Level; 3] = [0, 0, 0]
  for at in 0..3 {
    if @is_main(need, at) { main[at] = levels[at] }
  }

  reached = min(hundredths(need.spots[0], main), hundredths(need.spots[1], main))
  F64(reached) / F64(100 * need.min_lux())
}

// A test runs both with no lowest levels and with the show's own.
fn Show.each_way(self) -> Show {
  if each(false, true) { self } else { Show { ..self, lowest: [0, 0, 0] } }
}

fn Show.flickers(self, circuit: Int, level: Int) -> Bool { 0 < level < @lowest[circuit] }

fn Show.is_steady(self, levels: [Level]) -> Bool {
  not [0, 1, 2].any(circuit => @flickers(circuit, levels[circuit]))
}

// These levels, with the third circuit off if it would flicker. It's none if another would.
fn Show.steady(self, first: Level, second: Level, third: Level) -> [Level; 3]? {
  levels: [Level; 3] = [first, second, if @flickers(2, third) { 0 } else { third }]
  if @is_steady(levels) { levels } else { none }
}

fn Show.survey(self) -> Survey {
  plain = survey(
    [300, 700, 500],
    List.filled_by(
      2,
      at => work(
        "w{at}",
        Lux.units(10 * @drawings[at].max_lux),
        @drawings[at].spot.map(lux => Int(lux)),
      ),
    ),
    @needs.map(need => Goal {
      name: "g",
      kind: need.kind,
      min_lux: Lux.units(10 * need.min_lux()),
      points: need.spots.map(spot => point(spot.map(lux => Int(lux)))),
    }),
  )

  with_lowest_levels(@lowest, plain)
}

// A search that's allowed no work stands in for one in a room that's too large for it.
fn Show.choice(self) -> Choice {
  if @is_hurried { dimming.choose(@survey(), max_work: 0) } else { dimming.choose(@survey()) }
}

test "a step up on a main circuit can't safely raise an underlit reading" (drawn: Show) {
  show = drawn.each_way()
  levels = show.choice().levels
  expect show.is_safe(levels) and show.is_steady(levels)
  for circuit in 0..3 {
    if levels[circuit] == 100 { continue }
    var raised = copy levels
    raised[circuit] += 1
    while show.flickers(circuit, raised[circuit]) { raised[circuit] += 1 }
    for need in show.needs {
      if need.is_met(levels) or not show.is_main(need, circuit) { continue }
      expect need.tenths(raised) == need.tenths(levels) or not show.is_safe(raised)
    }
  }
}

// Every safe and steady setting of the first two circuits, with the third as high as it can go.
// More light never makes anything worse, so no others have to be tried.
fn Show.rivals(self) -> List<[Level; 3]> {
  var all = List<[Level; 3]>()
  for first in 0..=100 {
    var third = 100
    for second in 0..=100 {
      while third >= 0 and not @is_safe([first, second, third]) { third -= 1 }
      if third < 0 { break }
      all.push(@steady(first, second, third) else continue)
    }
  }

  all
}

fn Show.met_count(self, kind: Kind, levels: [Level]) -> Int {
  @needs.count(need => need.kind == kind and need.is_met(levels))
}

// How many walkways reach their minimums, and then how near the others come.
fn Show.walkway_score(self, levels: [Level]) -> (Int, F64) {
  shares = @needs.sum(need => if need.kind == :walkway and not need.is_met(levels) {
    @share(need, levels)
  } else {
    0.0
  })

  (@met_count(:walkway, levels), shares)
}

// Returns none if the report says that the search was cut short.
fn Show.finished_levels(self) -> List<Level>? {
  choice = @choice()
  if not report.text(@survey(), choice).contains("cut short") { return choice.levels }
  expect @is_hurried
  none
}

// The search works to 0.11 lux, and the later steps may then take up to 0.1 lux more from each.
fn Need.closeness(self) -> F64 { 0.21 / F64(@min_lux()) }

fn Show.check_walkways_come_first(self) {
  levels = @finished_levels() else return
  underlit = @needs.filter(need => need.kind == :walkway and not need.is_met(levels))
  (count, shares) = @walkway_score(levels)
  for rival in @rivals() {
    expect @walkway_score(rival) <= (count, shares + underlit.sum(need => need.closeness()))

    // Nor could one have had more light at the cost of just labels and works.
    spares_walkways = @needs.all(need => {
      if need.kind != :walkway or need.is_met(rival) { return true }
      not need.is_met(levels) and @share(need, rival) >= @share(need, levels)
    })

    if spares_walkways {
      expect underlit.all(need => @share(need, rival) <= @share(need, levels) + need.closeness())
    }
  }
}

fn Show.check_the_rest_come_next(self) {
  levels = @finished_levels() else return
  others = @needs.filter(need => need.kind != :walkway)
  met = others.filter(need => need.is_met(levels))
  underlit = others.filter(need => not need.is_met(levels))
  most = underlit.sum(need => @share(need, levels) + need.closeness())
  for rival in @rivals() {
    if @walkway_score(rival) < @walkway_score(levels) { continue }
    expect (@met_count(:label, rival), @met_count(:display, rival))
      <= (@met_count(:label, levels), @met_count(:display, levels))
    if met.all(need => need.is_met(rival)) {
      expect underlit.sum(need => @share(need, rival)) <= most
    }
  }
}

test "no levels do better for the walkways, unless the report says that it was cut short" (
  show: Show,
) {
  show.each_way().check_walkways_come_first()
}

test "no levels that are as good for the walkways do better for the rest, unless it was cut short" (
  show: Show,
) {
  show.each_way().check_the_rest_come_next()
}

type Circuit = Int where 0 <= it <= 2
type Tens = Int where 1 <= it <= 10

// Two walkways and a label have a lamp each, and all three spill alike onto one drawing. So the
// walkways often compete, and there are often several ways to do as well for them.
test "walkways that compete are settled first, and a tie between them is left to the label" (
  tens_of_lux: [Tens; 3],
  limit: Tens,
  label_circuit: Circuit,
  lowest: [Level; 3],
) {
  needs = List.filled_by(3, at => {
    var spot: Spot = [0, 0, 0]
    spot[if at == 2 { label_circuit } else { at }] = 100
    kind = if at == 2 { Kind.label } else { Kind.walkway }
    Need { kind, spots: [spot, spot], lux: 10 * tens_of_lux[at], is_hopeless: false }
  })

  drawing = Drawing { spot: [100, 100, 100], max_lux: 10 * limit }
  show = Show { drawings: [drawing, drawing], needs, lowest, is_hurried: false }.each_way()
  show.check_walkways_come_first()
  show.check_the_rest_come_next()
}

// The most that it could read with no circuit turned down, if the named drawings had no limits.
fn Show.most_without(self, named: [Size], need: Need, levels: [Level]) -> Int {
  kept = [0, 1].filter(at => not named.has(at)).map(at => @drawings[at])
  var most = 0
  for first in levels[0]..=100 {
    var third = 100
    for second in levels[1]..=100 {
      while third >= levels[2]
          and kept.any(each => hundredths(each.spot, [first, second, third]) > 100 * each.max_lux) {
        third -= 1
      }

      if third < levels[2] { break }
      most = max(most, need.tenths(@steady(first, second, third) else continue))
    }
  }

  most
}

test "the reason that's given for something underlit is true" (drawn: Show) {
  show = drawn.each_way()
  (surveyed, choice) = (show.survey(), show.choice())
  levels = choice.levels
  for at, need in show.needs {
    if need.is_met(levels) { continue }
    found = obstacle.find(surveyed, surveyed.goals[at], levels)
    match found {
      some(:weak_lamps(most)) => {
        expect most.units == need.tenths([100, 100, 100]) and not need.is_met([100, 100, 100])
      }
      some(:limits(named)) => {
        expect need.is_met([100, 100, 100])
        expect show.most_without(named, need, levels) > need.tenths(levels)

        // Each is over its limit when just the circuits that light this thing are turned right up.
        turned_up: List<Level> = List.filled_by(3, circuit => {
          if need.spots.any(spot => spot[circuit] > 0) { 100 } else { levels[circuit] }
        })

        for number, drawing in show.drawings {
          if named.has(number) {
            expect hundredths(drawing.spot, turned_up) > 100 * drawing.max_lux
          }
        }
      }
      none => {}
    }

    // Only a search that was cut short can leave it underlit with nothing in the way.
    is_within_reach = show.most_without([], need, levels) >= 10 * need.min_lux()
    expect is_within_reach or found is not none
    expect not (is_within_reach and choice.meets_most)
  }
}

type Flood = Int where 0 <= it <= 5000

// A label has its own lamp, which spares the drawing and is too weak. A flood lights them both.
fn flooded(kind: Kind, own_lux: Int, min_lux: Int, flood: [Flood; 2], lowest: Level) -> Survey {
  drawing = work("w", 50, [0, flood[0]])
  label = surveys.goal(kind, "1", Lux.units(10 * min_lux), [own_lux, flood[1]])
  with_lowest_levels([0, lowest], survey([50, 6000], [drawing], [label]))
}

test "describing a flood never dims something whose own lamp gives it a quarter of its minimum" (
  kind: Kind,
  own_lux: Wanted,
  flood: [Flood; 2],
  lowest: Level,
) {
  surveyed = flooded(kind, own_lux, own_lux * each(1..=4), flood, lowest)
  expect surveyed.goals[0].reading(dimming.choose(surveyed).levels).total.units >= 10 * own_lux - 2
}

test "describing a flood that can't be switched on never dims anything" (
  kind: Kind,
  own_lux: Wanted,
  flood: [Flood; 2],
  lowest: Level,
) {
  surveyed = flooded(kind, own_lux, 1000, flood, lowest)
  if flood[0] * max(lowest, 1) <= 5000 { return }
  expect surveyed.goals[0].reading(dimming.choose(surveyed).levels).total.units >= 10 * own_lux - 2
}

// Each end of an aisle has a strong lamp, which spills onto the other end. The third is a label's.
test "an aisle reads as high as its own lamps can safely make it, whatever a label needs" (
  drawings: [Drawing; 2],
  spills: [Wanted; 2],
  label_lux: Wanted,
  lowest: [Level; 3],
) {
  ends: [Spot; 2] = [[400, spills[0], 0], [spills[1], 400, 0]]
  aisle = Need { kind: :walkway, spots: ends, lux: 150, is_hopeless: false }
  label = Need {
    kind: :label,
    spots: [[0, 0, 200], [0, 0, 200]],
    lux: label_lux,
    is_hopeless: false,
  }

  show = Show { drawings, needs: [aisle, label], lowest, is_hurried: false }.each_way()
  reached = aisle.tenths(show.choice().levels)
  expect show.rivals().all(rival => min(aisle.tenths(rival), 1500) <= reached + 2)
}
