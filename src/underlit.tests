// Checks how much light underlit things get, and why they get no more, in generated surveys of
// three circuits.
import ./balance { Goal, Kind, Survey }
import ./dimming { Choice }
import ./light { Level, Lux }
import ./obstacle
import ./report
import ./surveys { point, survey, work }

type Strength = Int where 0 <= it <= 400
type Wanted = Int where 1 <= it <= 150

// The lux that each circuit gives a point at 100%.
type Spot = [Strength; 3]

data Drawing { spot: Spot, max_lux: Wanted }
data Need { kind: Kind, spots: [Spot; 2], lux: Wanted, is_hopeless: Bool }
data Show { drawings: [Drawing; 2], needs: [Need; 2], is_hurried: Bool }

fn hundredths(spot: Spot, levels: [Level]) -> Int {
  spot[0] * levels[0] + spot[1] * levels[1] + spot[2] * levels[2]
}

fn is_main(spot: Spot, circuit: Int) -> Bool { spot.all(other => other <= 4 * spot[circuit]) }

fn main_hundredths(spot: Spot, levels: [Level]) -> Int {
  [0, 1, 2].sum(circuit => if is_main(spot, circuit) { spot[circuit] * levels[circuit] } else { 0 })
}

fn Need.min_lux(self) -> Int {
  if @is_hopeless { 6000 * @lux } else { @lux }
}

fn Need.tenths(self, levels: [Level]) -> Int {
  min(hundredths(@spots[0], levels), hundredths(@spots[1], levels)) / 10
}

fn Need.is_met(self, levels: [Level]) -> Bool { @tenths(levels) >= 10 * @min_lux() }

// The share of its minimum that it gets from its main circuits.
fn Need.share(self, levels: [Level]) -> F64 {
  reached = min(main_hundredths(@spots[0], levels), main_hundredths(@spots[1], levels))
  F64(reached) / F64(100 * @min_lux())
}

fn Show.is_safe(self, levels: [Level]) -> Bool {
  @drawings.all(drawing => hundredths(drawing.spot, levels) <= 100 * drawing.max_lux)
}

fn Show.survey(self) -> Survey {
  survey(
    [300, 700, 500],
    List.filled_by(
      2,
      at => work(
        "w{at}",
        Lux.units(10 * @drawings[at].max_lux),
        @drawings[at].spot.map(lux => Int(lux)),
      ),
    ),
    @needs.map(need => Goal {
      name: "g",
      kind: need.kind,
      min_lux: Lux.units(10 * need.min_lux()),
      points: need.spots.map(spot => point(spot.map(lux => Int(lux)))),
    }),
  )
}

// A search that's allowed no work stands in for one in a room that's too large for it.
fn Show.choice(self) -> Choice {
  if @is_hurried { dimming.choose(@survey(), max_work: 0) } else { dimming.choose(@survey()) }
}

test "one more percent on a main circuit can't safely raise an underlit reading" (show: Show) {
  levels = show.choice().levels
  expect show.is_safe(levels)
  for circuit in 0..3 {
    if levels[circuit] == 100 { continue }
    var raised = copy levels
    raised[circuit] += 1
    for need in show.needs {
      if need.is_met(levels) or not need.spots.any(spot => is_main(spot, circuit)) { continue }
      expect need.tenths(raised) == need.tenths(levels) or not show.is_safe(raised)
    }
  }
}

test "no levels bring underlit things nearer, unless the report says that it was cut short" (
  show: Show,
) {
  choice = show.choice()
  if report.text(show.survey(), choice).contains("cut short") {
    expect show.is_hurried
    return
  }

  met = show.needs.filter(need => need.is_met(choice.levels))
  underlit = show.needs.filter(need => not need.is_met(choice.levels))
  if underlit.is_empty() { return }

  // The search works to 0.11 lux, and saving lumens may then take up to 0.1 lux more from each.
  most = underlit.sum(need => need.share(choice.levels) + 0.21 / F64(need.min_lux()))
  for first in 0..=100 {
    // Only the highest safe level of the third circuit has to be tried.
    var third = 100
    for second in 0..=100 {
      while third >= 0 and not show.is_safe([first, second, third]) { third -= 1 }
      if third < 0 { break }
      other: [Level; 3] = [first, second, third]
      if met.all(need => need.is_met(other)) {
        expect underlit.sum(need => need.share(other)) <= most
      }
    }
  }
}

// The most that it could read with no circuit turned down, if the named drawings had no limits.
fn Show.most_without(self, names: [Text], need: Need, levels: [Level]) -> Int {
  kept = [0, 1].filter(at => not names.has("w{at}")).map(at => @drawings[at])
  var most = 0
  for first in levels[0]..=100 {
    var third = 100
    for second in levels[1]..=100 {
      while third >= levels[2]
          and kept.any(each => hundredths(each.spot, [first, second, third]) > 100 * each.max_lux) {
        third -= 1
      }

      if third < levels[2] { break }
      most = max(most, need.tenths([first, second, third]))
    }
  }

  most
}

test "the reason that's given for something underlit is true" (show: Show) {
  (surveyed, choice) = (show.survey(), show.choice())
  levels = choice.levels
  for at, need in show.needs {
    if need.is_met(levels) { continue }
    found = obstacle.find(surveyed, surveyed.goals[at], levels)
    match found {
      some(:weak_lamps(most)) => {
        expect most.units == need.tenths([100, 100, 100]) and not need.is_met([100, 100, 100])
      }
      some(:works(names)) => {
        expect need.is_met([100, 100, 100])
        expect show.most_without(names, need, levels) > need.tenths(levels)

        // Each is over its limit when just the circuits that light this thing are turned right up.
        turned_up: List<Level> = List.filled_by(3, circuit => {
          if need.spots.any(spot => spot[circuit] > 0) { 100 } else { levels[circuit] }
        })

        for number, drawing in show.drawings {
          if names.has("w{number}") {
            expect hundredths(drawing.spot, turned_up) > 100 * drawing.max_lux
          }
        }
      }
      none => {}
    }

    // Only a search that was cut short can leave it underlit with nothing in the way.
    is_within_reach = show.most_without([], need, levels) >= 10 * need.min_lux()
    expect is_within_reach or found is not none
    expect not (is_within_reach and choice.meets_most)
  }
}
