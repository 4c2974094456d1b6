// A model of README.md's rules, for a show of three circuits, where every set of levels can be
// tried. Light is added up here without the program's code.
import ./dimming { Choice }
import ./light { Level, Lux }
import ./report
import ./survey { Goal, Kind, Limit, Priority, Survey }
import ./surveys { point, survey_of, with_lowest_levels }

type Strength = Int where 0 <= it <= 400
pub type Wanted = Int where 1 <= it <= 150

// The lux that each circuit gives a point at 100%.
pub type Spot = [Strength; 3]

// A limit.
pub data Cap { spot: Spot, lux: Wanted }

// A minimum.
pub data Need {
  kind: Kind,
  spots: [Spot; 2],
  lux: Int,
  priority: Priority = :normal,
  essential_lux: Int = 0,
}

// The first cap is a work's, and the second a label's. A hurried search is allowed no work, and
// stands in for one in a room that's too large for it.
pub data Show { caps: [Cap; 2], needs: List<Need>, lowest: [Level; 3], is_hurried: Bool = false }

fn hundredths(spot: Spot, levels: [Level]) -> Int {
  spot[0] * levels[0] + spot[1] * levels[1] + spot[2] * levels[2]
}

pub fn lumens(levels: [Level]) -> Int { 300 * levels[0] + 700 * levels[1] + 500 * levels[2] }

pub fn Cap.is_kept(self, levels: [Level]) -> Bool { hundredths(@spot, levels) <= 100 * @lux }

pub fn Need.tenths(self, levels: [Level]) -> Int {
  min(hundredths(@spots[0], levels), hundredths(@spots[1], levels)) / 10
}

pub fn Need.is_met(self, levels: [Level]) -> Bool { @tenths(levels) >= 10 * @lux }

pub fn Need.has_essential(self, levels: [Level]) -> Bool { @tenths(levels) >= 10 * @essential_lux }

// The search works to 0.11 lux, and the later steps may then take up to 0.1 lux more from each.
pub fn Need.closeness(self) -> F64 { 0.21 / F64(@lux) }

// A test runs both with no lowest levels and with the show's own.
pub fn Show.each_way(self) -> Show {
  if each(false, true) { self } else { Show { ..self, lowest: [0, 0, 0] } }
}

pub fn Show.is_safe(self, levels: [Level]) -> Bool { @caps.all(cap => cap.is_kept(levels)) }

pub fn Show.flickers(self, circuit: Int, level: Int) -> Bool { 0 < level < @lowest[circuit] }

pub fn Show.is_steady(self, levels: [Level]) -> Bool {
  not [0, 1, 2].any(circuit => @flickers(circuit, levels[circuit]))
}

fn Show.is_usable(self, circuit: Int) -> Bool {
  @caps.all(cap => cap.spot[circuit] * max(@lowest[circuit], 1) <= 100 * cap.lux)
}

pub fn Show.is_main(self, need: Need, circuit: Int) -> Bool {
  @is_usable(circuit) and need.spots.any(spot => {
    var best = 0
    for other in 0..3 {
      if @is_usable(other) { best = max(best, spot[other]) }
    }

    4 * spot[circuit] >= min(need.lux, best)
  })
}

// The share of its minimum that it gets from its main circuits.
pub fn Show.share(self, need: Need, levels: [Level]) -> F64 {
  var main: [Level; 3] = [0, 0, 0]
  for at in 0..3 {
    if @is_main(need, at) { main[at] = levels[at] }
  }

  reached = min(hundredths(need.spots[0], main), hundredths(need.spots[1], main))
  F64(reached) / F64(100 * need.lux)
}

pub fn Show.sum_underlit_walkways(self, levels: [Level], amount: fn(Need) -> F64) -> F64 {
  @needs.sum(need => if need.kind == :walkway and not need.is_met(levels) {
    amount(need)
  } else {
    0.0
  })
}

// How many walkways get their essential light and how many their minimums, and then how near the
// others come.
pub fn Show.walkway_score(self, levels: [Level]) -> ([Int; 2], F64) {
  counts: [Int; 2] = [
    @needs.count(need => need.kind == :walkway and need.has_essential(levels)),
    @needs.count(need => need.kind == :walkway and need.is_met(levels)),
  ]
  (counts, @sum_underlit_walkways(levels, need => @share(need, levels)))
}

// These levels, with the third circuit off if it would flicker. It's none if another would.
pub fn Show.steady(self, first: Level, second: Level, third: Level) -> [Level; 3]? {
  levels: [Level; 3] = [first, second, if @flickers(2, third) { 0 } else { third }]
  if @is_steady(levels) { levels } else { none }
}

// Every safe and steady setting of the first two circuits, with the third as high as it can go.
// More light never makes anything worse, so no others have to be tried.
pub fn Show.rivals(self) -> List<[Level; 3]> {
  var all = List<[Level; 3]>()
  for first in 0..=100 {
    var third = 100
    for second in 0..=100 {
      while third >= 0 and not @is_safe([first, second, third]) { third -= 1 }
      if third < 0 { break }
      all.push(@steady(first, second, third) else continue)
    }
  }

  all
}

// The functions from here on give the show to the program.
pub fn Show.survey(self) -> Survey {
  limits = List.filled_by(2, at => Limit {
    name: "c",
    kind: if at == 0 { :work } else { :label },
    max_lux: Lux.units(10 * @caps[at].lux),
    points: [point(@caps[at].spot.map(lux => Int(lux)))],
  })

  goals = @needs.map(need => Goal {
    name: "g",
    kind: need.kind,
    min_lux: Lux.units(10 * need.lux),
    points: need.spots.map(spot => point(spot.map(lux => Int(lux)))),
    priority: if need.kind == :walkway { :normal } else { need.priority },
    essential_lux: Lux.units(10 * need.essential_lux),
  })

  with_lowest_levels(@lowest, survey_of([300, 700, 500], limits, goals))
}

pub fn Show.choice(self) -> Choice {
  if @is_hurried { dimming.choose(@survey(), max_work: 0) } else { dimming.choose(@survey()) }
}

// Returns none if the report says that the search was cut short.
pub fn Show.finished_levels(self) -> List<Level>? {
  choice = @choice()
  expect @is_safe(choice.levels) and @is_steady(choice.levels)
  if not report.text(@survey(), choice).contains("cut short") { return choice.levels }
  expect @is_hurried
  none
}
