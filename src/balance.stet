// A survey, its readings at any levels, and the rules that staff rely on.
import ./light { Level, Lux, Point, Reading, exact_gain, exact_light, exact_microlux, microlux }

pub type Threshold = Lux where 0 <= it <= 1_000_000
pub type Points = List<Point> where it.size > 0

// The earlier kinds come first when goals of one priority compete.
pub type Kind = walkway | label | work

// A work or a label, and the most light that any point of it may get.
pub data Limit { name: Text, kind: Kind, max_lux: Threshold, points: Points } where kind != :walkway

// A walkway's priority is always normal, but it comes before any label or work.
pub type Priority = high | normal | low

// Something that should get at least this much light at each of its points.
pub data Goal {
  name: Text,
  kind: Kind,
  min_lux: Threshold,
  points: Points,
  priority: Priority = :normal,

  // The least that staff can put up with.
  essential_lux: Threshold = 0,
} where essential_lux <= min_lux

// Its lamps flicker at any level that's above 0 and below the lowest.
pub data Circuit { name: Text, lamp_count: Size, lumens: Size, lowest_level: Level = 0 }

// All that has to be known about a room to set its dimmers.
pub data Survey {
  circuits: List<Circuit>,
  limits: List<Limit>,
  goals: List<Goal>,

  // The reflected light can't be relied on: the patches were too coarse, or rays couldn't bear out
  // the readings.
  is_rough: Bool = false,
}

pub spec fn is_respected(limit: Limit, levels: [Level]) -> Bool {
  every point in limit.points { exact_light(point, levels) <= exact_microlux(limit.max_lux) }
}

pub spec fn is_safe(limits: [Limit], levels: [Level]) -> Bool {
  every limit in limits { is_respected(limit, levels) }
}

// Each circuit has a level, and is off or at its lowest level or above.
pub spec fn is_steady(circuits: [Circuit], levels: [Level]) -> Bool {
  levels.size == circuits.size
    and every at in 0..levels.size { levels[at] == 0 or levels[at] >= circuits[at].lowest_level }
}

pub spec fn is_underlit(goal: Goal, levels: [Level]) -> Bool {
  any point in goal.points { exact_light(point, levels) < exact_microlux(goal.min_lux) }
}

pub spec fn lacks_essential_light(goal: Goal, levels: [Level]) -> Bool {
  any point in goal.points {
    exact_light(point, levels) < exact_microlux(goal.essential_lux)
  }
}

// A goal's reading is the light at its dimmest point, in whole tenths of a lux.
pub spec fn reads_higher(goal: Goal, raised: [Level], levels: [Level]) -> Bool {
  any dimmest in goal.points {
    every point in goal.points {
      exact_light(point, raised) / 100_000 > exact_light(dimmest, levels) / 100_000
    }
  }
}

// By itself, at the lowest level at which it's on, the circuit keeps within every limit.
spec fn is_usable(survey: Survey, circuit: Int) -> Bool {
  0 <= circuit < survey.circuits.size and every limit in survey.limits {
    every point in limit.points {
      exact_gain(point, circuit) * max(survey.circuits[circuit].lowest_level, 1)
        <= exact_microlux(limit.max_lux)
    }
  }
}

// At 100%, a main circuit gives one of the goal's points a quarter of the minimum, or a quarter of
// what any usable circuit would.
pub spec fn is_main_circuit(survey: Survey, goal: Goal, circuit: Int) -> Bool {
  is_usable(survey, circuit) and any point in goal.points {
    4 * 100 * exact_gain(point, circuit) >= exact_microlux(goal.min_lux)
      or every other in 0..survey.circuits.size {
        if is_usable(survey, other) { 4 * exact_gain(point, circuit) >= exact_gain(point, other) }
      }
  }
}

// A step is one percent, or from off to the circuit's lowest level.
pub spec fn one_step_helps(survey: Survey, goal: Goal, levels: [Level], circuit: Int) -> Bool {
  if not (0 <= circuit < min(levels.size, survey.circuits.size) and levels[circuit] < 100) {
    return false
  }

  raised =
    levels.with_item_at(circuit, max(levels[circuit] + 1, survey.circuits[circuit].lowest_level))
  reads_higher(goal, raised, levels) and is_safe(survey.limits, raised)
}

pub spec fn is_needlessly_dim(survey: Survey, goal: Goal, levels: [Level]) -> Bool {
  is_underlit(goal, levels) and any circuit in 0..levels.size {
    is_main_circuit(survey, goal, circuit) and one_step_helps(survey, goal, levels, circuit)
  }
}

// Nothing that's underlit would read higher with a step up on one of its main circuits,
// unless that put a work or a label over its limit.
pub spec fn uses_spare_light(survey: Survey, levels: [Level]) -> Bool {
  every goal in survey.goals { not is_needlessly_dim(survey, goal, levels) }
}

pub spec fn is_no_higher(lower: [Level], higher: [Level]) -> Bool {
  lower.size == higher.size and every circuit in 0..lower.size { lower[circuit] <= higher[circuit] }
}

// The next level up that the circuit can take.
pub fn Circuit.level_above(self, level: Level) -> Level {
  require level < 100

  max(level + 1, @lowest_level)
}

pub fn Limit.brightest_point(self, levels: [Level]) -> read Point {
  claim @points.has(result)
  claim every point in @points { exact_light(point, levels) <= exact_light(result, levels) }

  @points.max_by(point => point.light(levels)) else panic("there's always a point")
}

pub fn Goal.dimmest_point(self, levels: [Level]) -> read Point {
  claim @points.has(result)
  claim every point in @points { exact_light(point, levels) >= exact_light(result, levels) }

  @points.min_by(point => point.light(levels)) else panic("there's always a point")
}

// The light at the brightest point of the work or the label.
pub fn Limit.reading(self, levels: [Level]) -> Reading {
  claim every point in @points { exact_light(point, levels) <= exact_microlux(result.total) }
  claim is_respected(self, levels) == (result.total <= @max_lux)
  claim result.direct + result.reflected == result.total

  @brightest_point(levels).reading_rounded_up(levels)
}

// The light at a goal's dimmest point.
pub fn Goal.reading(self, levels: [Level]) -> Reading {
  claim every point in @points { exact_light(point, levels) >= exact_microlux(result.total) }
  claim is_underlit(self, levels) == (result.total < @min_lux)
  claim result.direct + result.reflected == result.total

  @dimmest_point(levels).reading_rounded_down(levels)
}

pub fn Goal.is_met(self, levels: [Level]) -> Bool {
  claim result == not is_underlit(self, levels)

  @reading(levels).total >= @min_lux
}

pub fn Goal.is_below_essential(self, levels: [Level]) -> Bool {
  claim result == lacks_essential_light(self, levels)

  // The mark goes on an underlit line, so nothing that needs it may be missing from that list.
  claim if result { is_underlit(self, levels) }

  @reading(levels).total < @essential_lux
}

pub fn Survey.has_any_below_essential(self, levels: [Level]) -> Bool {
  claim result == any goal in @goals { lacks_essential_light(goal, levels) }

  @goals.any(goal => goal.is_below_essential(levels))
}

// Returns the positions of the goals that get too little light.
pub fn underlit_goals(goals: [Goal], levels: [Level]) -> List<Size> {
  claim every at in 0..goals.size { result.has(at) == is_underlit(goals[at], levels) }

  var underlit = List<Size>()
  for at, goal in goals {
    invariant every listed in underlit { listed < at }

    if not goal.is_met(levels) { underlit.push(at) }
  }

  underlit
}

fn Survey.usable_circuits(self) -> List<Size> {
  claim every circuit in result { circuit < @circuits.size }
  claim every circuit in 0..@circuits.size { result.has(circuit) == is_usable(self, circuit) }

  var usable = List<Size>()
  for at, circuit in @circuits {
    lowest = circuit.level_above(0)
    is_safe_alone = @limits.all(
      limit => limit.points.all(
        point => point.shares[at].total() * lowest <= microlux(limit.max_lux)
      )
    )
    if is_safe_alone { usable.push(at) }
  }

  usable
}

pub fn Survey.main_circuits(self, goal: Goal) -> List<Size> {
  claim every circuit in 0..@circuits.size {
    result.has(circuit) == is_main_circuit(self, goal, circuit)
  }

  usable = @usable_circuits()
  usable.filter(circuit => goal.points.any(point => {
    gain = point.shares[circuit].total()
    400 * gain >= microlux(goal.min_lux)
      or usable.all(other => point.shares[other].total() <= 4 * gain)
  }))
}

// All of a goal's main circuits count at all of its points.
pub fn Survey.with_main_light_only(self, goal: Goal) -> Goal {
  circuits = @main_circuits(goal)
  Goal { ..goal, points: goal.points.map(point => point.with_only(circuits)) }
}
