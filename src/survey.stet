// What each circuit gives to each limit and goal in a room, and their readings at any levels.
import ./light { Level, Lux, Point, Reading, exact_light, exact_microlux, microlux }
import ./rules { is_respected, is_underlit, lacks_essential_light }

pub type Threshold = Lux where 0 <= it <= 1_000_000
pub type Points = List<Point> where it.size > 0

// The earlier kinds come first when goals of one priority compete.
pub type Kind = walkway | label | work

// A work or a label, and the most light that any point of it may get.
pub data Limit { name: Text, kind: Kind, max_lux: Threshold, points: Points } where kind != :walkway

// A walkway's priority is always normal, but it comes before any label or work.
pub type Priority = high | normal | low

// Something that should get at least this much light at each of its points.
pub data Goal {
  name: Text,
  kind: Kind,
  min_lux: Threshold,
  points: Points,
  priority: Priority = :normal,

  // The least that staff can put up with.
  essential_lux: Threshold = 0,
} where essential_lux <= min_lux

// Its lamps flicker at any level that's above 0 and below the lowest.
pub data Circuit { name: Text, lamp_count: Size, lumens: Size, lowest_level: Level = 0 }

// All that has to be known about a room to set its dimmers.
pub data Survey {
  circuits: List<Circuit>,
  limits: List<Limit>,
  goals: List<Goal>,

  // The reflected light can't be relied on: the patches were too coarse, or rays couldn't bear out
  // the readings.
  is_rough: Bool = false,
}

// The next level up that the circuit can take.
pub fn Circuit.level_above(self, level: Level) -> Level {
  require level < 100

  max(level + 1, @lowest_level)
}

pub fn Limit.brightest_point(self, levels: [Level]) -> read Point {
  claim @points.has(result)
  claim every point in @points { exact_light(point, levels) <= exact_light(result, levels) }

  @points.max_by(point => point.light(levels)) else panic("there's always a point")
}

pub fn Goal.dimmest_point(self, levels: [Level]) -> read Point {
  claim @points.has(result)
  claim every point in @points { exact_light(point, levels) >= exact_light(result, levels) }

  @points.min_by(point => point.light(levels)) else panic("there's always a point")
}

// The light at the brightest point of the work or the label.
pub fn Limit.reading(self, levels: [Level]) -> Reading {
  claim every point in @points { exact_light(point, levels) <= exact_microlux(result.total) }
  claim is_respected(self, levels) == (result.total <= @max_lux)
  claim result.direct + result.reflected == result.total

  @brightest_point(levels).reading_rounded_up(levels)
}

// The light at a goal's dimmest point.
pub fn Goal.reading(self, levels: [Level]) -> Reading {
  claim every point in @points { exact_light(point, levels) >= exact_microlux(result.total) }
  claim is_underlit(self, levels) == (result.total < @min_lux)
  claim result.direct + result.reflected == result.total

  @dimmest_point(levels).reading_rounded_down(levels)
}

pub fn Goal.is_met(self, levels: [Level]) -> Bool {
  claim result == not is_underlit(self, levels)

  @reading(levels).total >= @min_lux
}

pub fn Goal.is_below_essential(self, levels: [Level]) -> Bool {
  claim result == lacks_essential_light(self, levels)

  // The mark goes on an underlit line, so nothing that needs it may be missing from that list.
  claim if result { is_underlit(self, levels) }

  @reading(levels).total < @essential_lux
}

pub fn Survey.has_any_below_essential(self, levels: [Level]) -> Bool {
  claim result == any goal in @goals { lacks_essential_light(goal, levels) }

  @goals.any(goal => goal.is_below_essential(levels))
}

// Returns the positions of the goals that get too little light.
pub fn underlit_goals(goals: [Goal], levels: [Level]) -> List<Size> {
  claim every at in 0..goals.size { result.has(at) == is_underlit(goals[at], levels) }

  var underlit = List<Size>()
  for at, goal in goals {
    invariant every listed in underlit { listed < at }

    if not goal.is_met(levels) { underlit.push(at) }
  }

  underlit
}
