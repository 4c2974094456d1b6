// Helpers that make up a survey for a test, with no room behind it.
import ./light { Level, Point, Share }
import ./survey { Circuit, Goal, Kind, Limit, Survey, Threshold }

// A point that gets this many lux from each circuit at 100%, all of it directly.
pub fn point(lux_at_full: [Int]) -> Point {
  Point { shares: lux_at_full.map(lux => Share { direct: lux * 10_000, reflected: 0 }) }
}

pub fn work(name: Str, max_lux: Threshold, lux_at_full: [Int]) -> Limit {
  Limit { name, kind: :work, max_lux, points: [point(lux_at_full)] }
}

pub fn goal(kind: Kind, name: Str, min_lux: Threshold, lux_at_full: [Int]) -> Goal {
  Goal { name, kind, min_lux, points: [point(lux_at_full)] }
}

// Has a circuit of one lamp for each number of lumens.
pub fn survey_of(lumens: [Size], limits: [Limit], goals: [Goal]) -> Survey {
  circuits = lumens.map(each => Circuit { name: "{each} lm", lamp_count: 1, lumens: each })
  Survey { circuits, limits, goals }
}

pub fn with_lowest_levels(lowest: [Level], take made: Survey) -> Survey {
  for at, edit circuit in made.circuits { circuit.lowest_level = lowest[at] }
  made
}
