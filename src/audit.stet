// Patches can misjudge light that bounces in a narrow space, such as behind a false wall, and show
// no sign of it. So the readings at the chosen levels are checked with rays. If one is wrong, the
// rays correct the study, and the levels are chosen again.
import parallel
import ./dimming { Choice }
import ./geometry { Rectangle, Vector }
import ./lamp { Lamp }
import ./light { Level, Point }
import ./rays { Estimate, Probe }
import ./rules { is_safe, is_steady, uses_spare_light }
import ./sampling { Extreme }
import ./study { Site, Study }
import ./survey { Survey }

// These are shares of a thing's scale. A reading passes if rays show that it's off by less than the
// first, which leaves 1% for the light between points. It fails if they show that it's off by more
// than the second. The third is the standard error of a correction.
const passing_error = 0.04
const failing_error = 0.025
const correction_error = 0.0075

// Rays show something if it holds by this many standard errors.
const sureness = 3.0

// A limit of 0 is judged as if it were the next lowest.
const least_scale_lux = 0.1

// A station stands for points that are near it, and get about as much reflected light. These are
// shares of the way to the nearest surface in front, of the thing's size, and of its scale.
const near_share = 0.4
const size_share = 0.25
const alike_share = 0.1

// A rare route could hide among too few paths. So there are at least this many, and enough that
// each carries no more lumens than would give the thing's scale to this many square meters.
const least_paths = 500.0
const most_square_meters_per_path = 0.1

// How much work the rays may do for each patch that's asked for, in one check or correction. At the
// usual count, that's about half a minute. A station has one core, so it's shared at least 20 ways.
const work_per_patch = 2_000_000
const least_work_shares = 20

const max_corrections = 3

// A measuring point at which rays are followed.
data Station {
  shape: Rectangle,
  position: Vector,
  point: Point,
  reflected_lux: F64,
  reach: F64,
  extreme: Extreme,
  reading_lux: F64,
  gives_reading: Bool,

  // The thing's limit or minimum, or its reading if that's more.
  scale_lux: F64,
}

fn lux(microlux: Int) -> F64 { F64(microlux) / 1e6 }

fn reflected_lux(point: Point, levels: [Level]) -> F64 {
  lux(point.light(levels) - point.direct_light(levels))
}

// This is at most 1 for a point that the station can stand for.
fn Station.remoteness(self, position: Vector, reflected: F64) -> F64 {
  max(
    (position - @position).length() / @reach,
    (reflected - @reflected_lux).abs() / (alike_share * max(@scale_lux, @reflected_lux)),
  )
}

// A study, as it is after so many corrections.
data Audit { study: Study, corrections: Size = 0 }

// Goes from the point that gives the reading to those that are least likely to. If one correction
// wasn't enough, the stations were too far apart, so each later one has them closer.
fn Audit.stations_on(self, site: Site, levels: [Level]) -> List<Station> {
  Site { shape, extreme, threshold, positions, points, .. } = site
  totals = points.map(point => lux(point.light(levels)))
  order = List.filled_by(points.size, at => at).sorted_by(at => -extreme.sign * totals[at])
  size = (shape.width * shape.height).sqrt()
  reach = max(near_share * @study.room.clearance(shape), size_share * size)
  var found = List<Station>()
  for at in order {
    reflected = reflected_lux(points[at], levels)
    if found.any(station => station.remoteness(positions[at], reflected) <= 1.0) { continue }
    found.push(Station {
      shape,
      position: positions[at],
      point: points[at],
      reflected_lux: reflected,
      reach: reach / F64(max(@corrections, 1)),
      extreme,
      reading_lux: totals[order[0]],
      scale_lux: max(max(light.to_float(threshold), totals[order[0]]), least_scale_lux),
      gives_reading: found.is_empty(),
    })
  }

  found
}

fn Audit.stations(self, levels: [Level]) -> List<Station> {
  var found = List<Station>()
  for site in @study.sites {
    if site.extreme == :dimmest and site.threshold == 0 { continue }
    found += @stations_on(site, levels)
  }

  found
}

fn Audit.work_for_each(self, stations: [Station]) -> Int {
  work_per_patch * @study.patch_count / max(stations.size, least_work_shares)
}

fn Station.probe(self, lamps: [Lamp], scale_lux: F64, seed: Int, max_work: Int) -> Probe {
  wanted = lamps.sum(each => each.lumens()) / (scale_lux * most_square_meters_per_path)
  first_paths = max(least_paths, min(wanted, F64(max_work) / 100.0))
  Probe { position: @position, normal: @shape.normal(), seed, first_paths, max_work }
}

type Verdict = right | wrong | unclear

fn Station.judge(self, found: Estimate, levels: [Level]) -> Verdict {
  // Any other point only matters if it's beyond the reading.
  beyond = @extreme.sign * (lux(@point.direct_light(levels)) + found.lux - @reading_lux)
  error = if @gives_reading { beyond.abs() } else { beyond }
  if error + sureness * found.error <= passing_error * @scale_lux { return :right }
  if error - sureness * found.error >= failing_error * @scale_lux { :wrong } else { :unclear }
}

// Its seed isn't a correction's, or the two would make the same mistakes.
fn Audit.check(self, levels: [Level]) -> Verdict {
  var lamps = List<Lamp>()
  for circuit, level in levels {
    if level > 0 {
      lamps.append(@study.lamps[circuit].map(each => each.dimmed_to(level)))
    }
  }

  stations = @stations(levels)
  (scene, seed, max_work) = (@study.scene, -1 - @corrections, @work_for_each(stations))
  verdicts = parallel.map(stations, station => {
    probe = station.probe(lamps, station.scale_lux, seed, max_work)
    found = scene.reflected(lamps, probe, so_far => station.judge(so_far, levels) != :unclear)
    station.judge(found, levels)
  })

  if verdicts.has(:wrong) { :wrong } else if verdicts.has(:unclear) { :unclear } else { :right }
}

// The lux that each circuit reflects onto the station at 100%. Each one's variance is kept in
// proportion to its light, so that the sum is as exact at whatever levels are chosen next.
fn Station.trace(self, study: Study, scale_lux: F64, seed: Int, max_work: Int) -> List<F64> {
  var traced = List<F64>(), work_left = max_work
  for circuit, lamps in study.lamps {
    share = @point.shares[circuit]
    probe = @probe(
      lamps,
      max(scale_lux, lux(100 * share.total())),
      seed * study.lamps.size + circuit,
      work_left,
    )
    found = study.scene.reflected(lamps, probe, so_far => {
      total = lux(100 * share.direct) + so_far.lux
      so_far.error <= correction_error * (total * max(total, scale_lux)).sqrt()
    })

    traced.push(found.lux)
    work_left -= found.work
  }

  traced
}

// A point's light changes in the same proportion as its station's, but never gains more than that
// does. Light that's too faint for any ray to find is kept, since it matters to a limit of 0.
fn corrected_lux(own: F64, at_station: F64, traced: F64) -> F64 {
  if traced == 0.0 { return own }
  if own < at_station or traced < at_station {
    own * traced / at_station
  } else {
    own + traced - at_station
  }
}

data Correction { station: Station, traced: List<F64> }

// A work's center, or a label with a limit, is measured twice. So all the stations on a shape serve
// all its points, and the two can't disagree.
fn correct_site(edit site: Site, corrections: [Correction], levels: [Level]) {
  own = corrections.filter(each => each.station.shape == site.shape)
  for at, edit point in site.points {
    reflected = reflected_lux(point, levels)
    nearest = own.min_by(each => each.station.remoteness(site.positions[at], reflected)) else break
    for circuit, edit share in point.shares {
      at_station = nearest.station.point.shares[circuit].reflected
      share.reflected = study.gain(
        site.thing,
        corrected_lux(lux(100 * share.reflected), lux(100 * at_station), nearest.traced[circuit]),
      )
    }
  }
}

fn Audit.correct(edit self, levels: [Level]) {
  claim @study.circuits == old @study.circuits

  @corrections += 1
  stations = @stations(levels)
  max_work = @work_for_each(stations)
  corrections = parallel.map(stations, station => {
    // It may serve both a limit and a minimum, and has to be exact enough for the lower.
    var scale_lux = station.scale_lux
    for other in stations {
      if other.shape == station.shape { scale_lux = min(scale_lux, other.scale_lux) }
    }

    Correction { station, traced: station.trace(@study, scale_lux, @corrections, max_work) }
  })

  for edit site in @study.sites { correct_site(edit site, corrections, levels) }
}

// Either the study has to be corrected at these levels, or the audit ends with this verdict.
type Finding = misjudged(levels: List<Level>) | final(Verdict)

fn Audit.examine(self, survey: Survey, levels: [Level]) -> Finding {
  verdict = @check(levels)
  if verdict == :wrong and @corrections < max_corrections { return :misjudged(levels) }

  // A circuit may be off only because its light was misjudged, which wouldn't show at these levels.
  // So if something is underlit, those that are off are checked at 100% too. A correction traces
  // every circuit, so that isn't needed after one.
  if @corrections == 0 and levels.has(0) and survey.goals.any(goal => not goal.is_met(levels)) {
    raised: List<Level> = levels.map(level => if level == 0 { 100 } else { level })
    if @check(raised) == :wrong { return :misjudged(raised) }
  }

  :final(verdict)
}

// Chooses levels, and returns the survey that they were chosen by. It's marked as rough unless rays
// bear out its readings at those levels.
pub fn settle(take study: Study) -> (Survey, Choice) {
  claim if succeeds {
    result.0.circuits == old study.circuits
      and is_safe(result.0.limits, result.1.levels)
      and is_steady(result.0.circuits, result.1.levels)
      and uses_spare_light(result.0, result.1.levels)
  }

  var audit = Audit { study }
  loop {
    survey = audit.study.survey()
    choice = dimming.choose(survey)
    if survey.is_rough { return (survey, choice) }
    match audit.examine(survey, choice.levels) {
      :misjudged(levels) => audit.correct(levels)
      :final(verdict) => return (Survey { ..survey, is_rough: verdict != :right }, choice)
    }
  }
}
