import ./description { Gallery, Label, Spotlight, Walkway, Work }
import ./figures { is_near }
import ./rooms { partition, small_room }

// A lamp on the south wall lights a drawing, a label and an aisle, all by reflection. Patches have
// no trouble here, so few are needed.
fn washed_room(max_lux: light.Lux = 50) -> Gallery {
  Gallery {
    room: small_room(0.6),
    spotlights: [
      Spotlight {
        circuit: "c",
        at: [2.0, 1.0, 2.0],
        aim: [2.0, 0.0, 2.0],
        lumens: 6000,
        beam: 60.0,
      },
    ],
    works: [
      Work {
        name: "w",
        at: [2.0, 4.0, 1.5],
        facing: :south,
        size: [0.5, 0.4],
        max_lux,
        min_lux: max_lux,
      },
    ],
    labels: [
      Label { name: "1", at: [3.0, 4.0, 1.3], facing: :south, size: [0.15, 0.1], min_lux: 60 },
    ],
    walkways: [
      Walkway { name: "aisle", from: [1.5, 2.5], to: [2.5, 2.5], width: 0.5, min_lux: 60 },
    ],
  }
}

fn studied(gallery: Gallery) -> Study {
  var study = Study(gallery, 400)
  (study.is_rough, study.patch_count) = (false, 3000)
  study
}

// The site of the limit or the minimum of the thing with this name.
fn Study.site(self, name: Str, extreme: Extreme) -> edit Site {
  @sites.first_where(site => site.thing.name == name and site.extreme == extreme)
    else panic("it's in the study")
}

fn misjudge(edit site: Site, percent: Int) {
  for edit point in site.points {
    for edit share in point.shares { share.reflected = share.reflected * percent / 100 }
  }
}

fn readings(surveyed: Survey, levels: [Level]) -> List<F64> {
  surveyed.limits.map(limit => light.to_float(limit.reading(levels).total))
    + surveyed.goals.map(goal => light.to_float(goal.reading(levels).total))
}

test "a survey that rays bear out is left as it is" {
  study = studied(washed_room())
  expect settle(study) == (study.survey(), dimming.choose(study.survey()))
}

test "whichever reading is misjudged, either way, it's put right" {
  set_time_limit(120s)
  study = studied(washed_room())
  (thing, percent) = (each(0..4), each(0, 90, 110, 500))
  var misled = copy study
  if thing <= 1 { misjudge(edit misled.site("w", :brightest), percent) }
  if thing >= 1 {
    misjudge(edit misled.site(["w", "1", "aisle"][thing - 1], :dimmest), percent)
  }

  (settled, choice) = settle(misled)
  (shown, real) = (readings(settled, choice.levels), readings(study.survey(), choice.levels))
  expect not settled.is_rough and 47.5 <= real[0] <= 52.5
  for at, reading in shown { expect is_near(reading, real[at], within: 2.5) }
}

test "a bright corner that was misjudged is found, though it didn't give the reading" {
  var gallery = washed_room()
  gallery.works[0].size = [3.9, 0.2]
  gallery.spotlights[0].at = [3.5, 3.2, 1.5]
  gallery.spotlights[0].aim = [4.0, 3.2, 1.5]
  gallery.spotlights[0].lumens = 2000
  (gallery.labels, gallery.walkways) = ([], [])
  study = studied(gallery)
  var misled = copy study
  edit limit = misled.site("w", :brightest)
  for at, position in limit.positions {
    if position.x > 2.5 { limit.points[at].shares[0].reflected /= 10 }
  }

  (settled, choice) = settle(misled)
  expect not settled.is_rough and 45.0 <= readings(study.survey(), choice.levels)[0] <= 52.5
}

test "a corrected work's center is still one of the points that its limit protects" {
  var misled = studied(washed_room())
  misjudge(edit misled.site("w", :brightest), 70)
  misjudge(edit misled.site("w", :dimmest), 70)
  (settled, _) = settle(misled)
  expect settled != misled.survey() and settled.limits[0].points.has(settled.goals[0].points[0])
}

test "a work that may get no light keeps a lamp off, even if the patches missed its light" {
  var misled = studied(washed_room(max_lux: 0))
  misjudge(edit misled.site("w", :brightest), 0)
  expect settle(misled).1.levels == [0]
}

test "a reading that rays can't settle in time brings the warning" {
  var gallery = washed_room()
  gallery.partitions = [partition("screen", [0.0, 2.0], [4.0, 2.0], 2.99)]
  gallery.spotlights[0].lumens = 1_000_000
  var hurried = studied(gallery)
  hurried.patch_count = 1
  expect settle(hurried).0.is_rough
}

test "a label's minimum is corrected as exactly when it has a far higher limit" {
  var gallery = washed_room(max_lux: 5000)
  gallery.works[0].min_lux = none
  gallery.labels[0].max_lux = 100_000
  gallery.walkways.clear()
  study = studied(gallery)
  var misled = copy study
  misjudge(edit misled.site("1", :brightest), 70)
  misjudge(edit misled.site("1", :dimmest), 70)
  (settled, choice) = settle(misled)
  expect not settled.is_rough
  expect is_near(
    readings(settled, choice.levels)[2],
    readings(study.survey(), choice.levels)[2],
    within: 1.5,
  )
}

// At the chosen levels the room would be dark, and rays would agree that it is.
test "a lamp on a plain switch isn't left off for light that it doesn't really give" {
  var gallery = washed_room(max_lux: 200)
  gallery.spotlights[0].lowest_level = 100
  gallery.works[0].min_lux = none
  var misled = studied(gallery)
  expect settle(misled).1.levels == [100]
  misjudge(edit misled.site("w", :brightest), 300)
  expect settle(misled).1.levels == [100]
}
