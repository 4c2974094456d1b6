// Checks the radiosity against traced photons.
import random
import vectors { vec3 }
import ./description { Gallery, Label, Position, Spotlight, Work }
import ./dimming
import ./figures { is_within_percent }
import ./lamp
import ./light
import ./patches { PatchCount }
import ./radiosity
import ./room { Room }
import ./rooms { partition, small_room }
import ./study { Study }
import ./tracer { Meter }

test "radiosity agrees with traced photons, in the open and behind a screen" {
  var described = small_room(0.7)
  described.reflectance.floor = 0.2
  described.reflectance.east_wall = 0.3
  spotlight = Spotlight {
    circuit: "c",
    at: [2.5, 0.5, 2.8],
    aim: [2.0, 1.5, 1.6],
    lumens: 1000,
    beam: 40.0,
  }

  screen = partition("screen", [1.0, 1.0], [3.0, 2.0], 2.0)
  gallery = Gallery { room: described, partitions: [screen], spotlights: [spotlight], works: [] }
  room = Room(described, [screen])
  solution = radiosity.solve(room, patches.divide(room, 0.25), [[lamp.place(spotlight, 1, room)]])
  meters = [
    Meter { at: vec3(2.0, 0.0, 1.5), normal: vec3(0.0, 1.0, 0.0) },
    Meter { at: vec3(4.0, 3.0, 1.5), normal: vec3(-1.0, 0.0, 0.0) },
    Meter { at: vec3(2.0, 2.8, 0.0), normal: vec3(0.0, 0.0, 1.0) },
  ]
  traced = tracer.reflected_lux(gallery, spotlight, meters, 100_000)
  for at, meter in meters {
    expect is_within_percent(
      solution.light_at(meter.at, meter.normal)[0].reflected,
      traced[at],
      2.0,
    )
  }
}

// A hall of 30 m by 15 m with a drawing on its north wall, and one lamp on a label that asks for
// more than the drawing can bear.
fn hall(work_x: F64, label: Label, lamp_at: Position, beam: F64) -> Gallery {
  var described = description.Room { ..small_room(0.8), width: 30.0, depth: 15.0, height: 4.0 }
  described.reflectance.floor = 0.2
  Gallery {
    room: described,
    spotlights: [Spotlight { circuit: "c", at: lamp_at, aim: label.at, lumens: 600, beam }],
    works: [
      Work {
        name: "drawing",
        at: [work_x, 15.0, 1.5],
        facing: :south,
        size: [0.5, 0.4],
        max_lux: 50,
        min_lux: none,
      },
    ],
    labels: [label],
  }
}

fn label_at(at: Position, facing: description.Facing) -> Label {
  Label { name: "1", at, facing, size: [0.15, 0.1], min_lux: 100_000 }
}

// The photons are counted at the chosen level, and have to agree with the report, so that leaving
// the lamp off wouldn't pass.
fn check_against_photons(
  gallery: Gallery,
  patch_count: PatchCount,
  columns: Int = 3,
  rows: Int = 5,
  photons: Int = 60_000,
  percent: F64 = 2.0,
) {
  surveyed = Study(gallery, patch_count).survey()
  levels = dimming.choose(surveyed).levels
  (spotlight, meters) = (gallery.spotlights[0], tracer.meters_on_work(gallery, columns, rows))
  reflected = tracer.reflected_lux(gallery, spotlight, meters, photons)
  var traced = 0.0
  for at, meter in meters {
    at_full = tracer.direct_lux(gallery, spotlight, meter) + reflected[at]
    traced = max(traced, at_full * F64(levels[0]) / 100.0)
  }

  expect 40.0 <= traced <= 50.0 + percent / 2.0
  expect is_within_percent(
    light.to_float(surveyed.limits[0].reading(levels).total),
    traced,
    percent,
  )
}

test "a bright spot around the corner from a work is counted, however coarse the patches" {
  var gallery = hall(0.4, label_at([0.0, 14.6, 1.4], :east), [1.5, 14.6, 3.9], 10.0)
  gallery.labels[0].min_lux = 3000
  check_against_photons(gallery, each(1, 100))
}

test "a spot that's much smaller than a patch is counted, on a partition beside a work" {
  var gallery = hall(10.65, label_at([10.0, 14.3, 1.5], :east), [11.5, 14.3, 3.9], 3.0)
  gallery.partitions.push(partition("screen", [10.0, 15.0], [10.0, 13.0], 2.5))
  gallery.spotlights[0].lumens = 1500
  check_against_photons(gallery, 500)
}

test "a spot on the work's own wall is counted, where a corner throws it back" {
  var gallery = hall(0.55, label_at([0.3, 15.0, 0.7], :south), [0.9, 13.0, 2.5], 4.0)
  gallery.spotlights[0].lumens = 4000
  check_against_photons(gallery, 100)
}

test "the glow from a tiny spot is found between the points of a work's grid" {
  var gallery = hall(0.06, label_at([0.0, 14.96, 1.525], :east), [0.7, 14.96, 2.0], 1.0)
  gallery.labels[0].size = [0.02, 0.02]
  gallery.works[0].size = [0.1, 0.1]
  gallery.spotlights[0].lumens = 2
  check_against_photons(gallery, 100, columns: 21, rows: 9, photons: 10_000)
}

// The drawing hangs 15 cm to 1.2 m from a partition, on which the label is.
fn random_hall(seed: u64) -> Gallery {
  var rng = random.new(seed)
  (x, y) = (2.0 + 20.0 * rng.float(), 14.8 - 0.7 * rng.float())
  gap = 0.15 + rng.float().powi(2)
  label = label_at([x, y, 1.0 + rng.float()], :east)
  var gallery =
    hall(x + gap + 0.25, label, [x + 1.0 + rng.float(), y, 3.9], 2.0 + 10.0 * rng.float())
  gallery.partitions.push(partition("screen", [x, 15.0], [x, 14.0 - 2.0 * rng.float()], 2.5))
  gallery.room.reflectance.walls = 0.4 + 0.45 * rng.float()
  gallery.labels[0].min_lux = 1_000_000
  gallery.spotlights[0].lumens = 2500
  gallery
}

test "with the usual patches, a work near a bright spot reads within 2% of traced photons" {
  set_time_limit(180s)
  check_against_photons(
    random_hall(u64(each(0..6))),
    patches.usual_count,
    columns: 11,
    rows: 5,
    photons: 30_000,
  )
}

// Two partitions wall off a small drawing, but for a gap. The lamp is on their other side, and
// makes a bright spot on the far wall, in line with the gap and a place on the drawing.
fn glimpsed_spot(gap: [description.FloorPosition; 2], drawing_x: F64, beam: F64) -> Gallery {
  (x, y) = ((gap[0][0] + gap[1][0]) / 2.0, (gap[0][1] + gap[1][1]) / 2.0)
  var label = label_at([drawing_x + (x - drawing_x) * 4.0 / (4.0 - y), 0.0, 1.5], :north)
  label.min_lux = 1_000_000
  var gallery = hall(2.0, label, [2.5, 1.0, 2.5], beam)
  gallery.room = small_room(0.8)
  gallery.partitions = [
    partition("west", [0.0, gap[0][1]], gap[0], none),
    partition("east", gap[1], [4.0, gap[1][1]], none),
  ]
  gallery.works[0].at = [2.0, 4.0, 1.5]
  gallery.works[0].size = [0.1, 0.05]
  gallery.spotlights[0].lumens = 8000
  gallery
}

test "a bright spot that a work sees through a gap between two partitions is counted" {
  gallery = glimpsed_spot([[2.015, 3.5], [2.035, 3.5]], 2.025, 3.0)
  check_against_photons(gallery, 100, columns: 41, rows: 2, photons: 10_000)
}

// The gap is 1 to 8 cm wide and 30 cm to 1.2 m from the drawing. Its sides are staggered.
fn random_glimpse(seed: u64) -> Gallery {
  var rng = random.new(seed)
  (x, y) = (1.96 + 0.08 * rng.float(), 3.7 - 0.9 * rng.float())
  (half_width, stagger) = (0.005 + 0.035 * rng.float().powi(2), 0.1 * rng.float())
  var gallery = glimpsed_spot(
    [[x - half_width, y - stagger], [x + half_width, y + stagger]],
    x,
    1.0 + 4.0 * rng.float(),
  )
  gallery.spotlights[0].lumens = 15_000
  gallery
}

test "a work that sees a bright spot through any gap reads within 2% of traced photons" {
  set_time_limit(180s)
  var gallery = random_glimpse(u64(each(0..6)))
  for edit screen in gallery.partitions { screen.reflectance = 0.0 }
  check_against_photons(gallery, patches.usual_count, columns: 41, rows: 2, photons: 40_000)
}

// The strip of light is narrower than the patches that it lands on, so what they pass to the
// partitions, and those return to the work, is rough.
test "a work behind a gap reads within 5% if the partitions throw its light back" {
  set_time_limit(180s)
  check_against_photons(
    random_glimpse(u64(each(0..6))),
    patches.usual_count,
    columns: 41,
    rows: 2,
    photons: 20_000,
    percent: 5.0,
  )
}

test "a label's limit is measured just as a work's is, beside a bright spot or behind a gap" {
  seed = u64(each(0..2))
  var gallery = if each(true, false) { random_hall(seed) } else { random_glimpse(seed) }
  as_work = Study(gallery, 100).survey().limits[0]
  Work { name, at, facing, size, max_lux, .. } = gallery.works.remove(0)
  gallery.labels.push(Label { name, at, facing, size, min_lux: 0, max_lux })
  expect Study(gallery, 100).survey().limits[0].points == as_work.points
}

// A label on the hall's north wall is lit only by a bright spot on the west wall, around the
// corner.
fn check_label_against_photons(label_x: F64, spot: Position, beam: F64) {
  var gallery = hall(20.0, label_at(spot, :east), [1.5, spot[1], 3.9], beam)
  gallery.works.clear()
  gallery.labels = [Label { ..label_at([label_x, 15.0, 1.4], :south), min_lux: 100 }]
  gallery.spotlights[0].lumens = 3000
  surveyed = Study(gallery, patches.usual_count).survey()
  levels = dimming.choose(surveyed).levels
  corners = [(-1.0, -1.0), (-1.0, 1.0), (1.0, -1.0), (1.0, 1.0)].map(((x, z)) => Meter {
    at: vec3(label_x + 0.075 * x, 15.0, 1.4 + 0.05 * z),
    normal: vec3(0.0, -1.0, 0.0),
  })

  reflected = tracer.reflected_lux(gallery, gallery.spotlights[0], corners, 100_000)
  at_full = List.filled_by(
    4,
    at => tracer.direct_lux(gallery, gallery.spotlights[0], corners[at]) + reflected[at],
  )
  traced = (at_full.min() else panic("there are four")) * F64(levels[0]) / 100.0
  expect 98.0 <= traced
  expect is_within_percent(light.to_float(surveyed.goals[0].reading(levels).total), traced, 2.0)
}

test "a label that's lit by a bright spot around the corner reads what it really gets" {
  check_label_against_photons(0.21, [0.0, 14.44, 1.22], 4.3)
}

test "with the usual patches, a label near a bright spot reads within 2% of traced photons" {
  set_time_limit(180s)
  var rng = random.new(u64(each(0..4)))
  spot: Position = [0.0, 14.85 - 0.85 * rng.float(), 1.0 + 0.8 * rng.float()]
  check_label_against_photons(0.15 + 0.85 * rng.float(), spot, 2.0 + 8.0 * rng.float())
}
