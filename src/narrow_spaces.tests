// Checks the readings at the chosen levels against traced photons, in made-up rooms where light
// bounces in a space that's narrower than a patch.
import random
import vectors { vec3 }
import ./audit
import ./description { Gallery, Label, Spotlight, Walkway, Work }
import ./figures { between, is_near }
import ./light { Level, Lux, Reading }
import ./patches
import ./rooms { partition, small_room }
import ./study { Study }
import ./survey { Survey }
import ./tracer { Meter }

// A program that always warned would pass without the check here.
fn solved(gallery: Gallery) -> (Survey, List<Level>) {
  (surveyed, choice) = audit.settle(Study(gallery, patches.usual_count))
  expect not surveyed.is_rough
  (surveyed, choice.levels)
}

fn check_reading(reading: Reading, traced_lux: F64, threshold: Lux) {
  expect is_near(light.to_float(reading.total), traced_lux, 0.05 * light.to_float(threshold))
}

fn drawing(x: F64, y: F64, size: [description.Length; 2]) -> Work {
  Work { name: "drawing", at: [x, y, 1.5], facing: :south, size, max_lux: 50, min_lux: 50 }
}

// A false wall stands 3 to 20 cm from the south wall, with two lamps behind it and near its top. A
// drawing and a label are on the north wall, and ask for more than the drawing can bear.
fn cove(seed: u64) -> Gallery {
  var rng = random.new(seed)
  (width, depth) = (between(6.0, 20.0, edit rng), between(6.0, 20.0, edit rng))
  (gap, top) = (0.03 + 0.17 * rng.float().powi(2), between(3.0, 3.8, edit rng))
  z = top - gap * between(0.2, 2.5, edit rng)
  var gallery = Gallery {
    room: description.Room { ..small_room(0.8), width, depth, height: 4.0 },
    partitions: [partition("false wall", [0.0, gap], [width, gap], top)],
    spotlights: [0.25, 0.75].map(along => Spotlight {
      circuit: "cove",
      at: [along * width, gap / 2.0, z],
      aim: [along * width, gap * rng.float(), z + gap * rng.float()],
      lumens: 60_000,
      beam: between(20.0, 100.0, edit rng),
    }),
    works: [drawing(width / 2.0, depth, [0.2, 0.2])],
    labels: [
      Label { name: "1", at: [1.0, depth, 1.3], facing: :south, size: [0.1, 0.1], min_lux: 60 },
    ],
    walkways: [
      Walkway {
        name: "step",
        from: [2.0, depth - 2.0],
        to: [2.2, depth - 2.0],
        width: 0.2,
        min_lux: 100,
      },
    ],
  }

  gallery.room.reflectance.floor = 0.3
  gallery.partitions[0].reflectance = between(0.6, 0.85, edit rng)
  gallery
}

// So far from the lamps, light is even across each small thing.
test "with lamps behind a false wall, readings are within 5% of the limit or the minimum" {
  set_time_limit(240s)
  gallery = cove(u64(each(0..4)))
  (surveyed, levels) = solved(gallery)
  south = vec3(0.0, -1.0, 0.0)
  meters = [
    Meter { at: description.in_space(gallery.works[0].at), normal: south },
    Meter { at: description.in_space(gallery.labels[0].at), normal: south },
    Meter { at: vec3(2.1, gallery.room.depth - 2.0, 0.0), normal: vec3(0.0, 0.0, 1.0) },
  ]
  by_lamp = gallery.spotlights.map(lamp => tracer.reflected_lux(gallery, lamp, meters, 40_000))
  traced = List.filled_by(3, at => by_lamp.sum(lux => lux[at]) * F64(levels[0]) / 100.0)
  expect 40.0 <= traced[0] <= 52.5
  check_reading(surveyed.limits[0].reading(levels), traced[0], 50)
  for at, goal in surveyed.goals {
    check_reading(goal.reading(levels), traced[at], goal.min_lux)
  }
}

// Two pale partitions stand 3 to 10 cm in front of a drawing, with a gap of 2 to 6 cm. The lamp
// makes a tiny spot on the far wall, in line with the gap.
fn slit(seed: u64) -> Gallery {
  var rng = random.new(seed)
  (y, east) = (between(3.9, 3.97, edit rng), between(2.02, 2.06, edit rng))
  var gallery = Gallery {
    room: small_room(0.8),
    partitions: [
      partition("west", [0.0, y], [2.0, y], none),
      partition("east", [east, y], [4.0, y], none),
    ],
    spotlights: [
      Spotlight {
        circuit: "c",
        at: [2.0, 0.5, 1.5],
        aim: [2.0, 0.0, 1.5],
        lumens: 6000,
        beam: 2.0,
      },
    ],
    works: [drawing(between(1.98, 2.04, edit rng), 4.0, [0.15, 0.05])],
  }

  for edit screen in gallery.partitions { screen.reflectance = between(0.75, 0.9, edit rng) }
  gallery
}

// Few photons would find the gap, so they go the other way. A point on the drawing gets as much
// from the spot as the spot would get from that point, if it shone as a matte surface does.
fn lux_through_slit(gallery: Gallery, x: F64, level: Level) -> F64 {
  lumens = gallery.spotlights[0].lumens
  point = Spotlight { circuit: "c", at: [x, 4.0, 1.5], aim: [x, 0.0, 1.5], lumens, beam: 120.0 }
  spot = Meter { at: vec3(2.0, 0.0, 1.5), normal: vec3(0.0, 1.0, 0.0) }
  lux = tracer.direct_lux(gallery, point, spot)
    + tracer.reflected_lux(gallery, point, [spot], 40_000)[0]
  gallery.room.reflectance.walls * lux * F64(level) / 100.0
}

test "close behind a gap in pale partitions, readings are within 5% of the limit" {
  set_time_limit(240s)
  gallery = slit(u64(each(0..3)))
  (surveyed, levels) = solved(gallery)
  gap = gallery.partitions[1].from[0] - 2.0
  across = [0.1, 0.5, 0.9].map(share => lux_through_slit(gallery, 2.0 + share * gap, levels[0]))
  brightest = across.max() else panic("there are three")
  expect 40.0 <= brightest <= 52.5
  check_reading(surveyed.limits[0].reading(levels), brightest, 50)
  center = lux_through_slit(gallery, gallery.works[0].at[0], levels[0])
  check_reading(surveyed.goals[0].reading(levels), center, 50)
}
