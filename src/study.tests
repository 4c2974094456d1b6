import math { pi }
import ./description { Label, Spotlight, Walkway, Work }
import ./figures { is_within_percent }
import ./rooms { partition, small_room, spotlight }

// A black room, so that all the light is direct and can be worked out by hand.
fn black_gallery(spotlights: [Spotlight]) -> Gallery {
  Gallery {
    room: small_room(0.0),
    spotlights,
    works: [
      Work {
        name: "w",
        at: [2.0, 4.0, 1.5],
        facing: :south,
        size: [1.0, 1.0],
        max_lux: 50,
        min_lux: 30,
      },
    ],
    labels: [
      Label { name: "1", at: [0.0, 2.0, 1.5], facing: :east, size: [0.2, 0.1], min_lux: 100 },
    ],
    walkways: [
      Walkway { name: "aisle", from: [1.0, 2.0], to: [3.0, 2.0], width: 2.0, min_lux: 20 },
    ],
  }
}

fn lux(point: Point, levels: [light.Level]) -> F64 { F64(point.light(levels)) / 1e6 }

test "lamps that name the same circuit share it" {
  lamps =
    ["b", "a", "b"].map(name => spotlight([2.0, 2.0, 3.0], [2.0, 2.0, 0.0], 60.0, circuit: name))
  surveyed = Study(black_gallery(lamps), 20).survey()
  expect surveyed.circuits == [
    Circuit { name: "b", lamp_count: 2, lumens: 2000 },
    Circuit { name: "a", lamp_count: 1, lumens: 1000 },
  ]
  floor = surveyed.goals[2].points[0]
  expect is_within_percent(lux(floor, [30, 0]), lux(floor, [0, 60]), 0.001)
}

test "a circuit's lowest level is the highest of its lamps'" (lowest: [light.Level?; 4]) {
  lamps = List.filled_by(4, at => Spotlight {
    ..spotlight([2.0, 2.0, 3.0], [2.0, 2.0, 0.0], 60.0, circuit: if at == 1 { "a" } else { "b" }),
    lowest_level: lowest[at],
  })

  (circuits, _) = wire(black_gallery(lamps), rooms.small_room_with([]))
  expect circuits.map(circuit => circuit.lowest_level)
    == [[0, 2, 3].filter_map(at => lowest[at]).max() else 0, lowest[1] else 0]
}

test "every minimum becomes a goal" {
  expect Study(black_gallery([]), 20)
      .survey().goals
      .map(goal => "{goal.kind} {goal.name} {goal.min_lux}")
    == ["work w 30.0", "label 1 100.0", "walkway aisle 20.0"]
}

test "only a label with a max_lux has a limit, which comes after the works'" {
  var gallery = black_gallery([])
  gallery.labels.push(Label { ..gallery.labels[0], name: "2", max_lux: 150 })
  expect Study(gallery, 20)
      .survey().limits
      .map(limit => "{limit.kind} {limit.name} {limit.max_lux}")
    == ["work w 50.0", "label 2 150.0"]
}

test "a walkway is measured out to its corners" {
  downlight = spotlight([2.0, 2.0, 2.0], [2.0, 2.0, 0.0], 120.0)
  walkway = Study(black_gallery([downlight]), 20).survey().goals[2]

  // A corner is √6 m from the lamp, which is 2 m above it.
  expected = 1000.0 / pi * 4.0 / 36.0
  expect is_within_percent(lux(walkway.dimmest_point([100]), [100]), expected, 0.001)
}

test "a beam that's narrower than the grid is still found on a work" {
  pin = spotlight([2.025, 3.5, 1.525], [2.025, 4.0, 1.525], 2.0)
  work = Study(black_gallery([pin]), 20).survey().limits[0]
  peak_candela = 1000.0 * (0.5.ln() / (pi / 180.0).cos().ln() + 1.0) / (2.0 * pi)
  expect is_within_percent(lux(work.brightest_point([100]), [100]), peak_candela / 0.25, 0.001)
}

test "a pale label throws light on a work, even in a black room" {
  var gallery = black_gallery([spotlight([1.0, 2.0, 1.5], [0.0, 2.0, 1.5], 1.0)])
  expect Study(gallery, 20).survey().limits[0].reading([100]).total == 0

  // All 1,000 lumens land on the label, and the work's middle is 2√2 m away, at 45 degrees to both.
  gallery.labels[0].reflectance = 0.8
  middle = Study(gallery, 20).survey().goals[0].points[0]
  expect is_within_percent(lux(middle, [100]), 800.0 / pi * 0.5 / 8.0, 1.0)
}

test "light that's too strong to count is refused" {
  touching = spotlight([2.0, 3.998, 1.5], [2.0, 4.0, 1.5], 10.0)
  expect Study(black_gallery([touching]), 20) fails Mistake {
    message: `work "w" could get over 100 million lux: a lamp is too close to it`,
  }
}

type Decimeter = Int where 5 <= it <= 30
type Degrees = Int where 1 <= it <= 170

test "a work behind a wall of two partitions gets no light at all, however it's measured" (
  y: [Decimeter; 3],
  joint_x: Decimeter,
  beam: Degrees,
) {
  var gallery = black_gallery([spotlight([2.0, 0.2, 2.9], [2.0, 4.0, 1.5], F64(beam))])
  joint: description.FloorPosition = [F64(joint_x) / 10.0, F64(y[1]) / 10.0]
  gallery.room = small_room(0.8)
  gallery.partitions = [
    partition("west", [0.0, F64(y[0]) / 10.0], joint, none),
    partition("east", joint, [4.0, F64(y[2]) / 10.0], none),
  ]
  gallery.works[0].size = [0.3, 0.2]
  gallery.labels.clear()
  gallery.walkways.clear()
  expect Study(gallery, 50).survey().limits[0].points.all(point => point.light([100]) == 0)
}
