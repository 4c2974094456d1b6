// Compares the reading of a label or a walkway with its light all over, which is worked out without
// the program's beams, shadows or measuring points. The rooms are black, so that's exact.
import vectors { vec3 }
import ./description { Gallery, Label, Partition, Spotlight, Walkway }
import ./dimming
import ./light { Level }
import ./rooms { partition, small_room, spotlight }
import ./study { Study }
import ./tracer { Meter }

fn label_room(screens: [Partition], spotlights: [Spotlight]) -> Gallery {
  Gallery {
    room: small_room(0.0),
    partitions: screens.map(screen => Partition { ..screen, reflectance: 0.0 }),
    spotlights,
    works: [],
    labels: [
      Label { name: "1", at: [2.0, 4.0, 1.3], facing: :south, size: [0.15, 0.05], min_lux: 100 },
    ],
  }
}

fn meters_on_label() -> List<Meter> {
  List.filled_by(150 * 10, at => Meter {
    at: vec3(1.9255 + F64(at % 150) / 1000.0, 4.0, 1.2755 + F64(at / 150) * 0.049 / 9.0),
    normal: vec3(0.0, -1.0, 0.0),
  })
}

// A corridor with a row of downlights, which take turns on the circuits, and run on past both ends
// of the walkway.
fn corridor(length: F64, spacing: F64, beam: F64, circuit_count: Int) -> Gallery {
  count = ((length + 2.0) / spacing).to_int_clamped(0, 1000) + 2
  Gallery {
    room: description.Room { ..small_room(0.0), width: length + 6.0 },
    spotlights: List.filled_by(count, at => {
      x = F64(at) * spacing
      spotlight([x, 2.0, 3.0], [x, 2.0, 0.0], beam, 800, "{at % circuit_count}")
    }),
    works: [],
    walkways: [
      Walkway { name: "aisle", from: [1.5, 2.0], to: [1.5 + length, 2.0], width: 0.2, min_lux: 20 },
    ],
  }
}

// They're along one edge, and from end to end.
fn meters_on_walkway(gallery: Gallery, count: Int) -> List<Meter> {
  (start, end) = (gallery.walkways[0].from[0], gallery.walkways[0].to[0])
  List.filled_by(count, at => Meter {
    at: vec3(start + (end - start) * (F64(at) + 0.5) / F64(count), 2.099, 0.0),
    normal: vec3(0.0, 0.0, 1.0),
  })
}

// The reading may be high by 2% of the minimum, or of itself if that's more. Circuits have to be
// named by their positions in `levels`.
fn check_reading(gallery: Gallery, meters: [Meter], levels: [Level]? = none) {
  surveyed = Study(gallery, 1).survey()
  used: List<Level> = if levels is some(given) {
    copy given
  } else {
    dimming.choose(surveyed).levels
  }

  lux = meters.map(meter => gallery.spotlights.sum(each => {
    circuit = each.circuit.to_int() else panic("it's a number")
    tracer.direct_lux(gallery, each, meter) * F64(used[circuit]) / 100.0
  }))

  goal = surveyed.goals[0]
  (shown, wanted) = (light.to_float(goal.reading(used).total), light.to_float(goal.min_lux))
  expect (lux.min() else panic("there are meters")) >= shown - 0.02 * max(shown, wanted)
}

test "a label isn't called readable with a partition's shadow across it" {
  fin = partition("fin", [1.99, 3.0], [2.005, 3.5], 2.5)
  lamp = spotlight([1.99, 2.0, 2.9], [2.0, 4.0, 1.3], 20.0, 500, "0")
  check_reading(label_room([fin], [lamp]), meters_on_label())
}

test "a label isn't called readable when it's dim between two beams" {
  lamps = [1.925, 2.075].map(x => spotlight([x, 2.5, 1.3], [x, 4.0, 1.3], 3.0, 20, "0"))
  check_reading(label_room([], lamps), meters_on_label())
}

test "a long walkway isn't called lit when it's dim between its lamps" {
  gallery = corridor(100.0, 2.0, 24.0, 1)
  check_reading(gallery, meters_on_walkway(gallery, 2000))
}

type Offset = Int where -20 <= it <= 20
type Degrees = Int where 2 <= it <= 20

// A lamp that's aimed at the label's west or east half.
data Pin { x: Offset, aim_x: Offset, beam: Degrees, level: Level }

// A partition that points at the label, more or less, and so casts a thin shadow.
data Fin { x: Offset, slant: Offset }

test "no part of a label gets less than its reading, but for 2%, at any levels" (
  pins: [Pin; 2],
  fin: Fin?,
) {
  lamps = List.filled_by(2, at => {
    aim_x = 1.94 + 0.12 * F64(at) + F64(pins[at].aim_x) / 1000.0
    spotlight(
      [2.0 + F64(pins[at].x) / 200.0, 2.0, 2.0],
      [aim_x, 4.0, 1.3],
      F64(pins[at].beam),
      50,
      "{at}",
    )
  })

  var screens = List<Partition>()
  if fin is some(placed) {
    x = 2.0017 + F64(placed.x) / 400.0
    screens.push(partition("fin", [x, 3.0], [x + F64(placed.slant) / 1000.0, 3.5], none))
  }

  check_reading(label_room(screens, lamps), meters_on_label(), pins.map(pin => pin.level))
}

type Length = Int where 1 <= it <= 12
type Decimeters = Int where 6 <= it <= 20

test "no part of an open walkway gets less than its reading, but for 2%, at any levels" (
  length: Length,
  spacing: Decimeters,
  beam: Degrees,
  levels: [Level; 2],
) {
  gallery = corridor(F64(length), F64(spacing) / 10.0, 6.0 + F64(beam), 2)
  check_reading(gallery, meters_on_walkway(gallery, 50 * length), levels)
}

test "a shadow that's 30 cm wide is found on a walkway of any length" {
  var gallery = corridor(each(5.0, 40.0, 110.0, 500.0), 1000.0, 170.0, 1)
  gallery.spotlights = [spotlight([2.8, 2.0, 3.0], [2.8, 2.0, 0.0], 170.0, 1000, "0")]
  gallery.partitions = [
    Partition { ..partition("post", [3.1, 1.0], [3.1, 3.0], 1.5), reflectance: 0.0 },
  ]
  expect Study(gallery, 1).survey().goals[0].points.any(point => point.light([100]) == 0)
}
