// Compares a work's reading with its light all over, which is worked out without the program's
// beams, shadows or measuring points.
import ./description { Gallery, Position, Spotlight, Work }
import ./dimming
import ./light { Level }
import ./patches
import ./placement
import ./rooms { partition, small_room, spotlight }
import ./study { Study }
import ./tracer

const alcove: Str = embed "../examples/alcove.json"

// All of a black room's light is direct, and so is known exactly.
fn black_room(screens: [description.Partition], spotlights: [Spotlight]) -> Gallery {
  drawing = Work {
    name: "drawing",
    at: [2.0, 4.0, 1.5],
    facing: :south,
    size: [0.5, 0.4],
    max_lux: 50,
    min_lux: none,
  }

  Gallery {
    room: small_room(0.0),
    partitions: screens.map(screen => description.Partition { ..screen, reflectance: 0.0 }),
    spotlights,
    works: [drawing],
  }
}

// The drawing stays where it is, but its wall becomes a partition in a deeper room.
fn hung_on_partition(take gallery: Gallery) -> Gallery {
  gallery.room.depth = 5.0
  gallery.partitions.push(description.Partition {
    ..partition("backing", [1.0, 4.0], [3.0, 4.0], 2.5),
    reflectance: 0.0,
  })

  gallery
}

// Circuits have to be named by their positions in `levels`.
fn brightest_lux(gallery: Gallery, levels: [Level], columns: Int, rows: Int) -> F64 {
  lux = tracer.meters_on_work(gallery, columns, rows).map(meter => gallery.spotlights.sum(each => {
    circuit = each.circuit.to_int() else panic("it's a number")
    tracer.direct_lux(gallery, each, meter) * F64(levels[circuit]) / 100.0
  }))

  lux.max() else panic("there are meters")
}

fn read_lux(gallery: Gallery, levels: [Level]) -> F64 {
  light.to_float(Study(gallery, 1).survey().limits[0].reading(levels).total)
}

test "a strip of light through a gap between two partitions is found, and kept within the limit" {
  var gallery = description.parse(alcove)
  gallery.walkways.clear()
  gallery.partitions = [
    partition("a", [1.0, 2.5], [2.01, 2.5], none),
    partition("b", [2.04, 2.5], [2.3, 2.5], none),
  ]
  gallery.spotlights = [spotlight([2.025, 0.5, 2.9], [2.4, 3.0, 1.4], 30.0, 1500, "0")]
  surveyed = Study(gallery, 100).survey()
  levels = dimming.choose(surveyed).levels
  direct = light.to_float(surveyed.limits[0].reading(levels).direct)
  expect 40.0 <= brightest_lux(gallery, levels, 251, 41) <= direct <= 50.0
}

type Millimeters = Int where 2 <= it <= 60
type Offset = Int where -20 <= it <= 20
type Degrees = Int where 10 <= it <= 170

fn meters(center: F64, centimeters: Offset) -> F64 { center + F64(centimeters) / 100.0 }

// A lamp that's 2 m from the drawing's wall, and aimed at the drawing.
data TrackLamp { x: Offset, aim_x: Offset, aim_z: Offset, beam: Degrees, level: Level }

// A screen that's 50 cm from that wall has a gap in it. The part east of the gap is at an angle,
// and may be low enough for its top to cast a shadow across the drawing.
data Slit { x: Offset, width: Millimeters, slant: Offset, height: Offset? }

test "light that passes between and over partitions is at most 1% above the reading" (
  slit: Slit,
  track: [TrackLamp; 2],
) {
  gap = meters(2.0, slit.x)
  screens = [
    partition("a", [1.0, 3.5], [gap, 3.5], none),
    partition(
      "b",
      [gap + F64(slit.width) / 1000.0, 3.5],
      [3.0, meters(3.5, slit.slant)],
      slit.height.map(height => meters(1.85, height)),
    ),
  ]
  gallery = black_room(screens, List.filled_by(2, at => {
    aim: Position = [meters(2.0, track[at].aim_x), 4.0, meters(1.5, track[at].aim_z)]
    spotlight([meters(2.0, track[at].x), 2.0, 2.9], aim, F64(track[at].beam), 1000, "{at}")
  }))

  levels = track.map(each => each.level)
  expect brightest_lux(gallery, levels, 251, 41) <= read_lux(gallery, levels) * 1.01 + 0.05
}

test "two narrow beams that overlap don't put a work over its limit between their hot spots" {
  var gallery = black_room(
    [],
    [1.975, 2.075].map(x => spotlight([x, 1.5, 1.525], [x, 4.0, 1.525], 4.0, 5, "0")),
  )
  gallery.works[0].min_lux = 50
  levels = dimming.choose(Study(gallery, 1).survey()).levels
  expect 45.0 <= brightest_lux(gallery, levels, 101, 81) <= 50.0
}

test "two narrow beams that overlap don't put a work on a partition over its limit" {
  lamps = [1.975, 2.075].map(x => spotlight([x, 1.5, 1.525], [x, 4.0, 1.525], 4.0, 5, "0"))
  var gallery = hung_on_partition(black_room([], lamps))
  gallery.works[0].min_lux = 50
  levels = dimming.choose(Study(gallery, 1).survey()).levels
  expect 45.0 <= brightest_lux(gallery, levels, 101, 81) <= 50.0
}

type NarrowDegrees = Int where 1 <= it <= 12
type Decimeters = Int where 3 <= it <= 30

// A lamp that's this far from the drawing's wall, and aimed within 4 cm of the drawing's middle.
data Pin {
  circuit: Bool,
  distance: Decimeters,
  x: Offset,
  aim_x: Offset,
  aim_z: Offset,
  beam: NarrowDegrees,
}

test "narrow beams that overlap are at most 1% above the reading, at any levels" (
  pins: [Pin; 3],
  levels: [Level; 2],
  is_on_partition: Bool,
) {
  var gallery = black_room([], List.filled_by(3, at => {
    pin = pins[at]
    position: Position = [2.0 + F64(pin.x) / 20.0, 4.0 - F64(pin.distance) / 10.0, 2.0]
    aim: Position = [2.0 + F64(pin.aim_x) / 500.0, 4.0, 1.5 + F64(pin.aim_z) / 500.0]
    circuit = if at < 2 { at } else { Int(pin.circuit) }
    spotlight(position, aim, F64(pin.beam), 5, "{circuit}")
  }))

  gallery.works[0].size = [0.15, 0.15]
  if is_on_partition { gallery = hung_on_partition(gallery) }
  expect brightest_lux(gallery, levels, 101, 101) <= read_lux(gallery, levels) * 1.01 + 0.05
}

test "a work's center isn't lit past its limit to reach its minimum" {
  lamps = [-0.25, 0.25].map(
    x => spotlight([2.0 + 2.0 * x, 2.0, 1.5], [2.0 + x, 4.0, 1.5], 30.0, 300, "0")
  )
  var gallery = black_room([], lamps)
  gallery.works[0] = Work { ..gallery.works[0], size: [0.45, 0.35], max_lux: 197.5, min_lux: 197.5 }
  surveyed = Study(gallery, 1).survey()
  expect 190 <= surveyed.goals[0].reading(dimming.choose(surveyed).levels).total <= 197.5
}

type Centimeters = Int where 1 <= it <= 80

// The proofs only cover the limit's points, so any other figure for the work could be over it.
test "every point at which a work's light is reported is one that its limit protects" (
  size: [Centimeters; 2],
  beam: Degrees,
) {
  var gallery = black_room([], [spotlight([1.7, 2.0, 2.9], [1.9, 4.0, 1.4], F64(beam), 1000, "0")])
  gallery.room = small_room(0.6)
  gallery.works[0].size = [F64(size[0]) / 100.0, F64(size[1]) / 100.0]
  gallery.works[0].min_lux = 30
  surveyed = Study(gallery, 1).survey()
  expect surveyed.goals[0].points.all(point => surveyed.limits[0].points.has(point))
}

test "in wide beams, a work that no shadow crosses has just its grid and its hot spots" {
  room = Room(small_room(0.5), [partition("aside", [0.5, 3.0], [1.0, 3.0], none)])
  shape = placement.hang(room, "it", [2.0, 4.0, 1.5], :south, [0.5, 0.4])
  wide = lamp.place(spotlight([2.02, 2.0, 2.9], [2.02, 4.0, 1.4], 40.0, 1000, "0"), 1, room)
  plan = plan_limit(room, shape, [wide], patches.divide(room, 0.2))
  expect plan.positions.size == 11 * 9 + 1 and plan.between.is_empty()
}

test "a point between others is at the weighted mean of its neighbors" {
  room = Room(small_room(0.5), [partition("low", [1.0, 3.5], [2.1, 3.4], 1.85)])
  shape = placement.hang(room, "it", [2.0, 4.0, 1.5], :south, [0.5, 0.4])
  pin = lamp.place(spotlight([2.0, 2.0, 2.9], [2.1, 4.0, 1.5], 4.0, 10, "0"), 1, room)
  plan = plan_limit(room, shape, [pin], [])
  expect plan.between.size > 20
  for point in plan.between {
    var miss = point.position
    for each in point.neighbors { miss = miss - plan.positions[each.number].scale(each.weight) }
    expect miss.length() < 1e-8 and point.neighbors.all(each => each.weight >= 0.0)
  }
}
