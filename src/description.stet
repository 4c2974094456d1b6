// The JSON file in which staff describe a gallery. Each value's own range is checked here, and how
// the parts fit together is checked as they're placed in the room.
import json { Json }
import unicode
import vectors { vec3 }
import ./geometry { Vector }
import ./light { Level }
import ./survey { Kind, Priority, Threshold }

pub type Name = Text where not it.is_blank(), "can't be blank"

// The bounds on lengths keep rounding errors far below geometry's tolerance.
pub type Coordinate = F64 where 0.0 <= it <= 1000.0, "must be from 0 to 1000 meters"
pub type Length = F64 where 0.01 <= it <= 1000.0, "must be from 0.01 to 1000 meters"

// Light would bounce forever in a room that reflected all of it.
pub type Reflectance = F64 where 0.0 <= it <= 0.99, "must be from 0 to 0.99"

pub type Lumens = Int where 1 <= it <= 1_000_000
pub type Beam = F64 where 1.0 <= it <= 170.0, "must be from 1 to 170 degrees"
pub type FloorPosition = [Coordinate; 2]
pub type Position = [Coordinate; 3]

pub table Facing | x: F64 | y: F64 {
  north          | 0.0    | 1.0
  south          | 0.0    | -1.0
  east           | 1.0    | 0.0
  west           | -1.0   | 0.0
}

pub data Reflectances {
  floor: Reflectance,
  ceiling: Reflectance,
  walls: Reflectance,
  north_wall: Reflectance?,
  south_wall: Reflectance?,
  east_wall: Reflectance?,
  west_wall: Reflectance?,
}

pub data Room { width: Length, depth: Length, height: Length, reflectance: Reflectances }

// With no height, a partition reaches the ceiling.
pub data Partition {
  name: Name,
  from: FloorPosition,
  to: FloorPosition,
  height: Length?,
  reflectance: Reflectance,
}

pub data Spotlight {
  circuit: Name,
  at: Position,
  aim: Position,
  lumens: Lumens,
  beam: Beam,

  // The lowest percentage at which it burns steadily.
  lowest_level: Level? = none,
}

// A work or a label with no reflectance reflects as the surface behind it does.
pub data Work {
  name: Name,
  at: Position,
  facing: Facing,
  size: [Length; 2],
  max_lux: Threshold,
  min_lux: Threshold?,
  essential_lux: Threshold? = none,
  priority: Priority? = none,
  reflectance: Reflectance? = none,
}

pub data Label {
  name: Name,
  at: Position,
  facing: Facing,
  size: [Length; 2],
  min_lux: Threshold,
  max_lux: Threshold? = none,
  essential_lux: Threshold? = none,
  priority: Priority? = none,
  reflectance: Reflectance? = none,
}

pub data Walkway {
  name: Name,
  from: FloorPosition,
  to: FloorPosition,
  width: Length,
  min_lux: Threshold,
  essential_lux: Threshold? = none,
}

// Works have no default, so that leaving them out can't pass for having none to protect.
pub data Gallery {
  room: Room,
  partitions: List<Partition> = [],
  spotlights: List<Spotlight>,
  works: List<Work>,
  labels: List<Label> = [],
  walkways: List<Walkway> = [],
}

pub Gallery is Json

pub type Place =
  | hung(at: Position, facing: Facing, size: [Length; 2])
  | laid(from: FloorPosition, to: FloorPosition, width: Length)

// A work, a label or a walkway. The three differ in the JSON, so that each only takes its own
// fields, but the rest of the program treats them alike.
pub data Thing {
  kind: Kind,
  name: Name,
  place: Place,
  max_lux: Threshold? = none,
  min_lux: Threshold?,
  essential_lux: Threshold?,
  priority: Priority? = none,
  reflectance: Reflectance? = none,
}

// Something in a description that staff have to correct.
pub data Mistake { message: Text }

pub fn Facing.direction(self) -> Vector { vec3(@x, @y, 0.0) }

pub fn in_space(position: Position) -> Vector { vec3(position[0], position[1], position[2]) }

pub fn on_floor(position: FloorPosition) -> Vector { vec3(position[0], position[1], 0.0) }

// The works come first, then the labels and then the walkways.
pub fn Gallery.things(self) -> List<Thing> {
  works = @works.map(work => Thing {
    kind: :work,
    name: work.name,
    place: :hung(work.at, work.facing, work.size),
    max_lux: work.max_lux,
    min_lux: work.min_lux,
    essential_lux: work.essential_lux,
    priority: work.priority,
    reflectance: work.reflectance,
  })

  labels = @labels.map(label => Thing {
    kind: :label,
    name: label.name,
    place: :hung(label.at, label.facing, label.size),
    max_lux: label.max_lux,
    min_lux: label.min_lux,
    essential_lux: label.essential_lux,
    priority: label.priority,
    reflectance: label.reflectance,
  })

  walkways = @walkways.map(walkway => Thing {
    kind: :walkway,
    name: walkway.name,
    place: :laid(walkway.from, walkway.to, walkway.width),
    min_lux: walkway.min_lux,
    essential_lux: walkway.essential_lux,
  })

  works + labels + walkways
}

// What a message calls it, such as: work "Heron"
pub fn Thing.title(self) -> Text { "{@kind.name} \"{@name}\"" }

fn check_names_differ(kind: Str, names: [Text]) {
  var seen = Set<Text>()
  for name in names {
    if seen.has(name) { fail Mistake { message: "two {kind} are named \"{name}\"" } }
    seen.add(name)
  }
}

// What's left of a name once case and white space are ignored.
fn circuit_key(name: Str) -> Text {
  letters = unicode.split_where(name, char => "{char}".is_blank()).join("")

  // Turkish pairs I with ı and İ with i, so all four count as one letter.
  unicode.name_key(letters).replace("ı", "i").replace("i\u{307}", "i")
}

// Such names are probably one real dimmer, which can't be set to two levels.
fn check_circuits_look_different(spotlights: [Spotlight]) {
  var first_spellings = Map<Text, Text>()
  for spotlight in spotlights {
    name = spotlight.circuit
    first = first_spellings.get_or_insert(circuit_key(name), name)
    if first != name {
      fail Mistake {
        message: "circuits \"{first}\" and \"{name}\" differ only by case or white space",
      }
    }
  }
}

fn Thing.mistake(self, fault: Str) -> Mistake { Mistake { message: "{@title()} has {fault}" } }

fn Thing.check(self) {
  wanted = @min_lux else {
    if @essential_lux is not none { fail @mistake("an essential_lux but no min_lux") }
    if @priority is not none { fail @mistake("a priority but no min_lux") }
    return
  }

  if @max_lux is some(most) and wanted > most {
    fail @mistake("a min_lux that's above its max_lux")
  }

  if @essential_lux is some(essential) and essential > wanted {
    fail @mistake("an essential_lux that's above its min_lux")
  }
}

pub fn parse(source: [u8]) -> Gallery {
  gallery = json.decode_strict<Gallery>(source) catch e { fail Mistake { message: "{e}" } }
  check_names_differ("partitions", gallery.partitions.map(partition => partition.name))
  check_names_differ("works", gallery.works.map(work => work.name))
  check_names_differ("labels", gallery.labels.map(label => label.name))
  check_names_differ("walkways", gallery.walkways.map(walkway => walkway.name))
  check_circuits_look_different(gallery.spotlights)
  for thing in gallery.things() { thing.check() }

  gallery
}
