// Helpers that describe a black room in JSON, as staff would type it. All of its light is direct,
// so its report doesn't depend on patches or rays.
import /src/description { FloorPosition, Position }

// It's 3 m deep and 3 m high, unless it says otherwise. Each list holds JSON objects.
pub data BlackRoom {
  width: Int = 4,
  depth: Int = 3,
  partitions: List<Text> = [],
  spotlights: List<Text>,
  works: List<Text>,
  labels: List<Text> = [],
  walkways: List<Text> = [],
}

pub fn BlackRoom.json(self) -> Text {
  """
    \{"room": \{"width": {@width}, "depth": {@depth}, "height": 3,
              "reflectance": \{"floor": 0, "ceiling": 0, "walls": 0}},
     "partitions": [{@partitions.join(", ")}], "spotlights": [{@spotlights.join(", ")}],
     "works": [{@works.join(", ")}], "labels": [{@labels.join(", ")}],
     "walkways": [{@walkways.join(", ")}]}
    """
}

// A field with no value is left out.
fn optional_field(name: Str, value: Str?) -> Text {
  if value is some(typed) { ", \"{name}\": {typed}" } else { "" }
}

pub fn partition(name: Str, from: FloorPosition, to: FloorPosition, height: Str? = none) -> Text {
  """
    \{"name": "{name}", "from": {from}, "to": {to},
     "reflectance": 0{optional_field("height", height)}}
    """
}

pub fn lamp(
  circuit: Str,
  at: Position,
  aim: Position,
  lumens: Int,
  beam: Int,
  lowest_level: Str? = none,
) -> Text {
  """
    \{"circuit": "{circuit}", "at": {at}, "aim": {aim}, "lumens": {lumens},
     "beam": {beam}{optional_field("lowest_level", lowest_level)}}
    """
}

// It's aimed at the north wall, from 1.2 m away.
pub fn wall_lamp(
  circuit: Str,
  x: F64,
  aim_z: F64,
  lumens: Int,
  beam: Int,
  lowest_level: Str? = none,
) -> Text {
  lamp(circuit, [x, 1.8, 2.9], [x, 3.0, aim_z], lumens, beam, lowest_level)
}

// It points straight down.
pub fn floor_lamp(
  circuit: Str,
  x: F64,
  lumens: Int,
  beam: Int = 100,
  y: F64 = 1.5,
  lowest_level: Str? = none,
) -> Text {
  lamp(circuit, [x, y, 2.9], [x, y, 0.0], lumens, beam, lowest_level)
}

// A work or a label. `fields` has the rest of its JSON fields.
pub fn hung(name: Str, at: Position, facing: Str, size: [F64; 2], fields: Str) -> Text {
  """
    \{"name": "{name}", "at": {at}, "facing": "{facing}", "size": {size}, {fields}}
    """
}

// It's on the north wall.
pub fn work(name: Str, x: F64, z: F64, fields: Str, size: [F64; 2] = [0.5, 0.4]) -> Text {
  hung(name, [x, 3.0, z], "south", size, fields)
}

// It's on the north wall.
pub fn label(name: Str, x: F64, fields: Str) -> Text {
  hung(name, [x, 3.0, 1.3], "south", [0.15, 0.1], fields)
}

// It runs from west to east, and is 1 m wide.
pub fn walkway(name: Str, west: F64, east: F64, fields: Str, y: F64 = 1.2) -> Text {
  """
    \{"name": "{name}", "from": [{west}, {y}], "to": [{east}, {y}], "width": 1, {fields}}
    """
}
