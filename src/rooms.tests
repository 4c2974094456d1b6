// Helpers that make up rooms for tests.
import ./description {
  Beam, FloorPosition, Length, Lumens, Partition, Position, Reflectance, Reflectances, Spotlight,
}
import ./room { Room }

pub fn partition(name: Str, from: FloorPosition, to: FloorPosition, height: Length?) -> Partition {
  Partition { name, from, to, height, reflectance: 0.5 }
}

pub fn spotlight(
  at: Position,
  aim: Position,
  beam: Beam,
  lumens: Lumens = 1000,
  circuit: Str = "c",
) -> Spotlight {
  Spotlight { circuit, at, aim, lumens, beam }
}

// A room that's 4 m wide, 4 m deep and 3 m high, in one color.
pub fn small_room(reflectance: Reflectance) -> description.Room {
  description.Room {
    width: 4.0,
    depth: 4.0,
    height: 3.0,
    reflectance: Reflectances {
      floor: reflectance,
      ceiling: reflectance,
      walls: reflectance,
      north_wall: none,
      south_wall: none,
      east_wall: none,
      west_wall: none,
    },
  }
}

pub fn small_room_with(partitions: [Partition]) -> Room { Room(small_room(0.5), partitions) }

// With so few positions, generated partitions often meet, cross and touch the walls.
pub type Meter = Int where 0 <= it <= 4
pub data Screen { from: [Meter; 2], to: [Meter; 2], is_low: Bool }

// The small room, with those of the screens that it accepts.
pub fn screened_room(screens: [Screen]) -> Room {
  var accepted = List<Partition>()
  for screen in screens {
    from: FloorPosition = [F64(screen.from[0]), F64(screen.from[1])]
    to: FloorPosition = [F64(screen.to[0]), F64(screen.to[1])]
    accepted.push(partition("screen", from, to, if screen.is_low { 2.0 } else { none }))
    _ = small_room_with(accepted) catch _ { _ = accepted.pop() }
  }

  small_room_with(accepted)
}
