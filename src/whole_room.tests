// Takes generated rooms from description to levels, and looks for harm that the steps could hide.
import ./description { Gallery, Label, Spotlight, Work, in_space }
import ./dimming
import ./lamp
import ./light { Level }
import ./patches
import ./radiosity
import ./room { Room }
import ./rooms { small_room }
import ./study { Study }
import ./survey { Survey }

type Centimeters = Int where 100 <= it <= 300
type Degrees = Int where 8 <= it <= 60

// A lamp on a track that's 1.5 m from the north wall, aimed at that wall.
data TrackLamp { x: Centimeters, aim_x: Centimeters, aim_z: Centimeters, beam: Degrees }

const patch_count = 50

fn meters(centimeters: Int) -> F64 { F64(centimeters) / 100.0 }

fn label(name: Str, x: F64) -> Label {
  Label { name, at: [x, 4.0, 1.4], facing: :south, size: [0.1, 0.05], min_lux: 100 }
}

// A drawing that's 40 cm by 30 cm hangs between two labels, and each lamp has its own circuit.
fn gallery_with(track: [TrackLamp; 2]) -> Gallery {
  spotlights = List.filled_by(2, at => Spotlight {
    circuit: "{at}",
    at: [meters(track[at].x), 2.5, 2.9],
    aim: [meters(track[at].aim_x), 4.0, meters(track[at].aim_z) / 2.0 + 0.5],
    lumens: 2000,
    beam: F64(track[at].beam),
  })

  drawing = Work {
    name: "drawing",
    at: [2.0, 4.0, 1.5],
    facing: :south,
    size: [0.4, 0.3],
    max_lux: 50,
    min_lux: none,
  }

  Gallery {
    room: small_room(0.6),
    spotlights,
    works: [drawing],
    labels: [label("1", 1.3), label("2", 2.6)],
  }
}

test "between its measuring points, a work is at most 2% over its limit" (track: [TrackLamp; 2]) {
  gallery = gallery_with(track)
  levels = dimming.choose(Study(gallery, patch_count).survey()).levels
  room = Room(gallery.room, [])
  circuits: List<radiosity.Lamps> = gallery.spotlights.map(each => [lamp.place(each, 1, room)])
  solution =
    radiosity.solve(room, patches.divide(room, patches.size_for(room, patch_count)), circuits)
  for x in 180..=220 by 2 {
    for z in 135..=165 by 2 {
      lux = solution.light_at(
        in_space([meters(x), 4.0, meters(z)]),
        description.Facing.south.direction(),
      )
      total = [0, 1].sum(at => (lux[at].direct + lux[at].reflected) * F64(levels[at]) / 100.0)
      expect total <= 51.0
    }
  }
}

fn readable_count(surveyed: Survey, levels: [Level]) -> Int {
  surveyed.goals.count(goal => goal.is_met(levels))
}

test "no safe levels make more labels readable than the chosen ones" (track: [TrackLamp; 2]) {
  surveyed = Study(gallery_with(track), patch_count).survey()
  choice = dimming.choose(surveyed)
  expect not choice.cut_short.has(:minimums)

  // For each level of the first circuit, only the highest safe level of the second has to be tried.
  var second = 100
  for first in 0..=100 {
    while second >= 0 and surveyed.limits[0].reading([first, second]).total > 50 { second -= 1 }
    if second < 0 { break }
    expect readable_count(surveyed, [first, second]) <= readable_count(surveyed, choice.levels)
  }
}
