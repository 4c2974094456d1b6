import vectors { vec3 }
import ./description { Gallery }
import ./figures { is_near, is_within_percent }
import ./patches
import ./placement
import ./radiosity
import ./rooms { partition, small_room, small_room_with, spotlight }
import ./tracer { Meter }

fn probe(position: Vector, normal: Vector, seed: Int = 1) -> Probe {
  Probe { position, normal, seed, first_paths: 1000.0, max_work: 10_000_000 }
}

fn is_close(found: Estimate) -> Bool { found.error <= 0.006 * found.lux }

test "rays agree with traced photons, in the open and behind a screen" {
  var described = small_room(0.7)
  described.reflectance.floor = 0.2
  described.reflectance.east_wall = 0.3
  spotlights = [
    spotlight([2.5, 0.5, 2.8], [2.0, 1.5, 1.6], 40.0),
    spotlight([1.0, 3.0, 2.9], [4.0, 3.0, 2.0], 100.0),
  ]
  screen = partition("screen", [1.0, 1.0], [3.0, 2.0], 2.0)
  gallery = Gallery { room: described, partitions: [screen], spotlights, works: [] }
  room = Room(described, [screen])
  meter = each(
    Meter { at: vec3(2.0, 0.0, 1.5), normal: vec3(0.0, 1.0, 0.0) },
    Meter { at: vec3(2.0, 2.8, 0.0), normal: vec3(0.0, 0.0, 1.0) },
  )
  lamps = spotlights.map(each => lamp.place(each, 1, room))
  found = Scene(room, []).reflected(lamps, probe(meter.at, meter.normal), is_close)
  traced = spotlights.sum(each => tracer.reflected_lux(gallery, each, [meter], 100_000)[0])
  expect is_close(found) and is_within_percent(found.lux, traced, 2.0)
}

test "light that points out of the room is lost, as it is for the patches" {
  room = small_room_with([])
  recessed = lamp.place(spotlight([1.0, 3.0, 3.0], [4.0, 3.0, 2.0], 100.0), 1, room)
  floor = probe(vec3(2.0, 2.8, 0.0), geometry.upward)
  solution = radiosity.solve(room, patches.divide(room, 0.4), [[recessed]])
  expect is_within_percent(
    Scene(room, []).reflected([recessed], floor, is_close).lux,
    solution.light_at(floor.position, floor.normal)[0].reflected,
    2.0,
  )
}

test "a pale label throws light across a black room, and the first of two counts" {
  room = Room(small_room(0.0), [])
  shape = placement.hang(room, "it", [0.0, 2.0, 1.5], :east, [0.2, 0.1])
  panels = [0.8, 0.1].map(reflectance => Surface { name: "it", shape, reflectance })
  pin = lamp.place(spotlight([1.0, 2.0, 1.5], [0.0, 2.0, 1.5], 1.0), 1, room)

  // All 1,000 lumens land on the label, which is 2√2 m away and at 45 degrees to the point.
  across = probe(vec3(2.0, 4.0, 1.5), vec3(0.0, -1.0, 0.0))
  found = Scene(room, panels).reflected([pin], across, is_close)
  expect is_within_percent(found.lux, 800.0 / pi * 0.5 / 8.0, 1.0)
  expect Scene(room, []).reflected([pin], across, is_close).lux == 0.0
}

test "no ray gets past partitions that close the room, even into the corner beside one" {
  room = small_room_with([
    partition("west", [0.0, 2.0], [1.7, 2.5], none),
    partition("east", [1.7, 2.5], [4.0, 2.0], none),
  ])
  flood = lamp.place(spotlight([2.0, 0.5, 2.0], [0.0, 2.0, 1.5], 60.0), 1, room)
  corner = Probe { ..probe(vec3(0.0, 2.000001, 1.5), vec3(1.0, 0.0, 0.0)), first_paths: 50_000.0 }
  expect Scene(room, []).reflected([flood], corner, _ => true).lux == 0.0
}

test "estimates scatter by as much as their error says" {
  room = small_room_with([partition("screen", [1.0, 1.0], [3.0, 2.0], 2.0)])
  lamps = [lamp.place(spotlight([2.5, 0.5, 2.8], [2.0, 1.5, 1.6], 40.0), 1, room)]
  found = List.filled_by(
    100,
    seed => Scene(room, [])
      .reflected(lamps, probe(vec3(2.0, 2.8, 0.0), geometry.upward, seed), _ => true),
  )
  mean = found.sum(each => each.lux) / 100.0
  expect is_near(
    found.sum(each => ((each.lux - mean) / each.error).powi(2)) / 100.0,
    1.0,
    within: 0.4,
  )
}

test "an estimate that's never good enough ends once it has taken its work" {
  room = small_room_with([])
  lamps = [lamp.place(spotlight([2.0, 2.0, 2.8], [2.0, 2.0, 0.0], 40.0), 1, room)]
  brief = Probe { ..probe(vec3(1.0, 1.0, 0.0), geometry.upward), max_work: 50_000 }
  expect 50_000 <= Scene(room, []).reflected(lamps, brief, _ => false).work < 200_000
}
