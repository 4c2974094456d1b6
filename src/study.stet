// Turns a description into a study: what one percent of each circuit gives to each measuring point
// of each work, label and walkway, and where those points are.
import parallel
import ./description { Gallery, Mistake, Spotlight, Thing }
import ./geometry { Rectangle, Vector }
import ./glimpses
import ./lamp { Lamp }
import ./light { Gain, Point, Share }
import ./patches { PatchCount }
import ./placement
import ./radiosity { Illuminance, Lamps, Solution }
import ./rays { Scene }
import ./refinement { Target }
import ./room { Room, Surface }
import ./sampling { Extreme, Plan }
import ./survey { Circuit, Goal, Limit, Points, Survey, Threshold }

// A dimmer's light is taken to be in proportion to its level.
const microlux_per_percent_of_lux = 10_000.0

data Placed { thing: Thing, shape: Rectangle }

// A thing's limit, which is for its brightest point, or its minimum, which is for its dimmest.
// There's a point for each position.
pub data Site {
  thing: Thing,
  shape: Rectangle,
  extreme: Extreme,
  threshold: Threshold,
  positions: List<Vector>,
  points: Points,
}

// All that's in a survey, and what it takes to check it with rays. There's a list of lamps for each
// circuit.
pub data Study {
  circuits: List<Circuit>,
  sites: List<Site>,
  is_rough: Bool,
  room: Room,
  scene: Scene,
  lamps: List<Lamps>,
  patch_count: PatchCount,
}

// A work or a label that has a reflectance of its own covers the surface behind it.
fn Placed.panel(self) -> Surface? {
  Surface { name: @thing.title(), shape: @shape, reflectance: try @thing.reflectance }
}

// Patches are split for a label's minimum, and for any limit.
fn Placed.targets(self, room: Room) -> List<Target> {
  var targets = List<Target>()
  if @thing.kind == :label and @thing.min_lux is some(min_lux) and min_lux > 0 {
    targets.push(Target(room, @shape, min_lux))
  }

  if @thing.max_lux is some(max_lux) { targets.push(Target(room, @shape, max_lux)) }
  targets
}

fn Placed.plan_minimum(self, room: Room, lamps: [Lamp], min_lux: Threshold) -> Plan {
  match @thing.kind {
    :work => Plan { positions: [@shape.center()] }
    :label => sampling.plan_label(room, @shape, lamps, light.to_float(min_lux))
    :walkway => sampling.plan_walkway(room, @shape, lamps, light.to_float(min_lux))
  }
}

pub fn gain(thing: Thing, lux: F64) -> Gain {
  if (lux * microlux_per_percent_of_lux).ceil().to_int() is some(number)
      and Gain.of(number) is some(fits) {
    return fits
  }

  fail Mistake {
    message: "{thing.title()} could get over 100 million lux: a lamp is too close to it",
  }
}

fn Placed.measure(
  self,
  solution: Solution,
  plan: Plan,
  extreme: Extreme,
  threshold: Threshold,
) -> Site {
  normal = @shape.normal()
  measured = parallel.map(plan.positions, position => solution.light_at(position, normal))
  between = parallel.map(plan.between, point => {
    direct = solution.direct_at(point.position, normal)
    List.filled_by(direct.size, circuit => Illuminance {
      direct: direct[circuit],
      reflected: point.neighbors.sum(
        each => each.weight * measured[each.number][circuit].reflected
      ),
    })
  })

  points: Points = (measured + between).map(by_circuit => Point {
    shares: by_circuit.map(lux => Share {
      direct: gain(@thing, lux.direct),
      reflected: gain(@thing, lux.reflected),
    }),
  })

  Site { thing: @thing, shape: @shape, extreme, threshold, positions: plan.all_positions(), points }
}

// The lamp has a circuit, whose lowest level is no lower than its own.
spec fn is_protected(spotlight: Spotlight, circuits: [Circuit]) -> Bool {
  (any circuit in circuits { circuit.name == spotlight.circuit }) and every circuit in circuits {
    if circuit.name == spotlight.circuit { circuit.lowest_level >= (spotlight.lowest_level else 0) }
  }
}

// Circuits are in the order in which the description first names them.
fn wire(gallery: Gallery, room: Room) -> (List<Circuit>, List<Lamps>) {
  claim if succeeds {
    every spotlight in gallery.spotlights { is_protected(spotlight, result.0) }
  }

  var circuits = List<Circuit>(), lamps = List<Lamps>()
  for at, spotlight in gallery.spotlights {
    invariant every later in 0..circuits.size {
      every earlier in 0..later { circuits[earlier].name != circuits[later].name }
    }

    number = circuits.find_where(circuit => circuit.name == spotlight.circuit) else circuits.size
    if number == circuits.size {
      circuits.push(Circuit { name: spotlight.circuit, lamp_count: 0, lumens: 0 })
      lamps.push([])
    }

    circuits[number].lamp_count += 1
    circuits[number].lumens += spotlight.lumens
    circuits[number].lowest_level =
      max(circuits[number].lowest_level, spotlight.lowest_level else 0)
    lamps[number].push(lamp.place(spotlight, at + 1, room))
  }

  (circuits, lamps)
}

// Everything is placed before the slow work begins, so that a mistake is reported at once.
pub fn Study.new(gallery: Gallery, patch_count: PatchCount) -> Study {
  claim if succeeds {
    every spotlight in gallery.spotlights { is_protected(spotlight, result.circuits) }
  }

  room = Room(gallery.room, gallery.partitions)
  (circuits, lamps) = wire(gallery, room)
  all_lamps = lamps.flat_map(each => each)
  placed = gallery.things().map(thing => Placed { shape: placement.place(room, thing), thing })
  panels = placed.filter_map(each => each.panel())
  targets = placed.flat_map(each => each.targets(room))
  divided = patches.divide(room, patches.size_for(room, patch_count), panels)
  refined = refinement.refine(room, divided, all_lamps, targets, patch_count)
  solution = radiosity.solve(room, refined.patches, lamps)
  glows = solution.glows()
  var sites = List<Site>()
  for each in placed {
    max_lux = each.thing.max_lux else continue
    columns = glimpses.columns(room, each.shape, glows, light.to_float(max_lux))
    plan = sampling.plan_limit(room, each.shape, all_lamps, refined.patches, columns)
    sites.push(each.measure(solution, plan, :brightest, max_lux))
  }

  for each in placed {
    min_lux = each.thing.min_lux else continue
    plan = each.plan_minimum(room, all_lamps, min_lux)
    sites.push(each.measure(solution, plan, :dimmest, min_lux))
  }

  is_rough = not (refined.is_complete and patches.is_enough(room, patch_count))
  Study { circuits, sites, is_rough, scene: Scene(room, panels), room, lamps, patch_count }
}

// Just what the search and the report need.
pub fn Study.survey(self) -> Survey {
  claim result.circuits == @circuits

  var limits = List<Limit>(), goals = List<Goal>()
  for site in @sites {
    (name, kind, points) = (site.thing.name, site.thing.kind, site.points)
    match site.extreme {
      :brightest => limits.push(Limit { name, kind, max_lux: site.threshold, points })
      :dimmest => goals.push(Goal {
        name,
        kind,
        min_lux: site.threshold,
        points,
        priority: site.thing.priority else :normal,
        essential_lux: site.thing.essential_lux else 0,
      })
    }
  }

  Survey { circuits: @circuits, limits, goals, is_rough: @is_rough }
}
