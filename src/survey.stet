// Turns a description into a survey: what one percent of each circuit gives to each measuring point
// of each work, label and walkway.
import parallel
import ./balance { Circuit, Goal, Kind, Limit, Points, Priority, Survey, Threshold }
import ./description { Gallery, Mistake, Reflectance, Spotlight }
import ./geometry { Rectangle }
import ./glimpses
import ./lamp { Lamp }
import ./light { Gain, Point, Share }
import ./patches { PatchCount }
import ./placement
import ./radiosity { Illuminance, Lamps, Solution }
import ./rays { Scene }
import ./refinement { Target }
import ./room { Room, Surface }
import ./sampling { Plan }

// A dimmer's light is taken to be in proportion to its level.
const microlux_per_percent_of_lux = 10_000.0

// Where something is measured. The title is for messages.
pub data Site { title: Text, shape: Rectangle, plan: Plan }

// A survey, and what it takes to check it. The lamps and sites are in the order of its circuits,
// limits and goals.
pub data Study {
  survey: Survey,
  room: Room,
  scene: Scene,
  lamps: List<Lamps>,
  limit_sites: List<Site>,
  goal_sites: List<Site>,
  patch_count: PatchCount,
}

// Where a limit is measured depends on the patches, and is decided after them.
data HungLimit { name: Text, title: Text, max_lux: Threshold, shape: Rectangle, kind: Kind }

data GoalSite {
  name: Text,
  kind: Kind,
  min_lux: Threshold,
  essential_lux: Threshold?,
  priority: Priority? = none,
  site: Site,
}

data Layout {
  limits: List<HungLimit> = [],
  goals: List<GoalSite> = [],

  // The works and labels that have a reflectance of their own.
  panels: List<Surface> = [],

  // The works and labels that patches are split for.
  targets: List<Target> = [],
}

fn Layout.add_panel(edit self, name: Str, shape: Rectangle, own_reflectance: Reflectance?) {
  if own_reflectance is some(reflectance) { @panels.push(Surface { name, shape, reflectance }) }
}

pub fn gain(title: Str, lux: F64) -> Gain {
  if (lux * microlux_per_percent_of_lux).ceil().to_int() is some(number)
      and Gain.of(number) is some(fits) {
    return fits
  }

  fail Mistake { message: "{title} could get over 100 million lux: a lamp is too close to it" }
}

fn measure(solution: Solution, site: Site) -> Points {
  normal = site.shape.normal()
  measured = parallel.map(site.plan.positions, position => solution.light_at(position, normal))
  between = parallel.map(site.plan.between, point => {
    direct = solution.direct_at(point.position, normal)
    List.filled_by(direct.size, circuit => Illuminance {
      direct: direct[circuit],
      reflected: point.neighbors.sum(
        each => each.weight * measured[each.number][circuit].reflected
      ),
    })
  })

  (measured + between).map(by_circuit => Point {
    shares: by_circuit.map(lux => Share {
      direct: gain(site.title, lux.direct),
      reflected: gain(site.title, lux.reflected),
    }),
  })
}

// The lamp has a circuit, whose lowest level is no lower than its own.
spec fn is_protected(spotlight: Spotlight, circuits: [Circuit]) -> Bool {
  (any circuit in circuits { circuit.name == spotlight.circuit }) and every circuit in circuits {
    if circuit.name == spotlight.circuit { circuit.lowest_level >= (spotlight.lowest_level else 0) }
  }
}

// Circuits are in the order in which the description first names them.
fn wire(gallery: Gallery, room: Room) -> (List<Circuit>, List<Lamps>) {
  claim if succeeds {
    every spotlight in gallery.spotlights { is_protected(spotlight, result.0) }
  }

  var circuits = List<Circuit>(), lamps = List<Lamps>()
  for at, spotlight in gallery.spotlights {
    invariant every later in 0..circuits.size {
      every earlier in 0..later { circuits[earlier].name != circuits[later].name }
    }

    number = circuits.find_where(circuit => circuit.name == spotlight.circuit) else circuits.size
    if number == circuits.size {
      circuits.push(Circuit { name: spotlight.circuit, lamp_count: 0, lumens: 0 })
      lamps.push([])
    }

    circuits[number].lamp_count += 1
    circuits[number].lumens += spotlight.lumens
    circuits[number].lowest_level =
      max(circuits[number].lowest_level, spotlight.lowest_level else 0)
    lamps[number].push(lamp.place(spotlight, at + 1, room))
  }

  (circuits, lamps)
}

fn lay_out(gallery: Gallery, room: Room, lamps: [Lamp]) -> Layout {
  var layout = Layout {}
  for work in gallery.works {
    title = "work \"{work.name}\""
    shape = placement.hang(room, title, work.at, work.facing, work.size)
    layout.add_panel(title, shape, work.reflectance)
    layout.targets.push(Target(room, shape, work.max_lux))
    layout.limits.push(HungLimit {
      name: work.name,
      title,
      max_lux: work.max_lux,
      shape,
      kind: :work,
    })

    if work.min_lux is some(min_lux) {
      site = Site { title, shape, plan: Plan { positions: [shape.center()] } }
      layout.goals.push(GoalSite {
        name: work.name,
        kind: :work,
        min_lux,
        essential_lux: work.essential_lux,
        priority: work.priority,
        site,
      })
    }
  }

  for label in gallery.labels {
    title = "label \"{label.name}\""
    shape = placement.hang(room, title, label.at, label.facing, label.size)
    layout.add_panel(title, shape, label.reflectance)
    if label.min_lux > 0 { layout.targets.push(Target(room, shape, label.min_lux)) }
    if label.max_lux is some(max_lux) {
      layout.targets.push(Target(room, shape, max_lux))
      layout.limits.push(HungLimit { name: label.name, title, max_lux, shape, kind: :label })
    }

    plan = sampling.plan_label(room, shape, lamps, light.to_float(label.min_lux))
    site = Site { title, shape, plan }
    layout.goals.push(GoalSite {
      name: label.name,
      kind: :label,
      min_lux: label.min_lux,
      essential_lux: label.essential_lux,
      priority: label.priority,
      site,
    })
  }

  for walkway in gallery.walkways {
    title = "walkway \"{walkway.name}\""
    shape = placement.lay(room, title, walkway)
    plan = sampling.plan_walkway(room, shape, lamps, light.to_float(walkway.min_lux))
    site = Site { title, shape, plan }
    layout.goals.push(GoalSite {
      name: walkway.name,
      kind: :walkway,
      min_lux: walkway.min_lux,
      essential_lux: walkway.essential_lux,
      site,
    })
  }

  layout
}

// Everything is placed before the slow work begins, so that a mistake is reported at once.
pub fn of(gallery: Gallery, patch_count: PatchCount) -> Study {
  claim if succeeds {
    every spotlight in gallery.spotlights { is_protected(spotlight, result.survey.circuits) }
  }

  room = Room(gallery.room, gallery.partitions)
  (circuits, lamps) = wire(gallery, room)
  all_lamps = lamps.flat_map(each => each)
  layout = lay_out(gallery, room, all_lamps)
  divided = patches.divide(room, patches.size_for(room, patch_count), layout.panels)
  refined = refinement.refine(room, divided, all_lamps, layout.targets, patch_count)
  solution = radiosity.solve(room, refined.patches, lamps)
  glows = solution.glows()
  limit_sites = layout.limits.map(each => {
    columns = glimpses.columns(room, each.shape, glows, light.to_float(each.max_lux))
    plan = sampling.plan_limit(room, each.shape, all_lamps, refined.patches, columns)
    Site { title: each.title, shape: each.shape, plan }
  })

  survey = Survey {
    circuits,
    limits: List.filled_by(layout.limits.size, at => Limit {
      name: layout.limits[at].name,
      max_lux: layout.limits[at].max_lux,
      points: measure(solution, limit_sites[at]),
      kind: layout.limits[at].kind,
    }),
    goals: layout.goals.map(each => Goal {
      name: each.name,
      kind: each.kind,
      min_lux: each.min_lux,
      points: measure(solution, each.site),
      priority: each.priority else :normal,
      essential_lux: each.essential_lux else 0,
    }),
    is_rough: not (refined.is_complete and patches.is_enough(room, patch_count)),
  }

  Study {
    survey,
    scene: Scene(room, layout.panels),
    room,
    lamps,
    limit_sites,
    goal_sites: layout.goals.map(each => each.site),
    patch_count,
  }
}
