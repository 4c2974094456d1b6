// A patch spreads its light evenly, so it smears any bright spot that's on it. Near a work or a
// label, that could hide most of the light that's reflected onto it. This module splits such
// patches.
import math { pi }
import parallel
import ./geometry { Rectangle, Vector }
import ./lamp { Lamp }
import ./light
import ./patches { Patch, PatchCount, max_patches, usual_count }
import ./room { Room, View, millimeter }
import ./survey { Threshold }

// A patch is split if evening out its light might change a target's by this share of its
// threshold. The estimate is a high one, and this value comes from comparing rooms with traced
// photons.
const usual_tolerance = 0.005

// A lower threshold is treated as this one, since no patch is small enough for a limit of 0.
const least_threshold_lux = 1.0

// Light from a surface that a target can't see needs another bounce, which loses most of it.
const unseen_share = 0.25

// Around a bright spot, a patch's radius may grow by this much for each meter.
const growth = 0.25

// A work or a label, as far as it matters to the patches. The threshold is a limit or a minimum.
pub type Target { shape: Rectangle, clearance: F64, threshold_lux: F64 }

pub fn Target.new(room: Room, shape: Rectangle, threshold: Threshold) -> Target {
  Target {
    shape,
    clearance: room.clearance(shape),
    threshold_lux: max(light.to_float(threshold), least_threshold_lux),
  }
}

fn Target.faces(self, patch: Patch) -> Bool {
  not geometry.is_plainly_outside(patch.corners, [@shape.plane()])
    and not geometry.is_plainly_outside(@shape.corners(), [patch.plane])
}

fn Target.gap(self, patch: Patch, radius: F64) -> F64 {
  max(@shape.distance(patch.center) - radius, @clearance)
}

// Roughly the most that a lumen from the patch gives the target, as a share of its threshold.
fn Target.share_per_lumen(self, patch: Patch, radius: F64) -> F64 {
  gap = @gap(patch, radius)
  (if @faces(patch) { 1.0 } else { unseen_share }) / (pi * gap * gap * @threshold_lux)
}

// Whether it could matter where on the patch these lumens land. In the open, moving them changes
// only a little of what they give. Past a partition's edge, it could hide them all.
fn Target.is_misled(self, room: Room, patch: Patch, lumens: F64, tolerance: F64) -> Bool {
  radius = geometry.radius(patch.corners)
  share = lumens * patch.reflectance * @share_per_lumen(patch, radius)
  share * min(radius / @gap(patch, radius), 1.0) > tolerance
    or (share > tolerance and @faces(patch) and room.partly_hides(@shape.corners(), patch.corners))
}

data Source { lamp: Lamp, view: View }

// What the patch would get if all of it were as bright as its brightest point.
fn Source.most_lumens(self, patch: Patch) -> F64 {
  @lamp.most_lux_on(patch.corners, patch.plane) * geometry.area(patch.corners)
}

// This is nearly all the lumens of a small spot, and none of an even wash. It's never more than a
// quarter of `most_lumens`.
fn Source.uneven_lumens(self, patch: Patch) -> F64 {
  most = @most_lumens(patch)
  if most == 0.0 { return 0.0 }
  lumens = @view.measure_visible(patch.corners, piece => @lamp.lumens_on(piece))
  lumens * (1.0 - lumens / most)
}

fn smears_a_spot(
  room: Room,
  patch: Patch,
  sources: [Source],
  targets: [Target],
  tolerance: F64,
) -> Bool {
  radius = geometry.radius(patch.corners)
  if radius <= millimeter { return false }

  // The first sum is much quicker, and rules out most patches.
  most = sources.sum(source => source.most_lumens(patch)) / 4.0
  if not targets.any(target => target.is_misled(room, patch, most, tolerance)) { return false }
  uneven = sources.sum(source => source.uneven_lumens(patch))
  targets.any(target => target.is_misled(room, patch, uneven, tolerance))
}

data Disk { center: Vector, radius: F64 }

// A spot lights the surfaces around it unevenly too, so patches may only grow by degrees away from
// its parts, and more slowly where they're close in front of a target.
fn smears_a_glow(patch: Patch, parts: [Disk], targets: [Target]) -> Bool {
  radius = geometry.radius(patch.corners)
  var gap = F64.infinity()
  for target in targets {
    if target.faces(patch) { gap = min(gap, target.gap(patch, radius)) }
  }

  parts.any(part => {
    distance = (part.center - patch.center).length()
    radius > 1.5 * part.radius + growth * (distance * min(distance, gap)).sqrt()
  })
}

// The patches that were left whole, and the parts of the others.
data Division { whole: List<Patch> = [], parts: List<Patch> = [] }

// Halves patches until none is too coarse. Returns none if that would make too many.
fn split(patches: [Patch], max_count: Int, is_coarse: pure fn(Patch) -> Bool) -> Division? {
  var division = Division {}, pending = copy patches, is_first_round = true
  while not pending.is_empty() {
    if division.whole.size + division.parts.size + pending.size > max_count { return none }
    verdicts = parallel.map(pending, patch => is_coarse(patch))
    edit kept = if is_first_round { division.whole } else { division.parts }
    for at, patch in take replace(edit pending, []) {
      if verdicts[at] { pending.append(patch.halves()) } else { kept.push(patch) }
    }

    is_first_round = false
  }

  division
}

// Twice the usual number of patches takes four times as long, so no more are added unless more were
// asked for. Then there have to be many, since finer patches need just as much splitting at a spot.
fn max_added(count: PatchCount) -> Int { usual_count + 4 * max(count - usual_count, 0) }

fn refine_within(
  room: Room,
  patches: [Patch],
  sources: [Source],
  targets: [Target],
  tolerance: F64,
  max_count: Int,
) -> List<Patch>? {
  spots =
    try split(patches, max_count, patch => smears_a_spot(room, patch, sources, targets, tolerance))
  parts =
    spots.parts.map(part => Disk { center: part.center, radius: geometry.radius(part.corners) })
  graded =
    try split(spots.whole + spots.parts, max_count, patch => smears_a_glow(patch, parts, targets))
  graded.whole + graded.parts
}

// It isn't complete if that would take too many patches. Those that matter most are still split.
pub data Refined { patches: List<Patch>, is_complete: Bool }

pub fn refine(
  room: Room,
  patches: [Patch],
  lamps: [Lamp],
  targets: [Target],
  count: PatchCount = usual_count,
) -> Refined {
  require patches.size <= max_patches

  max_count = min(patches.size + max_added(count), max_patches)
  sources = lamps.map(each => Source { lamp: each, view: room.view_from(each.position) })
  var tolerance = usual_tolerance
  loop {
    if refine_within(room, patches, sources, targets, tolerance, max_count) is some(refined) {
      return Refined { patches: refined, is_complete: tolerance == usual_tolerance }
    }

    tolerance *= 4.0
  }
}
