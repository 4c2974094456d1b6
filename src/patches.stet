// Divides the room's surfaces into patches, each of which is taken to be evenly lit.
import ./description { Mistake, Reflectance }
import ./geometry { Plane, Polygon, Rectangle, Vector }
import ./room { Room, Surface }

// There's a form factor for every pair of patches, which at this size take 1.6 GB.
pub const max_patches = 20_000

// How many patches to aim for. Whole rows, and cuts along partitions and panels, add some more.
pub type PatchCount = Int where 1 <= it <= 15_000

// The accuracy that README.md gives is for this many or more.
pub const usual_count: PatchCount = 3000

pub data Patch { corners: Polygon, center: Vector, plane: Plane, reflectance: Reflectance }

fn cell_count(length: F64, patch_size: F64) -> Int {
  // The tolerance stops a rounding error from adding a row where the patches fit exactly.
  (length / patch_size - geometry.tolerance).ceil().to_int() else panic("lengths are bounded")
}

fn grid(shape: Rectangle, patch_size: F64) -> List<Polygon> {
  (columns, rows) = (cell_count(shape.width, patch_size), cell_count(shape.height, patch_size))
  shape.cells(columns, rows).map(cell => copy cell.corners()[..])
}

// A patch that ran under a partition would carry light from one side to the other. So would one
// that spanned a narrow gap beside it, which is why the cut reaches a little past its edges.
fn cut_along(take cells: List<Polygon>, partition: Rectangle, reach: F64) -> List<Polygon> {
  (plane, outline) = (partition.plane(), partition.grown(reach).outline())
  var pieces = List<Polygon>()
  for cell in take cells {
    if plane.crosses(cell) and not geometry.is_plainly_outside(cell, outline) {
      pieces.push(plane.clip(cell))
      pieces.push(plane.flipped().clip(cell))
    } else {
      pieces.push(cell)
    }
  }

  pieces
}

fn new_patch(take corners: Polygon, surface: Surface) -> Patch {
  Patch {
    center: geometry.center(corners),
    corners,
    plane: surface.shape.plane(),
    reflectance: surface.reflectance,
  }
}

pub fn Patch.halves(self) -> List<Patch> {
  geometry.halves(@corners)
    .map(corners => Patch { ..self, center: geometry.center(corners), corners })
}

fn divide_surface(surface: Surface, room: Room, panels: [Surface], patch_size: F64) -> List<Patch> {
  var cells = grid(surface.shape, patch_size), patches = List<Patch>()
  for partition in room.partitions { cells = cut_along(cells, partition, patch_size / 2.0) }
  for panel in panels {
    if not panel.is_hung_on(surface) { continue }
    for cell in take replace(edit cells, []) {
      covered = geometry.carve(cell, panel.shape.outline(), edit cells) else continue
      patches.push(new_patch(covered, Surface { ..surface, reflectance: panel.reflectance }))
    }
  }

  patches + cells.map(bare => new_patch(bare, surface))
}

fn check_count(count: Int) {
  if count > max_patches {
    fail Mistake {
      message: "this room would take over {max_patches} patches: use a smaller --patches",
    }
  }
}

// The side of a square, so many of which have the area of the room's surfaces.
pub fn size_for(room: Room, count: PatchCount) -> F64 {
  (room.surfaces.sum(surface => surface.shape.width * surface.shape.height) / F64(count)).sqrt()
}

// A vast or very narrow room needs more than the usual count, or one patch would span its height or
// its width.
pub fn is_enough(room: Room, count: PatchCount) -> Bool {
  count >= usual_count and size_for(room, count) <= min(room.size.x, min(room.size.y, room.size.z))
}

// A panel is something flat that hangs on a surface, and covers it with its own reflectance.
pub fn divide(room: Room, patch_size: F64, panels: [Surface] = []) -> List<Patch> {
  // The grids are counted first, since they might not fit in memory.
  check_count(
    room.surfaces.sum(
      surface => cell_count(surface.shape.width, patch_size)
        * cell_count(surface.shape.height, patch_size)
    )
  )
  patches = room.surfaces.flat_map(surface => divide_surface(surface, room, panels, patch_size))
  check_count(patches.size)
  patches
}
