// Stands small partitions all around a work or a label, and checks which rooms are refused. Whether
// one touches the face is decided here in whole numbers, by walking along it.
import ./description { Facing, FloorPosition, Gallery, Label, Mistake, Partition, Work }
import ./room { Room }
import ./rooms { partition, small_room }
import ./study { Study }

// Each of these counts half millimeters. The face is 20 wide and 20 high, and `along` is from its
// middle, `out` is from its surface and `rise` is from its bottom edge.
type Along = Int where -14 <= it <= 14
type Out = Int where -4 <= it <= 6
type Rise = Int where -1 <= it <= 8

data End { along: Along, out: Out }
data Fin { from: End, to: End, rise: Rise? }

// What the face hangs on: its middle is at (2, y), and it faces along (out_x, out_y).
table Backing | y: F64 | out_x: F64 | out_y: F64 | facing: Facing {
  wall        | 4.0    | 0.0        | -1.0       | :south
  screen      | 2.0    | 1.0        | 0.0        | :east
  slant       | 2.0    | -0.6       | 0.8        | :north
}

fn Backing.position(self, along: Int, out: Int) -> FloorPosition {
  (a, b) = (F64(along) / 2000.0, F64(out) / 2000.0)
  [2.0 + a * @out_y + b * @out_x, @y - a * @out_x + b * @out_y]
}

fn Fin.touches_face(self) -> Bool {
  is_too_low = @rise is some(rise) and rise <= 2
  is_from_behind = min(@from.out, @to.out) < 0 and max(@from.out, @to.out) <= 2
  if is_too_low or is_from_behind { return false }

  // These steps land on every half millimeter in each direction, and between any two of those.
  (sideways, outward) = (@to.along - @from.along, @to.out - @from.out)
  steps = 2 * max(sideways.abs(), 1) * max(outward.abs(), 1)
  for step in 0..=steps {
    (along, out) = (@from.along * steps + sideways * step, @from.out * steps + outward * step)
    if along.abs() < 8 * steps and 0 < out <= 2 * steps { return true }
  }

  false
}

fn gallery_with(fin: Fin, backing: Backing, is_label: Bool) -> Gallery {
  var gallery = Gallery { room: small_room(0.0), spotlights: [], works: [] }
  if backing != :wall {
    (left, right) = (backing.position(-2000, 0), backing.position(2000, 0))
    gallery.partitions.push(partition("backing", left, right, none))
  }

  gallery.partitions.push(
    partition(
      "fin",
      backing.position(fin.from.along, fin.from.out),
      backing.position(fin.to.along, fin.to.out),
      fin.rise.map(rise => 1.495 + F64(rise) / 2000.0),
    )
  )

  at: description.Position = [2.0, backing.y, 1.5]
  (facing, side) = (backing.facing, 0.01)
  if is_label {
    gallery.labels.push(Label { name: "it", at, facing, size: [side, side], min_lux: 0 })
  } else {
    gallery.works.push(Work {
      name: "it",
      at,
      facing,
      size: [side, side],
      max_lux: 50,
      min_lux: none,
    })
  }

  gallery
}

fn check(fin: Fin, backing: Backing, is_label: Bool) {
  gallery = gallery_with(fin, backing, is_label)

  // A fin that's outside the room, has no length or lies along the backing is refused for that.
  _ = Room(gallery.room, gallery.partitions) catch Mistake(_) { return }
  _ = Study(gallery, 1).survey() catch Mistake(mistake) {
    expect fin.touches_face()
    expect mistake.message.contains(`partition "fin"`)
    expect mistake.message.contains(if is_label { `label "it"` } else { `work "it"` })
    return
  }

  expect not fin.touches_face()
}

test "a room is refused just when a partition touches a face from in front, inside its edges" (
  fin: Fin,
  backing: Backing,
  is_label: Bool,
) {
  check(fin, backing, is_label)
}

test "a millimeter is the same at each edge and in front, and for a fin at 45 degrees" {
  (along, out) = (each(-10, -8, -7, 7, 8, 10), each(-1, 0, 2, 3))
  to = End { along: along - each(0, 3) * along.sign(), out: out + 3 }
  check(Fin { from: End { along, out }, to, rise: each(2, 3) }, each(Backing.all), false)
}

test "a fin that's a millimeter away just at the edge, and then draws back, is accepted" {
  fin = Fin { from: End { along: 8, out: 2 }, to: End { along: 0, out: 3 }, rise: none }
  expect not fin.touches_face()
  check(fin, each(Backing.all), false)
}
