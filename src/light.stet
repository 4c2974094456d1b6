// The light at a measuring point, for any dimmer levels. Light adds up, so a point only needs to
// know what one percent of each circuit gives it. Everything here is in whole microlux, so that
// comparing it with a limit is exact.

pub type Level = Int where 0 <= it <= 100
pub type Lux = Decimal(1)

// A Lux counts in tenths.
pub const microlux_per_tenth = 100_000

// Microlux for each percent of a dimmer. The top is a thousand times full sunlight.
pub type Gain = Int where 0 <= it <= 1_000_000_000_000

pub data Share { direct: Gain, reflected: Gain }

// A measuring point has one share for each circuit.
pub data Point { shares: List<Share> }

// The light at one point, as the report shows it.
pub data Reading { direct: Lux, reflected: Lux, total: Lux }

pub spec fn exact_gain(point: Point, circuit: Int) -> Int {
  if point.shares.get(circuit) is some(share) { share.direct + share.reflected } else { 0 }
}

pub spec fn exact_light(point: Point, levels: [Level]) -> Int {
  range_list(0, levels.size).sum(circuit => exact_gain(point, circuit) * levels[circuit])
}

pub spec fn exact_microlux(lux: Lux) -> Int { lux.units * 100_000 }

pub fn microlux(lux: Lux) -> Int { lux.units * microlux_per_tenth }

pub fn to_float(lux: Lux) -> F64 { F64(lux.units) / 10.0 }

pub fn Share.total(self) -> Int { @direct + @reflected }

pub fn Point.light(self, levels: [Level]) -> Int {
  require levels.size == @shares.size
  claim result == exact_light(self, levels)

  var total = 0
  for circuit in 0..levels.size {
    invariant total == range_list(0, circuit).sum(each => exact_gain(self, each) * levels[each])

    total += @shares[circuit].total() * levels[circuit]
  }

  total
}

// Returns the circuit that gives this point the most light.
pub fn Point.strongest_circuit(self, levels: [Level]) -> Size {
  var strongest: Size = 0
  for circuit, share in @shares {
    if share.total() * levels[circuit] > @shares[strongest].total() * levels[strongest] {
      strongest = circuit
    }
  }

  strongest
}

pub fn Point.with_only(self, circuits: [Size]) -> Point {
  var shares = List.filled(@shares.size, Share { direct: 0, reflected: 0 })
  for circuit in circuits { shares[circuit] = @shares[circuit] }
  Point { shares }
}

pub fn Point.direct_light(self, levels: [Level]) -> Int {
  var total = 0
  for circuit, share in @shares { total += share.direct * levels[circuit] }
  total
}

// The reflected part is what's left of the rounded total, so that the printed figures add up.
fn reading(direct_tenths: Int, total_tenths: Int) -> Reading {
  Reading {
    direct: Lux.units(direct_tenths),
    reflected: Lux.units(total_tenths - direct_tenths),
    total: Lux.units(total_tenths),
  }
}

pub fn Point.reading_rounded_up(self, levels: [Level]) -> Reading {
  claim result.direct + result.reflected == result.total
  claim 0 <= exact_microlux(result.total) - exact_light(self, levels) < 100_000

  reading(
    @direct_light(levels).ceil_div(microlux_per_tenth),
    @light(levels).ceil_div(microlux_per_tenth),
  )
}

pub fn Point.reading_rounded_down(self, levels: [Level]) -> Reading {
  claim result.direct + result.reflected == result.total
  claim 0 <= exact_light(self, levels) - exact_microlux(result.total) < 100_000

  reading(
    @direct_light(levels).floor_div(microlux_per_tenth),
    @light(levels).floor_div(microlux_per_tenth),
  )
}

// Turning dimmers down never makes a point brighter.
pub proof fn dimmer_is_darker(point: Point, lower: [Level], higher: [Level]) {
  require lower.size == higher.size,
    every circuit in 0..lower.size { lower[circuit] <= higher[circuit] }
  claim exact_light(point, lower) <= exact_light(point, higher)
}
