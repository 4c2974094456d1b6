fn two_circuit_point() -> Point {
  Point {
    shares: [
      Share { direct: 1_001_000, reflected: 100_000 },
      Share { direct: 0, reflected: 20_100 },
    ],
  }
}

test "each circuit adds its gain for every percent" {
  expect two_circuit_point().light([0, 0]) == 0
  expect two_circuit_point().light([40, 0]) == 44_040_000
  expect two_circuit_point().light([40, 100]) == 46_050_000
}

test "a reading is rounded to a tenth of a lux, in the direction that's asked for" {
  expect two_circuit_point().reading_rounded_up([40, 100])
    == Reading { direct: 40.1, reflected: 6.0, total: 46.1 }
  expect two_circuit_point().reading_rounded_down([40, 100])
    == Reading { direct: 40.0, reflected: 6.0, total: 46.0 }
}

test "neither part of a reading is negative" (first: Share, second: Share, levels: [Level; 2]) {
  point = Point { shares: [first, second] }
  for shown in [point.reading_rounded_up(levels), point.reading_rounded_down(levels)] {
    expect shown.direct >= 0 and shown.reflected >= 0
  }
}
