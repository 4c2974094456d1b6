// Reports in which something underlit gets the light of its main circuits, and of no others.
import server/scenarios { CommandResult }
import /src/main { run_on, with_tool }
import ./black_rooms { BlackRoom, floor_lamp, label, walkway, wall_lamp, work }

test "a label's lamp is off when the aisle's lamp lights the label too" with scenarios {
  with_tool(() => {
    room = BlackRoom {
      width: 8,
      spotlights: [
        floor_lamp("west", 2.0, 4000, lowest_level: "100"),
        floor_lamp("east", 6.0, 4000, lowest_level: "50"),
        wall_lamp("label", 3.5, 1.3, 15, 15, lowest_level: "100"),
      ],
      works: [work("Heron", 6.0, 1.5, `"max_lux": 50`)],
      labels: [label("1", 3.5, `"min_lux": 25`)],
      walkways: [walkway("aisle", 1.0, 7.0, `"min_lux": 30`, y: 1.5)],
    }

    expect run_on(room) == CommandResult {
      exit_code: 1,
      stdout: """
        Dimmers
        Circuit  Lamps  Level
        west         1   100%
        east         1     0%
        label        1     0%

        Works, in lux at the brightest point
        Work   Direct  Reflected  Total  Limit
        Heron     6.3        0.0    6.3   50.0

        Labels, in lux at the dimmest point
        Label  Direct  Reflected  Total  Minimum
        1        54.7        0.0   54.7     25.0

        Walkways, in lux at the dimmest point
        Walkway  Direct  Reflected  Total  Minimum
        aisle       8.1        0.0    8.1     30.0  underlit

        Every work is within its limit. Underlit:
          walkway "aisle" gets 8.1 of 30.0 lux: held back by the limit on "Heron"

        """,
    }
  })
}

test "a flood that can never be switched on doesn't keep a label's own lamp off" with scenarios {
  (lumens, lux) = each((50, "86.0"), (12, "20.6"))
  with_tool(() => {
    room = BlackRoom {
      spotlights: [
        wall_lamp("label", 3.2, 1.3, lumens, 15),
        wall_lamp("flood", 2.8, 1.3, 6000, 60, lowest_level: "100"),
      ],
      works: [work("Heron", 2.0, 1.5, `"max_lux": 50`)],
      labels: [label("1", 3.2, `"min_lux": 100`)],
    }

    expect run_on(room) == CommandResult {
      exit_code: 1,
      stdout: """
        Dimmers
        Circuit  Lamps  Level
        label        1   100%
        flood        1     0%

        Works, in lux at the brightest point
        Work   Direct  Reflected  Total  Limit
        Heron     0.1        0.0    0.1   50.0

        Labels, in lux at the dimmest point
        Label  Direct  Reflected  Total  Minimum
        1        {lux}        0.0   {lux}    100.0  underlit

        Every work is within its limit. Underlit:
          label "1" gets {lux} of 100.0 lux: held back by the limit on "Heron"

        """,
    }
  })
}

test "a strong flood that can be dimmed doesn't keep a label's own lamp off" with scenarios {
  with_tool(() => {
    room = BlackRoom {
      spotlights: [wall_lamp("label", 2.6, 1.3, 52, 15), wall_lamp("flood", 2.0, 1.5, 6000, 40)],
      works: [work("Heron", 2.0, 1.5, `"max_lux": 50`)],
      labels: [label("1", 2.6, `"min_lux": 100`)],
    }

    expect run_on(room) == CommandResult {
      exit_code: 1,
      stdout: """
        Dimmers
        Circuit  Lamps  Level
        label        1   100%
        flood        1     1%

        Works, in lux at the brightest point
        Work   Direct  Reflected  Total  Limit
        Heron    45.4        0.0   45.4   50.0

        Labels, in lux at the dimmest point
        Label  Direct  Reflected  Total  Minimum
        1        97.0        0.0   97.0    100.0  underlit

        Every work is within its limit. Underlit:
          label "1" gets 97.0 of 100.0 lux: held back by the limit on "Heron"

        """,
    }
  })
}

test "if just one of an aisle's two lamps can be on, it is, before a label's" with scenarios {
  aisle_lux = each(20, 40)
  with_tool(() => {
    room = BlackRoom {
      width: 8,
      spotlights: [
        floor_lamp("west", 2.0, 4000, lowest_level: "100"),
        floor_lamp("east", 6.0, 3000, lowest_level: "100"),
        wall_lamp("label", 3.5, 1.3, 110, 15),
      ],
      works: [work("Heron", 4.0, 1.5, `"max_lux": 50`)],
      labels: [label("1", 3.5, `"min_lux": 100`)],
      walkways: [walkway("aisle", 1.0, 7.0, "\"min_lux\": {aisle_lux}", y: 1.5)],
    }

    expect run_on(room) == CommandResult {
      exit_code: 1,
      stdout: """
        Dimmers
        Circuit  Lamps  Level
        west         1   100%
        east         1     0%
        label        1     3%

        Works, in lux at the brightest point
        Work   Direct  Reflected  Total  Limit
        Heron    49.4        0.0   49.4   50.0

        Labels, in lux at the dimmest point
        Label  Direct  Reflected  Total  Minimum
        1        60.3        0.0   60.3    100.0  underlit

        Walkways, in lux at the dimmest point
        Walkway  Direct  Reflected  Total  Minimum
        aisle       8.1        0.0    8.1     {aisle_lux}.0  underlit

        Every work is within its limit. Underlit:
          label "1" gets 60.3 of 100.0 lux: held back by the limit on "Heron"
          walkway "aisle" gets 8.1 of {aisle_lux}.0 lux: held back by the limit on "Heron"

        """,
    }
  })
}
