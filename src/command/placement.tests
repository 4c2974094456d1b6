// Reports on rooms where it matters just how things are placed.
import server/scenarios { CommandResult }
import /src/main { run_on, with_tool }
import ./black_rooms {
  BlackRoom, floor_lamp, hung, label, lamp, partition, walkway, wall_lamp, work,
}

test "a partition may be behind a work, at its edge or below it" with scenarios {
  with_tool(() => {
    room = BlackRoom {
      depth: 4,
      partitions: [
        partition("screen", [1.0, 3.0], [3.5, 3.0]),
        partition("brace", [2.0, 3.0], [2.0, 4.0]),
        partition("baffle", [1.75, 3.0], [1.75, 2.7]),
        partition("rail", [2.1, 3.0], [2.1, 2.5], height: "1"),
      ],
      spotlights: [
        wall_lamp("label", 2.6, 1.3, 150, 15),
        floor_lamp("floor", 2.0, 900, beam: 60, y: 1.2),
      ],
      works: [work("Heron", 2.0, 1.5, `"max_lux": 50`)],
      labels: [label("1", 2.6, `"min_lux": 100`)],
      walkways: [walkway("aisle", 1.5, 2.5, `"min_lux": 20`)],
    }

    expect run_on(room) == CommandResult {
      stdout: """
        Dimmers
        Circuit  Lamps  Level
        label        1    38%
        floor        1    26%

        Works, in lux at the brightest point
        Work   Direct  Reflected  Total  Limit
        Heron    35.2        0.0   35.2   50.0

        Labels, in lux at the dimmest point
        Label  Direct  Reflected  Total  Minimum
        1       101.1        0.0  101.1    100.0

        Walkways, in lux at the dimmest point
        Walkway  Direct  Reflected  Total  Minimum
        aisle      20.5        0.0   20.5     20.0

        Every work is within its limit, and nothing is underlit.

        """,
    }
  })
}

test "a work may hang on a slanting partition, a label off its wall and a walkway at an angle"
    with scenarios {
  with_tool(() => {
    room = BlackRoom {
      partitions: [partition("screen", [0.6, 1.6], [1.4, 2.8], height: "2.2")],
      spotlights: [
        lamp("walls", [1.8, 1.4, 2.9], [1.0, 2.2, 1.5], 150, 40),
        lamp("walls", [2.8, 1.5, 2.9], [4.0, 1.5, 1.3], 220, 20),
        floor_lamp("floor", 2.5, 900, beam: 50),
      ],
      works: [hung("Heron", [1.0, 2.2, 1.5], "east", [0.5, 0.4], `"max_lux": 50, "min_lux": 20`)],
      labels: [hung("1", [3.95, 1.5, 1.3], "west", [0.15, 0.1], `"min_lux": 100`)],
      walkways: [`{"name": "ramp", "from": [2, 1], "to": [3, 2], "width": 0.5, "min_lux": 20}`],
    }

    expect run_on(room) == CommandResult {
      stdout: """
        Dimmers
        Circuit  Lamps  Level
        walls        2    44%
        floor        1    21%

        Works, in lux at the brightest point
        Work   Direct  Reflected  Total  Limit
        Heron    31.9        0.0   31.9   50.0

        Works that have a minimum, in lux at the center
        Work   Direct  Reflected  Total  Minimum
        Heron    26.0        0.0   26.0     20.0

        Labels, in lux at the dimmest point
        Label  Direct  Reflected  Total  Minimum
        1       100.9        0.0  100.9    100.0

        Walkways, in lux at the dimmest point
        Walkway  Direct  Reflected  Total  Minimum
        ramp       20.8        0.0   20.8     20.0

        Every work is within its limit, and nothing is underlit.

        """,
    }
  })
}
