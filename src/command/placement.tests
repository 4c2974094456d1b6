// Reports on rooms where it matters just how things are placed.
import server/scenarios { CommandResult }
import /src/main { run_on, with_tool }
import ./black_rooms { BlackRoom, floor_lamp, label, partition, walkway, wall_lamp, work }

test "a partition may be behind a work, at its edge or below it" with scenarios {
  with_tool(() => {
    room = BlackRoom {
      depth: 4,
      partitions: [
        partition("screen", [1.0, 3.0], [3.5, 3.0]),
        partition("brace", [2.0, 3.0], [2.0, 4.0]),
        partition("baffle", [1.75, 3.0], [1.75, 2.7]),
        partition("rail", [2.1, 3.0], [2.1, 2.5], height: "1"),
      ],
      spotlights: [
        wall_lamp("label", 2.6, 1.3, 150, 15),
        floor_lamp("floor", 2.0, 900, beam: 60, y: 1.2),
      ],
      works: [work("Heron", 2.0, 1.5, `"max_lux": 50`)],
      labels: [label("1", 2.6, `"min_lux": 100`)],
      walkways: [walkway("aisle", 1.5, 2.5, `"min_lux": 20`)],
    }

    expect run_on(room) == CommandResult {
      stdout: """
        Dimmers
        Circuit  Lamps  Level
        label        1    38%
        floor        1    26%

        Works, in lux at the brightest point
        Work   Direct  Reflected  Total  Limit
        Heron    35.2        0.0   35.2   50.0

        Labels, in lux at the dimmest point
        Label  Direct  Reflected  Total  Minimum
        1       101.1        0.0  101.1    100.0

        Walkways, in lux at the dimmest point
        Walkway  Direct  Reflected  Total  Minimum
        aisle      20.5        0.0   20.5     20.0

        Every work is within its limit, and nothing is underlit.

        """,
    }
  })
}
