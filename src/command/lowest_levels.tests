// Reports on lamps that flicker below a lowest level.
import server/scenarios { CommandResult }
import /src/main { run_alcove_with, run_on, with_tool }
import ./black_rooms { BlackRoom, floor_lamp, label, lamp, walkway, wall_lamp, work }

test "a label that needs 5% of a lamp that's steady from 10% gets 10%" with scenarios {
  with_tool(() => {
    room = BlackRoom {
      spotlights: [
        wall_lamp("drawing", 2.0, 1.5, 100, 30),
        wall_lamp("label", 3.2, 1.3, 1200, 15, lowest_level: "10"),
      ],
      works: [work("Heron", 2.0, 1.5, `"max_lux": 50, "min_lux": 30`)],
      labels: [label("1", 3.2, `"min_lux": 100`)],
    }

    expect run_on(room) == CommandResult {
      stdout: """
        Dimmers
        Circuit  Lamps  Level
        drawing      1    47%
        label        1    10%

        Works, in lux at the brightest point
        Work   Direct  Reflected  Total  Limit
        Heron    36.4        0.0   36.4   50.0

        Works that have a minimum, in lux at the center
        Work   Direct  Reflected  Total  Minimum
        Heron    30.0        0.0   30.0     30.0

        Labels, in lux at the dimmest point
        Label  Direct  Reflected  Total  Minimum
        1       206.9        0.0  206.9    100.0

        Every work is within its limit, and nothing is underlit.

        """,
    }
  })
}

test "a circuit is held to the highest of its lamps' lowest levels" with scenarios {
  with_tool(() => {
    room = BlackRoom {
      spotlights: [
        wall_lamp("labels", 0.8, 1.3, 1200, 15, lowest_level: "10"),
        wall_lamp("labels", 3.2, 1.3, 1200, 15, lowest_level: "15"),
        wall_lamp("labels", 3.6, 1.3, 600, 15, lowest_level: "0"),
        wall_lamp("drawing", 2.0, 1.5, 100, 30, lowest_level: "20"),
      ],
      works: [work("Heron", 2.0, 1.5, `"max_lux": 50, "min_lux": 30`)],
      labels: [label("1", 0.8, `"min_lux": 100`), label("2", 3.2, `"min_lux": 100`)],
    }

    expect run_on(room) == CommandResult {
      stdout: """
        Dimmers
        Circuit  Lamps  Level
        labels       3    15%
        drawing      1    47%

        Works, in lux at the brightest point
        Work   Direct  Reflected  Total  Limit
        Heron    36.4        0.0   36.4   50.0

        Works that have a minimum, in lux at the center
        Work   Direct  Reflected  Total  Minimum
        Heron    30.0        0.0   30.0     30.0

        Labels, in lux at the dimmest point
        Label  Direct  Reflected  Total  Minimum
        1       310.2        0.0  310.2    100.0
        2       328.7        0.0  328.7    100.0

        Every work is within its limit, and nothing is underlit.

        """,
    }
  })
}

test "a lamp on a plain switch is fully on, and one that nothing needs stays off" with scenarios {
  with_tool(() => {
    room = BlackRoom {
      spotlights: [
        wall_lamp("drawing", 2.0, 1.5, 100, 30, lowest_level: "10"),
        wall_lamp("label", 3.2, 1.3, 80, 15, lowest_level: "100"),
      ],
      works: [work("Heron", 2.0, 1.5, `"max_lux": 50`)],
      labels: [label("1", 3.2, `"min_lux": 100`)],
    }

    expect run_on(room) == CommandResult {
      stdout: """
        Dimmers
        Circuit  Lamps  Level
        drawing      1     0%
        label        1   100%

        Works, in lux at the brightest point
        Work   Direct  Reflected  Total  Limit
        Heron     0.1        0.0    0.1   50.0

        Labels, in lux at the dimmest point
        Label  Direct  Reflected  Total  Minimum
        1       137.6        0.0  137.6    100.0

        Every work is within its limit, and nothing is underlit.

        """,
    }
  })
}

test "a flood stays off when a downlight can do its job with fewer lumens" with scenarios {
  with_tool(() => {
    room = BlackRoom {
      spotlights: [
        floor_lamp("flood", 2.0, 9000, beam: 60, lowest_level: "25"),
        floor_lamp("downlight", 2.0, 1500),
      ],
      works: [work("Heron", 2.0, 1.5, `"max_lux": 200`)],
      walkways: [walkway("aisle", 1.5, 2.5, `"min_lux": 20`)],
    }

    expect run_on(room) == CommandResult {
      stdout: """
        Dimmers
        Circuit    Lamps  Level
        flood          1     0%
        downlight      1    35%

        Works, in lux at the brightest point
        Work   Direct  Reflected  Total  Limit
        Heron    21.8        0.0   21.8  200.0

        Walkways, in lux at the dimmest point
        Walkway  Direct  Reflected  Total  Minimum
        aisle      20.2        0.0   20.2     20.0

        Every work is within its limit, and nothing is underlit.

        """,
    }
  })
}

test "a lowest level holds with essential light and priorities" with scenarios {
  with_tool(() => {
    room = BlackRoom {
      spotlights: [
        wall_lamp("wash", 3.2, 1.3, 300, 40, lowest_level: "30"),
        lamp("label", [3.2, 1.8, 2.9], [3.6, 3.0, 1.3], 100, 8),
      ],
      works: [work("Heron", 2.0, 1.5, `"max_lux": 50`)],
      labels: [
        label("1", 3.0, `"min_lux": 15, "essential_lux": 10, "priority": "high"`),
        label("2", 3.6, `"min_lux": 100, "essential_lux": 50`),
      ],
    }

    expect run_on(room) == CommandResult {
      stdout: """
        Dimmers
        Circuit  Lamps  Level
        wash         1    30%
        label        1    17%

        Works, in lux at the brightest point
        Work   Direct  Reflected  Total  Limit
        Heron     6.3        0.0    6.3   50.0

        Labels, in lux at the dimmest point
        Label  Direct  Reflected  Total  Minimum
        1        21.6        0.0   21.6     15.0
        2       101.9        0.0  101.9    100.0

        Every work is within its limit, and nothing is underlit.

        """,
    }
  })
}

test "a label stays dark, with the reason, if its lamp's lowest level would harm a work"
    with scenarios {
  with_tool(() => {
    run = run_alcove_with(`"beam": 15`, `"beam": 15, "lowest_level": 100`)
    expect run.exit_code == 1 and run.stdout.contains("\nlabel        1     0%\n")
    expect run.stdout.contains(` of 100.0 lux: held back by the limit on "Heron"`)
  })
}
