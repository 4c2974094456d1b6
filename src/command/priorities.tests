// Reports in which essential light and priorities decide what gives way.
import server/scenarios { CommandResult }
import /src/main { run_on, with_tool }
import ./black_rooms { BlackRoom, floor_lamp, label, walkway, wall_lamp, work }

// The label's lamp spills onto the drawing, so they can't both reach their minimums.
fn heron_and_label(heron_fields: Str, label_fields: Str) -> BlackRoom {
  BlackRoom {
    spotlights: [wall_lamp("drawing", 2.0, 1.5, 300, 24), wall_lamp("label", 2.57, 1.3, 200, 15)],
    works: [work("Heron", 2.0, 1.5, `"max_lux": 50, ` + heron_fields)],
    labels: [label("1", 2.57, label_fields)],
  }
}

test "a work of high priority comes before a label" with scenarios {
  with_tool(() => {
    room = heron_and_label(`"min_lux": 30, "priority": "high"`, `"min_lux": 100`)
    expect run_on(room) == CommandResult {
      exit_code: 1,
      stdout: """
        Dimmers
        Circuit  Lamps  Level
        drawing      1    10%
        label        1    22%

        Works, in lux at the brightest point
        Work   Direct  Reflected  Total  Limit
        Heron    49.1        0.0   49.1   50.0

        Works that have a minimum, in lux at the center
        Work   Direct  Reflected  Total  Minimum
        Heron    31.6        0.0   31.6     30.0

        Labels, in lux at the dimmest point
        Label  Direct  Reflected  Total  Minimum
        1        79.5        0.0   79.5    100.0  underlit

        Every work is within its limit. Underlit:
          label "1" gets 79.5 of 100.0 lux: held back by the limit on "Heron"

        """,
    }
  })
}

test "a low work's essential light comes before a high label's minimum" with scenarios {
  with_tool(() => {
    room = heron_and_label(
      `"min_lux": 30, "essential_lux": 20, "priority": "low"`,
      `"min_lux": 100, "essential_lux": 80, "priority": "high"`,
    )
    expect run_on(room) == CommandResult {
      exit_code: 1,
      stdout: """
        Dimmers
        Circuit  Lamps  Level
        drawing      1     9%
        label        1    24%

        Works, in lux at the brightest point
        Work   Direct  Reflected  Total  Limit
        Heron    49.7        0.0   49.7   50.0

        Works that have a minimum, in lux at the center
        Work   Direct  Reflected  Total  Minimum
        Heron    28.8        0.0   28.8     30.0  underlit

        Labels, in lux at the dimmest point
        Label  Direct  Reflected  Total  Minimum
        1        86.0        0.0   86.0    100.0  underlit

        Every work is within its limit. Underlit:
          work "Heron" gets 28.8 of 30.0 lux: held back by the limit on "Heron"
          label "1" gets 86.0 of 100.0 lux: held back by the limit on "Heron"

        """,
    }
  })
}

test "minimums choose which label gets its essential light, and the exit code is 4" with scenarios {
  with_tool(() => {
    room = BlackRoom {
      spotlights: [wall_lamp("left", 1.5, 1.3, 300, 30), wall_lamp("right", 2.7, 1.3, 300, 30)],
      works: [work("Heron", 2.0, 1.5, `"max_lux": 50`, size: [0.2, 0.2])],
      labels: [
        label("1", 1.5, `"min_lux": 100, "essential_lux": 70`),
        label("2", 2.7, `"min_lux": 100, "essential_lux": 90`),
      ],
    }

    expect run_on(room) == CommandResult {
      exit_code: 4,
      stdout: """
        Dimmers
        Circuit  Lamps  Level
        left         1    14%
        right        1    72%

        Works, in lux at the brightest point
        Work   Direct  Reflected  Total  Limit
        Heron    49.9        0.0   49.9   50.0

        Labels, in lux at the dimmest point
        Label  Direct  Reflected  Total  Minimum
        1        21.7        0.0   21.7    100.0  underlit
        2       100.6        0.0  100.6    100.0

        Every work is within its limit. Underlit:
          label "1" gets 21.7 of 100.0 lux, below its essential 70.0: held back by the limit on "Heron"

        """,
    }
  })
}

test "one walkway's essential light comes before another's minimum" with scenarios {
  with_tool(() => {
    room = BlackRoom {
      spotlights: [floor_lamp("west", 1.0, 4000), floor_lamp("east", 3.2, 4000)],
      works: [work("Heron", 2.0, 1.5, `"max_lux": 50`)],
      walkways: [
        walkway("steps", 0.3, 1.0, `"min_lux": 120, "essential_lux": 50`),
        walkway("ramp", 3.0, 3.7, `"min_lux": 70`),
      ],
    }

    expect run_on(room) == CommandResult {
      exit_code: 1,
      stdout: """
        Dimmers
        Circuit  Lamps  Level
        west         1    28%
        east         1    27%

        Works, in lux at the brightest point
        Work   Direct  Reflected  Total  Limit
        Heron    49.8        0.0   49.8   50.0

        Walkways, in lux at the dimmest point
        Walkway  Direct  Reflected  Total  Minimum
        steps      50.7        0.0   50.7    120.0  underlit
        ramp       53.6        0.0   53.6     70.0  underlit

        Every work is within its limit. Underlit:
          walkway "steps" gets 50.7 of 120.0 lux: held back by the limit on "Heron"
          walkway "ramp" gets 53.6 of 70.0 lux: held back by the limit on "Heron"

        """,
    }
  })
}

test "an underlit walkway comes before a label's essential light" with scenarios {
  with_tool(() => {
    room = BlackRoom {
      spotlights: [wall_lamp("label", 2.6, 1.3, 200, 15), floor_lamp("floor", 2.0, 1200)],
      works: [work("Heron", 2.0, 1.5, `"max_lux": 50`)],
      labels: [label("1", 2.6, `"min_lux": 100, "essential_lux": 60, "priority": "high"`)],
      walkways: [walkway("aisle", 1.0, 3.0, `"min_lux": 50, "essential_lux": 20`)],
    }

    expect run_on(room) == CommandResult {
      exit_code: 4,
      stdout: """
        Dimmers
        Circuit  Lamps  Level
        label        1     4%
        floor        1   100%

        Works, in lux at the brightest point
        Work   Direct  Reflected  Total  Limit
        Heron    49.8        0.0   49.8   50.0

        Labels, in lux at the dimmest point
        Label  Direct  Reflected  Total  Minimum
        1        47.6        0.0   47.6    100.0  underlit

        Walkways, in lux at the dimmest point
        Walkway  Direct  Reflected  Total  Minimum
        aisle      38.8        0.0   38.8     50.0  underlit

        Every work is within its limit. Underlit:
          label "1" gets 47.6 of 100.0 lux, below its essential 60.0: held back by the limit on "Heron"
          walkway "aisle" gets 38.8 of 50.0 lux: every dimmer at 100% would give it only 38.8

        """,
    }
  })
}
