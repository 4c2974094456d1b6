// Reports in which the limit of a work or a label decides the levels.
import server/scenarios { CommandResult }
import /src/main { run_alcove_with, run_on, with_tool }
import ./black_rooms { BlackRoom, floor_lamp, label, partition, walkway, wall_lamp, work }

test "a work that may get no light leaves the room dark" with scenarios {
  with_tool(() => {
    printed = run_alcove_with(`"max_lux": 50`, `"max_lux": 0`).stdout
    expect printed.contains("label        1     0%\nfloor        1     0%\n")
    expect printed.contains(`label "1" gets 0.0 of 100.0 lux`)
    expect printed.contains(`walkway "aisle" gets 0.0 of 20.0 lux`)
  })
}

test "a work that may get no light doesn't darken the other side of a wall" with scenarios {
  with_tool(() => {
    room = BlackRoom {
      partitions: [partition("wall", [3.1, 0.0], [3.1, 3.0])],
      spotlights: [wall_lamp("near", 2.6, 1.3, 150, 15), wall_lamp("beyond", 3.6, 1.3, 150, 15)],
      works: [work("Heron", 2.0, 1.5, `"max_lux": 0`)],
      labels: [label("1", 2.6, `"min_lux": 100`), label("2", 3.6, `"min_lux": 100`)],
    }

    expect run_on(room) == CommandResult {
      exit_code: 1,
      stdout: """
        Dimmers
        Circuit  Lamps  Level
        near         1     0%
        beyond       1    39%

        Works, in lux at the brightest point
        Work   Direct  Reflected  Total  Limit
        Heron     0.0        0.0    0.0    0.0

        Labels, in lux at the dimmest point
        Label  Direct  Reflected  Total  Minimum
        1         0.0        0.0    0.0    100.0  underlit
        2       100.6        0.0  100.6    100.0

        Every work is within its limit. Underlit:
          label "1" gets 0.0 of 100.0 lux: held back by the limit on "Heron"

        """,
    }
  })
}

test "a label's limit keeps its lamp from being used to light a work" with scenarios {
  with_tool(() => {
    room = BlackRoom {
      spotlights: [floor_lamp("flood", 2.0, 2400), wall_lamp("label", 2.7, 1.3, 300, 20)],
      works: [work("Harbor", 2.3, 1.4, `"max_lux": 400, "min_lux": 110`)],
      labels: [label("1", 2.7, `"min_lux": 100, "max_lux": 150`)],
    }

    expect run_on(room) == CommandResult {
      stdout: """
        Dimmers
        Circuit  Lamps  Level
        flood        1    92%
        label        1    24%

        Works, in lux at the brightest point
        Work    Direct  Reflected  Total  Limit
        Harbor   152.7        0.0  152.7  400.0

        Works that have a minimum, in lux at the center
        Work    Direct  Reflected  Total  Minimum
        Harbor   110.2        0.0  110.2    110.0

        Labels, in lux at the dimmest point
        Label  Direct  Reflected  Total  Minimum
        1       130.8        0.0  130.8    100.0

        Labels that have a limit, in lux at the brightest point
        Label  Direct  Reflected  Total  Limit
        1       148.7        0.0  148.7  150.0

        Every work is within its limit, and nothing is underlit.

        """,
    }
  })
}

test "a label's limit holds back even a walkway, and is named" with scenarios {
  with_tool(() => {
    room = BlackRoom {
      spotlights: [wall_lamp("label", 2.8, 1.3, 100, 15), floor_lamp("floor", 2.0, 2400)],
      works: [work("Harbor", 2.0, 1.5, `"max_lux": 200`)],
      labels: [label("1", 2.8, `"min_lux": 20, "max_lux": 30`)],
      walkways: [walkway("aisle", 1.0, 3.0, `"min_lux": 50`)],
    }

    expect run_on(room) == CommandResult {
      exit_code: 1,
      stdout: """
        Dimmers
        Circuit  Lamps  Level
        label        1     0%
        floor        1    43%

        Works, in lux at the brightest point
        Work    Direct  Reflected  Total  Limit
        Harbor    42.7        0.0   42.7  200.0

        Labels, in lux at the dimmest point
        Label  Direct  Reflected  Total  Minimum
        1        25.6        0.0   25.6     20.0

        Labels that have a limit, in lux at the brightest point
        Label  Direct  Reflected  Total  Limit
        1        29.5        0.0   29.5   30.0

        Walkways, in lux at the dimmest point
        Walkway  Direct  Reflected  Total  Minimum
        aisle      33.3        0.0   33.3     50.0  underlit

        Every work is within its limit. Underlit:
          walkway "aisle" gets 33.3 of 50.0 lux: held back by the limit on label "1"

        """,
    }
  })
}

test "a work and a label that both hold something back are both named" with scenarios {
  with_tool(() => {
    room = BlackRoom {
      spotlights: [wall_lamp("left", 1.2, 1.3, 200, 15), wall_lamp("wash", 2.4, 1.3, 1200, 60)],
      works: [work("Heron", 2.0, 1.5, `"max_lux": 50`)],
      labels: [
        label("1", 1.2, `"min_lux": 100`),
        label("2", 2.5, `"min_lux": 100`),
        label("3", 2.75, `"min_lux": 20, "max_lux": 32`),
      ],
    }

    expect run_on(room) == CommandResult {
      exit_code: 1,
      stdout: """
        Dimmers
        Circuit  Lamps  Level
        left         1    27%
        wash         1    19%

        Works, in lux at the brightest point
        Work   Direct  Reflected  Total  Limit
        Heron    47.9        0.0   47.9   50.0

        Labels, in lux at the dimmest point
        Label  Direct  Reflected  Total  Minimum
        1       101.1        0.0  101.1    100.0
        2        28.9        0.0   28.9    100.0  underlit
        3        25.2        0.0   25.2     20.0

        Labels that have a limit, in lux at the brightest point
        Label  Direct  Reflected  Total  Limit
        3        31.2        0.0   31.2   32.0

        Every work is within its limit. Underlit:
          label "2" gets 28.9 of 100.0 lux: held back by the limit on "Heron" and label "3"

        """,
    }
  })
}
