// These tests run the real main on a simulated machine, and so do those in command/, which has a
// file for each subject. Here are the helpers that run it, the examples and the command line.
import server/scenarios { CommandResult, run_command, start_command }
import ./command/black_rooms { BlackRoom, label, wall_lamp, work }

pub const alcove: Str = embed "../examples/alcove.json"
pub const gallery: Str = embed "../examples/gallery.json"

pub fn with_tool(scene: fn()) {
  scenarios.run(main, autostart: false, files: [("alcove.json", alcove)], scene)
}

pub fn run_on(room: BlackRoom) -> CommandResult { run_command("-", input: room.json()) }

// Runs on examples/alcove.json with one thing changed, and with few patches to save time.
pub fn run_alcove_with(original: Str, replacement: Str) -> CommandResult {
  run_command("- --patches 200", input: alcove.replace(original, replacement))
}

test "a room in which everything can be lit" with scenarios {
  with_tool(() => {
    expect run_command("alcove.json") == CommandResult {
      stdout: """
        Dimmers
        Circuit  Lamps  Level
        label        1    35%
        floor        1    41%

        Works, in lux at the brightest point
        Work   Direct  Reflected  Total  Limit
        Heron    34.9        5.7   40.6   50.0

        Labels, in lux at the dimmest point
        Label  Direct  Reflected  Total  Minimum
        1        95.1        5.6  100.7    100.0

        Walkways, in lux at the dimmest point
        Walkway  Direct  Reflected  Total  Minimum
        aisle      14.6        5.5   20.1     20.0

        Every work is within its limit, and nothing is underlit.

        """,
    }
  })
}

test "a room in which one label is too near a drawing" with scenarios {
  with_tool(() => {
    expect run_command("-", input: gallery) == CommandResult {
      exit_code: 1,
      stdout: """
        Dimmers
        Circuit   Lamps  Level
        painting      1    56%
        drawings      2    18%
        label 1       1    24%
        label 2       1    65%
        label 3       1    15%
        aisle         3    48%

        Works, in lux at the brightest point
        Work            Direct  Reflected  Total  Limit
        Harbor at Dusk   132.7        7.3  140.0  200.0
        Study of Hands    28.0        5.0   33.0   50.0
        Heron             44.9        5.1   50.0   50.0

        Works that have a minimum, in lux at the center
        Work            Direct  Reflected  Total  Minimum
        Harbor at Dusk   112.9        7.2  120.1    120.0
        Study of Hands    25.0        5.0   30.0     30.0

        Labels, in lux at the dimmest point
        Label  Direct  Reflected  Total  Minimum
        1        94.2        6.9  101.1    100.0
        2       201.3        5.0  206.3    100.0
        3        34.2        4.8   39.0    100.0  underlit

        Walkways, in lux at the dimmest point
        Walkway  Direct  Reflected  Total  Minimum
        aisle      28.8        5.0   33.8     30.0

        Every work is within its limit. Underlit:
          label "3" gets 39.0 of 100.0 lux: held back by the limit on "Heron"

        """,
    }
  })
}

test "a label that conflicts with a work is listed, and the exit code is 1" with scenarios {
  with_tool(() => {
    outcome = run_alcove_with(`"max_lux": 50`, `"max_lux": 30`)
    expect outcome.exit_code == 1 and outcome.stderr == ""
    expect outcome.stdout.contains(`label "1" gets `)
  })
}

test "fewer patches than usual bring a warning" with scenarios {
  with_tool(() => {
    expect run_command("alcove.json --patches 100").stdout.ends_with("""
      Every work is within its limit, and nothing is underlit.
      Warning: the patches are coarse for this room, so a work may get more reflected light than is shown.

      """)
  })
}

test "a file in another folder is read, and even a black room is warned of few patches"
    with scenarios {
  room = BlackRoom {
    spotlights: [wall_lamp("drawing", 2.0, 1.5, 120, 30), wall_lamp("label", 3.2, 1.3, 160, 15)],
    works: [work("Heron", 2.0, 1.5, `"max_lux": 50, "min_lux": 30`)],
    labels: [label("1", 3.2, `"min_lux": 100`)],
  }

  scenarios.run(main, autostart: false, files: [("rooms/alcove.json", room.json())], () => {
    expect run_command("rooms/alcove.json --patches 100") == CommandResult {
      stdout: """
        Dimmers
        Circuit  Lamps  Level
        drawing      1    40%
        label        1    37%

        Works, in lux at the brightest point
        Work   Direct  Reflected  Total  Limit
        Heron    37.2        0.0   37.2   50.0

        Works that have a minimum, in lux at the center
        Work   Direct  Reflected  Total  Minimum
        Heron    30.6        0.0   30.6     30.0

        Labels, in lux at the dimmest point
        Label  Direct  Reflected  Total  Minimum
        1       102.3        0.0  102.3    100.0

        Every work is within its limit, and nothing is underlit.
        Warning: the patches are coarse for this room, so a work may get more reflected light than is shown.

        """,
    }
  })
}

test "a null counts as left out, and an accent tells two circuits apart" with scenarios {
  with_tool(() => {
    room = BlackRoom {
      spotlights: [
        wall_lamp("étude", 0.8, 1.3, 200, 15, lowest_level: "null"),
        wall_lamp("etude", 3.2, 1.3, 120, 15),
      ],
      works: [work("Heron", 2.0, 1.5, `"max_lux": 50`)],
      labels: [
        label("1", 0.8, `"min_lux": 100, "essential_lux": null, "priority": null, "max_lux": null`),
        label("2", 3.2, `"min_lux": 100`),
      ],
    }

    expect run_on(room) == CommandResult {
      stdout: """
        Dimmers
        Circuit  Lamps  Level
        étude        1    30%
        etude        1    49%

        Works, in lux at the brightest point
        Work   Direct  Reflected  Total  Limit
        Heron     0.1        0.0    0.1   50.0

        Labels, in lux at the dimmest point
        Label  Direct  Reflected  Total  Minimum
        1       103.2        0.0  103.2    100.0
        2       101.1        0.0  101.1    100.0

        Every work is within its limit, and nothing is underlit.

        """,
    }
  })
}

test "a reader that goes away is reported, with the exit code 3" with scenarios {
  with_tool(() => {
    process = start_command("alcove.json --patches 200")
    process.close_output()
    expect process.wait_for_exit(1m) == 3
  })
}
