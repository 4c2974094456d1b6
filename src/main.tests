// These tests run the real main on a simulated machine.
import tasks
import server/scenarios { CommandResult, run_command, start_command }
import ./command/black_rooms {
  BlackRoom, floor_lamp, label, lamp, partition, walkway, wall_lamp, work,
}
import ./dimming
import ./figures { is_near }

const alcove: Str = embed "../examples/alcove.json"
const gallery: Str = embed "../examples/gallery.json"

fn with_tool(scene: fn()) {
  scenarios.run(main, autostart: false, files: [("alcove.json", alcove)], scene)
}

fn run_on(room: BlackRoom) -> CommandResult { run_command("-", input: room.json()) }

fn run_changed(original: Str, replacement: Str) -> CommandResult {
  run_command("- --patches 200", input: alcove.replace(original, replacement))
}

test "a room in which everything can be lit" with scenarios {
  with_tool(() => {
    expect run_command("alcove.json") == CommandResult {
      stdout: """
        Dimmers
        Circuit  Lamps  Level
        label        1    35%
        floor        1    41%

        Works, in lux at the brightest point
        Work   Direct  Reflected  Total  Limit
        Heron    34.9        5.7   40.6   50.0

        Labels, in lux at the dimmest point
        Label  Direct  Reflected  Total  Minimum
        1        95.1        5.6  100.7    100.0

        Walkways, in lux at the dimmest point
        Walkway  Direct  Reflected  Total  Minimum
        aisle      14.6        5.5   20.1     20.0

        Every work is within its limit, and nothing is underlit.

        """,
    }
  })
}

test "a room in which one label is too near a drawing" with scenarios {
  with_tool(() => {
    expect run_command("-", input: gallery) == CommandResult {
      exit_code: 1,
      stdout: """
        Dimmers
        Circuit   Lamps  Level
        painting      1    56%
        drawings      2    18%
        label 1       1    24%
        label 2       1    65%
        label 3       1    15%
        aisle         3    48%

        Works, in lux at the brightest point
        Work            Direct  Reflected  Total  Limit
        Harbor at Dusk   132.7        7.3  140.0  200.0
        Study of Hands    28.0        5.0   33.0   50.0
        Heron             44.9        5.1   50.0   50.0

        Works that have a minimum, in lux at the center
        Work            Direct  Reflected  Total  Minimum
        Harbor at Dusk   112.9        7.2  120.1    120.0
        Study of Hands    25.0        5.0   30.0     30.0

        Labels, in lux at the dimmest point
        Label  Direct  Reflected  Total  Minimum
        1        94.2        6.9  101.1    100.0
        2       201.3        5.0  206.3    100.0
        3        34.2        4.8   39.0    100.0  underlit

        Walkways, in lux at the dimmest point
        Walkway  Direct  Reflected  Total  Minimum
        aisle      28.8        5.0   33.8     30.0

        Every work is within its limit. Underlit:
          label "3" gets 39.0 of 100.0 lux: held back by the limit on "Heron"

        """,
    }
  })
}

test "a label that conflicts with a work is listed, and the exit code is 1" with scenarios {
  with_tool(() => {
    outcome = run_changed(`"max_lux": 50`, `"max_lux": 30`)
    expect outcome.exit_code == 1 and outcome.stderr == ""
    expect outcome.stdout.contains(`label "1" gets `)
  })
}

// The lamps of the label and of the aisle both spill onto the drawing.
fn shared_drawing(floor_lumens: Int, aisle_lux: Int) -> BlackRoom {
  BlackRoom {
    spotlights: [wall_lamp("label", 2.6, 1.3, 150, 15), floor_lamp("floor", 2.0, floor_lumens)],
    works: [work("Heron", 2.0, 1.5, `"max_lux": 50`)],
    labels: [label("1", 2.6, `"min_lux": 100`)],
    walkways: [walkway("aisle", 1.0, 3.0, "\"min_lux\": {aisle_lux}")],
  }
}

test "a walkway whose lamp is too weak gets all of it, before a label" with scenarios {
  with_tool(() => {
    expect run_on(shared_drawing(floor_lumens: 1200, aisle_lux: 50)) == CommandResult {
      exit_code: 1,
      stdout: """
        Dimmers
        Circuit  Lamps  Level
        label        1     5%
        floor        1   100%

        Works, in lux at the brightest point
        Work   Direct  Reflected  Total  Limit
        Heron    49.8        0.0   49.8   50.0

        Labels, in lux at the dimmest point
        Label  Direct  Reflected  Total  Minimum
        1        46.7        0.0   46.7    100.0  underlit

        Walkways, in lux at the dimmest point
        Walkway  Direct  Reflected  Total  Minimum
        aisle      38.8        0.0   38.8     50.0  underlit

        Every work is within its limit. Underlit:
          label "1" gets 46.7 of 100.0 lux: held back by the limit on "Heron"
          walkway "aisle" gets 38.8 of 50.0 lux: every dimmer at 100% would give it only 38.8

        """,
    }
  })
}

test "a walkway that a work holds back gets what's safe, before a label" with scenarios {
  with_tool(() => {
    expect run_on(shared_drawing(floor_lumens: 2400, aisle_lux: 70)) == CommandResult {
      exit_code: 1,
      stdout: """
        Dimmers
        Circuit  Lamps  Level
        label        1     5%
        floor        1    50%

        Works, in lux at the brightest point
        Work   Direct  Reflected  Total  Limit
        Heron    49.8        0.0   49.8   50.0

        Labels, in lux at the dimmest point
        Label  Direct  Reflected  Total  Minimum
        1        46.7        0.0   46.7    100.0  underlit

        Walkways, in lux at the dimmest point
        Walkway  Direct  Reflected  Total  Minimum
        aisle      38.8        0.0   38.8     70.0  underlit

        Every work is within its limit. Underlit:
          label "1" gets 46.7 of 100.0 lux: held back by the limit on "Heron"
          walkway "aisle" gets 38.8 of 70.0 lux: held back by the limit on "Heron"

        """,
    }
  })
}

test "a walkway that no lamp reaches costs a label nothing" with scenarios {
  with_tool(() => {
    room = BlackRoom {
      ..shared_drawing(floor_lumens: 1200, aisle_lux: 50),
      width: 6,
      partitions: [partition("screen", [4.0, 0.0], [4.0, 3.0])],
      walkways: [walkway("aisle", 4.5, 5.5, `"min_lux": 50`)],
    }

    expect run_on(room) == CommandResult {
      exit_code: 1,
      stdout: """
        Dimmers
        Circuit  Lamps  Level
        label        1    39%
        floor        1     0%

        Works, in lux at the brightest point
        Work   Direct  Reflected  Total  Limit
        Heron    32.3        0.0   32.3   50.0

        Labels, in lux at the dimmest point
        Label  Direct  Reflected  Total  Minimum
        1       100.6        0.0  100.6    100.0

        Walkways, in lux at the dimmest point
        Walkway  Direct  Reflected  Total  Minimum
        aisle       0.0        0.0    0.0     50.0  underlit

        Every work is within its limit. Underlit:
          walkway "aisle" gets 0.0 of 50.0 lux: every dimmer at 100% would give it only 0.0

        """,
    }
  })
}

test "a work that may get no light leaves the room dark" with scenarios {
  with_tool(() => {
    printed = run_changed(`"max_lux": 50`, `"max_lux": 0`).stdout
    expect printed.contains("label        1     0%\nfloor        1     0%\n")
    expect printed.contains(`label "1" gets 0.0 of 100.0 lux`)
    expect printed.contains(`walkway "aisle" gets 0.0 of 20.0 lux`)
  })
}

test "fewer patches than usual bring a warning" with scenarios {
  with_tool(() => {
    expect run_command("alcove.json --patches 100").stdout.ends_with("""
      Every work is within its limit, and nothing is underlit.
      Warning: the patches are coarse for this room, so a work may get more reflected light than is shown.

      """)
  })
}

test "bad input gets a reason, no report and the exit code 2" with scenarios {
  with_tool(() => {
    expect run_command("x")
      == CommandResult { exit_code: 2, stderr: "light-balance: \"x\": no such file or folder\n" }
    expect run_changed("south", "north") == CommandResult {
      exit_code: 2,
      stderr: "light-balance: work \"Heron\" isn't on a wall or a partition that faces north\n",
    }

    expect run_command("alcove.json --patches 0").exit_code == 2
    expect run_command("").exit_code == 2
    expect run_command("--help").stdout.contains("--patches")
  })
}

test "a stray space doesn't split a circuit in two" with scenarios {
  with_tool(() => {
    mistyped = gallery.replace(`"drawings", "at": [8.5`, `"drawings ", "at": [8.5`)
    expect run_command("-", input: mistyped) == CommandResult {
      exit_code: 2,
      stderr: "light-balance: circuits \"drawings\" and \"drawings \" differ only by case or white space\n",
    }
  })
}

test "an accented capital and a no-break space don't split a circuit in two" with scenarios {
  with_tool(() => {
    mistyped = alcove
      .replace(`"circuit": "label"`, `"circuit": "Étude track"`)
      .replace(`"circuit": "floor"`, `"circuit": "étude\u00a0track"`)
    expect run_command("-", input: mistyped) == CommandResult {
      exit_code: 2,
      stderr: "light-balance: circuits \"Étude track\" and \"étude\u{a0}track\" differ only by case or white space\n",
    }
  })
}

test "a partition can't meet the wall across a work's face" with scenarios {
  with_tool(() => {
    baffle = `{"name": "baffle", "from": [2.1, 3], "to": [2.1, 2.5], "reflectance": 0.6}`
    expect run_changed(`"works"`, "\"partitions\": [{baffle}], \"works\"") == CommandResult {
      exit_code: 2,
      stderr: "light-balance: partition \"baffle\" touches the face of work \"Heron\"\n",
    }
  })
}

test "a low partition can't cross a screen through the label on it" with scenarios {
  with_tool(() => {
    baffle =
      `{"name": "baffle", "from": [5.5, 6.3], "to": [6.5, 6.3], "height": 1.3, "reflectance": 0.6}`
    crossed = gallery.replace(`"partitions": [`, "\"partitions\": [{baffle},")
    expect run_command("-", input: crossed) == CommandResult {
      exit_code: 2,
      stderr: "light-balance: partition \"baffle\" touches the face of label \"2\"\n",
    }
  })
}

test "a partition may be behind a work, at its edge or below it" with scenarios {
  with_tool(() => {
    room = BlackRoom {
      depth: 4,
      partitions: [
        partition("screen", [1.0, 3.0], [3.5, 3.0]),
        partition("brace", [2.0, 3.0], [2.0, 4.0]),
        partition("baffle", [1.75, 3.0], [1.75, 2.7]),
        partition("rail", [2.1, 3.0], [2.1, 2.5], height: "1"),
      ],
      spotlights: [
        wall_lamp("label", 2.6, 1.3, 150, 15),
        floor_lamp("floor", 2.0, 900, beam: 60, y: 1.2),
      ],
      works: [work("Heron", 2.0, 1.5, `"max_lux": 50`)],
      labels: [label("1", 2.6, `"min_lux": 100`)],
      walkways: [walkway("aisle", 1.5, 2.5, `"min_lux": 20`)],
    }

    expect run_on(room) == CommandResult {
      stdout: """
        Dimmers
        Circuit  Lamps  Level
        label        1    38%
        floor        1    26%

        Works, in lux at the brightest point
        Work   Direct  Reflected  Total  Limit
        Heron    35.2        0.0   35.2   50.0

        Labels, in lux at the dimmest point
        Label  Direct  Reflected  Total  Minimum
        1       101.1        0.0  101.1    100.0

        Walkways, in lux at the dimmest point
        Walkway  Direct  Reflected  Total  Minimum
        aisle      20.5        0.0   20.5     20.0

        Every work is within its limit, and nothing is underlit.

        """,
    }
  })
}

test "a reader that goes away is reported, with the exit code 3" with scenarios {
  with_tool(() => {
    process = start_command("alcove.json --patches 200")
    process.close_output()
    expect process.wait_for_exit(1m) == 3
  })
}

type Digit = u8 where '0' <= it <= '9'

test "a description with a wrong digit is solved or refused" (place: u8, digit: Digit) {
  var source = copy alcove.bytes
  digit_positions = List.filled_by(source.size, at => at).filter(at => source[at].is_digit())
  source[digit_positions[Int(place) % digit_positions.size]] = digit
  surveyed = survey.of(description.parse(source), 20).survey catch Mistake(_) { return }
  levels = dimming.choose(surveyed).levels
  expect surveyed.limits.all(limit => limit.reading(levels).total <= limit.max_lux)
}

test "damaged input doesn't hang or crash the reader" (position: u16, new_byte: u8?) {
  var source = copy alcove.bytes
  index = Int(position) % source.size
  if new_byte is some(byte) { source[index] = byte } else { source.truncate(index) }
  _ = tasks.isolated(
    limits: tasks.Limits { cpu: :total(1s), memory: 1 << 28 },
    () => description.parse(source).works.size catch Mistake(_) { 0 },
  )
}

test "a label's limit keeps its lamp from being used to light a work" with scenarios {
  with_tool(() => {
    room = BlackRoom {
      spotlights: [floor_lamp("flood", 2.0, 2400), wall_lamp("label", 2.7, 1.3, 300, 20)],
      works: [work("Harbor", 2.3, 1.4, `"max_lux": 400, "min_lux": 110`)],
      labels: [label("1", 2.7, `"min_lux": 100, "max_lux": 150`)],
    }

    expect run_on(room) == CommandResult {
      stdout: """
        Dimmers
        Circuit  Lamps  Level
        flood        1    92%
        label        1    24%

        Works, in lux at the brightest point
        Work    Direct  Reflected  Total  Limit
        Harbor   152.7        0.0  152.7  400.0

        Works that have a minimum, in lux at the center
        Work    Direct  Reflected  Total  Minimum
        Harbor   110.2        0.0  110.2    110.0

        Labels, in lux at the dimmest point
        Label  Direct  Reflected  Total  Minimum
        1       130.8        0.0  130.8    100.0

        Labels that have a limit, in lux at the brightest point
        Label  Direct  Reflected  Total  Limit
        1       148.7        0.0  148.7  150.0

        Every work is within its limit, and nothing is underlit.

        """,
    }
  })
}

test "a label's limit holds back even a walkway, and is named" with scenarios {
  with_tool(() => {
    room = BlackRoom {
      spotlights: [wall_lamp("label", 2.8, 1.3, 100, 15), floor_lamp("floor", 2.0, 2400)],
      works: [work("Harbor", 2.0, 1.5, `"max_lux": 200`)],
      labels: [label("1", 2.8, `"min_lux": 20, "max_lux": 30`)],
      walkways: [walkway("aisle", 1.0, 3.0, `"min_lux": 50`)],
    }

    expect run_on(room) == CommandResult {
      exit_code: 1,
      stdout: """
        Dimmers
        Circuit  Lamps  Level
        label        1     0%
        floor        1    43%

        Works, in lux at the brightest point
        Work    Direct  Reflected  Total  Limit
        Harbor    42.7        0.0   42.7  200.0

        Labels, in lux at the dimmest point
        Label  Direct  Reflected  Total  Minimum
        1        25.6        0.0   25.6     20.0

        Labels that have a limit, in lux at the brightest point
        Label  Direct  Reflected  Total  Limit
        1        29.5        0.0   29.5   30.0

        Walkways, in lux at the dimmest point
        Walkway  Direct  Reflected  Total  Minimum
        aisle      33.3        0.0   33.3     50.0  underlit

        Every work is within its limit. Underlit:
          walkway "aisle" gets 33.3 of 50.0 lux: held back by the limit on label "1"

        """,
    }
  })
}

// The label's lamp spills onto the drawing, so they can't both reach their minimums.
fn heron_and_label(heron_fields: Str, label_fields: Str) -> BlackRoom {
  BlackRoom {
    spotlights: [wall_lamp("drawing", 2.0, 1.5, 300, 24), wall_lamp("label", 2.57, 1.3, 200, 15)],
    works: [work("Heron", 2.0, 1.5, `"max_lux": 50, ` + heron_fields)],
    labels: [label("1", 2.57, label_fields)],
  }
}

test "a work of high priority comes before a label" with scenarios {
  with_tool(() => {
    room = heron_and_label(`"min_lux": 30, "priority": "high"`, `"min_lux": 100`)
    expect run_on(room) == CommandResult {
      exit_code: 1,
      stdout: """
        Dimmers
        Circuit  Lamps  Level
        drawing      1    10%
        label        1    22%

        Works, in lux at the brightest point
        Work   Direct  Reflected  Total  Limit
        Heron    49.1        0.0   49.1   50.0

        Works that have a minimum, in lux at the center
        Work   Direct  Reflected  Total  Minimum
        Heron    31.6        0.0   31.6     30.0

        Labels, in lux at the dimmest point
        Label  Direct  Reflected  Total  Minimum
        1        79.5        0.0   79.5    100.0  underlit

        Every work is within its limit. Underlit:
          label "1" gets 79.5 of 100.0 lux: held back by the limit on "Heron"

        """,
    }
  })
}

test "a low work's essential light comes before a high label's minimum" with scenarios {
  with_tool(() => {
    room = heron_and_label(
      `"min_lux": 30, "essential_lux": 20, "priority": "low"`,
      `"min_lux": 100, "essential_lux": 80, "priority": "high"`,
    )
    expect run_on(room) == CommandResult {
      exit_code: 1,
      stdout: """
        Dimmers
        Circuit  Lamps  Level
        drawing      1     9%
        label        1    24%

        Works, in lux at the brightest point
        Work   Direct  Reflected  Total  Limit
        Heron    49.7        0.0   49.7   50.0

        Works that have a minimum, in lux at the center
        Work   Direct  Reflected  Total  Minimum
        Heron    28.8        0.0   28.8     30.0  underlit

        Labels, in lux at the dimmest point
        Label  Direct  Reflected  Total  Minimum
        1        86.0        0.0   86.0    100.0  underlit

        Every work is within its limit. Underlit:
          work "Heron" gets 28.8 of 30.0 lux: held back by the limit on "Heron"
          label "1" gets 86.0 of 100.0 lux: held back by the limit on "Heron"

        """,
    }
  })
}

test "minimums choose which label gets its essential light, and the exit code is 4" with scenarios {
  with_tool(() => {
    room = BlackRoom {
      spotlights: [wall_lamp("left", 1.5, 1.3, 300, 30), wall_lamp("right", 2.7, 1.3, 300, 30)],
      works: [work("Heron", 2.0, 1.5, `"max_lux": 50`, size: [0.2, 0.2])],
      labels: [
        label("1", 1.5, `"min_lux": 100, "essential_lux": 70`),
        label("2", 2.7, `"min_lux": 100, "essential_lux": 90`),
      ],
    }

    expect run_on(room) == CommandResult {
      exit_code: 4,
      stdout: """
        Dimmers
        Circuit  Lamps  Level
        left         1    14%
        right        1    72%

        Works, in lux at the brightest point
        Work   Direct  Reflected  Total  Limit
        Heron    49.9        0.0   49.9   50.0

        Labels, in lux at the dimmest point
        Label  Direct  Reflected  Total  Minimum
        1        21.7        0.0   21.7    100.0  underlit
        2       100.6        0.0  100.6    100.0

        Every work is within its limit. Underlit:
          label "1" gets 21.7 of 100.0 lux, below its essential 70.0: held back by the limit on "Heron"

        """,
    }
  })
}

test "one walkway's essential light comes before another's minimum" with scenarios {
  with_tool(() => {
    room = BlackRoom {
      spotlights: [floor_lamp("west", 1.0, 4000), floor_lamp("east", 3.2, 4000)],
      works: [work("Heron", 2.0, 1.5, `"max_lux": 50`)],
      walkways: [
        walkway("steps", 0.3, 1.0, `"min_lux": 120, "essential_lux": 50`),
        walkway("ramp", 3.0, 3.7, `"min_lux": 70`),
      ],
    }

    expect run_on(room) == CommandResult {
      exit_code: 1,
      stdout: """
        Dimmers
        Circuit  Lamps  Level
        west         1    28%
        east         1    27%

        Works, in lux at the brightest point
        Work   Direct  Reflected  Total  Limit
        Heron    49.8        0.0   49.8   50.0

        Walkways, in lux at the dimmest point
        Walkway  Direct  Reflected  Total  Minimum
        steps      50.7        0.0   50.7    120.0  underlit
        ramp       53.6        0.0   53.6     70.0  underlit

        Every work is within its limit. Underlit:
          walkway "steps" gets 50.7 of 120.0 lux: held back by the limit on "Heron"
          walkway "ramp" gets 53.6 of 70.0 lux: held back by the limit on "Heron"

        """,
    }
  })
}

test "an underlit walkway comes before a label's essential light" with scenarios {
  with_tool(() => {
    room = BlackRoom {
      spotlights: [wall_lamp("label", 2.6, 1.3, 200, 15), floor_lamp("floor", 2.0, 1200)],
      works: [work("Heron", 2.0, 1.5, `"max_lux": 50`)],
      labels: [label("1", 2.6, `"min_lux": 100, "essential_lux": 60, "priority": "high"`)],
      walkways: [walkway("aisle", 1.0, 3.0, `"min_lux": 50, "essential_lux": 20`)],
    }

    expect run_on(room) == CommandResult {
      exit_code: 4,
      stdout: """
        Dimmers
        Circuit  Lamps  Level
        label        1     4%
        floor        1   100%

        Works, in lux at the brightest point
        Work   Direct  Reflected  Total  Limit
        Heron    49.8        0.0   49.8   50.0

        Labels, in lux at the dimmest point
        Label  Direct  Reflected  Total  Minimum
        1        47.6        0.0   47.6    100.0  underlit

        Walkways, in lux at the dimmest point
        Walkway  Direct  Reflected  Total  Minimum
        aisle      38.8        0.0   38.8     50.0  underlit

        Every work is within its limit. Underlit:
          label "1" gets 47.6 of 100.0 lux, below its essential 60.0: held back by the limit on "Heron"
          walkway "aisle" gets 38.8 of 50.0 lux: every dimmer at 100% would give it only 38.8

        """,
    }
  })
}

test "essential light that's above the minimum is refused" with scenarios {
  with_tool(() => {
    room = heron_and_label(`"min_lux": 30, "essential_lux": 30.1`, `"min_lux": 100`)
    expect run_on(room) == CommandResult {
      exit_code: 2,
      stderr: "light-balance: work \"Heron\" has an essential_lux that's above its min_lux\n",
    }
  })
}

fn strong_label_lamp(lowest_level: Str) -> BlackRoom {
  BlackRoom {
    spotlights: [
      wall_lamp("drawing", 2.0, 1.5, 100, 30),
      wall_lamp("label", 3.2, 1.3, 1200, 15, lowest_level: lowest_level),
    ],
    works: [work("Heron", 2.0, 1.5, `"max_lux": 50, "min_lux": 30`)],
    labels: [label("1", 3.2, `"min_lux": 100`)],
  }
}

test "a label that needs 5% of a lamp that's steady from 10% gets 10%" with scenarios {
  with_tool(() => {
    room = strong_label_lamp("10")
    expect run_on(room) == CommandResult {
      stdout: """
        Dimmers
        Circuit  Lamps  Level
        drawing      1    47%
        label        1    10%

        Works, in lux at the brightest point
        Work   Direct  Reflected  Total  Limit
        Heron    36.4        0.0   36.4   50.0

        Works that have a minimum, in lux at the center
        Work   Direct  Reflected  Total  Minimum
        Heron    30.0        0.0   30.0     30.0

        Labels, in lux at the dimmest point
        Label  Direct  Reflected  Total  Minimum
        1       206.9        0.0  206.9    100.0

        Every work is within its limit, and nothing is underlit.

        """,
    }
  })
}

test "a circuit is held to the highest of its lamps' lowest levels" with scenarios {
  with_tool(() => {
    room = BlackRoom {
      spotlights: [
        wall_lamp("labels", 0.8, 1.3, 1200, 15, lowest_level: "10"),
        wall_lamp("labels", 3.2, 1.3, 1200, 15, lowest_level: "15"),
        wall_lamp("labels", 3.6, 1.3, 600, 15, lowest_level: "0"),
        wall_lamp("drawing", 2.0, 1.5, 100, 30, lowest_level: "20"),
      ],
      works: [work("Heron", 2.0, 1.5, `"max_lux": 50, "min_lux": 30`)],
      labels: [label("1", 0.8, `"min_lux": 100`), label("2", 3.2, `"min_lux": 100`)],
    }

    expect run_on(room) == CommandResult {
      stdout: """
        Dimmers
        Circuit  Lamps  Level
        labels       3    15%
        drawing      1    47%

        Works, in lux at the brightest point
        Work   Direct  Reflected  Total  Limit
        Heron    36.4        0.0   36.4   50.0

        Works that have a minimum, in lux at the center
        Work   Direct  Reflected  Total  Minimum
        Heron    30.0        0.0   30.0     30.0

        Labels, in lux at the dimmest point
        Label  Direct  Reflected  Total  Minimum
        1       310.2        0.0  310.2    100.0
        2       328.7        0.0  328.7    100.0

        Every work is within its limit, and nothing is underlit.

        """,
    }
  })
}

test "a lamp on a plain switch is fully on, and one that nothing needs stays off" with scenarios {
  with_tool(() => {
    room = BlackRoom {
      spotlights: [
        wall_lamp("drawing", 2.0, 1.5, 100, 30, lowest_level: "10"),
        wall_lamp("label", 3.2, 1.3, 80, 15, lowest_level: "100"),
      ],
      works: [work("Heron", 2.0, 1.5, `"max_lux": 50`)],
      labels: [label("1", 3.2, `"min_lux": 100`)],
    }

    expect run_on(room) == CommandResult {
      stdout: """
        Dimmers
        Circuit  Lamps  Level
        drawing      1     0%
        label        1   100%

        Works, in lux at the brightest point
        Work   Direct  Reflected  Total  Limit
        Heron     0.1        0.0    0.1   50.0

        Labels, in lux at the dimmest point
        Label  Direct  Reflected  Total  Minimum
        1       137.6        0.0  137.6    100.0

        Every work is within its limit, and nothing is underlit.

        """,
    }
  })
}

test "a flood stays off when a downlight can do its job with fewer lumens" with scenarios {
  with_tool(() => {
    room = BlackRoom {
      spotlights: [
        floor_lamp("flood", 2.0, 9000, beam: 60, lowest_level: "25"),
        floor_lamp("downlight", 2.0, 1500),
      ],
      works: [work("Heron", 2.0, 1.5, `"max_lux": 200`)],
      walkways: [walkway("aisle", 1.5, 2.5, `"min_lux": 20`)],
    }

    expect run_on(room) == CommandResult {
      stdout: """
        Dimmers
        Circuit    Lamps  Level
        flood          1     0%
        downlight      1    35%

        Works, in lux at the brightest point
        Work   Direct  Reflected  Total  Limit
        Heron    21.8        0.0   21.8  200.0

        Walkways, in lux at the dimmest point
        Walkway  Direct  Reflected  Total  Minimum
        aisle      20.2        0.0   20.2     20.0

        Every work is within its limit, and nothing is underlit.

        """,
    }
  })
}

test "a lowest level holds with essential light and priorities" with scenarios {
  with_tool(() => {
    room = BlackRoom {
      spotlights: [
        wall_lamp("wash", 3.2, 1.3, 300, 40, lowest_level: "30"),
        lamp("label", [3.2, 1.8, 2.9], [3.6, 3.0, 1.3], 100, 8),
      ],
      works: [work("Heron", 2.0, 1.5, `"max_lux": 50`)],
      labels: [
        label("1", 3.0, `"min_lux": 15, "essential_lux": 10, "priority": "high"`),
        label("2", 3.6, `"min_lux": 100, "essential_lux": 50`),
      ],
    }

    expect run_on(room) == CommandResult {
      stdout: """
        Dimmers
        Circuit  Lamps  Level
        wash         1    30%
        label        1    17%

        Works, in lux at the brightest point
        Work   Direct  Reflected  Total  Limit
        Heron     6.3        0.0    6.3   50.0

        Labels, in lux at the dimmest point
        Label  Direct  Reflected  Total  Minimum
        1        21.6        0.0   21.6     15.0
        2       101.9        0.0  101.9    100.0

        Every work is within its limit, and nothing is underlit.

        """,
    }
  })
}

test "a lowest level that's above 100 or isn't whole is refused" with scenarios {
  (typed, reason) = each(("101", "must be 0 to 100"), ("7.5", "must be a whole number"))
  with_tool(() => {
    expect run_on(strong_label_lamp(typed)) == CommandResult {
      exit_code: 2,
      stderr: "light-balance: \"spotlights[1].lowest_level\": {reason}\n",
    }
  })
}

test "a label stays dark, with the reason, if its lamp's lowest level would harm a work"
    with scenarios {
  with_tool(() => {
    run = run_changed(`"beam": 15`, `"beam": 15, "lowest_level": 100`)
    expect run.exit_code == 1 and run.stdout.contains("\nlabel        1     0%\n")
    expect run.stdout.contains(` of 100.0 lux: held back by the limit on "Heron"`)
  })
}

test "a label's lamp is off when the aisle's lamp lights the label too" with scenarios {
  with_tool(() => {
    room = BlackRoom {
      width: 8,
      spotlights: [
        floor_lamp("west", 2.0, 4000, lowest_level: "100"),
        floor_lamp("east", 6.0, 4000, lowest_level: "50"),
        wall_lamp("label", 3.5, 1.3, 15, 15, lowest_level: "100"),
      ],
      works: [work("Heron", 6.0, 1.5, `"max_lux": 50`)],
      labels: [label("1", 3.5, `"min_lux": 25`)],
      walkways: [walkway("aisle", 1.0, 7.0, `"min_lux": 30`, y: 1.5)],
    }

    expect run_on(room) == CommandResult {
      exit_code: 1,
      stdout: """
        Dimmers
        Circuit  Lamps  Level
        west         1   100%
        east         1     0%
        label        1     0%

        Works, in lux at the brightest point
        Work   Direct  Reflected  Total  Limit
        Heron     6.3        0.0    6.3   50.0

        Labels, in lux at the dimmest point
        Label  Direct  Reflected  Total  Minimum
        1        54.7        0.0   54.7     25.0

        Walkways, in lux at the dimmest point
        Walkway  Direct  Reflected  Total  Minimum
        aisle       8.1        0.0    8.1     30.0  underlit

        Every work is within its limit. Underlit:
          walkway "aisle" gets 8.1 of 30.0 lux: held back by the limit on "Heron"

        """,
    }
  })
}

test "a flood that can never be switched on doesn't keep a label's own lamp off" with scenarios {
  (lumens, lux) = each((50, "86.0"), (12, "20.6"))
  with_tool(() => {
    room = BlackRoom {
      spotlights: [
        wall_lamp("label", 3.2, 1.3, lumens, 15),
        wall_lamp("flood", 2.8, 1.3, 6000, 60, lowest_level: "100"),
      ],
      works: [work("Heron", 2.0, 1.5, `"max_lux": 50`)],
      labels: [label("1", 3.2, `"min_lux": 100`)],
    }

    expect run_on(room) == CommandResult {
      exit_code: 1,
      stdout: """
        Dimmers
        Circuit  Lamps  Level
        label        1   100%
        flood        1     0%

        Works, in lux at the brightest point
        Work   Direct  Reflected  Total  Limit
        Heron     0.1        0.0    0.1   50.0

        Labels, in lux at the dimmest point
        Label  Direct  Reflected  Total  Minimum
        1        {lux}        0.0   {lux}    100.0  underlit

        Every work is within its limit. Underlit:
          label "1" gets {lux} of 100.0 lux: held back by the limit on "Heron"

        """,
    }
  })
}

test "a strong flood that can be dimmed doesn't keep a label's own lamp off" with scenarios {
  with_tool(() => {
    room = BlackRoom {
      spotlights: [wall_lamp("label", 2.6, 1.3, 52, 15), wall_lamp("flood", 2.0, 1.5, 6000, 40)],
      works: [work("Heron", 2.0, 1.5, `"max_lux": 50`)],
      labels: [label("1", 2.6, `"min_lux": 100`)],
    }

    expect run_on(room) == CommandResult {
      exit_code: 1,
      stdout: """
        Dimmers
        Circuit  Lamps  Level
        label        1   100%
        flood        1     1%

        Works, in lux at the brightest point
        Work   Direct  Reflected  Total  Limit
        Heron    45.4        0.0   45.4   50.0

        Labels, in lux at the dimmest point
        Label  Direct  Reflected  Total  Minimum
        1        97.0        0.0   97.0    100.0  underlit

        Every work is within its limit. Underlit:
          label "1" gets 97.0 of 100.0 lux: held back by the limit on "Heron"

        """,
    }
  })
}

test "if just one of an aisle's two lamps can be on, it is, before a label's" with scenarios {
  aisle_lux = each(20, 40)
  with_tool(() => {
    room = BlackRoom {
      width: 8,
      spotlights: [
        floor_lamp("west", 2.0, 4000, lowest_level: "100"),
        floor_lamp("east", 6.0, 3000, lowest_level: "100"),
        wall_lamp("label", 3.5, 1.3, 110, 15),
      ],
      works: [work("Heron", 4.0, 1.5, `"max_lux": 50`)],
      labels: [label("1", 3.5, `"min_lux": 100`)],
      walkways: [walkway("aisle", 1.0, 7.0, "\"min_lux\": {aisle_lux}", y: 1.5)],
    }

    expect run_on(room) == CommandResult {
      exit_code: 1,
      stdout: """
        Dimmers
        Circuit  Lamps  Level
        west         1   100%
        east         1     0%
        label        1     3%

        Works, in lux at the brightest point
        Work   Direct  Reflected  Total  Limit
        Heron    49.4        0.0   49.4   50.0

        Labels, in lux at the dimmest point
        Label  Direct  Reflected  Total  Minimum
        1        60.3        0.0   60.3    100.0  underlit

        Walkways, in lux at the dimmest point
        Walkway  Direct  Reflected  Total  Minimum
        aisle       8.1        0.0    8.1     {aisle_lux}.0  underlit

        Every work is within its limit. Underlit:
          label "1" gets 60.3 of 100.0 lux: held back by the limit on "Heron"
          walkway "aisle" gets 8.1 of {aisle_lux}.0 lux: held back by the limit on "Heron"

        """,
    }
  })
}

// The number in this column of the first row that has this name. A level loses its percent sign.
fn figure(printed: Str, name: Str, column: Int) -> F64 {
  row = printed.lines().first_where(line => line.starts_with("{name} ")) else panic("it's listed")
  row.words().list()[column].trim_suffix("%").to_float() else panic("it's a number")
}

test "a drawing is kept within its limit when its lamps are behind a false wall" with scenarios {
  set_time_limit(120s)
  with_tool(() => {
    lamps = [2, 6, 10].map(x => """
      \{"circuit": "cove", "at": [{x}, 0.1, 3.95], "aim": [{x}, 0.2, 3.95],
       "lumens": 12000, "beam": 30}
      """)
    run = run_command("-", input: """
      \{"room": \{"width": 12, "depth": 20, "height": 5,
                "reflectance": \{"floor": 0.2, "ceiling": 0.8, "walls": 0.8}},
       "partitions": [\{"name": "false wall", "from": [0, 0.2], "to": [12, 0.2],
                       "reflectance": 0.8, "height": 4}],
       "spotlights": [{lamps.join(", ")}],
       "works": [\{"name": "Heron", "at": [6, 20, 1.5], "facing": "south", "size": [0.4, 0.3],
                  "max_lux": 10, "min_lux": 9}]}
      """)
    expect run.exit_code == 0 and not run.stdout.contains("Warning")

    // Traced photons give 15.7 lux at 84%.
    level = figure(run.stdout, "cove", 2)
    expect level <= 53.0
      and is_near(figure(run.stdout, "Heron", 3), 15.7 * level / 84.0, within: 0.5)
  })
}

test "a label gets its minimum when its lamps are behind a false wall" with scenarios {
  set_time_limit(120s)
  with_tool(() => {
    lamps = List.filled_by(20, x => """
      \{"circuit": "cove", "at": [{x}.5, 0.05, 3.2], "aim": [{x}.5, 0.05, 4],
       "lumens": 8700, "beam": 100}
      """)
    run = run_command("-", input: """
      \{"room": \{"width": 20, "depth": 12, "height": 4,
                "reflectance": \{"floor": 0.4, "ceiling": 0.8, "walls": 0.8}},
       "partitions": [\{"name": "false wall", "from": [0, 0.1], "to": [20, 0.1],
                       "reflectance": 0.8, "height": 3.7}],
       "spotlights": [{lamps.join(", ")}], "works": [],
       "labels": [\{"name": "1", "at": [10, 12, 1.5], "facing": "south", "size": [0.15, 0.1],
                   "min_lux": 50}]}
      """)
    expect run.exit_code == 0 and not run.stdout.contains("Warning")

    // Traced photons give 32.8 lux at 47%.
    level = figure(run.stdout, "cove", 2)
    expect is_near(figure(run.stdout, "1", 3), 32.8 * level / 47.0, within: 2.5)
  })
}

test "a work behind a gap in pale partitions is kept within its limit" with scenarios {
  set_time_limit(120s)
  with_tool(() => {
    run = run_command("-", input: """
      \{"room": \{"width": 4, "depth": 4, "height": 3,
                "reflectance": \{"floor": 0.8, "ceiling": 0.8, "walls": 0.8}},
       "partitions": [\{"name": "a", "from": [0, 3.95], "to": [2, 3.95], "reflectance": 0.85},
                      \{"name": "b", "from": [2.04, 3.95], "to": [4, 3.95], "reflectance": 0.85}],
       "spotlights": [\{"circuit": "a", "at": [2.5, 1, 2.5], "aim": [2.02, 0, 1.5],
                       "lumens": 15000, "beam": 10}],
       "works": [\{"name": "w", "at": [2, 4, 1.5], "facing": "south", "size": [0.1, 0.05],
                  "max_lux": 50, "min_lux": 50}]}
      """)
    expect run.exit_code == 1 and not run.stdout.contains("Warning")

    // Traced photons give 51.2 lux at 9%.
    expect figure(run.stdout, "a", 2) == 8.0
    expect is_near(figure(run.stdout, "w", 3), 51.2 * 8.0 / 9.0, within: 2.5)
  })
}
