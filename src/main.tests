// These tests run the real main on a simulated machine.
import tasks
import server/scenarios { CommandResult, run_command, start_command }

const alcove: Str = embed "../examples/alcove.json"

fn with_tool(scene: fn()) {
  scenarios.run(main, autostart: false, files: [("alcove.json", alcove)], scene)
}

fn run_changed(original: Str, replacement: Str) -> CommandResult {
  run_command("- --patches 200", input: alcove.replace(original, replacement))
}

test "a room in which everything can be lit" with scenarios {
  with_tool(() => {
    expect run_command("alcove.json") == CommandResult {
      stdout: """
        Dimmers
        Circuit  Lamps  Level
        label        1    35%
        floor        1    41%

        Works, in lux at the brightest point
        Work   Direct  Reflected  Total  Limit
        Heron    34.9        5.7   40.6   50.0

        Labels, in lux at the dimmest point
        Label  Direct  Reflected  Total  Minimum
        1        95.1        5.6  100.7    100.0

        Walkways, in lux at the dimmest point
        Walkway  Direct  Reflected  Total  Minimum
        aisle      14.6        5.5   20.1     20.0

        Every work is within its limit, and nothing is underlit.

        """,
    }
  })
}

test "a label that conflicts with a work is listed, and the exit code is 1" with scenarios {
  with_tool(() => {
    outcome = run_changed(`"max_lux": 50`, `"max_lux": 30`)
    expect outcome.exit_code == 1 and outcome.stderr == ""
    expect outcome.stdout.contains(`label "1" gets `)
  })
}

test "a work that may get no light leaves the room dark" with scenarios {
  with_tool(() => {
    printed = run_changed(`"max_lux": 50`, `"max_lux": 0`).stdout
    expect printed.contains("label        1     0%\nfloor        1     0%\n")
    expect printed.contains(`label "1" gets 0.0 of 100.0 lux`)
    expect printed.contains(`walkway "aisle" gets 0.0 of 20.0 lux`)
  })
}

test "bad input gets a reason, no report and the exit code 2" with scenarios {
  with_tool(() => {
    expect run_command("x")
      == CommandResult { exit_code: 2, stderr: "light-balance: \"x\": no such file or folder\n" }
    expect run_changed("south", "north") == CommandResult {
      exit_code: 2,
      stderr: "light-balance: work \"Heron\" isn't on a wall or a partition that faces north\n",
    }

    expect run_command("alcove.json --patches 0").exit_code == 2
    expect run_command("").exit_code == 2
    expect run_command("--help").stdout.contains("--patches")
  })
}

test "a reader that goes away is reported, with the exit code 3" with scenarios {
  with_tool(() => {
    process = start_command("alcove.json --patches 200")
    process.close_output()
    expect process.wait_for_exit(1m) == 3
  })
}

type Digit = u8 where '0' <= it <= '9'

test "a description with a wrong digit is solved or refused" (place: u8, digit: Digit) {
  var source = copy alcove.bytes
  digit_positions = List.filled_by(source.size, at => at).filter(at => source[at].is_digit())
  source[digit_positions[Int(place) % digit_positions.size]] = digit
  surveyed = survey.of(description.parse(source), 20) catch Mistake(_) { return }
  levels = dimming.choose(surveyed).levels
  expect surveyed.limits.all(limit => limit.reading(levels).total <= limit.max_lux)
}

test "damaged input doesn't hang or crash the reader" (position: u16, new_byte: u8?) {
  var source = copy alcove.bytes
  index = Int(position) % source.size
  if new_byte is some(byte) { source[index] = byte } else { source.truncate(index) }
  _ = tasks.isolated(
    limits: tasks.Limits { cpu: :total(1s), memory: 1 << 28 },
    () => description.parse(source).works.size catch Mistake(_) { 0 },
  )
}
