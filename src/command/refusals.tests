// Descriptions and command lines that are refused.
import tasks
import server/scenarios { CommandResult, run_command }
import /src/description { Mistake }
import /src/dimming
import /src/main { alcove, gallery, run_alcove_with, run_on, with_tool }
import /src/study { Study }
import ./black_rooms { BlackRoom, label, wall_lamp, work }

type Digit = u8 where '0' <= it <= '9'

test "bad input gets a reason, no report and the exit code 2" with scenarios {
  with_tool(() => {
    expect run_command("x")
      == CommandResult { exit_code: 2, stderr: "light-balance: \"x\": no such file or folder\n" }
    expect run_alcove_with("south", "north") == CommandResult {
      exit_code: 2,
      stderr: "light-balance: work \"Heron\" isn't on a wall or a partition that faces north\n",
    }

    expect run_command("alcove.json --patches 0").exit_code == 2
    expect run_command("").exit_code == 2
    expect run_command("--help").stdout.contains("--patches")
  })
}

test "works can't be left out" with scenarios {
  with_tool(() => {
    input = """
      \{"room": \{"width": 4, "depth": 3, "height": 3,
                "reflectance": \{"floor": 0, "ceiling": 0, "walls": 0}},
       "spotlights": [{wall_lamp("label", 3.2, 1.3, 160, 15)}],
       "labels": [{label("1", 3.2, `"min_lux": 100`)}], "walkways": []}
      """
    expect run_command("-", input: input)
      == CommandResult { exit_code: 2, stderr: "light-balance: \"works\": is needed\n" }
  })
}

test "a label's limit can't be misspelled" with scenarios {
  with_tool(() => {
    room = BlackRoom {
      spotlights: [wall_lamp("label", 3.2, 1.3, 160, 15)],
      works: [work("Heron", 2.0, 1.5, `"max_lux": 50`)],
      labels: [label("1", 3.2, `"min_lux": 100, "maxlux": 150`)],
    }

    run = run_on(room)
    expect run.exit_code == 2 and run.stdout == ""
    expect run.stderr.ends_with("maxlux isn't allowed here. Did you mean max_lux?\n")
  })
}

test "a work can't overhang the end of its wall" with scenarios {
  with_tool(() => {
    room = BlackRoom {
      spotlights: [wall_lamp("label", 3.2, 1.3, 160, 15)],
      works: [work("Heron", 0.2, 1.5, `"max_lux": 50`)],
      labels: [label("1", 3.2, `"min_lux": 100`)],
    }

    expect run_on(room) == CommandResult {
      exit_code: 2,
      stderr: "light-balance: work \"Heron\" doesn't fit on the north wall\n",
    }
  })
}

test "a stray space doesn't split a circuit in two" with scenarios {
  with_tool(() => {
    mistyped = gallery.replace(`"drawings", "at": [8.5`, `"drawings ", "at": [8.5`)
    expect run_command("-", input: mistyped) == CommandResult {
      exit_code: 2,
      stderr: "light-balance: circuits \"drawings\" and \"drawings \" differ only by case or white space\n",
    }
  })
}

test "an accented capital and a no-break space don't split a circuit in two" with scenarios {
  with_tool(() => {
    mistyped = alcove
      .replace(`"circuit": "label"`, `"circuit": "Étude track"`)
      .replace(`"circuit": "floor"`, `"circuit": "étude\u00a0track"`)
    expect run_command("-", input: mistyped) == CommandResult {
      exit_code: 2,
      stderr: "light-balance: circuits \"Étude track\" and \"étude\u{a0}track\" differ only by case or white space\n",
    }
  })
}

test "a partition can't meet the wall across a work's face" with scenarios {
  with_tool(() => {
    baffle = `{"name": "baffle", "from": [2.1, 3], "to": [2.1, 2.5], "reflectance": 0.6}`
    expect run_alcove_with(`"works"`, "\"partitions\": [{baffle}], \"works\"") == CommandResult {
      exit_code: 2,
      stderr: "light-balance: partition \"baffle\" touches the face of work \"Heron\"\n",
    }
  })
}

test "a low partition can't cross a screen through the label on it" with scenarios {
  with_tool(() => {
    baffle =
      `{"name": "baffle", "from": [5.5, 6.3], "to": [6.5, 6.3], "height": 1.3, "reflectance": 0.6}`
    crossed = gallery.replace(`"partitions": [`, "\"partitions\": [{baffle},")
    expect run_command("-", input: crossed) == CommandResult {
      exit_code: 2,
      stderr: "light-balance: partition \"baffle\" touches the face of label \"2\"\n",
    }
  })
}

test "essential light that's above the minimum is refused" with scenarios {
  with_tool(() => {
    room = BlackRoom {
      spotlights: [wall_lamp("drawing", 2.0, 1.5, 300, 24), wall_lamp("label", 2.57, 1.3, 200, 15)],
      works: [work("Heron", 2.0, 1.5, `"max_lux": 50, "min_lux": 30, "essential_lux": 30.1`)],
      labels: [label("1", 2.57, `"min_lux": 100`)],
    }

    expect run_on(room) == CommandResult {
      exit_code: 2,
      stderr: "light-balance: work \"Heron\" has an essential_lux that's above its min_lux\n",
    }
  })
}

test "a lowest level that's above 100 or isn't whole is refused" with scenarios {
  (typed, reason) = each(("101", "must be 0 to 100"), ("7.5", "must be a whole number"))
  with_tool(() => {
    room = BlackRoom {
      spotlights: [
        wall_lamp("drawing", 2.0, 1.5, 100, 30),
        wall_lamp("label", 3.2, 1.3, 1200, 15, lowest_level: typed),
      ],
      works: [work("Heron", 2.0, 1.5, `"max_lux": 50, "min_lux": 30`)],
      labels: [label("1", 3.2, `"min_lux": 100`)],
    }

    expect run_on(room) == CommandResult {
      exit_code: 2,
      stderr: "light-balance: \"spotlights[1].lowest_level\": {reason}\n",
    }
  })
}

test "a description with a wrong digit is solved or refused" (place: u8, digit: Digit) {
  var source = copy alcove.bytes
  digit_positions = List.filled_by(source.size, at => at).filter(at => source[at].is_digit())
  source[digit_positions[Int(place) % digit_positions.size]] = digit
  surveyed = Study(description.parse(source), 20).survey() catch Mistake(_) { return }
  levels = dimming.choose(surveyed).levels
  expect surveyed.limits.all(limit => limit.reading(levels).total <= limit.max_lux)
}

test "damaged input doesn't hang or crash the reader" (position: u16, new_byte: u8?) {
  var source = copy alcove.bytes
  index = Int(position) % source.size
  if new_byte is some(byte) { source[index] = byte } else { source.truncate(index) }
  _ = tasks.isolated(
    limits: tasks.Limits { cpu: :total(1s), memory: 1 << 28 },
    () => description.parse(source).works.size catch Mistake(_) { 0 },
  )
}
