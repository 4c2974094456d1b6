// Reports on rooms where patches misjudge the light, and rays have to correct it.
import server/scenarios { run_command }
import /src/figures { is_near }
import /src/main { with_tool }

// The number in this column of the first row that has this name. A level loses its percent sign.
fn figure(printed: Str, name: Str, column: Int) -> F64 {
  row = printed.lines().first_where(line => line.starts_with("{name} ")) else panic("it's listed")
  row.words().list()[column].trim_suffix("%").to_float() else panic("it's a number")
}

test "a drawing is kept within its limit when its lamps are behind a false wall" with scenarios {
  set_time_limit(120s)
  with_tool(() => {
    lamps = [2, 6, 10].map(x => """
      \{"circuit": "cove", "at": [{x}, 0.1, 3.95], "aim": [{x}, 0.2, 3.95],
       "lumens": 12000, "beam": 30}
      """)
    run = run_command("-", input: """
      \{"room": \{"width": 12, "depth": 20, "height": 5,
                "reflectance": \{"floor": 0.2, "ceiling": 0.8, "walls": 0.8}},
       "partitions": [\{"name": "false wall", "from": [0, 0.2], "to": [12, 0.2],
                       "reflectance": 0.8, "height": 4}],
       "spotlights": [{lamps.join(", ")}],
       "works": [\{"name": "Heron", "at": [6, 20, 1.5], "facing": "south", "size": [0.4, 0.3],
                  "max_lux": 10, "min_lux": 9}]}
      """)
    expect run.exit_code == 0 and not run.stdout.contains("Warning")

    // Traced photons give 15.7 lux at 84%.
    level = figure(run.stdout, "cove", 2)
    expect level <= 53.0
      and is_near(figure(run.stdout, "Heron", 3), 15.7 * level / 84.0, within: 0.5)
  })
}

test "a label gets its minimum when its lamps are behind a false wall" with scenarios {
  set_time_limit(120s)
  with_tool(() => {
    lamps = List.filled_by(20, x => """
      \{"circuit": "cove", "at": [{x}.5, 0.05, 3.2], "aim": [{x}.5, 0.05, 4],
       "lumens": 8700, "beam": 100}
      """)
    run = run_command("-", input: """
      \{"room": \{"width": 20, "depth": 12, "height": 4,
                "reflectance": \{"floor": 0.4, "ceiling": 0.8, "walls": 0.8}},
       "partitions": [\{"name": "false wall", "from": [0, 0.1], "to": [20, 0.1],
                       "reflectance": 0.8, "height": 3.7}],
       "spotlights": [{lamps.join(", ")}], "works": [],
       "labels": [\{"name": "1", "at": [10, 12, 1.5], "facing": "south", "size": [0.15, 0.1],
                   "min_lux": 50}]}
      """)
    expect run.exit_code == 0 and not run.stdout.contains("Warning")

    // Traced photons give 32.8 lux at 47%.
    level = figure(run.stdout, "cove", 2)
    expect is_near(figure(run.stdout, "1", 3), 32.8 * level / 47.0, within: 2.5)
  })
}

test "a work behind a gap in pale partitions is kept within its limit" with scenarios {
  set_time_limit(120s)
  with_tool(() => {
    run = run_command("-", input: """
      \{"room": \{"width": 4, "depth": 4, "height": 3,
                "reflectance": \{"floor": 0.8, "ceiling": 0.8, "walls": 0.8}},
       "partitions": [\{"name": "a", "from": [0, 3.95], "to": [2, 3.95], "reflectance": 0.85},
                      \{"name": "b", "from": [2.04, 3.95], "to": [4, 3.95], "reflectance": 0.85}],
       "spotlights": [\{"circuit": "a", "at": [2.5, 1, 2.5], "aim": [2.02, 0, 1.5],
                       "lumens": 15000, "beam": 10}],
       "works": [\{"name": "w", "at": [2, 4, 1.5], "facing": "south", "size": [0.1, 0.05],
                  "max_lux": 50, "min_lux": 50}]}
      """)
    expect run.exit_code == 1 and not run.stdout.contains("Warning")

    // Traced photons give 51.2 lux at 9%.
    expect figure(run.stdout, "a", 2) == 8.0
    expect is_near(figure(run.stdout, "w", 3), 51.2 * 8.0 / 9.0, within: 2.5)
  })
}
