import ./surveys { goal, survey, work }

test "each kind has its own table, and everything that's underlit is listed" {
  goals = [
    goal(:display, "Heron", 30, [100]),
    goal(:label, "1", 100, [201]),
    goal(:label, "2", 100, [199]),
    goal(:walkway, "aisle", 20, [15]),
  ]
  surveyed = survey([500], [work("Heron", 50, [100])], goals)
  expect text(surveyed, Choice { levels: [50], meets_most: true, comes_nearest: true }) == """
    Dimmers
    Circuit  Lamps  Level
    500 lm       1    50%

    Works, in lux at the brightest point
    Work   Direct  Reflected  Total  Limit
    Heron    50.0        0.0   50.0   50.0

    Works that have a minimum, in lux at the center
    Work   Direct  Reflected  Total  Minimum
    Heron    50.0        0.0   50.0     30.0

    Labels, in lux at the dimmest point
    Label  Direct  Reflected  Total  Minimum
    1       100.5        0.0  100.5    100.0
    2        99.5        0.0   99.5    100.0  underlit

    Walkways, in lux at the dimmest point
    Walkway  Direct  Reflected  Total  Minimum
    aisle       7.5        0.0    7.5     20.0  underlit

    Every work is within its limit. Underlit:
      label "2" gets 99.5 of 100.0 lux: held back by the limit on "Heron"
      walkway "aisle" gets 7.5 of 20.0 lux: every dimmer at 100% would give it only 15.0

    """
}

test "a search that was cut short is mentioned" {
  surveyed = survey([500], [], [goal(:label, "1", 100, [50])])
  expect text(surveyed, Choice {
    levels: [100],
    meets_most: false,
    comes_nearest: each(true, false),
  }).ends_with("The search was cut short, so other levels might leave fewer underlit.\n")

  expect text(surveyed, Choice { levels: [100], meets_most: true, comes_nearest: false })
    .ends_with("The search was cut short, so other levels might give these more light.\n")
}

test "a name can't add a line or control the terminal" {
  surveyed = survey([500], [], [goal(:label, "1\nforged\u{1b}[2J", 100, [50])])
  report = text(surveyed, Choice { levels: [100], meets_most: true, comes_nearest: true })
  expect not report.contains("\nforged") and not report.contains("\u{1b}")
}
