import ./dimming { Aim }
import ./light { Lux, Point, Share }
import ./surveys { goal, survey_of, work }

test "each kind has its own table, and everything that's underlit is listed" {
  goals = [
    goal(:work, "Heron", 30, [100]),
    goal(:label, "1", 100, [201]),
    goal(:label, "2", 100, [199]),
    goal(:walkway, "aisle", 20, [15]),
  ]
  surveyed = survey_of([500], [work("Heron", 50, [100])], goals)
  expect text(surveyed, Choice { levels: [50] }) == """
    Dimmers
    Circuit  Lamps  Level
    500 lm       1    50%

    Works, in lux at the brightest point
    Work   Direct  Reflected  Total  Limit
    Heron    50.0        0.0   50.0   50.0

    Works that have a minimum, in lux at the center
    Work   Direct  Reflected  Total  Minimum
    Heron    50.0        0.0   50.0     30.0

    Labels, in lux at the dimmest point
    Label  Direct  Reflected  Total  Minimum
    1       100.5        0.0  100.5    100.0
    2        99.5        0.0   99.5    100.0  underlit

    Walkways, in lux at the dimmest point
    Walkway  Direct  Reflected  Total  Minimum
    aisle       7.5        0.0    7.5     20.0  underlit

    Every work is within its limit. Underlit:
      label "2" gets 99.5 of 100.0 lux: held back by the limit on "Heron"
      walkway "aisle" gets 7.5 of 20.0 lux: every dimmer at 100% would give it only 15.0

    """
}

test "a label's limit is told apart from that of a work with the same name" {
  label_limit = Limit { ..work("Heron", 100, [200]), kind: :label }
  (work_lux, named) = each((100, `"Heron" and label "Heron"`), (10, `label "Heron"`))
  surveyed =
    survey_of([500], [work("Heron", 50, [work_lux]), label_limit], [goal(:walkway, "a", 80, [100])])
  expect text(surveyed, Choice { levels: [50] })
    .ends_with("gets 50.0 of 80.0 lux: held back by the limit on {named}\n")
}

test "a search that was cut short is mentioned" {
  surveyed = survey_of([500], [], [goal(:label, "1", 100, [50])])
  var choice = Choice { levels: [100], cut_short: Set.of([Aim.minimums]) }
  if each(true, false) { choice.cut_short.add(:nearness) }
  expect text(surveyed, choice)
    .ends_with("The search was cut short, so other levels might leave fewer underlit.\n")

  expect text(surveyed, Choice { levels: [100], cut_short: Set.of([Aim.nearness]) })
    .ends_with("The search was cut short, so other levels might give these more light.\n")
}

test "a search for essential light that was cut short is mentioned, if anything is below it" {
  (essential_lux, is_finished, ending) = each(
    (Lux.units(501), false, "below their essential light"),
    (Lux.units(501), true, "underlit"),
    (Lux.units(500), false, "underlit"),
  )
  surveyed = survey_of([500], [], [Goal { ..goal(:label, "1", 100, [50]), essential_lux }])
  var choice = Choice { levels: [100], cut_short: Set.of([Aim.minimums, :nearness]) }
  if not is_finished { choice.cut_short.add(:essentials) }
  expect text(surveyed, choice).lines().filter(line => line.contains("cut short"))
    == ["The search was cut short, so other levels might leave fewer {ending}."]
}

test "a name can't add a line or control the terminal" {
  surveyed = survey_of([500], [], [goal(:label, "1\nforged\u{1b}[2J", 100, [50])])
  report = text(surveyed, Choice { levels: [100] })
  expect not report.contains("\nforged") and not report.contains("\u{1b}")
}

// Hundredths of a lux for each percent, so that totals often fall on and between tenths.
type Step = Int where 0 <= it <= 30
type Tenths = Int where 0 <= it <= 300

// What each of two circuits gives a point.
data Spot { direct: [Step; 2], reflected: [Step; 2] }

data Thing { kind: Kind, spots: [Spot; 2], tenths: Tenths, essential_tenths: Tenths }
  where essential_tenths <= tenths

fn Spot.point(self) -> Point {
  Point {
    shares: [0, 1].map(at => Share {
      direct: 10_000 * @direct[at],
      reflected: 10_000 * @reflected[at],
    }),
  }
}

// Its direct light and its total, in hundredths of a lux.
fn Spot.light(self, levels: [Level]) -> (Int, Int) {
  direct = @direct[0] * levels[0] + @direct[1] * levels[1]
  (direct, direct + @reflected[0] * levels[0] + @reflected[1] * levels[1])
}

fn figure(tenths: Int) -> Text { "{tenths / 10}.{tenths % 10}" }

fn figures(direct: Int, total: Int, threshold: Int) -> Text {
  [direct, total - direct, total, threshold].map(tenths => figure(tenths)).join(" ")
}

// The proofs end at the readings. This follows them into the text.
test "the printed figures and the underlit list are those of a plain sum" (
  drawing: [Spot; 2],
  things: [Thing; 3],
  levels: [Level; 2],
) {
  goals = List.filled_by(3, at => Goal {
    name: "g{at}",
    kind: things[at].kind,
    min_lux: Lux.units(things[at].tenths),
    essential_lux: Lux.units(things[at].essential_tenths),
    points: things[at].spots.map(spot => spot.point()),
  })

  limits = [
    Limit { name: "w", kind: :work, max_lux: 120, points: drawing.map(spot => spot.point()) },
  ]
  choice = Choice { levels: copy levels[..] }
  lines = text(survey_of([1, 2], limits, goals), choice)
    .lines()
    .map(line => line.words().list().join(" "))
  expect lines[2..4] == ["1 lm 1 {levels[0]}%", "2 lm 1 {levels[1]}%"]
  brightest = max(drawing[0].light(levels).1, drawing[1].light(levels).1)
  expect drawing.any(spot => {
    (direct, total) = spot.light(levels)
    total == brightest and lines.has("w {figures((direct + 9) / 10, (total + 9) / 10, 1200)}")
  })

  var underlit = List<Text>()
  for at, thing in things {
    dimmest = min(thing.spots[0].light(levels).1, thing.spots[1].light(levels).1)
    mark = if dimmest < 10 * thing.tenths { " underlit" } else { "" }
    expect thing.spots.any(spot => {
      (direct, total) = spot.light(levels)
      total == dimmest and lines.has("g{at} {figures(direct / 10, total / 10, thing.tenths)}{mark}")
    })

    if mark != "" {
      var line = "\"g{at}\" gets {figure(dimmest / 10)} of {figure(thing.tenths)} lux"
      if dimmest < 10 * thing.essential_tenths {
        line.add(", below its essential {figure(thing.essential_tenths)}")
      }

      underlit.push(line)
    }
  }

  listed = lines.filter(line => line.contains(" gets "))
  expect listed.map(line => copy line[line.find_or_end('"')..line.find_or_end(':')]) == underlit
  expect lines.has("Every work is within its limit, and nothing is underlit.")
    == underlit.is_empty()
}
