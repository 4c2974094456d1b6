// The text that staff read.
import printf
import unicode
import ./dimming { Choice }
import ./light { Level, Reading }
import ./obstacle { Obstacle }
import ./rules { is_safe, is_steady }
import ./survey { Goal, Kind, Limit, Survey, Threshold, underlit_goals }

// The headings of a kind's two tables, and of their first column. Walkways have no limits.
data Wording { column: Str, limits: Str = "", minimums: Str }

table wording(kind: Kind) -> Wording {
  :work    => Wording { column: "Work", limits: "Works, in lux at the brightest point", minimums: "Works that have a minimum, in lux at the center" }
  :label   => Wording { column: "Label", limits: "Labels that have a limit, in lux at the brightest point", minimums: "Labels, in lux at the dimmest point" }
  :walkway => Wording { column: "Walkway", minimums: "Walkways, in lux at the dimmest point" }
}

// A table with no rows is left out.
fn section(heading: Str, columns: List<Text>, rows: List<List<Text>>) -> Text {
  if rows.is_empty() { return "" }
  "{heading}\n{unicode.format_table([columns] + rows, [:left, :right, :right, :right, :right])}\n"
}

fn reading_row(name: Str, reading: Reading, threshold: Threshold) -> List<Text> {
  [name, "{reading.direct}", "{reading.reflected}", "{reading.total}", "{threshold}"]
}

fn dimmer_section(survey: Survey, levels: [Level]) -> Text {
  var rows = List<List<Text>>()
  for at, circuit in survey.circuits {
    rows.push([circuit.name, "{circuit.lamp_count}", "{levels[at]}%"])
  }

  section("Dimmers", ["Circuit", "Lamps", "Level"], rows)
}

fn limit_section(survey: Survey, kind: Kind, levels: [Level]) -> Text {
  var rows = List<List<Text>>()
  for limit in survey.limits {
    if limit.kind != kind { continue }
    rows.push(reading_row(limit.name, limit.reading(levels), limit.max_lux))
  }

  section(
    wording(kind).limits,
    [wording(kind).column, "Direct", "Reflected", "Total", "Limit"],
    rows,
  )
}

fn goal_section(survey: Survey, kind: Kind, levels: [Level]) -> Text {
  var rows = List<List<Text>>()
  for goal in survey.goals {
    if goal.kind != kind { continue }
    var row = reading_row(goal.name, goal.reading(levels), goal.min_lux)
    if not goal.is_met(levels) { row.push("underlit") }
    rows.push(row)
  }

  section(
    wording(kind).minimums,
    [wording(kind).column, "Direct", "Reflected", "Total", "Minimum"],
    rows,
  )
}

fn quoted(name: Str) -> Text { "\"{printf.replace_control_chars(name)}\"" }

fn limit_title(limit: Limit) -> Text {
  if limit.kind == :label { "label {quoted(limit.name)}" } else { quoted(limit.name) }
}

fn explanation(limits: [Limit], found: Obstacle?) -> Text {
  match found {
    some(:weak_lamps(most)) => ": every dimmer at 100% would give it only {most}"
    some(:limits(positions)) =>
      ": held back by the limit on {positions.map(at => limit_title(limits[at])).join(" and ")}"
    none => ""
  }
}

fn underlit_line(survey: Survey, goal: Goal, levels: [Level]) -> Text {
  proved require is_steady(survey.circuits, levels)

  subject = "{goal.kind.name} {quoted(goal.name)}"
  reason = explanation(survey.limits, obstacle.find(survey, goal, levels))
  mark = if goal.is_below_essential(levels) {
    ", below its essential {goal.essential_lux}"
  } else {
    ""
  }

  "  {subject} gets {goal.reading(levels).total} of {goal.min_lux} lux{mark}{reason}\n"
}

fn verdict(survey: Survey, choice: Choice) -> Text {
  proved require is_steady(survey.circuits, choice.levels)

  underlit = underlit_goals(survey.goals, choice.levels)
  if underlit.is_empty() {
    return "Every work is within its limit, and nothing is underlit.\n"
  }

  var lines = "Every work is within its limit. Underlit:\n"
  for at in underlit {
    lines.add(underlit_line(survey, survey.goals[at], choice.levels))
  }

  if choice.cut_short.has(:essentials) and survey.has_any_below_essential(choice.levels) {
    lines.add(
      "The search was cut short, so other levels might leave fewer below their essential light.\n"
    )
  } else if choice.cut_short.has(:minimums) {
    lines.add("The search was cut short, so other levels might leave fewer underlit.\n")
  } else if choice.cut_short.has(:nearness) {
    lines.add("The search was cut short, so other levels might give these more light.\n")
  }

  lines
}

pub fn text(survey: Survey, choice: Choice) -> Text {
  // The report says that every work is within its limit, so it can't be written of other levels.
  proved require is_safe(survey.limits, choice.levels)

  // Nor can it ask staff for a level at which a circuit flickers.
  proved require is_steady(survey.circuits, choice.levels)

  var report = dimmer_section(survey, choice.levels)
  report.add(limit_section(survey, :work, choice.levels))
  report.add(goal_section(survey, :work, choice.levels))
  report.add(goal_section(survey, :label, choice.levels))
  report.add(limit_section(survey, :label, choice.levels))
  report.add(goal_section(survey, :walkway, choice.levels))
  report.add(verdict(survey, choice))
  if survey.is_rough {
    report.add(
      "Warning: the patches are coarse for this room, so a work may get more reflected light than is shown.\n"
    )
  }

  report
}
