const alcove: Str = embed "../examples/alcove.json"

fn mistake_after(original: Str, replacement: Str) -> Text {
  _ = parse(alcove.replace(original, replacement)) catch mistake { return mistake.message }
  "no mistake"
}

test "a description is read" {
  gallery = parse(alcove)
  expect gallery.room.width == 4.0 and gallery.partitions.is_empty()
  expect gallery.spotlights.map(lamp => lamp.circuit) == ["label", "floor"]
  expect gallery.works[0].max_lux == 50 and gallery.works[0].min_lux is none
}

test "a value that's out of range is refused, with where it is" {
  expect mistake_after(`"walls": 0.6`, `"walls": 60`)
    == `"room.reflectance.walls": must be from 0 to 0.99`
  expect mistake_after(`"beam": 15`, `"beam": 0`)
    == `"spotlights[0].beam": must be from 1 to 170 degrees`
  expect mistake_after(`"max_lux": 50`, `"max_lux": -1`)
    == `"works[0].max_lux": must be 0 to 1000000`
  expect mistake_after(`"max_lux": 50`, `"max_lux": 49.96`)
    == `"works[0].max_lux": must have at most 1 digits after the point`
  expect mistake_after(`"width": 4`, `"width": 1e999`) == `"room.width": is out of range`
}

test "a limit can't be left out, misspelled or given twice" {
  expect mistake_after(`, "max_lux": 50`, "") == `"works[0].max_lux": is needed`
  expect mistake_after(`"max_lux": 50`, `"max_lux": 50, "maxlux": 30`)
    == `"works[0]": line 11: maxlux isn't allowed here. Did you mean max_lux?`
  expect mistake_after(`"max_lux": 50`, `"max_lux": 50, "max_lux": 500`)
    == `"works[0].max_lux": appears twice`
}

test "a work's minimum can't be above its limit" {
  expect mistake_after(`"max_lux": 50`, `"max_lux": 50, "min_lux": 50`) == "no mistake"
  expect mistake_after(`"max_lux": 50`, `"max_lux": 50, "min_lux": 50.1`)
    == `work "Heron" has a min_lux that's above its max_lux`
}

test "a label's limit can't be below its minimum" {
  expect mistake_after(`"min_lux": 100`, `"min_lux": 100, "max_lux": 100`) == "no mistake"
  expect mistake_after(`"min_lux": 100`, `"min_lux": 100, "max_lux": 99.9`)
    == `label "1" has a min_lux that's above its max_lux`
}

test "a priority is high, normal or low, and is for a label or a work that has a minimum" {
  field = "\"priority\": \"{each("high", "normal", "low")}\", "
  expect mistake_after(`"min_lux": 100`, field + `"min_lux": 100`) == "no mistake"
  expect mistake_after(`"max_lux"`, field + `"min_lux": 0, "max_lux"`) == "no mistake"
  expect mistake_after(`"max_lux"`, field + `"max_lux"`)
    == `work "Heron" has a priority but no min_lux`
  expect mistake_after(`"min_lux": 20`, field + `"min_lux": 20`)
    == `"walkways[0]": line 17: the name at column 73 isn't allowed here`
}

test "any other priority is refused" {
  other = each(`"urgent"`, `"High"`, `""`, `1`, `["high"]`, `{"high": []}`)
  expect mistake_after(`"min_lux": 100`, `"min_lux": 100, "priority": ` + other)
    .starts_with(`"labels[0].priority`)
}

test "essential light can't be above the minimum" {
  (field, before, title) = each(
    (`"max_lux": 50`, `"max_lux": 50, `, `work "Heron"`),
    (`"min_lux": 100`, "", `label "1"`),
    (`"min_lux": 20`, "", `walkway "aisle"`),
  )
  expect mistake_after(field, before + `"min_lux": 30, "essential_lux": 30`) == "no mistake"
  expect mistake_after(field, before + `"min_lux": 30, "essential_lux": 30.1`)
    == "{title} has an essential_lux that's above its min_lux"
}

test "a work with no minimum can't have essential light, even of 0" {
  expect mistake_after(`"max_lux": 50`, `"max_lux": 50, "essential_lux": 0`)
    == `work "Heron" has an essential_lux but no min_lux`
}

test "a lowest level is a whole number from 0 to 100, or null" {
  (typed, level) = each(("0", some(0)), ("10", some(10)), ("100", some(100)), ("null", none))
  gallery = parse(alcove.replace(`"beam": 15`, `"beam": 15, "lowest_level": ` + typed))
  expect gallery.spotlights.map(lamp => lamp.lowest_level) == [level, none]
}

test "any other lowest level is refused" {
  other = each("-1", "101", "0.1", "99.5", "1e30", `"10"`, "true")
  expect mistake_after(`"beam": 15`, `"beam": 15, "lowest_level": ` + other)
    .starts_with(`"spotlights[0].lowest_level": `)
}

test "two labels can't share a name" {
  twin = `{"name": "1", "at": [1, 3, 1], "facing": "south", "size": [1, 1], "min_lux": 9},`
  expect mistake_after(`"labels": [`, `"labels": [` + twin) == `two labels are named "1"`
}

test "names that aren't circuits' may differ by just case or a space" {
  twin = `{"name": "heron ", "at": [1, 3, 1], "facing": "south", "size": [1, 1], "max_lux": 9},`
  expect mistake_after(`"works": [`, `"works": [` + twin) == "no mistake"
}
