// Types circuits' names in many ways, and checks that each real dimmer gets exactly one level.
import json
import ./description { Gallery, Mistake, Spotlight }
import ./rooms { small_room }
import ./study { Study }

// Each is a different letter, which can be typed in these ways.
table Letter | spellings: [Str; 3] {
  plain_e    | ["e", "E", "e"]
  acute_e    | ["é", "É", "E\u{301}"]
  sharp_s    | ["ß", "SS", "ẞ"]
  sigma      | ["σ", "Σ", "ς"]
  dotted_i   | ["i", "I", "İ"]
}

const gaps: [Str; 10] = [
  "",
  " ",
  "  ",
  "\t",
  "\n",
  "\u{a0}",
  "\u{202f}",
  "\u{3000}",
  "\u{200b}",
  "\u{feff}",
]

type Spelling = Int where 0 <= it < 3
type Gap = Int where 0 <= it < 10

// One way to type a name of two letters.
data Typing { spellings: [Spelling; 2], gaps: [Gap; 3] }

fn Typing.of(self, letters: [Letter; 2]) -> Text {
  typed = [0, 1].map(at => "{gaps[@gaps[at]]}{letters[at].spellings[@spellings[at]]}")
  typed.join("") + gaps[@gaps[2]]
}

// The circuits that get levels, when there's a lamp for each name.
fn circuits_for(names: [Text]) -> List<Text> {
  spotlights = names.map(circuit => Spotlight {
    circuit,
    at: [2.0, 2.0, 3.0],
    aim: [2.0, 2.0, 0.0],
    lumens: 100,
    beam: 60.0,
  })

  source = json.encode(Gallery { room: small_room(0.0), spotlights, works: [] })
  Study(description.parse(source), 1).survey().circuits.map(circuit => circuit.name)
}

test "a circuit that's typed in two ways is refused, and both are quoted" (
  letters: [Letter; 2],
  typings: [Typing; 2],
) {
  (first, second) = (typings[0].of(letters), typings[1].of(letters))
  circuits = circuits_for([first, "aisle", second]) catch Mistake(mistake) {
    expect first != second
    expect mistake.message.contains("\"{first}\"") and mistake.message.contains("\"{second}\"")
    return
  }

  expect first == second and circuits == [first, "aisle"]
}

test "circuits whose letters differ are kept apart, under the names that were typed" (
  letters: [[Letter; 2]; 2],
  typings: [Typing; 2],
) {
  if letters[0] == letters[1] { return }
  (first, second) = (typings[0].of(letters[0]), typings[1].of(letters[1]))
  expect circuits_for([first, second, first]) == [first, second]
}

test "a dotless i is the same letter as its capital" {
  expect circuits_for(["ışık", "IŞIK"]) fails Mistake { .. }
}
