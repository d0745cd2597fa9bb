import json
import random
import ../testing/generators { draw_spelling }
import ../testing/values { named }

test "a name has 1 to 24 characters, without its outer spaces" {
  expect Name.of(each("", "   ", "\u{a0}\t", "x".repeat(25))) is none
  expect named(" \u{a0}La Merced 2 ").text == "La Merced 2"

  longest = each("x", "ñ", "n\u{303}", "🏧").repeat(24)
  expect named(" {longest} ").text == longest
  expect Name.of("{longest}x") is none
}

test "names match whatever their case, but an accent makes another name" {
  expect named("Peñón").matches(named(each("PEÑÓN", " peñón ", "Pen\u{303}o\u{301}n")))
  expect not named("Peñón").matches(named(each("Penon", "Peñon", "Peñón 2")))
}

const unlike_names: List<Text> = [
  "La Merced", "LaMerced", "La Mer ced", "La Merce\u{301}d", "La Merced 2", "L\u{430} Merced",
  "Central de Abasto Nave 1", "Central de Abasto Nave 2",
]

test "however two names are spaced, they match just if they're the same name" (seed: Int) {
  var rng = random.new(seed)
  for one in unlike_names {
    for other in unlike_names {
      spelled = [one, other].filter_map(name => Name.of(draw_spelling(edit rng, name)))
      expect spelled.size == 2 and spelled[0].matches(spelled[1]) == (one == other)
    }
  }
}

test "however it's spaced, a name with nothing visible or 25 characters is refused" (seed: Int) {
  var rng = random.new(seed)
  for name in ["", " ", "Central de Abasto Nave 10"] {
    expect Name.of(draw_spelling(edit rng, name)) is none
  }
}

test "a name that's after a place is the one that typing the place gives" (place: Place) {
  expect Name.after(place) == named(place.label)
}

test "a name is saved as its text, and a bad one isn't read" {
  expect json.encode(named("Peñón")) == `"Peñón"`
  expect json.try_decode<Name>(`"Peñón"`) == named("Peñón")
  expect json.try_decode<Name>(`" "`) is none
}
