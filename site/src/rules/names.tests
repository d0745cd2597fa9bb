import json

pub fn named(text: Str) -> Name { Name.of(text) else panic("the test gives a name") }

test "a name has 1 to 24 characters, without its outer spaces" {
  expect Name.of(each("", "   ", "\u{a0}\t", "x".repeat(25))) is none
  expect named(" \u{a0}La Merced 2 ").text == "La Merced 2"

  longest = each("x", "ñ", "n\u{303}", "🏧").repeat(24)
  expect named(" {longest} ").text == longest
  expect Name.of("{longest}x") is none
}

test "names match whatever their case, but an accent makes another name" {
  expect named("Peñón").matches(named(each("PEÑÓN", " peñón ", "Pen\u{303}o\u{301}n")))
  expect not named("Peñón").matches(named(each("Penon", "Peñon", "Peñón 2")))
}

test "a name that's after a place is the one that typing the place gives" (place: Place) {
  expect Name.after(place) == named(place.label)
}

test "a name is saved as its text, and a bad one isn't read" {
  expect json.encode(named("Peñón")) == `"Peñón"`
  expect json.try_decode<Name>(`"Peñón"`) == named("Peñón")
  expect json.try_decode<Name>(`" "`) is none
}
