import json
import random
import unicode
import ../../testing/generators { draw_load, draw_spelling }
import ../../testing/model { as_seen }
import ../../testing/values { named }
import ../clauses { Clause }
import ../names { no_name }
import ../places { Place }
import ../plan { read_plan }

test "a plan from before machines had names is the first five, with its loads and slot" {
  loads = `[{"fifties":1},{"hundreds":2},{"two_hundreds":3},{"five_hundreds":4},{}]`
  text = `{"clauses":[{"id":4,"wish":"drain_evenly"}],"slot":7,"loads":` + loads + "}"
  upgraded = read_plan(text) else panic("it's a plan")
  expect upgraded.clauses == [Clause { id: 4, wish: :drain_evenly }]
  expect upgraded.fleet.machines.map(it => "{it.name} {it.place.name} {it.load.pesos()} {it.slot}")
    == [
      "Metro metro 50 7",
      "Market market 200 7",
      "Factory factory 600 7",
      "Mall mall 2000 7",
      "Village village 0 7",
    ]
  expect read_plan(json.encode(upgraded)) == upgraded
}

test "the stand-in for an invisible name is the one that typing it gives" {
  expect no_name == named("(no name)")
}

test "a taken name gets the first number that's free, and is cut short to make room for it" {
  taken = ["Sur", "SUR (2)", "Sur (4)", "Central de Abasto Nave 1"].map(name => named(name))
  expect ["Norte", "sur", "Central de Abasto Nave 1"].map(name => named(name).unlike(taken).text)
    == ["Norte", "sur (3)", "Central de Abasto Na (2)"]
}

// These include the names that a renaming would try first, and some with no room for a number.
const clashing_names: List<Text> = [
  "",
  "(no name)",
  "(no name) (2)",
  "Sur",
  "SUR (2)",
  "Sur (3)",
  "Central de Abasto Nave 1",
  "Central de Abasto Na (2)",
]

// Up to 20 names that the page allowed in one plan, when every space and character counted.
fn draw_old_names(edit rng: random.Rng) -> List<Text> {
  var names: List<Text> = ["👨‍👩‍👧".repeat(24)]
  for _ in 0..rng.below(60) {
    plain = clashing_names[rng.below(clashing_names.size)]
    spellings = [plain, plain.replace(" ", "\u{a0}"), draw_spelling(edit rng, plain)]
    name = Text(unicode.trim(spellings[rng.below(3)]))
    is_taken = names.any(other => unicode.name_key(other) == unicode.name_key(name))
    if 1 <= unicode.grapheme_count(name) <= 24 and not is_taken and names.size < 20 {
      names.push(name)
    }
  }

  names
}

test "a plan from when spaces told names apart keeps its machines, and no two look alike" (
  seed: Int,
) {
  var rng = random.new(seed)
  names = draw_old_names(edit rng)
  loads = names.map(_ => draw_load(edit rng))
  machines = List.filled_by(
    names.size,
    n => json.fill(
      `{"id":?,"name":?,"place":?,"load":?,"slot":?}`,
      30 - n,
      names[n],
      Place.all[n % 5],
      loads[n],
      n + 1,
    ),
  )

  fleet = `{"machines":[` + machines.join(",") + `],"next_id":41}`
  text = `{"stet_version":2,"clauses":[{"id":4,"wish":"drain_evenly"}],"fleet":` + fleet + "}"
  opened = read_plan(text) else panic("it's a plan")
  expect opened.clauses == [Clause { id: 4, wish: :drain_evenly }]
  expect opened.fleet.machines.size == names.size
  expect json.encode(opened).contains(`"next_id":41`)

  (before, after) = (names.map(as_seen), opened.fleet.machines.map(it => as_seen(it.name.text)))
  expect Set.of(after).size == names.size and not after.has("")
  for n, it in opened.fleet.machines {
    expect (it.id, it.place, it.load, it.slot) == (30 - n, Place.all[n % 5], loads[n], n + 1)
    keeps_name = before[n] != "" and not before[..n].has(before[n])
    expect if keeps_name { it.name.text == names[n] } else { not before.has(after[n]) }
  }

  expect read_plan(json.encode(opened)) == opened
}
