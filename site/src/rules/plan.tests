import json
import random
import unicode
import ../testing/generators { draw_load, draw_spelling }
import ../testing/model { as_seen }

test "a saved plan keeps its rules, and is read with ids that are positive and all differ" (
  drawn: List<u8>,
) {
  ids = drawn[..min(drawn.size, 4)].map(n => Int(n) % 8 - 1)
  rules = List.filled_by(ids.size, n => Clause { id: ids[n], wish: :at_least(n, :small) })
  fleet = Fleet.first_five(slot: 7)
  read_back = read_plan(json.encode(Plan { clauses: rules, fleet })) else panic("it's a plan")
  expect read_back.fleet == fleet
  expect read_back.clauses.map(clause => clause.wish) == rules.map(clause => clause.wish)

  read_ids = read_back.clauses.map(clause => clause.id)
  expect are_sound(read_ids)
  expect read_ids == ids or not are_sound(ids)
}

fn are_sound(ids: [Int]) -> Bool {
  ids.all(id => id > 0 and ids.count(other => other == id) == 1)
}

test "a plan from before machines had names is the first five, with its loads and slot" {
  loads = `[{"fifties":1},{"hundreds":2},{"two_hundreds":3},{"five_hundreds":4},{}]`
  text = `{"clauses":[{"id":4,"wish":"drain_evenly"}],"slot":7,"loads":` + loads + "}"
  upgraded = read_plan(text) else panic("it's a plan")
  expect upgraded.clauses == [Clause { id: 4, wish: :drain_evenly }]
  expect upgraded.fleet.machines.map(it => "{it.name} {it.place.name} {it.load.pesos()} {it.slot}")
    == [
      "Metro metro 50 7",
      "Market market 200 7",
      "Factory factory 600 7",
      "Mall mall 2000 7",
      "Village village 0 7",
    ]
  expect read_plan(json.encode(upgraded)) == upgraded
}

test "a saved plan isn't read if two of its machines share a name or an id" {
  text = json.encode(Plan {})
  (sound, damaged) = each((`"Market"`, `"METRO"`), (`"id":2`, `"id":1`), (`"id":2`, `"id":6`))
  expect read_plan(text) == Plan {} and read_plan(text.replace(sound, damaged)) is none
}

// These include the names that a renaming would try first, and some with no room for a number.
const clashing_names: List<Text> = [
  "",
  "(no name)",
  "(no name) (2)",
  "Sur",
  "SUR (2)",
  "Sur (3)",
  "Central de Abasto Nave 1",
  "Central de Abasto Na (2)",
]

// Up to 20 names that the page allowed in one plan, when every space and character counted.
fn draw_old_names(edit rng: random.Rng) -> List<Text> {
  var names: List<Text> = ["👨‍👩‍👧".repeat(24)]
  for _ in 0..rng.below(60) {
    plain = clashing_names[rng.below(clashing_names.size)]
    spellings = [plain, plain.replace(" ", "\u{a0}"), draw_spelling(edit rng, plain)]
    name = Text(unicode.trim(spellings[rng.below(3)]))
    is_taken = names.any(other => unicode.name_key(other) == unicode.name_key(name))
    if 1 <= unicode.grapheme_count(name) <= 24 and not is_taken and names.size < 20 {
      names.push(name)
    }
  }

  names
}

test "a plan from when spaces told names apart keeps its machines, and no two look alike" (
  seed: Int,
) {
  var rng = random.new(seed)
  names = draw_old_names(edit rng)
  loads = names.map(_ => draw_load(edit rng))
  machines = List.filled_by(
    names.size,
    n => json.fill(
      `{"id":?,"name":?,"place":?,"load":?,"slot":?}`,
      30 - n,
      names[n],
      Place.all[n % 5],
      loads[n],
      n + 1,
    ),
  )

  fleet = `{"machines":[` + machines.join(",") + `],"next_id":41}`
  text = `{"stet_version":2,"clauses":[{"id":4,"wish":"drain_evenly"}],"fleet":` + fleet + "}"
  opened = read_plan(text) else panic("it's a plan")
  expect opened.clauses == [Clause { id: 4, wish: :drain_evenly }]
  expect opened.fleet.machines.size == names.size
  expect json.encode(opened).contains(`"next_id":41`)

  (before, after) = (names.map(as_seen), opened.fleet.machines.map(it => as_seen(it.name.text)))
  expect Set.of(after).size == names.size and not after.has("")
  for n, it in opened.fleet.machines {
    expect (it.id, it.place, it.load, it.slot) == (30 - n, Place.all[n % 5], loads[n], n + 1)
    keeps_name = before[n] != "" and not before[..n].has(before[n])
    expect if keeps_name { it.name.text == names[n] } else { not before.has(after[n]) }
  }

  expect read_plan(json.encode(opened)) == opened
}
