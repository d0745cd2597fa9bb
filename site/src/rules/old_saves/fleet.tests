import random
import unicode
import ../../testing/generators { draw_load, draw_spelling }
import ../../testing/model { as_seen }
import ../clauses { Clause }
import ../plan { read_plan }

// These include the names that a renaming would try first, and some with no room for a number.
const clashing_names: List<Text> = [
  "",
  "(no name)",
  "(no name) (2)",
  "Sur",
  "SUR (2)",
  "Sur (3)",
  "Central de Abasto Nave 1",
  "Central de Abasto Na (2)",
]

// Up to 20 names that the page allowed in one plan, when every space and character counted.
fn draw_old_names(edit rng: random.Rng) -> List<Text> {
  var names: List<Text> = ["👨‍👩‍👧".repeat(24)]
  for _ in 0..rng.below(60) {
    plain = clashing_names[rng.below(clashing_names.size)]
    spellings = [plain, plain.replace(" ", "\u{a0}"), draw_spelling(edit rng, plain)]
    name = Text(unicode.trim(spellings[rng.below(3)]))
    is_taken = names.any(other => unicode.name_key(other) == unicode.name_key(name))
    if 1 <= unicode.grapheme_count(name) <= 24 and not is_taken and names.size < 20 {
      names.push(name)
    }
  }

  names
}

test "a plan from when spaces told names apart keeps its machines, and no two look alike" (
  seed: Int,
) {
  var rng = random.new(seed)
  names = draw_old_names(edit rng)
  loads = names.map(_ => draw_load(edit rng))
  machines = List.filled_by(
    names.size,
    n => json.fill(
      `{"id":?,"name":?,"place":?,"load":?,"slot":?}`,
      30 - n,
      names[n],
      Place.all[n % 5],
      loads[n],
      n + 1,
    ),
  )

  fleet = `{"machines":[` + machines.join(",") + `],"next_id":41}`
  text = `{"stet_version":2,"clauses":[{"id":4,"wish":"drain_evenly"}],"fleet":` + fleet + "}"
  opened = read_plan(text) else panic("it's a plan")
  expect opened.clauses == [Clause { id: 4, wish: :drain_evenly }]
  expect opened.fleet.machines.size == names.size
  expect json.encode(opened).contains(`"next_id":41`)

  (before, after) = (names.map(as_seen), opened.fleet.machines.map(it => as_seen(it.name.text)))
  expect Set.of(after).size == names.size and not after.has("")
  for n, it in opened.fleet.machines {
    expect (it.id, it.place, it.load, it.slot) == (30 - n, Place.all[n % 5], loads[n], n + 1)
    keeps_name = before[n] != "" and not before[..n].has(before[n])
    expect if keeps_name { it.name.text == names[n] } else { not before.has(after[n]) }
  }

  expect read_plan(json.encode(opened)) == opened
}
