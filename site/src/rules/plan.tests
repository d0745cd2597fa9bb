import json

test "a saved plan keeps its rules, and is read with ids that are positive and all differ" (
  drawn: List<u8>,
) {
  ids = drawn[..min(drawn.size, 4)].map(n => Int(n) % 8 - 1)
  rules = List.filled_by(ids.size, n => Clause { id: ids[n], wish: :at_least(n, :small) })
  fleet = Fleet.first_five(slot: 7)
  read_back = read_plan(json.encode(Plan { clauses: rules, fleet })) else panic("it's a plan")
  expect read_back.fleet == fleet
  expect read_back.clauses.map(clause => clause.wish) == rules.map(clause => clause.wish)

  read_ids = read_back.clauses.map(clause => clause.id)
  expect are_sound(read_ids)
  expect read_ids == ids or not are_sound(ids)
}

fn are_sound(ids: [Int]) -> Bool {
  ids.all(id => id > 0 and ids.count(other => other == id) == 1)
}

test "a saved plan isn't read if two of its machines share a name or an id" {
  text = json.encode(Plan {})
  (sound, damaged) = each((`"Market"`, `"METRO"`), (`"id":2`, `"id":1`), (`"id":2`, `"id":6`))
  expect read_plan(text) == Plan {} and read_plan(text.replace(sound, damaged)) is none
}
