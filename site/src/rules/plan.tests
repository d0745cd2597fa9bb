import json

test "a saved plan keeps its rules, and is read with ids that are positive and all differ" (
  drawn: List<u8>,
) {
  ids = drawn[..min(drawn.size, 4)].map(n => Int(n) % 8 - 1)
  rules = List.filled_by(ids.size, n => Clause { id: ids[n], wish: :at_least(n, :small) })
  read_back = read_plan(json.encode(Plan { clauses: rules, slot: 7 })) else panic("it's a plan")
  expect read_back.slot == 7
  expect read_back.clauses.map(clause => clause.wish) == rules.map(clause => clause.wish)

  read_ids = read_back.clauses.map(clause => clause.id)
  expect are_sound(read_ids)
  expect read_ids == ids or not are_sound(ids)
}

fn are_sound(ids: [Int]) -> Bool {
  ids.all(id => id > 0 and ids.count(other => other == id) == 1)
}
