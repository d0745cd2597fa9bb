import json

test "a saved plan is read just when its ids are positive and all differ" (drawn: List<u8>) {
  ids = drawn[..min(drawn.size, 4)].map(n => Int(n) % 8 - 1)
  rules = ids.map(id => json.encode(Clause { id, wish: :fewest_notes }))
  read_back = json.try_decode<Plan>(`{"clauses":[` + rules.join(",") + "]}")
  expect (read_back is not none) == ids.all(id => id > 0 and ids.count(other => other == id) == 1)
}
