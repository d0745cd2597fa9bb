import ./plan { Plan }
import ./tally { Tally }
import ./weekend { invent }

fn refusals(preset: Preset) -> Int {
  Tally.of(Plan { clauses: preset.clauses() }.replay_all(invent(:payday, 1))).refused
}

test "on the page's first weekend, the presets do as their summaries say" {
  expect refusals(:lasting) == 0
  expect 0 < refusals(:first_draft) < refusals(:generous)
}

// The page finds a rule by its id, to edit, switch, move or delete it.
test "each clause of a preset has an id of its own" (preset: Preset) {
  ids = preset.clauses().map(clause => clause.id)
  expect Set.of(ids).size == ids.size and not ids.has(plan.unsaved_id)
}
