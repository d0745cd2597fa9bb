import ./plan { Plan }
import ./tally { Tally }
import ./weekend { Weekend }

fn refusals(preset: Preset) -> Int {
  setup = Plan { clauses: preset.clauses() }
  Tally.of(setup.replay_all(Weekend.invented(:payday, 1).traffic(setup.fleet.machines))).refused
}

test "on the page's first weekend, the presets do as their summaries say" {
  expect refusals(:lasting) == 0
  expect 0 < refusals(:first_draft) < refusals(:generous)
}

// The page finds a rule by its id, to edit, switch, move or delete it.
test "each clause of a preset has an id of its own" (preset: Preset) {
  ids = preset.clauses().map(clause => clause.id)
  expect Set.of(ids).size == ids.size and not ids.has(plan.unsaved_id)
}
