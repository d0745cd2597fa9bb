import ./plan { Plan }
import ./tally { Tally }
import ./weekend { invent }

fn refusals(preset: Preset) -> Int {
  Tally.of(Plan { clauses: preset.clauses() }.replay_all(invent(:payday, 1))).refused
}

test "on the page's first weekend, the presets do as their summaries say" {
  expect refusals(:lasting) == 0
  expect 0 < refusals(:first_draft) < refusals(:generous)
}
