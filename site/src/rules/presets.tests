import ./customers { Crowd }
import ./notes { Note }
import ./plan { Plan, unsaved_id }
import ./tally { Tally }
import ./weekend { Weekend }

fn refusals(preset: Preset) -> Int {
  plan = Plan { clauses: preset.clauses() }
  Tally.of(plan.replay_all(Weekend.invented(:payday, 1).traffic(plan.fleet.machines))).refused
}

test "on the page's first weekend, the presets do as their summaries say" {
  expect refusals(:lasting) == 0
  expect 0 < refusals(:first_draft) < refusals(:generous)
}

// The page finds a rule by its id, to edit, switch, move or delete it.
test "each clause of a preset has an id of its own" (preset: Preset) {
  ids = preset.clauses().map(clause => clause.id)
  expect Set.of(ids).size == ids.size and not ids.has(unsaved_id)
}

fn checksum_of_notes(preset: Preset, crowd: Crowd) -> Int {
  plan = Plan { clauses: preset.clauses() }
  var sum = 0
  for run in plan.replay_all(Weekend.invented(crowd, 1).traffic(plan.fleet.machines)) {
    for entry in run.entries {
      for note in Note.all {
        sum = (sum * 61 + (entry.paid?.count(note) else 0)) % 1_000_003
      }
    }
  }

  sum
}

// The numbers come from the page as it was before it had "Keep back".
test "every preset pays the notes that it always has" {
  expect Preset.all.map(preset => checksum_of_notes(preset, :aguinaldo))
    == [437204, 65786, 737714, 255663]
}
