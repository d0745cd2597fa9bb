// The figures by which a weekend is judged.
import ./clock { Minute }
import ./replay { Run }

pub data Tally {
  paid: Int = 0,
  refused: Int = 0,
  pesos_refused: Int = 0,
  // How many payments had at least one small note.
  with_small: Int = 0,
  notes: Int = 0,
  first_refusal: Minute? = none,
}

pub fn Tally.of(runs: [Run]) -> Tally {
  var tally = Tally {}
  for run in runs {
    for entry in run.entries {
      if entry.paid is some(mix) {
        tally.paid += 1
        tally.notes += mix.note_count()
        if mix.small_count() > 0 { tally.with_small += 1 }
      } else {
        tally.refused += 1
        tally.pesos_refused += entry.amount
        tally.first_refusal = min(entry.minute, tally.first_refusal else entry.minute)
      }
    }
  }

  tally
}

pub fn Tally.visits(self) -> Int { @paid + @refused }
