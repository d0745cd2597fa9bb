// The figures by which a weekend is judged.
import ./clauses { Clause }
import ./clock { Minute }
import ./replay { Run }

pub data Tally {
  paid: Int = 0,
  refused: Int = 0,
  pesos_refused: Int = 0,
  // How many payments had at least one small note.
  with_small: Int = 0,
  notes: Int = 0,
  first_refusal: Minute? = none,
}

pub fn Tally.of(runs: [Run]) -> Tally {
  var tally = Tally {}
  for run in runs {
    for entry in run.entries {
      if entry.paid is some(mix) {
        tally.paid += 1
        tally.notes += mix.note_count()
        if mix.small_count() > 0 { tally.with_small += 1 }
      } else {
        tally.refused += 1
        tally.pesos_refused += entry.amount
        tally.first_refusal = min(entry.minute, tally.first_refusal else entry.minute)
      }
    }
  }

  tally
}

pub fn Tally.visits(self) -> Int { @paid + @refused }

// How many payments a clause applied to, and how many of those met it in full.
pub data Reach { applied: Int = 0, met: Int = 0 }

pub fn Reach.of(clause: Clause, runs: [Run]) -> Reach {
  var reach = Reach {}
  for run in runs {
    for n, entry in run.entries {
      mix = entry.paid else continue
      request = run.request(n)
      if clause.standing(request) != :applies { continue }
      reach.applied += 1
      if clause.wish.cost(mix, request.stock) == 0 { reach.met += 1 }
    }
  }

  reach
}
