// The figures by which a weekend is judged.
import ./clauses { Clause }
import ./clock { Minute }
import ./replay { Entry, Run }

pub data Tally {
  paid: Int = 0,
  refused: Int = 0,
  pesos_refused: Int = 0,
  // How many payments had at least one small note.
  with_small: Int = 0,
  notes: Int = 0,
  first_refusal: Minute? = none,
}

spec fn total(runs: [Run], figure: fn(Entry) -> Int) -> Int {
  runs.sum(run => run.entries.sum(figure))
}

spec fn how_many(runs: [Run], counts: fn(Entry) -> Bool) -> Int {
  runs.sum(run => run.entries.count(counts))
}

spec fn has_no_refusal_before(minute: Minute?, entries: [Entry]) -> Bool {
  every entry in entries {
    entry.paid is not none or (minute is some(first) and first <= entry.minute)
  }
}

pub fn Tally.of(runs: [Run]) -> Tally {
  claim result.paid == how_many(runs, entry => entry.paid is not none)
  claim result.refused == how_many(runs, entry => entry.paid is none)
  claim result.with_small
    == how_many(runs, entry => entry.paid is some(mix) and mix.fifties + mix.hundreds > 0)
  claim result.pesos_refused
    == total(runs, entry => if entry.paid is none { entry.amount } else { 0 })
  claim result.notes == total(runs, entry => entry.paid?.note_count() else 0)

  // Somebody was refused at that time, and nobody before it.
  claim if result.first_refusal is some(first) {
    any run in runs {
      any entry in run.entries { entry.paid is none and entry.minute == first }
    }
  }

  claim every run in runs { has_no_refusal_before(result.first_refusal, run.entries) }

  var tally = Tally {}
  for done, run in runs {
    invariant every earlier in runs[..done] {
      has_no_refusal_before(tally.first_refusal, earlier.entries)
    }

    for n, entry in run.entries {
      invariant every earlier in runs[..done] {
        has_no_refusal_before(tally.first_refusal, earlier.entries)
      }

      invariant has_no_refusal_before(tally.first_refusal, run.entries[..n])

      if entry.paid is some(mix) {
        tally.paid += 1
        tally.notes += mix.note_count()
        if mix.small_count() > 0 { tally.with_small += 1 }
      } else {
        tally.refused += 1
        tally.pesos_refused += entry.amount
        tally.first_refusal = min(entry.minute, tally.first_refusal else entry.minute)
      }
    }
  }

  tally
}

pub fn Tally.withdrawals(self) -> Int { @paid + @refused }

// How many payments a clause applied to, and how many of those met it in full.
pub data Reach { applied: Int = 0, met: Int = 0 }

// Whether the run's nth entry is a payment that the clause applied to.
spec fn is_reached(clause: Clause, run: Run, n: Int) -> Bool {
  0 <= n < run.entries.size
    and run.entries[n].paid is not none
    and clause.applies_to(run.request(n))
}

// Whether it also missed the clause by no notes, and took none that the clause keeps back.
spec fn is_met(clause: Clause, run: Run, n: Int) -> Bool {
  is_reached(clause, run, n)
    and run.entries[n].paid is some(mix)
    and clause.wish.missed_by(mix, run.stocks[n]) == 0
    and not clause.wish.loses_kept_notes(mix, run.stocks[n])
}

spec fn count_entries(runs: [Run], counts: fn(Run, Int) -> Bool) -> Int {
  runs.sum(run => range_list(0, run.entries.size).count(n => counts(run, n)))
}

pub fn Reach.of(clause: Clause, runs: [Run]) -> Reach {
  claim result.applied == count_entries(runs, (run, n) => is_reached(clause, run, n))
  claim if clause.wish.names_a_count() {
    result.met == count_entries(runs, (run, n) => is_met(clause, run, n))
  }

  var reach = Reach {}
  for done, run in runs {
    invariant if clause.wish.names_a_count() {
      reach.met == count_entries(runs[..done], (it, m) => is_met(clause, it, m))
    }

    spec met_before = reach.met
    for n, entry in run.entries {
      invariant if clause.wish.names_a_count() {
        reach.met == met_before + range_list(0, n).count(m => is_met(clause, run, m))
      }

      mix = entry.paid else continue
      request = run.request(n)
      if clause.standing(request) != :applies { continue }
      reach.applied += 1
      if clause.wish.cost(mix, request.stock) == 0 { reach.met += 1 }
    }
  }

  reach
}
