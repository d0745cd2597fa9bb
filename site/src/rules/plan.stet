// Everything that the operator decides: her clauses, what each machine is loaded with, and the
// slot.
import json { Json }
import ./clauses { Clause }
import ./mixes { Slot }
import ./notes { Bundle }
import ./places { Place }
import ./replay { Run }
import ./weekend { Visit, queue_at }

// No clause in a plan has this id.
pub const unsaved_id = 0

table usual_load(place: Place) -> Bundle {
  :metro   => Bundle { fifties: 500, hundreds: 1200, two_hundreds: 1300, five_hundreds: 850 }
  :market  => Bundle { fifties: 500, hundreds: 1100, two_hundreds: 1200, five_hundreds: 800 }
  :factory => Bundle { fifties: 300, hundreds: 800, two_hundreds: 1700, five_hundreds: 2000 }
  :mall    => Bundle { fifties: 200, hundreds: 800, two_hundreds: 1500, five_hundreds: 1950 }
  :village => Bundle { fifties: 300, hundreds: 600, two_hundreds: 800, five_hundreds: 650 }
}

pub data Plan {
  // These are in order of rank, highest first.
  clauses: List<Clause> = [],
  // These are in the order of `Place.all`.
  loads: List<Bundle> = Place.all.map(usual_load),
  slot: Slot = 40,
} where loads.size == Place.all.size

Plan is Json

pub fn Plan.load_at(self, place: Place) -> Bundle { @loads[Int(place)] }

// Replays every machine, in the order of `Place.all`.
pub fn Plan.replay_all(self, visits: [Visit]) -> List<Run> {
  claim never panics
  claim terminates
  claim result.size == Place.all.size
  claim every n, run in result {
    run.place == Place.all[n] and run.slot == @slot and run.load() == @loads[n]
  }

  claim every run in result { run.is_replay_of(@clauses, queue_at(run.place, visits)) }

  Place.all.map(
    place => replay.replay(place, @load_at(place), @slot, @clauses, queue_at(place, visits))
  )
}

// Replaces the clause that has this one's id. If there's none, the clause is new, and goes to the
// top so that it's sure to have a say.
pub fn Plan.put(edit self, clause: Clause) {
  spec before = old @clauses
  claim @loads == old @loads and @slot == old @slot
  claim if before.find_where(other => other.id == clause.id) is some(rank) {
    @clauses == before[..rank] + [clause] + before[rank + 1..]
  } else {
    @clauses.size == before.size + 1
      and @clauses[1..] == before
      and Clause { ..@clauses[0], id: clause.id } == clause
      and every other in before { other.id != @clauses[0].id }
  }

  if @clauses.find_where(other => other.id == clause.id) is some(rank) {
    @clauses[rank] = clause
  } else {
    id = 1 + (@clauses.map(other => other.id).max() else unsaved_id)
    @clauses.insert(0, Clause { ..clause, id })
  }
}
