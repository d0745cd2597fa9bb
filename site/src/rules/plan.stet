// Everything that the operator decides: her clauses and her machines.
import json { Json }
import ./clauses { Clause }
import ./machines { Fleet }
import ./places { Place }
import ./presets { Preset, are_her_own }
import ./replay { Run }
import ./weekend { Traffic, queue_at }

part old_saves/plan

// No clause in a plan has this id.
pub const unsaved_id = 0

pub data Plan {
  // These are in order of rank, highest first.
  clauses: List<Clause> = [],
  fleet: Fleet = Fleet.first_five(),
}

pub Plan is Json {
  is_saved = true
  version = 2
  fn upgrade(take old: FiveMachinePlan) -> Plan {
    Plan { clauses: old.clauses, fleet: Fleet.first_five(loads: old.loads, slot: old.slot) }
  }
}

// The page draws and ranks the clauses by their ids, so if a saved plan's won't do, it gets new
// ones.
pub fn read_plan(text: Str) -> Plan? {
  var saved = try json.try_decode<Plan>(text)
  ids = saved.clauses.map(clause => clause.id)
  if ids.any(id => id <= unsaved_id) or Set.of(ids).size < ids.size {
    for n in 0..ids.size { saved.clauses[n].id = n + 1 }
  }

  saved
}

// Replays every machine, in the plan's order.
pub fn Plan.replay_all(self, traffic: [Traffic]) -> List<Run> {
  claim never panics
  claim terminates
  claim result.size == @fleet.machines.size
  claim every n, run in result {
    machine = @fleet.machines[n]
    run.place == machine.place and run.slot == machine.slot and run.load() == machine.load
  }

  claim every n, run in result {
    run.is_replay_of(@clauses, queue_at(@fleet.machines[n].name, traffic))
  }

  @fleet.machines.map(
    it => replay.replay(it.place, it.load, it.slot, @clauses, queue_at(it.name, traffic))
  )
}

// The withdrawals that `replay_all` gives to no machine.
pub fn Plan.left_out(self, traffic: [Traffic]) -> List<Traffic> {
  claim result
    == traffic.filter(it => not @fleet.machines.any(machine => machine.name.key == it.name.key))

  traffic.filter(it => not @fleet.has_name(it.name))
}

// Where a clause that the operator was shown is now, or none if another tab has since deleted or
// rewritten it. Its id can't tell, since ids are used again. It may have been switched on or off.
pub fn Plan.rank_of(self, shown: Clause) -> Size? {
  @clauses.find_where(clause => Clause { ..clause, is_on: shown.is_on } == shown)
}

pub fn Plan.still_has(self, shown: Clause) -> Bool { @rank_of(shown) is not none }

// Saves an edit in place of the clause that was opened. If that isn't there, the edit is a new
// clause, and goes to the top so that it's sure to have a say. Returns its rank.
pub fn Plan.put(edit self, opened: Clause, edited: Clause) -> ignorable Size {
  spec before = old @clauses
  claim @fleet == old @fleet
  claim if before.find_where(other => Clause { ..other, is_on: opened.is_on } == opened)
      is some(rank) {
    saved = Clause { ..edited, id: opened.id, is_on: before[rank].is_on }
    result == rank and @clauses == before[..rank] + [saved] + before[rank + 1..]
  } else {
    result == 0
      and @clauses.size == before.size + 1
      and @clauses[1..] == before
      and Clause { ..@clauses[0], id: edited.id } == edited
      and @clauses[0].id != unsaved_id
      and every other in before { other.id != @clauses[0].id }
  }

  // Whatever has happened since the editor opened, no clause is lost but the one that it showed.
  claim every other in before {
    @clauses.has(other) or Clause { ..other, is_on: opened.is_on } == opened
  }

  // No clause is switched on or off.
  claim every other in before {
    any kept in @clauses { kept.id == other.id and kept.is_on == other.is_on }
  }

  if @rank_of(opened) is some(rank) {
    @clauses[rank] = Clause { ..edited, id: opened.id, is_on: @clauses[rank].is_on }
    rank
  } else {
    id = 1 + max(unsaved_id, @clauses.map(other => other.id).max() else unsaved_id)
    @clauses.insert(0, Clause { ..edited, id })
    0
  }
}

// `once_on` is the plan with an edit saved and switched on. `is_on` says whether saving is enough.
pub data Proposal { once_on: Plan, is_on: Bool }

pub fn Plan.proposal(self, opened: Clause, edited: Clause) -> Proposal {
  var once_on = copy self
  rank = once_on.put(opened, edited)
  is_on = replace(edit once_on.clauses[rank].is_on, true)
  Proposal { once_on, is_on }
}

// Replaces the clauses with a preset's, unless they're the operator's own and aren't the ones that
// she has agreed to give up, as when another tab has changed them since.
pub fn Plan.start_from(edit self, preset: Preset, given_up: [Clause]) {
  spec before = old @clauses
  claim @fleet == old @fleet
  claim @clauses
    == if before == given_up or not are_her_own(before) { preset.clauses() } else { before }

  // No clause goes without her consent, unless a preset can bring it back.
  claim @clauses == before or before == given_up or every lost in before {
    any source: Preset {
      any same in source.clauses() {
        Clause { ..lost, id: same.id, places: same.places } == same
          and every place: Place { lost.places.has(place) == same.places.has(place) }
      }
    }
  }

  if @clauses == given_up or not are_her_own(@clauses) { @clauses = preset.clauses() }
}
