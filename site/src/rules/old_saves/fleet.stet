// A fleet as it was saved when names could differ in just their spaces, or be invisible.
part of machines

import ../names { VerbatimName, no_name }

data VerbatimMachine { id: Int, name: VerbatimName, place: Place, load: Bundle, slot: Slot }

pub VerbatimMachine is Json

type VerbatimFleet { machines: List<VerbatimMachine>, next_id: Int }
  claim 1 <= @machines.size <= max_machines
  claim 0 < @next_id and every machine in @machines { 0 < machine.id < @next_id }
  // allow(slow-guard): there are 20 machines at most.
  claim every later in 0..@machines.size {
    every earlier in 0..later { @machines[earlier].id != @machines[later].id }
  }

pub VerbatimFleet is Json

// The first machine of each name keeps it. The rest get names that no other has, or is to keep.
fn VerbatimFleet.with_distinct_names(self) -> Fleet {
  claim result.next_id == @next_id and result.machines.size == @machines.size
  claim every n, it in result.machines { @machines[n].named(it.name) == it }

  saved_names = @machines.filter_map(it => Name.of(it.name.text))
  var machines = List<Machine>()
  for n, it in @machines {
    invariant machines.size == n and every m, done in machines {
      @machines[m].named(done.name) == done
        and every earlier in 0..m { not machines[earlier].name.matches(done.name) }
    }

    given = machines.map(machine => machine.name)
    name = match Name.of(it.name.text) {
      some(own) if not given.any(other => other.matches(own)) => own
      own => (own else no_name).unlike(given + copy saved_names)
    }

    machines.push(it.named(name))
  }

  Fleet { machines, next_id: @next_id }
}

fn VerbatimMachine.named(self, name: Name) -> Machine {
  Machine { id: @id, name, place: @place, load: @load, slot: @slot }
}
