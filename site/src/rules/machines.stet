// The operator's cash machines.
import json { Json }
import ./mixes { Slot }
import ./names { Name }
import ./notes { Bundle, Note }
import ./places { Place }

part old_saves/fleet

pub const max_machines = 20
pub const usual_slot = 40

pub table usual_load(place: Place) -> Bundle {
  :metro   => Bundle { fifties: 500, hundreds: 1200, two_hundreds: 1300, five_hundreds: 850 }
  :market  => Bundle { fifties: 500, hundreds: 1100, two_hundreds: 1200, five_hundreds: 800 }
  :factory => Bundle { fifties: 300, hundreds: 800, two_hundreds: 1700, five_hundreds: 2000 }
  :mall    => Bundle { fifties: 200, hundreds: 800, two_hundreds: 1500, five_hundreds: 1950 }
  :village => Bundle { fifties: 300, hundreds: 600, two_hundreds: 800, five_hundreds: 650 }
}

// The load is what it starts the weekend with.
pub data Machine { key id: Int, name: Name, place: Place, load: Bundle, slot: Slot }

Machine is Json

fn Machine.usual(id: Int, name: Name, place: Place) -> Machine {
  Machine { id, name, place, load: usual_load(place), slot: usual_slot }
}

// An id is never used twice, so it tells a machine from one that has taken its name.
pub type Fleet { pub readonly machines: List<Machine>, next_id: Int }
  claim 1 <= @machines.size <= max_machines
  claim 0 < @next_id and every machine in @machines { 0 < machine.id < @next_id }
  // allow(slow-guard): there are 20 machines at most.
  claim every later in 0..@machines.size {
    every earlier in 0..later {
      @machines[earlier].id != @machines[later].id
        and not @machines[earlier].name.matches(@machines[later].name)
    }
  }

pub Fleet is Json {
  version = 2
  fn upgrade(take old: VerbatimFleet) -> Fleet { old.with_distinct_names() }
}

pub fn first_id_at(place: Place) -> Int { Int(place) + 1 }

// The five that the page opens with. The loads are in the order of `Place.all`.
pub fn Fleet.first_five(
  loads: [Bundle] = Place.all.map(usual_load),
  slot: Slot = usual_slot,
) -> Fleet {
  require loads.size == Place.all.size
  claim result.machines.size == 5
  claim every place: Place {
    result.machines[Int(place)] == Machine {
      id: first_id_at(place),
      name: Name.after(place),
      place,
      load: loads[Int(place)],
      slot,
    }
  }

  machines = Place.all.map(place => Machine {
    id: first_id_at(place),
    name: Name.after(place),
    place,
    load: loads[Int(place)],
    slot,
  })

  Fleet { machines, next_id: machines.size + 1 }
}

pub fn Fleet.position_of(self, id: Int) -> Size? {
  @machines.find_where(machine => machine.id == id)
}

pub fn Fleet.has_name(self, name: Name) -> Bool {
  @machines.any(machine => machine.name.matches(name))
}

// Whether each of these machines has one of the same name and place among the others.
fn are_among(machines: [Machine], others: [Machine]) -> Bool {
  machines.all(it => others.any(other => other.name.matches(it.name) and other.place == it.place))
}

// The machines' order, loads and slots don't count.
pub fn Fleet.has_names_and_places_of(self, other: Fleet) -> Bool {
  are_among(@machines, other.machines) and are_among(other.machines, @machines)
}

// The machine with what the operator has changed since she opened it. What she left alone stays as
// it is now, though another tab may have changed it.
fn Machine.with_edit(self, opened: Machine, edited: Machine) -> Machine {
  claim result.id == @id
  claim result.name == if edited.name == opened.name { @name } else { edited.name }
  claim result.place == if edited.place == opened.place { @place } else { edited.place }
  claim result.slot == if edited.slot == opened.slot { @slot } else { edited.slot }
  claim every note: Note {
    typed = edited.load.count(note)
    result.load.count(note)
      == if typed == opened.load.count(note) { @load.count(note) } else { typed }
  }

  var machine = copy self
  if edited.name != opened.name { machine.name = edited.name }
  if edited.place != opened.place { machine.place = edited.place }
  if edited.slot != opened.slot { machine.slot = edited.slot }
  for note in Note.all {
    typed = edited.load.count(note)
    if typed != opened.load.count(note) { machine.load = machine.load.with_count(note, typed) }
  }

  machine
}

// Why a machine can't be saved.
pub type Objection = removed | name_taken | full

// A name that she hasn't changed isn't saved, so it can't clash.
pub fn Fleet.objection_to_edit(self, opened: Machine, name: Name) -> Objection? {
  claim (result == :removed) == every machine in @machines { machine.id != opened.id }
  claim result == :removed
    or (result == :name_taken)
      == (name != opened.name
        and any other in @machines { other.id != opened.id and other.name.key == name.key })

  if @position_of(opened.id) is none { return :removed }
  is_taken = @machines.any(other => other.id != opened.id and other.name.matches(name))
  if name != opened.name and is_taken { :name_taken } else { none }
}

// Saves an edit, and returns false if there's an objection to it.
pub fn Fleet.put(edit self, opened: Machine, edited: Machine) -> Bool {
  spec before = old @machines
  claim result == ((old self).objection_to_edit(opened, edited.name) is none)
  claim @machines.size == before.size
  claim every n, was in before {
    @machines[n] == if result and was.id == opened.id { was.with_edit(opened, edited) } else { was }
  }

  if @objection_to_edit(opened, edited.name) is not none { return false }
  at = @position_of(opened.id) else panic("there would have been an objection")
  @machines[at] = @machines[at].with_edit(opened, edited)
  true
}

pub fn Fleet.objection_to_new(self, name: Name?) -> Objection? {
  if @machines.size == max_machines { return :full }
  if name is some(given) and @has_name(given) { :name_taken } else { none }
}

// Returns false if there's an objection.
pub fn Fleet.add(edit self, name: Name, place: Place) -> Bool {
  spec before = old @machines
  claim result == (before.size < 20 and every other in before { other.name.key != name.key })
  claim if result {
    @machines
        == before + [Machine { id: old @next_id, name, place, load: usual_load(place), slot: 40 }]
      and @next_id == old @next_id + 1
  } else {
    self == old self
  }

  if @objection_to_new(name) is not none { return false }
  @machines.push(Machine.usual(@next_id, name, place))
  @next_id += 1
  true
}

// Returns false if it's the last one, which stays.
pub fn Fleet.remove(edit self, id: Int) -> Bool {
  spec before = old @machines
  claim result == any other in before { other.id != id }
  claim @machines == if result { before.filter(machine => machine.id != id) } else { before }

  kept = @machines.filter(machine => machine.id != id)
  if kept.is_empty() { return false }
  @machines = kept
  true
}

// What the operator says of a file that has new names. The places are by each name's key.
pub data Answers { places: Map<Text, Place> = Map(), removes_others: Bool = false }

pub fn Fleet.kept_for(self, names: [Name], answers: Answers) -> List<Machine> {
  claim result == @machines.filter(
    machine => not answers.removes_others or names.any(name => name.key == machine.name.key)
  )

  @machines.filter(
    machine => not answers.removes_others or names.any(name => name.matches(machine.name))
  )
}

// The fleet with a machine for each of a file's names, or none if a new one has no place or there
// would be too many.
pub fn Fleet.fitted_to(self, names: [Name], answers: Answers) -> Fleet? {
  spec kept = @kept_for(names, answers)
  claim if result is some(fitted) {
    fitted.machines.size >= kept.size and fitted.machines[..kept.size] == kept
  }

  // None of the file is left out, and no machine is added that the file doesn't call for.
  claim if result is some(fitted) {
    every name in names { fitted.has_name(name) }
  }

  claim if result is some(fitted) {
    every n, added in fitted.machines {
      n < kept.size
        or (names.has(added.name)
          and added.id >= @next_id
          and answers.places.get(added.name.key) == added.place
          and added.load == usual_load(added.place)
          and added.slot == 40)
    }
  }

  var machines = @kept_for(names, answers), next_id = @next_id
  for name in names {
    if machines.any(machine => machine.name.matches(name)) { continue }
    machines.push(Machine.usual(next_id, name, try answers.places.get(name.key)))
    next_id += 1
  }

  if 1 <= machines.size <= max_machines { Fleet { machines, next_id } } else { none }
}

// Goes to the machines of an Undo step, without freeing the ids that have been used since.
pub fn Fleet.restore(edit self, step: Fleet) {
  claim @machines == step.machines and @next_id >= old @next_id

  self = Fleet { machines: step.machines, next_id: max(@next_id, step.next_id) }
}
