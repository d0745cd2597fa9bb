// The operator's plan, and every way that she can change it.
import storage
import extra/sortable
import extra/undo
import ../rules/clauses { Clause }
import ../rules/machines { Answers, Machine }
import ../rules/names { Name }
import ../rules/places { Place }
import ../rules/plan { Plan, read_plan }
import ../rules/presets { Preset }

var history = undo.History<Plan>.new()

// Undo would erase what another tab has done, so its change ends the history.
live saved = storage.slot(
  "plan",
  Plan { clauses: Preset.first_draft.clauses() },
  from_text: read_plan,
  on.outside_change: @history.clear(),
)

pub live current = @saved.value
pub live machines = @current.fleet.machines
pub live is_unreadable = @saved.is_unreadable
pub live is_first_draft = @current.clauses == Preset.first_draft.clauses()
pub live can_undo = @history.can_undo()
pub live can_redo = @history.can_redo()

// Changes the newest saved plan, which this tab may not have heard of yet.
fn change<R: Owned>(make_change: pure fn(edit Plan) -> R) -> R {
  shown = copy @current
  (before, outcome) = @saved.change(it => {
    newest = copy it
    (newest, make_change(edit it))
  })

  if before != shown { @history.clear() }
  if @current != before { @history.record(before) }
  outcome
}

// Goes to a plan from the history, unless another tab turns out to have saved meanwhile.
fn restore(step: Plan) {
  shown = copy @current
  is_restored = @saved.change(it => {
    if it != shown { return false }
    it.clauses = step.clauses
    it.fleet.restore(step.fleet)
    true
  })

  if not is_restored { @history.clear() }
}

pub fn undo_change() {
  var step = copy @current
  if @history.undo(edit step) { restore(step) }
}

pub fn redo_change() {
  var step = copy @current
  if @history.redo(edit step) { restore(step) }
}

pub fn start_from(preset: Preset, given_up: [Clause]) {
  change(it => it.start_from(preset, given_up))
}

pub fn put_clause(opened: Clause, edited: Clause) { _ = change(it => it.put(opened, edited)) }

pub fn move_clause(move: sortable.Move<Int>) {
  shown = @current.clauses.first_where(clause => clause.id == move.id) else return
  change(it => {
    if it.still_has(shown) { move.apply(edit it.clauses, clause => clause.id) }
  })
}

pub fn switch_clause(shown: Clause, is_on: Bool) {
  change(it => {
    if it.rank_of(shown) is some(rank) { it.clauses[rank].is_on = is_on }
  })
}

pub fn delete_clause(shown: Clause) {
  change(it => {
    if it.rank_of(shown) is some(rank) { _ = it.clauses.remove(rank) }
  })
}

pub fn put_machine(opened: Machine, edited: Machine) -> Bool {
  change(it => it.fleet.put(opened, edited))
}

pub fn add_machine(name: Name, place: Place) -> Bool { change(it => it.fleet.add(name, place)) }

pub fn remove_machine(id: Int) -> Bool { change(it => it.fleet.remove(id)) }

// This tab may not have heard of a change to the machines, so it looks again.
pub fn has_machines_for(names: [Name]) -> Bool {
  @saved.read_again()
  names.all(name => @current.fleet.has_name(name))
}

pub fn fit_machines_to(names: [Name], answers: Answers) -> Bool {
  change(it => {
    it.fleet = it.fleet.fitted_to(names, answers) else return false
    true
  })
}
