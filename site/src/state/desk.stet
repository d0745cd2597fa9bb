// The operator's plan, and every way that she can change it.
import storage
import extra/sortable
import extra/undo
import ../rules/clauses { Clause }
import ../rules/places { Place }
import ../rules/plan { Fitting, Plan }
import ../rules/presets { Preset }

var history = undo.History<Plan>.new()

// Undo would erase what another tab has done, so its change ends the history.
live saved = storage.slot(
  "plan",
  Plan { clauses: Preset.first_draft.clauses() },
  on.outside_change: @history.clear(),
)

pub live current = @saved.value
pub live is_unreadable = @saved.is_unreadable
pub live is_first_draft = @current.clauses == Preset.first_draft.clauses()
pub live can_undo = @history.can_undo()
pub live can_redo = @history.can_redo()

fn change(make_change: fn(edit Plan)) {
  var next = copy @current
  @history.change(edit next, make_change)
  @saved.set(next)
}

pub fn undo_change() {
  var next = copy @current
  if @history.undo(edit next) { @saved.set(next) }
}

pub fn redo_change() {
  var next = copy @current
  if @history.redo(edit next) { @saved.set(next) }
}

pub fn start_from(preset: Preset) { change(it => it.clauses = preset.clauses()) }

pub fn put_clause(opened: Clause, edited: Clause) { change(it => it.put(opened, edited)) }

pub fn move_clause(move: sortable.Move<Int>) {
  change(it => move.apply(edit it.clauses, clause => clause.id))
}

pub fn switch_clause(id: Int, is_on: Bool) {
  change(it => {
    if edit it.clauses.first_where(clause => clause.id == id) is some(found) { found.is_on = is_on }
  })
}

pub fn delete_clause(id: Int) { change(it => it.clauses.retain(clause => clause.id != id)) }

pub fn set_up(place: Place, opened: Fitting, edited: Fitting) {
  change(it => it.set_up(place, opened, edited))
}
