// The dialog that sets a machine's name and location, what it's loaded with on Friday, and its
// slot.
import widgets/dialog
import widgets/toasts
import ../rules/machines { Machine }
import ../rules/mixes { Slot }
import ../rules/names { Name }
import ../rules/notes { Bundle, Note, NoteCount }
import ../rules/places { Place }
import ../rules/weekend { queue_at }
import ../state/demand
import ../state/desk
import ../words/figures { note_name, pesos }
import ./machine_fields { MachineFields }

// The counts are in the order of `Note.all`. This is none while any of them is blank.
fn bundle_of(counts: [NoteCount?]) -> Bundle? {
  [some(fifties), some(hundreds), some(two_hundreds), some(five_hundreds)] = counts else return none
  Bundle { fifties, hundreds, two_hundreds, five_hundreds }
}

fn edit_of(opened: Machine, name: Str, place: Place, load: Bundle?, slot: Slot?) -> Machine? {
  Machine { id: opened.id, name: try Name.of(name), place, load: try load, slot: try slot }
}

pub view MachineEditor(opened: Machine, on.close) {
  var name = opened.name.text
  var place = opened.place
  var counts: List<NoteCount?> = Note.all.map(note => some(opened.load.count(note)))
  var slot: Slot? = opened.slot
  live load = bundle_of(@counts)
  live placed = Machine { ..opened, name: Name.of(@name) else opened.name, place: @place }
  live objection = desk.current.fleet.objection_to_edit(opened, @placed.name)
  live wanted = queue_at(@placed.name, demand.current.traffic([@placed])).sum(it => Int(it.amount))
  live is_last = desk.machines.all(machine => machine.id == opened.id)
  live edited = edit_of(opened, @name, @place, @load, @slot)

  // If another tab turns out to have got in the way, the dialog stays and says how.
  fn save() {
    if desk.put_machine(opened, @edited else return) { on.close() }
  }

  fn remove() {
    if not desk.remove_machine(opened.id) { return }
    toasts.show("Removed {opened.name}. Undo brings it back, until a reload.")
    on.close()
  }

  <dialog.AlertDialog aria-label="Edit {opened.name}" on.close={on.close()}>
    <form on.submit={save()}>
      <h2>"Edit {opened.name}"</h2>
      <MachineFields name={edit @name} place={edit @place} objection={@objection}/>
      <div class="counts">
        for n, note in Note.all key note {
          <label class="note-{note.name}">
            "{note_name(note)} notes" <input inputmode="numeric" value={edit @counts[n]}/>
          </label>
        }
      </div>
      <p class="total" role="status">
        if @load is some(load) {
          "That's {pesos(load.pesos())}. Customers here ask for {pesos(@wanted)}."
          if load.pesos() < @wanted {
            <span class="bad">
              " No rule can make up the missing {pesos(@wanted - load.pesos())}."
            </span>
          }
        } else {
          <span class="bad">"Give each cassette 0 to 3,000 notes."</span>
        }
      </p>
      <label>
        "Slot capacity"
        <input aria-label="Slot capacity" inputmode="numeric" value={edit @slot}/>
        <small class.bad={@slot is none}>"From 1 to 60 notes at once."</small>
      </label>
      if @is_last {
        <p class="muted">"A plan needs a machine, so its only one can't be removed."</p>
      }
      <footer>
        <button
          type="button"
          class="ghost danger remove"
          disabled={@is_last or @objection == :removed}
          on.click={remove()}
        >
          "Remove"
        </button>
        <button type="button" on.click={on.close()}>"Cancel"</button>
        <button class="primary" disabled={@edited is none or @objection is not none}>"Save"</button>
      </footer>
    </form>
  </dialog.AlertDialog>
}
