// The dialog that sets what a machine is loaded with on Friday, and the size of its slot.
import widgets/dialog
import ../rules/machines { Machine }
import ../rules/mixes { Slot }
import ../rules/notes { Bundle, Note, NoteCount }
import ../rules/replay { Run }
import ../state/desk
import ../words/figures { note_name, pesos }

// The counts are in the order of `Note.all`. This is none while any of them is blank.
fn bundle_of(counts: [NoteCount?]) -> Bundle? {
  [some(fifties), some(hundreds), some(two_hundreds), some(five_hundreds)] = counts else return none
  Bundle { fifties, hundreds, two_hundreds, five_hundreds }
}

pub view Setup(machine: Machine, run: Run, on.close) {
  var opened = machine
  var counts: List<NoteCount?> = Note.all.map(note => some(run.load().count(note)))
  var slot: Slot? = run.slot
  live load = bundle_of(@counts)
  live wanted = run.entries.sum(entry => Int(entry.amount))

  fn save() {
    edited = Machine { ..@opened, load: @load else return, slot: @slot else return }
    desk.put_machine(@opened, edited)
    on.close()
  }

  <dialog.AlertDialog aria-label="Load {machine.name}" on.close={on.close()}>
    <form on.submit={save()}>
      <h2>"Load {machine.name}"</h2>
      <div class="counts">
        for n, note in Note.all key note {
          <label class="note-{note.name}">
            "{note_name(note)} notes" <input inputmode="numeric" value={edit @counts[n]}/>
          </label>
        }
      </div>
      <p class="total" role="status">
        if @load is some(load) {
          "That's {pesos(load.pesos())}. Customers here ask for {pesos(@wanted)}."
          if load.pesos() < @wanted {
            <span class="bad">
              " No rule can make up the missing {pesos(@wanted - load.pesos())}."
            </span>
          }
        } else {
          <span class="bad">"Give each cassette 0 to 3,000 notes."</span>
        }
      </p>
      <label>
        "Slot capacity"
        <input aria-label="Slot capacity" inputmode="numeric" value={edit @slot}/>
        <small class.bad={@slot is none}>"From 1 to 60 notes at once."</small>
      </label>
      <footer>
        <button type="button" on.click={on.close()}>"Cancel"</button>
        <button class="primary" disabled={@load is none or @slot is none}>"Save"</button>
      </footer>
    </form>
  </dialog.AlertDialog>
}
