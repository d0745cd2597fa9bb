// The dialog that adds a machine.
import widgets/dialog
import ../rules/machines { usual_load, usual_slot }
import ../rules/names { Name }
import ../rules/places { Place }
import ../state/desk
import ../state/results
import ../words/figures { pesos }
import ./machine_fields { MachineFields }

pub view NewMachine(on.close) {
  var name = ""
  var place = Place.metro
  live chosen = Name.of(@name)
  live objection = desk.current.fleet.objection_to_new(@chosen)

  // If another tab turns out to have got in the way, the dialog stays and says how.
  fn save() {
    if not desk.add_machine(@chosen else return, @place) { return }
    results.look_at(desk.machines[desk.machines.size - 1].id)
    on.close()
  }

  <dialog.AlertDialog aria-label="New machine" on.close={on.close()}>
    <form on.submit={save()}>
      <h2>"New machine"</h2>
      <MachineFields name={edit @name} place={edit @place} objection={@objection}/>
      <p class="muted">
        "It starts with the {@place.label}'s usual load of {pesos(usual_load(@place).pesos())}, and a slot of {usual_slot} notes."
      </p>
      <footer>
        <button type="button" on.click={on.close()}>"Cancel"</button>
        <button class="primary" disabled={@chosen is none or @objection is not none}>"Add"</button>
      </footer>
    </form>
  </dialog.AlertDialog>
}
