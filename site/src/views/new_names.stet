// The dialog that asks where a file's new machines are, before the file is accepted.
import widgets/dialog
import ../rules/machines { Answers, max_machines }
import ../rules/names { Name }
import ../rules/places { Place }
import ../rules/weekend { Recording }
import ../state/desk

pub view NewNames(file: Recording, on.accept, on.close) {
  var answers = Answers {}
  live named = file.traffic.map(it => it.name)
  live unknown = desk.current.left_out(file.traffic)
  live unplaced = @unknown.count(it => not @answers.places.has(it.name.key))
  live total = desk.current.fleet.kept_for(@named, @answers).size + @unknown.size

  fn put_at(name: Name, choice: Str) {
    if Place.from_name(choice) is some(place) {
      @answers.places[name.key] = place
    } else {
      _ = @answers.places.swap_remove(name.key)
    }
  }

  // If another tab turns out to have changed the machines, the dialog stays and asks what's left.
  fn go_on() {
    if desk.fit_machines_to(@named, @answers) { on.accept() }
  }

  <dialog.AlertDialog aria-label="New machines in your file" on.close={on.close()}>
    <form on.submit={go_on()}>
      <h2>"New machines in {file.name}"</h2>
      <p>"No machine has these names. Each will start with its location's usual load."</p>
      <ul class="new-names">
        for it in @unknown key it.name.key {
          <li>
            <span>
              <strong>{it.name.text}</strong>
              <small class="muted">
                {it.withdrawals.size.with_noun("withdrawal", "withdrawals")}
              </small>
            </span>
            <select
              aria-label="Location of {it.name}"
              value={Text(@answers.places.get(it.name.key)?.name else "")}
              on.change={put_at(it.name, value)}
            >
              <option value="">"Pick a location"</option>
              for place in Place.all { <option value={place.name}>{place.label}</option> }
            </select>
          </li>
        }
      </ul>
      <label>
        <input type="checkbox" checked={edit @answers.removes_others}/>
        "Remove the machines that this file doesn't name"
      </label>
      <div class="outlook" role="status">
        if @total > max_machines {
          <p class="bad">
            "The plan would have {@total} machines, and can have {max_machines} at most."
          </p>
        } else {
          <p>"The plan will have {@total.with_noun("machine", "machines")}."</p>
        }
        if @unplaced > 0 {
          <p class="bad">
            "{@unplaced.with_noun("name still needs", "names still need")} a location."
          </p>
        }
      </div>
      <footer>
        <button type="button" on.click={on.close()}>"Cancel"</button>
        <button class="primary" disabled={desk.current.fleet.fitted_to(@named, @answers) is none}>
          "Go on"
        </button>
      </footer>
    </form>
  </dialog.AlertDialog>
}
