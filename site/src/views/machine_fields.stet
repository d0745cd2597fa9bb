// The fields for a machine's name and location.
import ../rules/machines { Objection }
import ../rules/names { Name }
import ../rules/places { Place }
import ../words/machine_words { describe_objection }

pub view MachineFields(edit name: Text, edit place: Place, objection: Objection?) {
  live is_bad_name = Name.of(@name) is none

  <div class="identity">
    <label>
      "Name"
      <input
        autocomplete="off"
        aria-invalid={not @name.is_empty() and (@is_bad_name or objection == :name_taken)}
        value={edit @name}
      />
    </label>
    <label>
      "Location"
      <select aria-label="Location" value={edit @place}>
        for choice in Place.all { <option value={choice.name}>{choice.label}</option> }
      </select>
    </label>
    <div class="objections" role="status">
      if @is_bad_name {
        <p class={if @name.is_empty() { "muted" } else { "bad" }}>
          "Give it a name of 1 to 24 characters."
        </p>
      }
      if objection is some(reason) { <p class="bad">{describe_objection(reason)}</p> }
    </div>
  </div>
}
