// A tab for each machine, with a bar for how long each of its cassettes lasts.
import icons { Icon }
import widgets/tabs
import ../rules/clock { last_minute, time_text }
import ../rules/machines { Machine, max_machines }
import ../rules/notes { Note }
import ../rules/replay { Run }
import ../state/desk
import ../state/results
import ../words/figures { note_name }
import ./new_machine { NewMachine }

pub view Network() {
  var is_adding = false
  live is_full = desk.machines.size == max_machines

  <section class="network" aria-label="Your machines" tabindex="-1">
    <header class="panel-heading">
      <h2>"Your machines"</h2>
      <p class="count">
        if @is_full { "{max_machines} is the most that a plan can have." }
      </p>
      <button class="small" disabled={@is_full} on.click={@is_adding = true}>
        <Icon name={icons.plus}/>"Add a machine"
      </button>
    </header>
    <Cards/>
  </section>
  if @is_adding { <NewMachine on.close={@is_adding = false}/> }
}

view Cards() {
  <tabs.Tabs
    id="machines"
    class="machines"
    aria-label="Machines"
    items={desk.machines.map(machine => machine.id)}
    selected={results.machine.id}
    on.select={results.look_at(value)}
  >
    view label(id) {
      at = desk.current.fleet.position_of(id) else return
      <MachineCard machine={desk.machines[at]} run={results.runs[at]}/>
    }
  </tabs.Tabs>
}

view MachineCard(machine: Machine, run: Run) {
  live refusals = run.refusals()

  <span class="machine-card" class.is-refusing={@refusals > 0} data-card={machine.name.text}>
    <strong>{machine.name.text}</strong>
    <span class="title">
      <span class="place"><Icon name={icons.map_pin}/>{machine.place.label}</span>
      if @refusals == 0 {
        <span class="outcome good">"All paid"</span>
      } else {
        <span class="outcome bad">"{@refusals.with_commas()} refused"</span>
      }
    </span>
    for note in Note.all {
      end = run.runs_out_at(note)
      <span class="life note-{note.name}">
        <b>{note_name(note)}</b>
        <span class="track">
          <span class="bar" style.width="{(end else last_minute) * 100 / last_minute}%"></span>
        </span>
        <span class="until" class.muted={end is none}>{end.map(time_text) else "lasts"}</span>
      </span>
    }
  </span>
}
