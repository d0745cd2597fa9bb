// A tab for each machine, with a bar for how long each of its cassettes lasts.
import widgets/tabs
import ../rules/clock { last_minute, time_text }
import ../rules/machines { Machine }
import ../rules/notes { Note }
import ../rules/replay { Run }
import ../state/desk
import ../state/results
import ../words/figures { note_name }

pub view Network() {
  <tabs.Tabs
    id="machines"
    class="machines"
    aria-label="Machines"
    items={desk.machines.map(machine => machine.id)}
    selected={results.machine.id}
    on.select={results.look_at(value)}
  >
    view label(id) {
      at = desk.current.fleet.position_of(id) else return
      <MachineCard machine={desk.machines[at]} run={results.runs[at]}/>
    }
  </tabs.Tabs>
}

view MachineCard(machine: Machine, run: Run) {
  live refusals = run.refusals()

  <span class="machine-card" data-card={machine.name.text}>
    <span class="title">
      <strong>{machine.name.text}</strong>
      if @refusals == 0 {
        <span class="outcome good">"All paid"</span>
      } else {
        <span class="outcome bad">"{@refusals.with_commas()} refused"</span>
      }
    </span>
    for note in Note.all {
      end = run.runs_out_at(note)
      <span class="life note-{note.name}">
        <b>{note_name(note)}</b>
        <span class="track">
          <span class="bar" style.width="{(end else last_minute) * 100 / last_minute}%"></span>
        </span>
        <span class="until" class.muted={end is none}>{end.map(time_text) else "lasts"}</span>
      </span>
    }
  </span>
}
