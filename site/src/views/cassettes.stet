// The four cassettes, as full as they are at this moment.
import ../rules/clock { time_text }
import ../rules/notes { Bundle, Note }
import ../rules/replay { Run }
import ../words/figures { note_name }

fn fate(run: Run, note: Note, left: Int) -> Text {
  if run.load().count(note) == 0 { return "Not loaded" }
  end = run.runs_out_at(note) else return "Lasts the weekend"
  if left == 0 { "Ran out {time_text(end)}" } else { "Runs out {time_text(end)}" }
}

pub view Cassettes(run: Run, stock: Bundle) {
  <ul class="cassettes" aria-label="Cassettes">
    for note in Note.all {
      (left, loaded) = (stock.count(note), run.load().count(note))
      <li class="note-{note.name}" class.is-out={left == 0}>
        <strong>{note_name(note)}</strong>
        <span class="left">"{left.with_commas()} of {loaded.with_commas()}"</span>
        <span class="drawer">
          <span class="notes" style.width="{(100 * left).ceil_div(max(loaded, 1))}%"></span>
        </span>
        <span class="fate">{fate(run, note, left)}</span>
      </li>
    }
  </ul>
}
