// Every withdrawal at one machine, each of which can be asked why it went as it did.
import fields
import extra/data_table { DataTable, Query }
import widgets/dialog
import ../rules/clock { time_text }
import ../rules/machines { Machine }
import ../rules/notes { Bundle, Note }
import ../rules/replay { Run }
import ../state/demand
import ../state/desk
import ../words/figures { note_name, pesos }
import ./payout { Payout }

// A line has the numbers that the table sorts by, and the words that it searches.
data Line { index: Int, time: Text, amount: Int, amount_text: Text, outcome: Text, notes: Int }

pub Line is fields.Fields

fn lines_of(run: Run) -> List<Line> {
  List.filled_by(run.entries.size, index => {
    entry = run.entries[index]
    Line {
      index,
      time: time_text(entry.minute),
      amount: entry.amount,
      amount_text: pesos(entry.amount),
      outcome: if entry.paid is none { "Refused" } else { "Paid" },
      notes: entry.paid?.note_count() else 0,
    }
  })
}

pub view Journal(machine: Machine, run: Run) {
  var query = Query { page_size: 10 }
  var asked_about: Int? = none
  live lines = lines_of(run)
  live columns = [
    // The index only sorts the rows. It's the time that's shown and searched.
    data_table.column("index", "When", searchable: false, also_shows: ["time"]),
    data_table.column("amount", "Amount", also_shows: ["amount_text"]),
    data_table.column("outcome", "Outcome", filter: true),
    data_table.column("notes", "Notes paid", searchable: false),
    data_table.actions_column("Explanation", width: 80),
  ]
  live table =
    data_table.table(@lines, line => "{line.index}", @columns, @query, on.query: @query = value)

  // Another tab can change the weekend or the machine, and the index would then be someone else's.
  task forget_question {
    restart on demand.current, machine.name, machine.place

    @asked_about = none
  }

  <section class="panel journal">
    <header class="panel-heading"><h3>"Every withdrawal at {machine.name}"</h3></header>
    <DataTable table={@table} label="Withdrawals" empty="Nobody uses this machine this weekend.">
      view cell(line, field) {
        match field {
          "index" => "{line.time}"
          "amount" => "{line.amount_text}"
          "outcome" => <span
            class="status"
            class.danger={line.notes == 0}
            class.success={line.notes > 0}
          >
            {line.outcome}
          </span>
          "notes" => <Chips mix={run.entries.get(line.index)?.paid else Bundle {}}/>
          else => <button
            class="ghost small"
            aria-label="Why? {line.amount_text} at {line.time}"
            on.click={@asked_about = line.index}
          >
            "Why?"
          </button>
        }
      }
    </DataTable>
  </section>
  if @asked_about is some(index) and run.entries.get(index) is some(entry) {
    <dialog.Dialog class="why" aria-label="Why it went this way" on.close={@asked_about = none}>
      <header class="panel-heading">
        <h2>"{pesos(entry.amount)} at {time_text(entry.minute)}"</h2>
        <button class="small" on.click={@asked_about = none}>"Close"</button>
      </header>
      <div><Payout request={run.request(index)} rules={desk.current.clauses}/></div>
    </dialog.Dialog>
  }
}

view Chips(mix: Bundle) {
  for note in Note.all.reversed() {
    if mix.count(note) > 0 {
      <span class="note-chip note-{note.name}">"{mix.count(note)} × {note_name(note)}"</span>
    }
  }
}
