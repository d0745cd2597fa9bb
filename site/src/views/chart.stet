// The notes left in each cassette through the weekend, above each hour's withdrawals. The drawings
// are in the data's own units and are stretched to fit, so their labels are HTML laid over them.
import ../rules/clock { Day, Minute, last_minute }
import ../rules/notes { Note }
import ../rules/replay { Run }
import ../rules/series { axis_marks, by_hour, stock_line }
import ../state/playhead
import ../words/figures { note_name }
import ./pointers { Pointers }

fn percent_across(minute: Minute) -> F64 {
  (F64(minute) * 10_000.0 / F64(last_minute)).round() / 100.0
}

fn move_playhead(pointer: PointerEvent) {
  share = pointer.x / max(pointer.width, 1.0)
  playhead.move_to((share * F64(last_minute)).round().to_int_clamped(0, last_minute))
}

pub view Chart(run: Run) {
  var pointers = Pointers()

  <div class="chart">
    <div
      class="plots"
      on.pointerdown={if event.button == 0 and @pointers.press(event) { move_playhead(event) }}
      on.pointermove={if @pointers.move(event) { move_playhead(event) }}
      on.pointerup={if @pointers.lift(event) { move_playhead(event) }}
      on.pointercancel={@pointers.cancel(event)}
    >
      <div class="days">
        for day in Day.all { <span>{day.label}</span> }
      </div>
      <StockPlot run={run}/>
      <HourPlot run={run}/>
      <div class="future" style.left="{percent_across(playhead.minute)}%"></div>
    </div>
    <p class="legend">
      <span>"Lines: notes left."</span>
      <span>"Bars: withdrawals each hour,"</span>
      <span class="key">"paid"</span>
      <span class="key refused">"refused"</span>
    </p>
  </div>
}

view StockPlot(run: Run) {
  live marks = axis_marks(Note.all.map(note => run.load().count(note)).max() else 0)
  live top = @marks[@marks.size - 1]

  <div class="stock-plot">
    for mark in @marks {
      <div class="mark" style.bottom="{F64(mark) * 100.0 / F64(@top)}%">
        <span>{mark.with_commas()}</span>
      </div>
    }
    <svg
      viewBox="0 0 {last_minute} {@top}"
      preserveAspectRatio="none"
      role="img"
      aria-label="Notes left in each cassette through the weekend"
    >
      for note in Note.all {
        corners = stock_line(run, note).map(((minute, left)) => "{minute},{left}")
        <polyline class="note-{note.name}" points={corners.join(" ")}/>
      }
    </svg>
    for note in Note.all {
      if run.load().count(note) > 0 and run.runs_out_at(note) is some(end) {
        <div
          class="flag note-{note.name}"
          class.is-late={percent_across(end) > 84.0}
          style.left="{percent_across(end)}%"
        >
          <span>"{note_name(note)} out"</span>
        </div>
      }
    }
  </div>
}

view HourPlot(run: Run) {
  live hours = by_hour(run)
  live busiest = @hours.map(hour => hour.withdrawals).max() else 0

  <svg
    class="hour-plot"
    viewBox="0 0 {@hours.size} {max(@busiest, 1)}"
    preserveAspectRatio="none"
    role="img"
    aria-label="Withdrawals paid and refused in each hour"
  >
    for n, hour in @hours key n {
      x = F64(n) + 0.1
      if hour.withdrawals > 0 {
        <rect class="withdrawals" x={x} width="0.8" height={hour.withdrawals}/>
      }
      if hour.refused > 0 {
        <rect class="refused" x={x} width="0.8" height={hour.refused}/>
      }
    }
  </svg>
}
