// A run, as the series that its chart plots.
import ./clock { Minute, last_minute, weekend_minutes }
import ./notes { Note }
import ./replay { Run }

// The corners of a line that steps down each time that the cassette pays.
pub fn stock_line(run: Run, note: Note) -> List<(Minute, Int)> {
  var corners: List<(Minute, Int)> = [(0, run.load().count(note))]
  for n, entry in run.entries {
    (before, after) = (run.stocks[n].count(note), run.stocks[n + 1].count(note))
    if after == before { continue }
    corners.push((entry.minute, before))
    corners.push((entry.minute, after))
  }

  corners.push((last_minute, run.stock_at(last_minute).count(note)))
  corners
}

pub data Hour { withdrawals: Int = 0, refused: Int = 0 }

pub fn by_hour(run: Run) -> List<Hour> {
  claim result.size == 72
  claim every n, hour in result {
    hour.withdrawals == run.entries.count(entry => entry.minute / 60 == n)
      and hour.refused == run.entries.count(entry => entry.minute / 60 == n and entry.paid is none)
  }

  var hours = List.filled(weekend_minutes / 60, Hour {})
  for entry in run.entries {
    edit hour = hours[entry.minute / 60]
    hour.withdrawals += 1
    if entry.paid is none { hour.refused += 1 }
  }

  hours
}

// Round numbers to mark an axis with, from 0 to the first that's at least `highest`.
pub fn axis_marks(highest: Int) -> List<Int> {
  step = [1, 2, 5, 10, 20, 50, 100, 250, 500].first_where(step => highest <= 5 * step) else 1000
  List.filled_by(max(highest, 1).ceil_div(step) + 1, n => n * step)
}

expect axis_marks(1300) == [0, 500, 1000, 1500]
expect axis_marks(3000) == [0, 1000, 2000, 3000]
expect axis_marks(0) == [0, 1]
