// How numbers are written on the page.
import ../rules/clock { Minute, time_text }
import ../rules/notes { Note }

pub fn pesos(amount: Int) -> Text { "${amount.with_commas()}" }

pub fn note_name(note: Note) -> Text { pesos(note.pesos) }

// An exact half rounds up. A float wouldn't do, since it can't hold a half such as 2.05 exactly.
fn nearest(part: Int, whole: Int) -> Int { (2 * part + whole) / (2 * whole) }

// A share is never rounded to 0% or 100%, since those would say "nobody" and "everybody".
pub fn percent(part: Int, whole: Int) -> Text {
  if whole == 0 { return "–" }
  rounded = nearest(100 * part, whole)
  "{if 0 < part < whole { rounded.clamp(1, 99) } else { rounded }}%"
}

pub fn average(total: Int, count: Int) -> Text {
  if count == 0 { return "–" }
  tenths = nearest(10 * total, count)
  "{tenths / 10}.{tenths % 10}"
}

pub fn time_or_never(minute: Minute?) -> Text { minute.map(time_text) else "Never" }

// Joins the parts as in "a, b or c".
pub fn listed(parts: [Text], conjunction: Str) -> Text {
  if parts.size < 2 { return parts.join("") }
  "{parts[..parts.size - 1].join(", ")} {conjunction} {parts[parts.size - 1]}"
}

expect pesos(1250) == "$1,250"
expect [percent(2, 3), percent(999, 1000), percent(1, 1000)] == ["67%", "99%", "1%"]
expect [percent(0, 4), percent(4, 4), percent(0, 0)] == ["0%", "100%", "–"]
expect [average(7, 3), average(0, 0)] == ["2.3", "–"]
