// Reads and writes a weekend's withdrawals as CSV.
import csv
import ./clock { Day, day_of, minutes_per_day, time_of_day }
import ./mixes { Amount }
import ./places { Place }
import ./weekend { Visit }

// The weekend is kept in the browser's storage, and is replayed at every change.
const max_visits = 10_000

const column_names: List<Text> = ["machine", "day", "time", "amount"]

pub data Unreadable { reason: Text }

// The page's times are whole minutes, so a row's second only orders it within its minute.
data Row { visit: Visit, second: Int }

pub fn write_visits(visits: [Visit]) -> Text {
  var writer = csv.Writer.for_programs(',')
  writer.write_row(column_names)
  for visit in visits.sorted_by(visit => visit.minute) {
    writer.write_row([
      visit.place.label,
      day_of(visit.minute).short,
      time_of_day(visit.minute),
      "{visit.amount}",
    ])
  }

  writer.take_text()
}

// One bad row fails the whole file, since a weekend with rows left out would look better than it
// was.
pub fn read_visits(text: Str) -> List<Visit> {
  separator = csv.guess_separator(text)
  rows = read_rows(csv.repair(text, separator), separator) catch csv.ParseError(problem) {
    fail Unreadable { reason: "Line {problem.line} isn't valid CSV." }
  }

  if rows.is_empty() { fail Unreadable { reason: "It has no withdrawals." } }
  rows.sorted_by(row => (row.visit.minute, row.second)).map(row => row.visit)
}

fn read_rows(text: Str, separator: csv.Separator) -> List<Row> {
  var reader = csv.named_reader(text, separator)
  reader.rename_columns(name => name.trim().lower_ascii())
  for name in column_names {
    if not reader.names.has(name) { fail Unreadable { reason: "It has no “{name}” column." } }
  }

  var rows = List<Row>()
  while reader.next() {
    if reader.row.all(cell => cell.is_blank()) { continue }
    if rows.size == max_visits {
      fail Unreadable { reason: "It has more than {max_visits.with_commas()} withdrawals." }
    }

    rows.push(read_row(reader))
  }

  rows
}

fn read_row(reader: csv.Reader) -> Row {
  place = Place.from_name(cell(reader, "machine"))
    else fail bad_row(reader, "the machine has to be Metro, Market, Factory, Mall or Village")
  day = read_day(cell(reader, "day")) else fail bad_row(reader, "the day has to be Fri, Sat or Sun")
  (minute, second) = read_time(cell(reader, "time"))
    else fail bad_row(reader, "the time has to be from 00:00 to 23:59")
  amount = read_amount(cell(reader, "amount"))
    else fail bad_row(reader, "the amount has to be a multiple of 50, from 50 to 9000")
  Row { visit: Visit { place, minute: Int(day) * minutes_per_day + minute, amount }, second }
}

fn cell(reader: csv.Reader, name: Str) -> Text { (reader.get(name) else "").trim().lower_ascii() }

fn bad_row(reader: csv.Reader, reason: Str) -> Unreadable {
  Unreadable { reason: "On line {reader.line}, {reason}." }
}

fn read_day(text: Str) -> Day? {
  Day.all.first_where(day => text == day.name or text == day.short.lower_ascii())
}

// Gives the minutes since midnight, and the seconds, which may be left out.
fn read_time(text: Str) -> (Int, Int)? {
  var parts = List<Int>()
  for part in text.split(':') { parts.push(try part.parse_digits(10)) }
  if not (2 <= parts.size <= 3) or parts[0] >= 24 or parts.any(part => part >= 60) { return none }
  (parts[0] * 60 + parts[1], parts.get(2) else 0)
}

// Reads "1200" or "$1,200.00". A comma anywhere else may be a decimal mark, so it isn't guessed at.
pub fn read_amount(text: Str) -> Amount? {
  unsigned = text.strip_prefix("$") else text
  whole = unsigned.strip_suffix(".00") else unsigned
  number = try whole.replace(",", "").parse_digits(10)
  if whole.has(',') and whole != number.with_commas() { return none }
  Amount.of(number)
}
