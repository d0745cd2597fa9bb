// Reads and writes a weekend's withdrawals as CSV.
import csv
import ./clock { Day, day_of, minutes_per_day, time_of_day }
import ./machines { Machine, max_machines }
import ./mixes { Amount, read_amount }
import ./names { Name }
import ./replay { Withdrawal }
import ./weekend { Traffic, queue_at }

// The weekend is kept in the browser's storage, and is replayed at every change.
const max_withdrawals = 20_000

const column_names: List<Text> = ["machine", "day", "time", "amount"]

pub data Unreadable { reason: Text }

// The page's times are whole minutes, so a row's second only orders it within its minute.
data Row { withdrawal: Withdrawal, second: Int }

// The rows at one name, which is spelled as in the first of them.
data NamedRows { name: Name, rows: List<Row> = [] }

// Writes just what these machines replay, so that reading it back gives the same figures.
pub fn write_withdrawals(machines: [Machine], traffic: [Traffic]) -> Text {
  withdrawals = machines.flat_map(
    machine => queue_at(machine.name, traffic).map(withdrawal => (machine.name, withdrawal))
  )

  var writer = csv.Writer.for_programs(',')
  writer.write_row(column_names)
  for (name, it) in withdrawals.sorted_by(((_, it)) => it.minute) {
    writer.write_row([name.text, day_of(it.minute).short, time_of_day(it.minute), "{it.amount}"])
  }

  writer.take_text()
}

// Where Windows-1252 differs from Latin-1, from byte 128 on.
const windows_marks: List<Char> =
  "€\u{fffd}‚ƒ„…†‡ˆ‰Š‹Œ\u{fffd}Ž\u{fffd}\u{fffd}‘’“”•–—˜™š›œ\u{fffd}žŸ".chars.list()

// A file that isn't UTF-8 is taken for Windows-1252, which is how Excel saves a Spanish CSV.
pub fn decode_file(bytes: [u8]) -> Text {
  if bytes.starts_with("\u{feff}") or bytes.utf8() is not none { return bytes.utf8_lossy() }

  var text = ""
  for byte in bytes {
    text.push_char(if 128 <= byte < 160 { windows_marks[byte - 128] } else { Char(byte) })
  }

  text
}

// The names come in the order of their first rows. One bad row fails the whole file, since a
// weekend with rows left out would look better than it was.
pub fn read_withdrawals(text: Str) -> List<Traffic> {
  separator = csv.guess_separator(text)
  by_name = read_rows(csv.repair(text, separator), separator) catch csv.ParseError(problem) {
    fail Unreadable { reason: "Line {problem.line} isn't valid CSV." }
  }

  if by_name.is_empty() { fail Unreadable { reason: "It has no withdrawals." } }
  by_name.map(it => {
    in_order = it.rows.sorted_by(row => (row.withdrawal.minute, row.second))
    Traffic { name: it.name, withdrawals: in_order.map(row => row.withdrawal) }
  })
}

fn read_rows(text: Str, separator: csv.Separator) -> List<NamedRows> {
  var reader = csv.named_reader(text, separator)
  reader.rename_columns(name => name.trim().lower_ascii())
  for name in column_names {
    if not reader.names.has(name) { fail Unreadable { reason: "It has no “{name}” column." } }
  }

  var by_key = Map<Text, NamedRows>(), count = 0
  while reader.next() {
    if reader.row.all(cell => cell.is_blank()) { continue }
    if count == max_withdrawals {
      fail Unreadable { reason: "It has more than {max_withdrawals.with_commas()} withdrawals." }
    }

    name = Name.of(reader.get("machine") else "")
      else fail bad_row(reader, "the machine's name has to have 1 to 24 characters")
    if by_key.size == max_machines and not by_key.has(name.key) {
      fail bad_row(reader, "“{name}” is one name too many, since a plan has 20 machines at most")
    }

    by_key.get_or_insert(name.key, NamedRows { name }).rows.push(read_row(reader))
    count += 1
  }

  by_key.values()
}

fn read_row(reader: csv.Reader) -> Row {
  day = read_day(cell(reader, "day")) else fail bad_row(reader, "the day has to be Fri, Sat or Sun")
  (minute, second) = read_time(cell(reader, "time"))
    else fail bad_row(reader, "the time has to be from 00:00 to 23:59")
  amount = read_amount(cell(reader, "amount"))
    else fail bad_row(reader, "the amount has to be a multiple of 50, from 50 to 9000")
  Row { withdrawal: Withdrawal { minute: Int(day) * minutes_per_day + minute, amount }, second }
}

fn cell(reader: csv.Reader, name: Str) -> Text { (reader.get(name) else "").trim().lower_ascii() }

fn bad_row(reader: csv.Reader, reason: Str) -> Unreadable {
  Unreadable { reason: "On line {reader.line}, {reason}." }
}

fn read_day(text: Str) -> Day? {
  Day.all.first_where(day => text == day.name or text == day.short.lower_ascii())
}

// Gives the minutes since midnight, and the seconds, which may be left out.
fn read_time(text: Str) -> (Int, Int)? {
  var parts = List<Int>()
  for part in text.split(':') { parts.push(try part.parse_digits(10)) }
  if not (2 <= parts.size <= 3) or parts[0] >= 24 or parts.any(part => part >= 60) { return none }
  (parts[0] * 60 + parts[1], parts.get(2) else 0)
}
