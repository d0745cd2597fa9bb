// A slow, plain model of a machine. It's a second opinion on what the claims say, and it tells the
// page's tests what to expect. It must share no logic with the code or its claims.
import unicode
import ../rules/clauses { Clause }
import ../rules/clock { Minute }
import ../rules/machines { Machine }
import ../rules/notes { Bundle }
import ../rules/places { Place }
import ../rules/plan { Plan }
import ../rules/wishes { Counted, Wish }
import ./values { FileRow }

// These are numbers of $50s, $100s, $200s and $500s.
pub type Counts = [Int; 4]

pub fn counts_of(bundle: Bundle) -> Counts {
  [bundle.fifties, bundle.hundreds, bundle.two_hundreds, bundle.five_hundreds]
}

pub fn ways_to_pay(amount: Int, stock: Counts, slot: Int) -> List<Counts> {
  var ways = List<Counts>()
  for d in 0..=stock[3] {
    for c in 0..=stock[2] {
      for b in 0..=stock[1] {
        a = (amount - 100 * b - 200 * c - 500 * d) / 50
        if 0 <= a <= stock[0] and a + b + c + d <= slot { ways.push([a, b, c, d]) }
      }
    }
  }

  ways
}

fn how_many(counted: Counted, counts: Counts) -> Int {
  if counted is :only(note) { counts[Int(note)] } else { counts[0] + counts[1] }
}

pub fn applies(clause: Clause, place: Place, amount: Int, stock: Counts) -> Bool {
  suits_stock = match clause.stock_test {
    :always => true
    :unless_low(watched, mark) => how_many(watched, stock) >= mark
    :only_if_low(watched, mark) => how_many(watched, stock) < mark
  }

  clause.is_on
    and suits_stock
    and clause.from <= amount <= clause.to
    and (clause.places.size == 0 or clause.places.has(place))
}

// Pays the notes one at a time, and counts those that were among the last few in the cassette.
fn kept_notes_taken(few: Int, counted: Counted, way: Counts, stock: Counts) -> Int {
  var left = how_many(counted, stock), taken = 0
  for _ in 0..how_many(counted, way) {
    if left <= few { taken += 1 }
    left -= 1
  }

  taken
}

// Shares are exact here, since they're put over a common denominator.
fn score(wish: Wish, way: Counts, stock: Counts) -> Int {
  whole = max(stock[0], 1) * max(stock[1], 1) * max(stock[2], 1) * max(stock[3], 1)
  match wish {
    :at_least(count, counted) => -min(count, how_many(counted, way))
    :at_most(count, counted) => max(count, how_many(counted, way))
    :keep_back(count, counted) => kept_notes_taken(count, counted, way, stock)
    :fewest_notes => way.sum()
    :drain_evenly => [0, 1, 2, 3].map(n => way[n] * whole / max(stock[n], 1)).max() else 0
  }
}

pub fn is_met(wish: Wish, way: Counts, stock: Counts) -> Bool {
  match wish {
    :at_least(count, counted) => how_many(counted, way) >= count
    :at_most(count, counted) => how_many(counted, way) <= count
    :keep_back(count, counted) => kept_notes_taken(count, counted, way, stock) == 0
    else => false
  }
}

pub fn expected_payment(
  ranked: [Clause],
  place: Place,
  amount: Int,
  stock: Counts,
  slot: Int,
) -> Counts? {
  applying = ranked.filter(clause => applies(clause, place, amount, stock))
  ways_to_pay(amount, stock, slot).min_by(way => {
    scores = applying.map(clause => score(clause.wish, way, stock))
    scores + [way.sum(), way[0] + way[1], way[0]]
  })
}

pub const spaces: List<Char> =
  " \t\n\r\u{85}\u{a0}\u{2003}\u{2009}\u{2028}\u{202f}\u{2800}\u{3000}".chars.list()

pub const zero_widths: List<Char> = "\u{1}\u{7f}\u{ad}\u{34f}\u{200b}\u{200c}\u{200d}\u{200e}\u{202a}\u{2060}\u{fe0f}\u{feff}".chars.list()

// What someone would copy down from the screen, in capitals.
pub fn as_seen(name: Str) -> Text {
  var seen = "", is_after_gap = false
  for letter in name.chars {
    if spaces.has(letter) {
      is_after_gap = true
    } else if not zero_widths.has(letter) {
      if is_after_gap and not seen.is_empty() { seen.add(" ") }
      seen.push_char(letter)
      is_after_gap = false
    }
  }

  unicode.upper(unicode.nfc(seen))
}

pub fn is_at(row: FileRow, machine: Machine) -> Bool {
  as_seen(row.machine) == as_seen(machine.name.text)
}

// A customer, and what the machine held when they came and when they left.
pub data Served { minute: Minute, amount: Int, paid: Counts?, before: Counts, after: Counts }

pub fn expected_weekend(plan: Plan, machine: Machine, rows: [FileRow]) -> List<Served> {
  var served = List<Served>(), stock = counts_of(machine.load)
  for row in rows.sorted_by(row => row.minute) {
    if not is_at(row, machine) { continue }
    before = stock
    paid = expected_payment(plan.clauses, machine.place, row.amount, stock, machine.slot)
    if paid is some(way) {
      for n in 0..4 { stock[n] -= way[n] }
    }

    served.push(Served { minute: row.minute, amount: row.amount, paid, before, after: stock })
  }

  served
}
