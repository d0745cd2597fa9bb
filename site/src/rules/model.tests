// A slow, plain model of a machine. It's a second opinion on what the claims say, and it tells the
// page's tests what to expect. It must share no logic with the code or its claims.
import random
import unicode
import ./clauses { Clause, StockTest }
import ./clock { Minute }
import ./machines { Fleet, Machine }
import ./mixes { Amount }
import ./names { named }
import ./notes { Bundle, Note }
import ./places { Place }
import ./plan { Plan }
import ./replay { Withdrawal }
import ./weekend { Traffic }
import ./wishes { Counted, Wish }

// These are numbers of $50s, $100s, $200s and $500s.
pub type Counts = [Int; 4]

pub fn counts_of(bundle: Bundle) -> Counts {
  [bundle.fifties, bundle.hundreds, bundle.two_hundreds, bundle.five_hundreds]
}

pub fn ways_to_pay(amount: Int, stock: Counts, slot: Int) -> List<Counts> {
  var ways = List<Counts>()
  for d in 0..=stock[3] {
    for c in 0..=stock[2] {
      for b in 0..=stock[1] {
        a = (amount - 100 * b - 200 * c - 500 * d) / 50
        if 0 <= a <= stock[0] and a + b + c + d <= slot { ways.push([a, b, c, d]) }
      }
    }
  }

  ways
}

fn how_many(counted: Counted, counts: Counts) -> Int {
  if counted is :only(note) { counts[Int(note)] } else { counts[0] + counts[1] }
}

pub fn applies(clause: Clause, place: Place, amount: Int, stock: Counts) -> Bool {
  suits_stock = match clause.stock_test {
    :always => true
    :unless_low(watched, mark) => how_many(watched, stock) >= mark
    :only_if_low(watched, mark) => how_many(watched, stock) < mark
  }

  clause.is_on
    and suits_stock
    and clause.from <= amount <= clause.to
    and (clause.places.size == 0 or clause.places.has(place))
}

// Pays the notes one at a time, and counts those that were among the last few in the cassette.
fn kept_notes_taken(few: Int, counted: Counted, way: Counts, stock: Counts) -> Int {
  var left = how_many(counted, stock), taken = 0
  for _ in 0..how_many(counted, way) {
    if left <= few { taken += 1 }
    left -= 1
  }

  taken
}

// Shares are exact here, since they're put over a common denominator.
fn score(wish: Wish, way: Counts, stock: Counts) -> Int {
  whole = max(stock[0], 1) * max(stock[1], 1) * max(stock[2], 1) * max(stock[3], 1)
  match wish {
    :at_least(count, counted) => -min(count, how_many(counted, way))
    :at_most(count, counted) => max(count, how_many(counted, way))
    :keep_back(count, counted) => kept_notes_taken(count, counted, way, stock)
    :fewest_notes => way.sum()
    :drain_evenly => [0, 1, 2, 3].map(n => way[n] * whole / max(stock[n], 1)).max() else 0
  }
}

pub fn is_met(wish: Wish, way: Counts, stock: Counts) -> Bool {
  match wish {
    :at_least(count, counted) => how_many(counted, way) >= count
    :at_most(count, counted) => how_many(counted, way) <= count
    :keep_back(count, counted) => kept_notes_taken(count, counted, way, stock) == 0
    else => false
  }
}

pub fn expected_payment(
  ranked: [Clause],
  place: Place,
  amount: Int,
  stock: Counts,
  slot: Int,
) -> Counts? {
  applying = ranked.filter(clause => applies(clause, place, amount, stock))
  ways_to_pay(amount, stock, slot).min_by(way => {
    scores = applying.map(clause => score(clause.wish, way, stock))
    scores + [way.sum(), way[0] + way[1], way[0]]
  })
}

fn draw_counted(edit rng: random.Rng) -> Counted {
  if rng.chance(0.3) { :small } else { :only(Note.all[rng.below(4)]) }
}

// The numbers are small, so that clauses often clash and cross their marks.
pub fn draw_clause(edit rng: random.Rng, id: Int) -> Clause {
  (count, counted) = (rng.below(5), draw_counted(edit rng))
  (mark, watched) = (rng.between(1, 9), draw_counted(edit rng))
  some_wishes: List<Wish> = [
    :at_least(count, counted),
    :at_most(count, counted),
    :keep_back(rng.between(1, 14), counted),
    :fewest_notes,
    :drain_evenly,
  ]
  stock_tests: List<StockTest> = [:always, :unless_low(watched, mark), :only_if_low(watched, mark)]
  Clause {
    id,
    wish: some_wishes[rng.below(some_wishes.size)],
    places: rng.sample(Place.all, rng.below(5)),
    from: 50 * rng.between(1, 8),
    to: 50 * rng.between(8, 40),
    stock_test: stock_tests[rng.below(3)],
    is_on: rng.chance(0.9),
  }
}

pub fn draw_load(edit rng: random.Rng) -> Bundle {
  Bundle {
    fifties: rng.below(13),
    hundreds: rng.below(13),
    two_hundreds: rng.below(13),
    five_hundreds: rng.below(9),
  }
}

// A row of a file.
pub data Visit { machine: Text, minute: Minute, amount: Amount }

pub fn traffic_of(visits: [Visit]) -> List<Traffic> {
  var by_name = Map<Text, List<Withdrawal>>()
  for it in visits {
    by_name.get_or_insert(it.machine, []).push(Withdrawal { minute: it.minute, amount: it.amount })
  }

  by_name.map((name, withdrawals) => Traffic { name: named(name), withdrawals })
}

const spaces: List<Char> =
  " \t\n\r\u{85}\u{a0}\u{2003}\u{2009}\u{2028}\u{202f}\u{2800}\u{3000}".chars.list()

const zero_widths: List<Char> = "\u{1}\u{7f}\u{ad}\u{34f}\u{200b}\u{200c}\u{200d}\u{200e}\u{202a}\u{2060}\u{fe0f}\u{feff}".chars.list()

// What someone would copy down from the screen, in capitals.
pub fn as_seen(name: Str) -> Text {
  var seen = "", is_after_gap = false
  for letter in name.chars {
    if spaces.has(letter) {
      is_after_gap = true
    } else if not zero_widths.has(letter) {
      if is_after_gap and not seen.is_empty() { seen.add(" ") }
      seen.push_char(letter)
      is_after_gap = false
    }
  }

  unicode.upper(unicode.nfc(seen))
}

// The name with any spaces in place of each of its own, and zero-width characters anywhere.
pub fn draw_spelling(edit rng: random.Rng, name: Str) -> Text {
  var spelled = ""
  for letter in " {name} ".chars {
    for _ in 0..if letter == ' ' { rng.between(1, 3) } else { 1 } {
      spelled.push_char(if letter == ' ' { spaces[rng.below(spaces.size)] } else { letter })
      if rng.chance(0.15) { spelled.push_char(zero_widths[rng.below(zero_widths.size)]) }
    }
  }

  spelled
}

pub fn Visit.is_at(self, machine: Machine) -> Bool {
  as_seen(@machine) == as_seen(machine.name.text)
}

// A customer, and what the machine held when they came and when they left.
pub data Served { minute: Minute, amount: Int, paid: Counts?, before: Counts, after: Counts }

pub fn expected_weekend(setup: Plan, machine: Machine, visits: [Visit]) -> List<Served> {
  var served = List<Served>(), stock = counts_of(machine.load)
  for visit in visits.sorted_by(visit => visit.minute) {
    if not visit.is_at(machine) { continue }
    before = stock
    paid = expected_payment(setup.clauses, machine.place, visit.amount, stock, machine.slot)
    if paid is some(way) {
      for n in 0..4 { stock[n] -= way[n] }
    }

    served.push(Served { minute: visit.minute, amount: visit.amount, paid, before, after: stock })
  }

  served
}

const drawn_names: List<Text> = ["Peñón", "atm-7", "Mall", "Sur", "La Merced", "Norte"]

// It has five of the six names, in any order, and its machines often share a place.
pub fn draw_plan(edit rng: random.Rng) -> Plan {
  var fleet = Fleet.first_five()
  for id in 1..=4 { expect fleet.remove(id) }
  for name in rng.sample(drawn_names, 5) { expect fleet.add(named(name), Place.all[rng.below(5)]) }
  expect fleet.remove(5)
  for machine in copy fleet.machines {
    edited = Machine { ..machine, load: draw_load(edit rng), slot: rng.between(3, 12) }
    expect fleet.put(machine, edited)
  }

  Plan { clauses: List.filled_by(rng.between(2, 6), n => draw_clause(edit rng, n + 1)), fleet }
}

// There are few times to choose from, so that visits often share one. They're in no order, and each
// name has ten, which fill one page of a journal.
pub fn draw_visits(edit rng: random.Rng) -> List<Visit> {
  List.filled_by(60, n => Visit {
    machine: unicode.upper(drawn_names[n % 6]),
    minute: draw_minute(edit rng),
    amount: 50 * rng.between(1, 24),
  })
}

// This can be the weekend's first minute or its last.
pub fn draw_minute(edit rng: random.Rng) -> Minute { 4319 * rng.below(13) / 12 }
