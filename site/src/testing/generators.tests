// Draws rules, loads, names, plans and withdrawals from a seed.
import random
import unicode
import ../rules/clauses { Clause, StockTest }
import ../rules/clock { Minute }
import ../rules/machines { Fleet, Machine }
import ../rules/notes { Bundle, Note }
import ../rules/places { Place }
import ../rules/plan { Plan }
import ../rules/wishes { Counted, Wish }
import ./model { spaces, zero_widths }
import ./values { FileRow, named }

fn draw_counted(edit rng: random.Rng) -> Counted {
  if rng.chance(0.3) { :small } else { :only(Note.all[rng.below(4)]) }
}

// The numbers are small, so that clauses often clash and cross their marks.
pub fn draw_clause(edit rng: random.Rng, id: Int) -> Clause {
  (count, counted) = (rng.below(5), draw_counted(edit rng))
  (mark, watched) = (rng.between(1, 9), draw_counted(edit rng))
  some_wishes: List<Wish> = [
    :at_least(count, counted),
    :at_most(count, counted),
    :keep_back(rng.between(1, 14), counted),
    :fewest_notes,
    :drain_evenly,
  ]
  stock_tests: List<StockTest> = [:always, :unless_low(watched, mark), :only_if_low(watched, mark)]
  Clause {
    id,
    wish: some_wishes[rng.below(some_wishes.size)],
    places: rng.sample(Place.all, rng.below(5)),
    from: 50 * rng.between(1, 8),
    to: 50 * rng.between(8, 40),
    stock_test: stock_tests[rng.below(3)],
    is_on: rng.chance(0.9),
  }
}

pub fn draw_load(edit rng: random.Rng) -> Bundle {
  Bundle {
    fifties: rng.below(13),
    hundreds: rng.below(13),
    two_hundreds: rng.below(13),
    five_hundreds: rng.below(9),
  }
}

// The name with any spaces in place of each of its own, and zero-width characters anywhere.
pub fn draw_spelling(edit rng: random.Rng, name: Str) -> Text {
  var spelled = ""
  for letter in " {name} ".chars {
    for _ in 0..if letter == ' ' { rng.between(1, 3) } else { 1 } {
      spelled.push_char(if letter == ' ' { spaces[rng.below(spaces.size)] } else { letter })
      if rng.chance(0.15) { spelled.push_char(zero_widths[rng.below(zero_widths.size)]) }
    }
  }

  spelled
}

const drawn_names: List<Text> = ["Peñón", "atm-7", "Mall", "Sur", "La Merced", "Norte"]

// It has five of the six names, in any order, and its machines often share a place.
pub fn draw_plan(edit rng: random.Rng) -> Plan {
  var fleet = Fleet.first_five()
  for id in 1..=4 { expect fleet.remove(id) }
  for name in rng.sample(drawn_names, 5) { expect fleet.add(named(name), Place.all[rng.below(5)]) }
  expect fleet.remove(5)
  for machine in copy fleet.machines {
    edited = Machine { ..machine, load: draw_load(edit rng), slot: rng.between(3, 12) }
    expect fleet.put(machine, edited)
  }

  Plan { clauses: List.filled_by(rng.between(2, 6), n => draw_clause(edit rng, n + 1)), fleet }
}

// There are few times to choose from, so that withdrawals often share one. They're in no order, and
// each name has ten, which fill one page of a journal.
pub fn draw_rows(edit rng: random.Rng) -> List<FileRow> {
  List.filled_by(60, n => FileRow {
    machine: unicode.upper(drawn_names[n % 6]),
    minute: draw_minute(edit rng),
    amount: 50 * rng.between(1, 24),
  })
}

// This can be the weekend's first minute or its last.
pub fn draw_minute(edit rng: random.Rng) -> Minute { 4319 * rng.below(13) / 12 }
