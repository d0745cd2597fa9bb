// Replays one machine's weekend, a withdrawal at a time.
import ./clauses { Clause, Request, pay }
import ./clock { Minute }
import ./mixes { Amount, Slot }
import ./notes { Bundle, Note }
import ./places { Place }

pub data Withdrawal { minute: Minute, amount: Amount }

// A line of the machine's journal. `paid` is none if the withdrawal was refused.
pub data Entry { minute: Minute, amount: Amount, paid: Bundle? }

// `stocks[n]` is what the machine holds after its first n entries.
pub type Run {
  pub readonly place: Place,
  pub readonly slot: Slot,
  pub readonly entries: List<Entry>,
  pub readonly stocks: List<Bundle>,
}
  claim @stocks.size == @entries.size + 1
  // Nobody refills a machine over the weekend.
  claim every later in 0..@stocks.size {
    every earlier in 0..later { @stocks[earlier].covers(@stocks[later]) }
  }

spec fn is_balanced(before: Bundle, entry: Entry, after: Bundle) -> Bool {
  paid = entry.paid else Bundle {}
  before.fifties == paid.fifties + after.fifties
    and before.hundreds == paid.hundreds + after.hundreds
    and before.two_hundreds == paid.two_hundreds + after.two_hundreds
    and before.five_hundreds == paid.five_hundreds + after.five_hundreds
}

// The withdrawals are served in the order given, which should be that of their times.
pub fn replay(
  place: Place,
  load: Bundle,
  slot: Slot,
  clauses: [Clause],
  withdrawals: [Withdrawal],
) -> Run {
  claim result.place == place and result.slot == slot and result.stocks[0] == load
  claim result.entries.size == withdrawals.size
  claim every n, entry in result.entries {
    entry.minute == withdrawals[n].minute
      and entry.amount == withdrawals[n].amount
      and entry.paid == pay(result.request(n), clauses)
  }

  // No note appears or vanishes.
  claim every n, entry in result.entries {
    is_balanced(result.stocks[n], entry, result.stocks[n + 1])
  }

  var entries = List<Entry>(), stock = load
  var stocks: List<Bundle> = [load]
  for withdrawal in withdrawals {
    invariant stocks.size == entries.size + 1 and stock == stocks[entries.size]

    paid = pay(Request { place, amount: withdrawal.amount, stock, slot }, clauses)
    if paid is some(mix) { stock = stock.without(mix) }
    entries.push(Entry { minute: withdrawal.minute, amount: withdrawal.amount, paid })
    stocks.push(stock)
  }

  Run { place, slot, entries, stocks }
}

// What the machine knew when it made this entry.
pub fn Run.request(self, index: Int) -> Request {
  Request { place: @place, amount: @entries[index].amount, stock: @stocks[index], slot: @slot }
}

pub fn Run.load(self) -> Bundle { @stocks[0] }

// How many entries have been made by the end of this minute.
pub fn Run.entries_by(self, minute: Minute) -> Int {
  @entries.partition_point(entry => entry.minute <= minute)
}

pub fn Run.stock_at(self, minute: Minute) -> Bundle { @stocks[@entries_by(minute)] }

// When the machine came to hold `stocks[index]`, or none if that's past the end.
pub fn Run.time_of_stock(self, index: Size) -> Minute? {
  if index == 0 { 0 } else { @entries.get(index - 1)?.minute }
}

// When the cassette's last note goes, or none if it lasts the weekend.
pub fn Run.runs_out_at(self, note: Note) -> Minute? {
  @time_of_stock(@stocks.partition_point(stock => stock.count(note) > 0))
}

pub fn Run.refusals_by(self, minute: Minute) -> Int {
  @entries[..@entries_by(minute)].count(entry => entry.paid is none)
}

pub fn Run.refusals(self) -> Int { @entries.count(entry => entry.paid is none) }
