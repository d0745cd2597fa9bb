// Replays one machine's weekend, a withdrawal at a time.
import json { Json }
import ./clauses { Clause, Request, pay }
import ./clock { Minute }
import ./mixes { Amount, Slot, is_payment }
import ./notes { Bundle, Note }
import ./places { Place }

pub data Withdrawal { minute: Minute, amount: Amount }

Withdrawal is Json

// A line of the machine's journal. `paid` is none if the withdrawal was refused.
pub data Entry { minute: Minute, amount: Amount, paid: Bundle? }

// `stocks[n]` is what the machine holds after its first n entries.
pub type Run {
  pub readonly place: Place,
  pub readonly slot: Slot,
  pub readonly entries: List<Entry>,
  pub readonly stocks: List<Bundle>,
}
  claim @stocks.size == @entries.size + 1
  // Nobody refills a machine over the weekend.
  claim every later in 0..@stocks.size {
    every earlier in 0..later { @stocks[earlier].covers(@stocks[later]) }
  }
  claim every later in 0..@entries.size {
    every earlier in 0..later { @entries[earlier].minute <= @entries[later].minute }
  }
  // No note appears or vanishes.
  claim every n, entry in @entries { is_balanced(@stocks[n], entry, @stocks[n + 1]) }
  claim every n, entry in @entries { is_fair(entry, @stocks[n], @slot) }

// The customer got a valid payment, or else there wasn't one to give.
spec fn is_fair(entry: Entry, stock: Bundle, slot: Slot) -> Bool {
  match entry.paid {
    some(mix) => is_payment(mix, entry.amount, stock, slot)
    none => every mix: Bundle { not is_payment(mix, entry.amount, stock, slot) }
  }
}

spec fn is_balanced(before: Bundle, entry: Entry, after: Bundle) -> Bool {
  paid = entry.paid else Bundle {}
  before.fifties == paid.fifties + after.fifties
    and before.hundreds == paid.hundreds + after.hundreds
    and before.two_hundreds == paid.two_hundreds + after.two_hundreds
    and before.five_hundreds == paid.five_hundreds + after.five_hundreds
}

pub spec fn is_in_order(withdrawals: [Withdrawal]) -> Bool {
  every later in 0..withdrawals.size {
    every earlier in 0..later { withdrawals[earlier].minute <= withdrawals[later].minute }
  }
}

// The run has an entry for each withdrawal, with what these clauses pay from the stock that it
// found.
pub spec fn Run.is_replay_of(self, clauses: [Clause], withdrawals: [Withdrawal]) -> Bool {
  @entries.size == withdrawals.size and every n, entry in @entries {
    entry.minute == withdrawals[n].minute
      and entry.amount == withdrawals[n].amount
      and entry.paid == pay(@request(n), clauses)
  }
}

pub fn replay(
  place: Place,
  load: Bundle,
  slot: Slot,
  clauses: [Clause],
  withdrawals: [Withdrawal],
) -> Run {
  proved require is_in_order(withdrawals)
  claim result.place == place and result.slot == slot and result.stocks[0] == load
  claim result.is_replay_of(clauses, withdrawals)

  var entries = List<Entry>(), stock = load
  var stocks: List<Bundle> = [load]
  for withdrawal in withdrawals {
    invariant stocks.size == entries.size + 1 and stock == stocks[entries.size]

    paid = pay(Request { place, amount: withdrawal.amount, stock, slot }, clauses)
    if paid is some(mix) { stock = stock.without(mix) }
    entries.push(Entry { minute: withdrawal.minute, amount: withdrawal.amount, paid })
    stocks.push(stock)
  }

  Run { place, slot, entries, stocks }
}

// What the machine knew when it made this entry.
pub fn Run.request(self, index: Int) -> Request {
  require 0 <= index < @entries.size
  claim never panics

  Request { place: @place, amount: @entries[index].amount, stock: @stocks[index], slot: @slot }
}

pub fn Run.load(self) -> Bundle { @stocks[0] }

// How many entries have been made by the end of this minute.
pub fn Run.entries_by(self, minute: Minute) -> Int {
  claim 0 <= result <= @entries.size
  claim every n, entry in @entries { (n < result) == (entry.minute <= minute) }

  @entries.partition_point(entry => entry.minute <= minute)
}

// How many of these notes the entry had taken by the end of the minute.
spec fn Entry.taken_by(self, minute: Minute, note: Note) -> Int {
  if @paid is some(mix) and @minute <= minute { mix.count(note) } else { 0 }
}

pub fn Run.stock_at(self, minute: Minute) -> Bundle {
  claim never panics
  claim terminates
  claim every note: Note {
    result.count(note) == @stocks[0].count(note) - @entries.sum(it => it.taken_by(minute, note))
  }

  prove every note: Note {
    @stocks[min(@entries.size, @entries_by(minute))].count(note)
      == @stocks[0].count(note) - @entries[..@entries.size].sum(it => it.taken_by(minute, note))
  } by {
    takings_add_up(self, minute, note, @entries.size)
  }

  @stocks[@entries_by(minute)]
}

// The claim of `stock_at`, for the first few entries.
proof fn takings_add_up(run: Run, minute: Minute, note: Note, few: Int) {
  require 0 <= few <= run.entries.size
  claim run.stocks[min(few, run.entries_by(minute))].count(note)
    == run.stocks[0].count(note) - run.entries[..few].sum(it => it.taken_by(minute, note))

  if few > 0 { takings_add_up(run, minute, note, few - 1) }
}

// When the machine came to hold `stocks[index]`, or none if that's past the end.
pub fn Run.time_of_stock(self, index: Size) -> Minute? {
  if index == 0 { 0 } else { @entries.get(index - 1)?.minute }
}

// When the cassette's last note goes, or none if it lasts the weekend.
pub fn Run.runs_out_at(self, note: Note) -> Minute? {
  claim never panics
  claim terminates
  claim every minute: Minute {
    (result is some(end) and end <= minute) == (@stock_at(minute).count(note) == 0)
  }

  // Nobody is paid from a cassette after the time that's given for it.
  claim every entry in @entries {
    if result is some(end) and end < entry.minute and entry.paid is some(mix) {
      mix.count(note) == 0
    }
  }

  @time_of_stock(@stocks.partition_point(stock => stock.count(note) > 0))
}

pub fn Run.refusals_by(self, minute: Minute) -> Int {
  claim result == @entries.count(entry => entry.paid is none and entry.minute <= minute)

  @entries[..@entries_by(minute)].count(entry => entry.paid is none)
}

pub fn Run.refusals(self) -> Int { @entries.count(entry => entry.paid is none) }
