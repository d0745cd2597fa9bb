// Which amounts a machine can no longer pay, why not, and since when.
import ./clock { Minute }
import ./mixes { Amount, Slot, amount_step, is_payment, max_amount }
import ./notes { Bundle }
import ./replay { Run }

pub const all_amounts: List<Amount> =
  List.filled_by(max_amount / amount_step, n => Amount((n + 1) * amount_step))

// Why an amount can't be paid.
pub type Obstacle = too_little_cash | no_exact_mix | too_many_notes(needed: Int)

spec fn is_exact(mix: Bundle, amount: Amount, stock: Bundle) -> Bool {
  mix.pesos() == amount and stock.covers(mix)
}

// The thinnest mix that has this many $500s. Each smaller note divides the one above it, so from
// there on it's best to take as many of the largest as will go.
fn thinnest_with(five_hundreds: Int, amount: Amount, stock: Bundle) -> Bundle? {
  proved require 0 <= five_hundreds <= stock.five_hundreds and 500 * five_hundreds <= amount
  claim if result is some(mix) { is_exact(mix, amount, stock) }
  claim every other: Bundle {
    if is_exact(other, amount, stock) and other.five_hundreds == five_hundreds {
      result is some(mix) and mix.note_count() <= other.note_count()
    }
  }

  rest = amount - 500 * five_hundreds
  two_hundreds = min(stock.two_hundreds, rest / 200)
  hundreds = min(stock.hundreds, (rest - 200 * two_hundreds) / 100)
  fifties = (rest - 200 * two_hundreds - 100 * hundreds) / 50
  if fifties > stock.fifties { return none }
  Bundle { fifties, hundreds, two_hundreds, five_hundreds }
}

// The mix with the fewest notes, whether or not it would fit a slot. This is far quicker than
// listing every mix, which matters since the page asks about every amount at every moment.
fn thinnest_mix(amount: Amount, stock: Bundle) -> Bundle? {
  claim if result is some(mix) { is_exact(mix, amount, stock) }
  claim every other: Bundle {
    if is_exact(other, amount, stock) {
      result is some(mix) and mix.note_count() <= other.note_count()
    }
  }

  var thinnest: Bundle? = none
  for five_hundreds in 0..min(stock.five_hundreds, amount / 500) + 1 {
    invariant every other: Bundle {
      if is_exact(other, amount, stock) and other.five_hundreds < five_hundreds {
        thinnest is some(mix) and mix.note_count() <= other.note_count()
      }
    }

    found = thinnest_with(five_hundreds, amount, stock) else continue
    if thinnest is some(mix) and mix.note_count() <= found.note_count() { continue }
    thinnest = found
  }

  thinnest
}

// What each reason tells the operator.
pub spec fn Obstacle.is_true_of(self, amount: Amount, stock: Bundle, slot: Slot) -> Bool {
  match self {
    :too_little_cash => stock.pesos() < amount
    :no_exact_mix => stock.pesos() >= amount
      and every mix: Bundle { not is_exact(mix, amount, stock) }
    :too_many_notes(needed) => needed > slot and is_fewest(needed, amount, stock)
  }
}

spec fn is_fewest(notes: Int, amount: Amount, stock: Bundle) -> Bool {
  is_enough = any mix: Bundle { is_exact(mix, amount, stock) and mix.note_count() == notes }
  is_enough and every mix: Bundle {
    if is_exact(mix, amount, stock) { mix.note_count() >= notes }
  }
}

// Says what stops the amount from being paid, or none if nothing does.
pub fn obstacle(amount: Amount, stock: Bundle, slot: Slot) -> Obstacle? {
  claim (result is none) == any mix: Bundle { is_payment(mix, amount, stock, slot) }
  claim if result is some(reason) { reason.is_true_of(amount, stock, slot) }

  if stock.pesos() < amount { return :too_little_cash }
  mix = thinnest_mix(amount, stock) else return :no_exact_mix
  if mix.note_count() > slot { :too_many_notes(mix.note_count()) } else { none }
}

// How many of the run's stocks can pay the amount. They're all at the start, since an amount that's
// lost never comes back.
fn stocks_that_pay(amount: Amount, run: Run) -> Size {
  claim every n, stock in run.stocks {
    (n < result) == any mix: Bundle { is_payment(mix, amount, stock, run.slot) }
  }

  run.stocks.partition_point(stock => obstacle(amount, stock, run.slot) is none)
}

// When the amount becomes impossible, or none if it can be paid all weekend.
pub fn lost_at(amount: Amount, run: Run) -> Minute? {
  claim never panics
  claim terminates
  claim every minute: Minute {
    (result is some(since) and since <= minute)
      == every mix: Bundle { not is_payment(mix, amount, run.stock_at(minute), run.slot) }
  }

  // Nobody is refused an amount that's shown as payable, or paid one that was lost before they
  // came.
  claim every entry in run.entries {
    if entry.amount == amount {
      if entry.paid is none {
        result is some(since) and since <= entry.minute
      } else {
        not (result is some(since) and since < entry.minute)
      }
    }
  }

  run.time_of_stock(stocks_that_pay(amount, run))
}
