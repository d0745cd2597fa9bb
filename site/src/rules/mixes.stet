// What a machine is physically able to pay. Nothing here knows about the operator's preferences.
import ./notes { Bundle }

pub const amount_step = 50
pub const max_amount = 9000

pub type Amount = Int
  where amount_step <= it <= max_amount and it % amount_step == 0,
    "Enter a multiple of $50, from $50 to $9,000."

// Reads "1200" or "$1,200.00". A comma anywhere else may be a decimal mark, so it isn't guessed at.
pub fn read_amount(text: Str) -> Amount? {
  unsigned = text.strip_prefix("$") else text
  whole = unsigned.strip_suffix(".00") else unsigned
  number = try whole.replace(",", "").parse_digits(10)
  if whole.has(',') and whole != number.with_commas() { return none }
  Amount.of(number)
}

// How many notes fit through the slot at once.
pub type Slot = Int where 1 <= it <= 60, "A slot takes 1 to 60 notes."

// The three limits that no preference can bend.
pub spec fn is_payment(mix: Bundle, amount: Amount, stock: Bundle, slot: Slot) -> Bool {
  mix.pesos() == amount and stock.covers(mix) and mix.note_count() <= slot
}

spec fn has_no_repeats(mixes: [Bundle]) -> Bool {
  every later in 0..mixes.size {
    every earlier in 0..later { mixes[earlier] != mixes[later] }
  }
}

// Lists every way to pay the amount, once each.
pub fn all_mixes(amount: Amount, stock: Bundle, slot: Slot) -> List<Bundle> {
  claim every mix in result { is_payment(mix, amount, stock, slot) }
  claim every mix: Bundle {
    if is_payment(mix, amount, stock, slot) { result.has(mix) }
  }

  claim has_no_repeats(result)

  var found = List<Bundle>()
  for five_hundreds in 0..min(stock.five_hundreds, amount / 500) + 1 {
    // The mixes so far have fewer $500s than those to come, so none is found twice.
    invariant has_no_repeats(found) and every mix in found { mix.five_hundreds < five_hundreds }

    // Every payment with fewer $500s has been found.
    invariant every mix: Bundle {
      if is_payment(mix, amount, stock, slot) and mix.five_hundreds < five_hundreds {
        found.has(mix)
      }
    }

    rest = amount - 500 * five_hundreds
    for two_hundreds in 0..min(stock.two_hundreds, rest / 200) + 1 {
      invariant every mix: Bundle {
        is_done = mix.five_hundreds < five_hundreds
          or (mix.five_hundreds == five_hundreds and mix.two_hundreds < two_hundreds)
        if is_payment(mix, amount, stock, slot) and is_done { found.has(mix) }
      }

      add_completions(edit found, Bundle { two_hundreds, five_hundreds }, amount, stock, slot)
    }
  }

  found
}

// Adds each way of making these large notes up to the amount with small ones.
fn add_completions(
  edit found: List<Bundle>,
  large: Bundle,
  amount: Amount,
  stock: Bundle,
  slot: Slot,
) {
  proved require large.small_count() == 0 and stock.covers(large) and large.pesos() <= amount
  proved require has_no_repeats(found) and every mix in found {
    (mix.five_hundreds, mix.two_hundreds) < (large.five_hundreds, large.two_hundreds)
  }

  // Each $100 stands in for two $50s, so enough of them get round a full slot or a lack of $50s.
  owed_in_fifties = (amount - large.pesos()) / 50
  to_fit_slot = large.note_count() + owed_in_fifties - slot
  to_fit_stock = (owed_in_fifties - stock.fifties + 1) / 2
  fewest = max(0, max(to_fit_slot, to_fit_stock))
  most = min(stock.hundreds, owed_in_fifties / 2)

  for hundreds in fewest..most + 1 {
    // The mixes are found in rising order, so none is found twice.
    invariant has_no_repeats(found) and every mix in found {
      (mix.five_hundreds, mix.two_hundreds, mix.hundreds)
        < (large.five_hundreds, large.two_hundreds, hundreds)
    }

    invariant every mix: Bundle {
      is_done = mix.five_hundreds == large.five_hundreds
        and mix.two_hundreds == large.two_hundreds
        and mix.hundreds < hundreds
      if (old found).has(mix) or (is_payment(mix, amount, stock, slot) and is_done) {
        found.has(mix)
      }
    }

    found.push(Bundle { ..large, hundreds, fifties: owed_in_fifties - 2 * hundreds })
  }
}
