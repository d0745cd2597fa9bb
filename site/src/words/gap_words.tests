import random
import ../testing/generators { draw_load }
import ../testing/model { counts_of, ways_to_pay }

fn gaps_with(stock: Bundle) -> Text {
  describe_gaps(all_amounts.filter(amount => gaps.obstacle(amount, stock, 40) is not none))
}

test "a full machine and an empty one" {
  expect gaps_with(Bundle { fifties: 9, five_hundreds: 18 })
    == "Every amount from $50 to $9,000 can be paid."
  expect gaps_with(Bundle {}) == "No amount can be paid."
}

test "with no small notes, two round amounts are lost too" {
  expect gaps_with(Bundle { two_hundreds: 99, five_hundreds: 99 })
    == "It can't pay $100, $300 or any amount that ends in 50."
}

test "with only small notes, the slot sets the limit" {
  expect gaps_with(Bundle { fifties: 99, hundreds: 99 }) == "It can't pay anything over $4,000."
}

test "a long list is cut short" {
  expect gaps_with(Bundle { fifties: 1, five_hundreds: 1 })
    == "It can't pay $100, $150, $200, $250, $300, 3 more below $550 or anything over $550."
}

// Whether a part of the sentence, such as "anything over $700", takes in the amount.
fn takes_in(part: Str, amount: Int) -> Bool {
  if part == "any amount that ends in 50" { return "{amount}".ends_with("50") }
  if part.strip_prefix("anything over ") is some(limit) { return amount > read_pesos(limit) }
  part.starts_with("$") and amount == read_pesos(part)
}

fn read_pesos(text: Str) -> Int {
  text[1..].replace(",", "").to_int() else panic("not an amount")
}

test "the sentence takes in no amount that can be paid, and counts all that it leaves out" (
  seed: Int,
) {
  var rng = random.new(seed)
  var stock = counts_of(draw_load(edit rng))
  for edit count in stock {
    if rng.chance(0.4) { count = 0 }
  }

  slot = rng.between(1, 20)
  lost = all_amounts.filter(amount => ways_to_pay(amount, stock, slot).is_empty())
  sentence = describe_gaps(lost)
  if lost.size == all_amounts.size {
    expect sentence == "No amount can be paid."
    return
  }

  list = sentence.strip_prefix("It can't pay ")?.strip_suffix(".")
    else panic("these loads are under $9,000")
  parts = list.replace(" or ", ", ").split_text(", ").map(part => Text(part))
  expect all_amounts.all(
    amount => lost.has(amount) or not parts.any(part => takes_in(part, amount))
  )

  left_out = lost.filter(amount => not parts.any(part => takes_in(part, amount)))
  largest = all_amounts.last_where(amount => not lost.has(amount)) else panic("one can be paid")
  expect parts.filter(part => part.contains("more"))
    == if left_out.is_empty() { [] } else { ["{left_out.size} more below {pesos(largest)}"] }
}
