fn gaps_with(stock: Bundle) -> Text {
  describe_gaps(all_amounts.filter(amount => gaps.obstacle(amount, stock, 40) is not none))
}

test "a full machine and an empty one" {
  expect gaps_with(Bundle { fifties: 9, five_hundreds: 18 })
    == "Every amount from $50 to $9,000 can be paid."
  expect gaps_with(Bundle {}) == "No amount can be paid."
}

test "with no small notes, two round amounts are lost too" {
  expect gaps_with(Bundle { two_hundreds: 99, five_hundreds: 99 })
    == "It can't pay $100, $300 or any amount that ends in 50."
}

test "with only small notes, the slot sets the limit" {
  expect gaps_with(Bundle { fifties: 99, hundreds: 99 }) == "It can't pay anything over $4,000."
}

test "a long list is cut short" {
  expect gaps_with(Bundle { fifties: 1, five_hundreds: 1 })
    == "It can't pay $100, $150, $200, $250, $300, 3 more below $550 or anything over $550."
}
