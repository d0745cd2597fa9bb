import ../testing/values { plenty }

test "there are four ways to pay $250" {
  expect all_mixes(250, plenty, 40) == [
    Bundle { fifties: 5 },
    Bundle { fifties: 3, hundreds: 1 },
    Bundle { fifties: 1, hundreds: 2 },
    Bundle { fifties: 1, two_hundreds: 1 },
  ]
}

test "$600 is paid in $200s, where starting from the largest note would get stuck" {
  stock = Bundle { two_hundreds: 10, five_hundreds: 10 }
  expect all_mixes(600, stock, 40) == [Bundle { two_hundreds: 3 }]
  expect all_mixes(300, stock, 40).is_empty()
}

test "a mix may fill the slot, but not overfill it" {
  stock = Bundle { two_hundreds: 100 }
  expect all_mixes(8000, stock, 40) == [Bundle { two_hundreds: 40 }]
  expect all_mixes(8200, stock, 40).is_empty()
}

test "the last notes in the machine can be paid out" {
  stock = Bundle { fifties: 1, hundreds: 1, two_hundreds: 1, five_hundreds: 1 }
  expect all_mixes(850, stock, 40) == [stock]
  expect all_mixes(900, stock, 40).is_empty()
}
