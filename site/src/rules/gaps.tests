import ./replay { Withdrawal }

test "the amounts go from $50 to $9,000" {
  expect (all_amounts.size, all_amounts[0], all_amounts[179]) == (180, 50, 9000)
}

test "each obstacle is told apart from the others" {
  stock = Bundle { two_hundreds: 41, five_hundreds: 1 }
  expect obstacle(8750, stock, 40) == :too_little_cash
  expect obstacle(8700, stock, 40) == :too_many_notes(42)
  expect obstacle(8200, stock, 40) == :too_many_notes(41)
  expect obstacle(8300, stock, 40) is none
  expect obstacle(300, stock, 40) == :no_exact_mix
  expect obstacle(600, stock, 40) is none
}

test "an amount is lost at the withdrawal that takes the last way to pay it" {
  load = Bundle { fifties: 1, two_hundreds: 3, five_hundreds: 1 }
  withdrawals = [Withdrawal { minute: 10, amount: 250 }, Withdrawal { minute: 20, amount: 500 }]
  run = replay.replay(:metro, load, 40, [], withdrawals)
  expect lost_at(100, run) == 0
  expect lost_at(550, run) == 10
  expect lost_at(600, run) == 10
  expect lost_at(700, run) == 20
  expect lost_at(400, run) is none
}

test "an amount can be lost in the weekend's first minute or its last, and within a busy one" {
  withdrawals = [
    Withdrawal { minute: 0, amount: 50 },
    Withdrawal { minute: 4319, amount: 100 },
    Withdrawal { minute: 4319, amount: 100 },
    Withdrawal { minute: 4319, amount: 100 },
  ]
  run = replay.replay(:metro, Bundle { fifties: 1, hundreds: 2 }, 40, [], withdrawals)
  expect [lost_at(50, run), lost_at(100, run), lost_at(200, run)]
    == [some(0), some(4319), some(4319)]
  expect run.stock_at(4318) == Bundle { hundreds: 2 } and run.runs_out_at(:hundred) == 4319
}
