import random
import ../testing/generators { draw_clause, draw_load }
import ../testing/model { counts_of, expected_payment }

// With no clauses, this machine pays $250, then $500, refuses $50, and pays $200.
fn short_weekend() -> Run {
  load = Bundle { fifties: 1, two_hundreds: 3, five_hundreds: 1 }
  withdrawals = [
    Withdrawal { minute: 10, amount: 250 },
    Withdrawal { minute: 20, amount: 500 },
    Withdrawal { minute: 30, amount: 50 },
    Withdrawal { minute: 30, amount: 200 },
  ]
  replay(:metro, load, 40, [], withdrawals)
}

test "a refusal takes nothing, and the next customer is still served" {
  expect short_weekend().entries.map(entry => entry.paid) == [
    some(Bundle { fifties: 1, two_hundreds: 1 }),
    some(Bundle { five_hundreds: 1 }),
    none,
    some(Bundle { two_hundreds: 1 }),
  ]
}

test "the stock at a minute is what's left after all of that minute's withdrawals" {
  run = short_weekend()
  expect run.stock_at(9) == run.load()
  expect run.stock_at(10) == Bundle { two_hundreds: 2, five_hundreds: 1 }
  expect run.stock_at(30) == Bundle { two_hundreds: 1 }
}

test "a cassette runs out when its last note is paid" {
  run = short_weekend()
  expect Note.all.map(note => run.runs_out_at(note)) == [some(10), some(0), none, some(20)]
}

test "a clause stops applying partway through, as its cassette gets low" {
  clause = Clause { id: 1, wish: :at_least(2, :small), stock_test: :unless_low(:small, 4) }
  withdrawals = List.filled(3, Withdrawal { minute: 0, amount: 200 })
  run = replay(:metro, Bundle { hundreds: 6, two_hundreds: 5 }, 40, [clause], withdrawals)
  expect run.stocks.map(stock => stock.hundreds) == [6, 4, 2, 2]
}

test "a machine that nobody uses keeps its load" {
  run = replay(:mall, Bundle { fifties: 5 }, 40, [], [])
  expect run.stock_at(4000) == Bundle { fifties: 5 }
  expect run.runs_out_at(:fifty) is none
}

test "every payment of a weekend is the one that the plain model makes" (seed: Int, place: Place) {
  var rng = random.new(seed)
  (load, slot) = (draw_load(edit rng), rng.between(1, 12))
  ranked = List.filled_by(rng.below(6), id => draw_clause(edit rng, id))
  withdrawals = List.filled_by(16, minute => Withdrawal { minute, amount: 50 * rng.between(1, 24) })

  var stock = counts_of(load)
  for entry in replay(place, load, slot, ranked, withdrawals).entries {
    expected = expected_payment(ranked, place, entry.amount, stock, slot)
    expect entry.paid.map(counts_of) == expected
    paid = expected else continue
    for n in 0..4 { stock[n] -= paid[n] }
  }
}
