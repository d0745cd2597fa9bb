import ../testing/values { plenty }

fn ask(amount: Amount, place: Place = :metro, stock: Bundle = plenty) -> Request {
  Request { place, amount, stock, slot: 40 }
}

test "two $100s are included unless that cassette is low" {
  clauses = [
    Clause {
      id: 1,
      wish: :at_least(2, :only(:hundred)),
      stock_test: :unless_low(:only(:hundred), 100),
    },
  ]
  expect pay(ask(700), clauses) == Bundle { hundreds: 2, five_hundreds: 1 }

  low = Bundle { ..plenty, hundreds: 99 }
  expect pay(ask(700, stock: low), clauses) == Bundle { two_hundreds: 1, five_hundreds: 1 }
}

test "a clause for low stock starts just below its mark, and counts small notes together" {
  clause = Clause { id: 1, wish: :fewest_notes, stock_test: :only_if_low(:small, 200) }
  expect clause.standing(ask(500)) == :stock_is_not_low
  expect clause.standing(ask(500, stock: Bundle { ..plenty, fifties: 99 })) == :applies
}

test "a clause's amounts include both ends" {
  clause = Clause { id: 1, wish: :fewest_notes, from: 200, to: 1000 }
  expect clause.standing(ask(150)) == :other_amount
  expect clause.standing(ask(200)) == :applies
  expect clause.standing(ask(1000)) == :applies
  expect clause.standing(ask(1050)) == :other_amount
}

test "a clause applies only at its places, and only while it's on" {
  clause = Clause { id: 1, wish: :fewest_notes, places: [:market, :village] }
  expect clause.standing(ask(500, place: :village)) == :applies
  expect clause.standing(ask(500, place: :mall)) == :other_place
  expect Clause { ..clause, is_on: false }.standing(ask(500, place: :village)) == :switched_off
}

test "a lower clause chooses among the mixes that a higher one leaves" {
  no_fifties = Clause { id: 1, wish: :at_most(0, :only(:fifty)) }
  three_small = Clause { id: 2, wish: :at_least(3, :small) }
  expect pay(ask(400), [no_fifties, three_small]) == Bundle { hundreds: 4 }
  expect pay(ask(200), [no_fifties, three_small]) == Bundle { hundreds: 2 }
  expect pay(ask(200), [three_small, no_fifties]) == Bundle { fifties: 2, hundreds: 1 }
}

test "a forbidden note is paid when there's no other way" {
  no_five_hundreds = Clause { id: 1, wish: :at_most(0, :only(:five_hundred)) }
  stock = Bundle { five_hundreds: 9 }
  expect pay(ask(1000, stock: stock), [no_five_hundreds]) == Bundle { five_hundreds: 2 }
}
