test "a clause that a higher one overrules is told apart from one that nothing could meet" {
  request = Request {
    place: :metro,
    amount: 200,
    stock: Bundle { fifties: 9, hundreds: 9, two_hundreds: 9 },
    slot: 40,
  }

  ranked = [
    Clause { id: 1, wish: :at_most(0, :only(:fifty)) },
    Clause { id: 2, wish: :at_least(3, :small) },
    Clause { id: 3, wish: :at_least(5, :small) },
    Clause { id: 4, wish: :fewest_notes, places: [:mall] },
    Clause { id: 5, wish: :drain_evenly },
  ]
  :paid(paid, count, steps) = explain(request, ranked) else panic("it can be paid")
  expect paid == Bundle { hundreds: 2 } and count == 4
  expect steps.map(step => step.mixes_left) == [2, 1, 1, 1, 1]
  expect steps.map(step => step.outcome)
    == [:met, :outranked(1), :impossible(3), :skipped(:other_place), :followed]
}

test "a refusal is explained by its obstacle, whatever the clauses are" {
  request = Request { place: :metro, amount: 400, stock: Bundle { fifties: 9 }, slot: 7 }
  expect explain(request, [Clause { id: 1, wish: :fewest_notes }]) == :refused(:too_many_notes(8))
}
