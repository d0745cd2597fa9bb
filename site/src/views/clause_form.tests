test "a clause that's opened and saved is unchanged" (
  wish: Wish,
  stock_test: StockTest,
  chosen: List<Place>,
  is_on: Bool,
) {
  clause = Clause { id: 7, wish, places: chosen, from: 150, to: 800, stock_test, is_on }
  expect ClauseForm.of(clause).clause() == clause
}

test "a typed number is taken as it is if it's an amount, and is otherwise refused" {
  for number in -100..=9200 {
    expected = if number % 50 == 0 and 50 <= number <= 9000 { some(number) } else { none }
    for text in ["{number}", " {number} ", "${number.with_commas()}"] {
      expect TypedAmount { text }.amount().map(amount => Int(amount)) == expected
    }

    for text in ["{number}.5", "{number},50", "{number}x", "{number} 0"] {
      expect TypedAmount { text }.amount() is none
    }
  }
}

test "a kind of wish has a count just if its wishes name one" (wish: Wish) {
  expect ClauseForm.of(Clause { id: 7, wish }).wish_kind.has_count == wish.names_a_count()
}

test "the fields that a clause hides start as two small notes, and a mark of 200" {
  var form = ClauseForm.of(Clause { id: 7, wish: each(Wish.fewest_notes, Wish.drain_evenly) })
  form.set_wish_kind(:at_least)
  form.set_test_kind(:unless_low)
  expect form.clause()
    == Clause { id: 7, wish: :at_least(2, :small), stock_test: :unless_low(:small, 200) }
}
