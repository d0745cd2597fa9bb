test "a clause that's opened and saved is unchanged" (
  wish: Wish,
  stock_test: StockTest,
  chosen: List<Place>,
  is_on: Bool,
) {
  clause = Clause { id: 7, wish, places: chosen, from: 150, to: 800, stock_test, is_on }
  expect ClauseForm.of(clause).clause() == clause
}
