test "a plan from before machines had names is the first five, with its loads and slot" {
  loads = `[{"fifties":1},{"hundreds":2},{"two_hundreds":3},{"five_hundreds":4},{}]`
  text = `{"clauses":[{"id":4,"wish":"drain_evenly"}],"slot":7,"loads":` + loads + "}"
  upgraded = read_plan(text) else panic("it's a plan")
  expect upgraded.clauses == [Clause { id: 4, wish: :drain_evenly }]
  expect upgraded.fleet.machines.map(it => "{it.name} {it.place.name} {it.load.pesos()} {it.slot}")
    == [
      "Metro metro 50 7",
      "Market market 200 7",
      "Factory factory 600 7",
      "Mall mall 2000 7",
      "Village village 0 7",
    ]
  expect read_plan(json.encode(upgraded)) == upgraded
}
