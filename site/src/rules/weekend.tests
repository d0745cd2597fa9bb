import ../testing/values { Visit, named, traffic_of }

test "a machine's queue has only its own visits, in order of time" {
  visits = [
    Visit { machine: "Mall", minute: 9, amount: 300 },
    Visit { machine: "Metro", minute: 5, amount: 50 },
    Visit { machine: "Mall", minute: 9, amount: 100 },
    Visit { machine: "Mall", minute: 2, amount: 200 },
  ]
  expect queue_at(named("MALL"), traffic_of(visits)).map(withdrawal => withdrawal.amount)
    == [200, 300, 100]
}
