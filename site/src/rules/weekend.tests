import ../testing/values { FileRow, named, traffic_of }

test "a machine's queue has only its own withdrawals, in order of time" {
  rows = [
    FileRow { machine: "Mall", minute: 9, amount: 300 },
    FileRow { machine: "Metro", minute: 5, amount: 50 },
    FileRow { machine: "Mall", minute: 9, amount: 100 },
    FileRow { machine: "Mall", minute: 2, amount: 200 },
  ]
  expect queue_at(named("MALL"), traffic_of(rows)).map(withdrawal => withdrawal.amount)
    == [200, 300, 100]
}
