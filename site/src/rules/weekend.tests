import ../testing/values { FileRow, named, traffic_of }

test "a machine's queue has only its own withdrawals, in order of time" {
  rows = [
    FileRow { machine: "Mall", minute: 9, amount: 300 },
    FileRow { machine: "Metro", minute: 5, amount: 50 },
    FileRow { machine: "Mall", minute: 9, amount: 100 },
    FileRow { machine: "Mall", minute: 2, amount: 200 },
  ]
  expect queue_at(named("MALL"), traffic_of(rows)).map(withdrawal => withdrawal.amount)
    == [200, 300, 100]
}

test "a file is stored as a pair while it's in use, and as a record in its spare copy" {
  traffic = traffic_of([FileRow { machine: "Mall", minute: 9, amount: 300 }])
  file = Recording { name: "a.csv", traffic }
  rows = `[{"stet_version":3,"name":"Mall","withdrawals":[{"minute":9,"amount":300}]}]`
  expect json.encode(file.weekend()) == `{"recorded":["a.csv",` + rows + "]}"
  expect json.encode(file) == `{"name":"a.csv","visits":` + rows + "}"
  expect file.weekend().recording() == file
}
