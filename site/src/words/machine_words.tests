import ../testing/values { FileRow, traffic_of }

test "a name that's left out is given once, though an old file has it at every row" {
  row = traffic_of([FileRow { machine: "Mall", minute: 0, amount: 50 }])
  expect describe_left_out(row) == "1 withdrawal is left out, at Mall"
  expect describe_left_out(row + row) == "2 withdrawals are left out, at Mall"
}
