import random
import ../testing/generators { draw_plan, draw_spelling, draw_rows }
import ../testing/model { counts_of, expected_weekend }
import ../testing/values { FileRow, named, traffic_of }
import ./machines { Fleet }

fn reason_for(rows: Str) -> Text {
  _ = read_withdrawals("machine,day,time,amount\n{rows}") catch problem { return problem.reason }
  "It was read."
}

const awkward_names: List<Text> = ["Peñón, gate \"2\"", "a;b;c;d;e", "=1+1", "two\nlines", "#7"]

test "a weekend that's written reads back" (first: Withdrawal, rest: List<(u8, Withdrawal)>) {
  traffic = List.filled_by(5, n => Traffic {
    name: named(awkward_names[n]),
    withdrawals: ([(u8(0), first)] + rest).filter(((at, _)) => at % 5 == n).map(((_, it)) => it),
  })

  machines = traffic.map(it => Machine { ..Fleet.first_five().machines[0], name: it.name })
  read_back = read_withdrawals(write_withdrawals(machines, traffic))
  expect read_back.all(it => awkward_names.has(it.name.text))
  for it in traffic {
    expect queue_at(it.name, read_back) == queue_at(it.name, traffic)
  }
}

test "names come in the order of their first rows, and are spelled as there" {
  rows = "Peñón ,Sun,09:00,50\natm-7,Fri,09:00,100\nPEÑÓN,Fri,09:00,150\nATM-7,Sat,09:00,200"
  traffic = read_withdrawals("machine,day,time,amount\n{rows}")
  expect traffic.map(it => "{it.name} {it.withdrawals.sum(row => Int(row.amount))}")
    == ["Peñón 200", "atm-7 300"]
}

test "however each row's name is spaced, every machine serves the model's customers" (seed: Int) {
  var rng = random.new(seed)
  plan = draw_plan(edit rng)
  rows =
    draw_rows(edit rng).map(it => FileRow { ..it, machine: draw_spelling(edit rng, it.machine) })
  lines = rows.map(
    it => "\"{it.machine}\",{day_of(it.minute).short},{time_of_day(it.minute)},{it.amount}"
  )

  traffic = read_withdrawals("machine,day,time,amount\n{lines.join("\n")}")
  expect traffic.size == 6
  for n, run in plan.replay_all(traffic) {
    expected = expected_weekend(plan, plan.fleet.machines[n], rows)
    expect expected.size == 10
    expect run.entries.map(it => it.paid.map(counts_of)) == expected.map(it => it.paid)
  }
}

test "a bad name, or a 21st different one, is a bad row" {
  expect reason_for("{each("", " ", "x".repeat(25))},Fri,09:00,500")
    == "On line 2, the machine's name has to have 1 to 24 characters."

  twenty = List.filled_by(20, n => "A{n + 1},Fri,09:00,500\n").join("")
  expect reason_for("{twenty}a20,Fri,09:00,500") == "It was read."
  expect reason_for("{twenty}A21,Fri,09:00,500")
    == "On line 22, “A21” is one name too many, since a plan has 20 machines at most."
}

test "a spreadsheet's spellings, and its extra columns, are accepted" {
  text = "Amount;Card; Time ;Day;Machine\r\n$1,200.00;x;9:05:59;Saturday;MALL\r\n;;;;\r\n"
  expect read_withdrawals(text)
    == traffic_of([FileRow { machine: "MALL", minute: 1440 + 545, amount: 1200 }])
}

test "a bad row is named by its line" {
  expect reason_for("Mall,Fri,10:00,50\nMall,Mon,10:00,50")
    == "On line 3, the day has to be Fri, Sat or Sun."
  expect reason_for("Mall,Fri,{each("24:00", "10:60", "10", "2:00 PM", "-1:00")},50")
    .starts_with("On line 2, the time")
  expect reason_for("Mall,Fri,10:00,{each("120", "0", "9050", "", `"50,00"`)}")
    .starts_with("On line 2, the amount")
  expect reason_for("Mall,Fri,10:00,1,200") == "Line 2 isn't valid CSV."
}

test "a file needs its columns, and from 1 to 20,000 rows" {
  expect read_withdrawals("machine,day,time\n") fails Unreadable {
    reason: "It has no “amount” column.",
  }

  expect reason_for("") == "It has no withdrawals."
  expect reason_for("Mall,Fri,10:00,50\n".repeat(20_000)) == "It was read."
  expect reason_for("Mall,Fri,10:00,50\n".repeat(20_001)) == "It has more than 20,000 withdrawals."
}

// The times are close together, and cross midnight. The amounts rise with them.
test "rows in any order are replayed in order of time, to the second" (seed: Int) {
  var rng = random.new(seed), rows = List<Text>(), second = 86_300
  for n in 1..=12 {
    second += rng.between(1, 30)
    seconds = if second % 60 == 0 { "" } else { ":{(second % 60).zero_pad(2)}" }
    rows.push("Mall,{day_of(second / 60).short},{time_of_day(second / 60)}{seconds},{50 * n}")
  }

  rng.shuffle(edit rows)
  queue = queue_at(named("Mall"), read_withdrawals("machine,day,time,amount\n{rows.join("\n")}"))
  expect queue.map(withdrawal => Int(withdrawal.amount)) == List.filled_by(12, n => 50 * (n + 1))
}

test "a name keeps its accents and marks, in UTF-8 or in Windows-1252" {
  expect decode_file("Peñón – 2".bytes) == "Peñón – 2"
  expect decode_file(concat(["Pe", [0xf1, 0xf3], "n ", [0x96], " 2"])) == "Peñón – 2"
  expect decode_file([0x7f, 0x80, 0x92, 0x9f, 0xa0]) == "\u{7f}€’Ÿ\u{a0}"
}

test "a stray byte doesn't garble a file that's marked as UTF-8" {
  expect decode_file(concat(["\u{feff}Peñón,", [0xff]])).ends_with("Peñón,\u{fffd}")
}
