import random
import ./weekend { queue_at }

fn reason_for(rows: Str) -> Text {
  _ = read_visits("machine,day,time,amount\n{rows}") catch problem { return problem.reason }
  "It was read."
}

test "a weekend that's written reads back" (first: Visit, rest: List<Visit>) {
  visits = [first] + rest
  expect read_visits(write_visits(visits)) == visits.sorted_by(visit => visit.minute)
}

test "a spreadsheet's spellings, and its extra columns, are accepted" {
  text = "Amount;Card; Time ;Day;Machine\r\n$1,200.00;x;9:05:59;Saturday;MALL\r\n;;;;\r\n"
  expect read_visits(text) == [Visit { place: :mall, minute: 1440 + 545, amount: 1200 }]
}

test "a bad row is named by its line" {
  expect reason_for("Mall,Fri,10:00,50\nMall,Mon,10:00,50")
    == "On line 3, the day has to be Fri, Sat or Sun."
  expect reason_for("Airport,Fri,10:00,50").starts_with("On line 2, the machine")
  expect reason_for("Mall,Fri,{each("24:00", "10:60", "10", "2:00 PM", "-1:00")},50")
    .starts_with("On line 2, the time")
  expect reason_for("Mall,Fri,10:00,{each("120", "0", "9050", "", `"50,00"`)}")
    .starts_with("On line 2, the amount")
  expect reason_for("Mall,Fri,10:00,1,200") == "Line 2 isn't valid CSV."
}

test "a file needs its columns, and from 1 to 10,000 rows" {
  expect read_visits("machine,day,time\n") fails Unreadable { reason: "It has no “amount” column." }
  expect reason_for("") == "It has no withdrawals."
  expect reason_for("Mall,Fri,10:00,50\n".repeat(10_000)) == "It was read."
  expect reason_for("Mall,Fri,10:00,50\n".repeat(10_001)) == "It has more than 10,000 withdrawals."
}

// The times are close together, and cross midnight. The amounts rise with them.
test "rows in any order are replayed in order of time, to the second" (seed: Int) {
  var rng = random.new(seed), rows = List<Text>(), second = 86_300
  for n in 1..=12 {
    second += rng.between(1, 30)
    seconds = if second % 60 == 0 { "" } else { ":{(second % 60).zero_pad(2)}" }
    rows.push("Mall,{day_of(second / 60).short},{time_of_day(second / 60)}{seconds},{50 * n}")
  }

  rng.shuffle(edit rows)
  queue = queue_at(:mall, read_visits("machine,day,time,amount\n{rows.join("\n")}"))
  expect queue.map(withdrawal => Int(withdrawal.amount)) == List.filled_by(12, n => 50 * (n + 1))
}
