// Short ways to write the values that tests need.
import ../rules/clock { Day, Minute }
import ../rules/mixes { Amount }
import ../rules/names { Name }
import ../rules/notes { Bundle }
import ../rules/replay { Withdrawal }
import ../rules/weekend { Traffic }

pub const plenty = Bundle { fifties: 100, hundreds: 100, two_hundreds: 100, five_hundreds: 100 }

pub fn at(day: Day, hour: Int, minute: Int) -> Minute { (Int(day) * 24 + hour) * 60 + minute }

pub fn named(text: Str) -> Name { Name.of(text) else panic("the test gives a name") }

// A withdrawal with its machine's name, as a file has it.
pub data FileRow { machine: Text, minute: Minute, amount: Amount }

pub fn traffic_of(rows: [FileRow]) -> List<Traffic> {
  var by_name = Map<Text, List<Withdrawal>>()
  for it in rows {
    by_name.get_or_insert(it.machine, []).push(Withdrawal { minute: it.minute, amount: it.amount })
  }

  by_name.map((name, withdrawals) => Traffic { name: named(name), withdrawals })
}
