// Says what the operator needs to know about her machines.
import ../rules/weekend { Traffic, count_withdrawals }
import ./figures { listed }

pub fn describe_left_out(left_out: [Traffic]) -> Text {
  count = count_withdrawals(left_out).with_noun("withdrawal is", "withdrawals are")
  names = Map.of(left_out, it => (it.name.key, it.name.text)).values()
  "{count} left out, at {listed(names, "and")}"
}
