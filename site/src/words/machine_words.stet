// Says what the operator needs to know about her machines.
import ../rules/machines { Machine, Objection }
import ../rules/names { Name }
import ../rules/weekend { Traffic, count_withdrawals }
import ./figures { listed }

pub fn describe_machine(machine: Machine) -> Text {
  if machine.name.matches(Name.after(machine.place)) { return machine.name.text }
  "{machine.name} · at the {machine.place.label}"
}

pub table describe_objection(objection: Objection) -> Str {
  :removed    => "This machine has been removed, by another tab or by Undo, so it can't be saved."
  :name_taken => "Another machine has this name. Capitals don't make it a different one."
  :full       => "The plan has 20 machines, which is the most that it can have."
}

pub fn describe_left_out(left_out: [Traffic]) -> Text {
  count = count_withdrawals(left_out).with_noun("withdrawal is", "withdrawals are")
  names = Map.of(left_out, it => (it.name.key, it.name.text)).values()
  "{count} left out, at {listed(names, "and")}"
}
