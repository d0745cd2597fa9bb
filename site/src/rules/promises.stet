// What always holds of a whole network. These are proved, and never run.
import ./clauses { Clause, Request, is_favored_above, pay }
import ./machines { Fleet, Machine }
import ./notes { Bundle }
import ./plan { Plan }
import ./replay { Run, Withdrawal }
import ./weekend { Traffic, Weekend, asked_at, queue_at }

// Every withdrawal is replayed at exactly one machine, or is reported as left out.
pub proof fn accounts_for_every_withdrawal(plan: Plan, traffic: [Traffic]) {
  spec (machines, runs, left_out) =
    (plan.fleet.machines, plan.replay_all(traffic), plan.left_out(traffic))
  claim every it in traffic {
    machines.count(machine => machine.name.key == it.name.key) + Int(left_out.has(it)) == 1
  }

  claim runs.sum(run => run.entries.size) + left_out.sum(it => it.withdrawals.size)
    == traffic.sum(it => it.withdrawals.size)

  runs_add_up(runs, machines, traffic, machines.size)
  shares_add_up(plan.fleet, traffic, machines.size)
}

// A machine's customers and notes are the same whatever other machines there are.
pub proof fn others_make_no_difference(one: Plan, other: Plan, n: Size, m: Size, chosen: Weekend) {
  require n < one.fleet.machines.size and m < other.fleet.machines.size
  require one.clauses == other.clauses and one.fleet.machines[n] == other.fleet.machines[m]
  claim if chosen.traffic(one.fleet.machines) returns here
      and chosen.traffic(other.fleet.machines) returns there
      and one.replay_all(here) returns runs
      and other.replay_all(there) returns other_runs {
    runs[n].entries == other_runs[m].entries
  }

  if chosen.traffic(one.fleet.machines) returns here
      and chosen.traffic(other.fleet.machines) returns there
      and one.replay_all(here) returns runs
      and other.replay_all(there) returns other_runs {
    spec name = one.fleet.machines[n].name
    if chosen is :invented(_, _) {
      prove here[n] == there[m]
      only_match(here, n, name.key)
      only_match(there, m, name.key)
    }

    prove asked_at(name, here) == asked_at(name, there)
    prove queue_at(name, here) == queue_at(name, there)
    same_entries(runs[n], other_runs[m], one.clauses, queue_at(name, here), runs[n].entries.size)
  }
}

// Kept notes are paid only if every way of sparing them would have cost a higher clause.
pub proof fn kept_notes_go_last(request: Request, clauses: [Clause], rank: Size, other: Bundle) {
  require rank < clauses.size and clauses[rank].applies_to(request)

  spec wish = clauses[rank].wish

  require request.is_paid_by(other) and not wish.loses_kept_notes(other, request.stock)

  claim if pay(request, clauses) is some(mix) and wish.loses_kept_notes(mix, request.stock) {
    is_favored_above(rank, clauses, mix, other, request)
  }
}

proof fn same_entries(one: Run, other: Run, clauses: [Clause], queue: [Withdrawal], few: Size) {
  require one.is_replay_of(clauses, queue) and other.is_replay_of(clauses, queue)
  require one.place == other.place and one.slot == other.slot and one.load() == other.load()
  require few <= queue.size
  claim one.stocks[few] == other.stocks[few]
    and every n in 0..few { one.entries[n] == other.entries[n] }

  if few > 0 { same_entries(one, other, clauses, queue, few - 1) }
}

proof fn only_match(traffic: [Traffic], n: Size, key: Text) {
  require n < traffic.size and every m, it in traffic { (it.name.key == key) == (m == n) }
  claim identical(traffic.filter(it => it.name.key == key), [traffic[n]])
}

proof fn runs_add_up(runs: [Run], machines: [Machine], traffic: [Traffic], few: Size) {
  require few <= runs.size and runs.size == machines.size
  require every n, run in runs { run.entries.size == asked_at(machines[n].name, traffic).size }
  claim runs[..few].sum(run => run.entries.size)
    == machines[..few].sum(it => asked_at(it.name, traffic).size)

  if few > 0 { runs_add_up(runs, machines, traffic, few - 1) }
}

spec fn unclaimed(machines: [Machine], traffic: [Traffic]) -> Int {
  traffic
    .filter(it => not machines.any(machine => machine.name.key == it.name.key))
    .sum(it => it.withdrawals.size)
}

// What the first few machines are asked for, and what they leave, is the whole weekend.
proof fn shares_add_up(fleet: Fleet, traffic: [Traffic], few: Size) {
  require few <= fleet.machines.size
  claim fleet.machines[..few].sum(it => asked_at(it.name, traffic).size)
      + unclaimed(fleet.machines[..few], traffic)
    == traffic.sum(it => it.withdrawals.size)

  if few > 0 {
    shares_add_up(fleet, traffic, few - 1)
    takes_its_share(fleet.machines[..few], traffic)
  }
}

proof fn takes_its_share(machines: [Machine], traffic: [Traffic]) {
  require machines.size > 0

  spec last = machines.size - 1

  require every n in 0..last { machines[n].name.key != machines[last].name.key }

  claim unclaimed(machines[..last], traffic)
    == unclaimed(machines, traffic) + asked_at(machines[last].name, traffic).size

  if traffic.size > 0 { takes_its_share(machines, traffic[..traffic.size - 1]) }
}
