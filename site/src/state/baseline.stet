// What the plan is compared with: one that the operator has pinned, or else itself with no rules.
import storage
import ../rules/plan { Plan }
import ../rules/tally { Tally }
import ./demand
import ./desk

live pinned = storage.slot<Plan?>("pinned", none)
live compared = @pinned.value else Plan { ..desk.current, clauses: [] }

live traffic = if @pinned.value is some(kept) {
  demand.current.traffic(kept.fleet.machines)
} else {
  demand.traffic
}

pub live is_pinned = @pinned.value is not none
pub live is_unreadable = @pinned.is_unreadable
pub live has_other_machines = not @compared.fleet.has_names_and_places_of(desk.current.fleet)

pub live has_other_customers =
  demand.current.has_new_customers_at(desk.machines, @compared.fleet.machines)

pub live left_out = @compared.left_out(@traffic)
pub live totals = Tally.of(@compared.replay_all(@traffic))

pub fn pin() { @pinned.set(desk.current) }

pub fn unpin() { @pinned.set(none) }
