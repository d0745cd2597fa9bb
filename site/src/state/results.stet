// What happens when the plan meets the weekend, and which machine is being looked at.
import ../rules/tally { Tally }
import ./demand
import ./desk
import ./playhead

var chosen_id: Int? = none

// This is the first machine, until one is chosen and whenever that one has gone.
live position = desk.machines.find_where(machine => @chosen_id == machine.id) else 0

pub live runs = desk.current.replay_all(demand.traffic)
pub live left_out = desk.current.left_out(demand.traffic)
pub live totals = Tally.of(@runs)
pub live machine = desk.machines[@position]
pub live run = @runs[@position]
pub live stock = @run.stock_at(playhead.minute)

pub fn look_at(id: Int) { @chosen_id = id }
