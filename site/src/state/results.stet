// What happens when the plan meets the weekend, and which machine is being looked at.
import ../rules/places { Place }
import ../rules/tally { Tally }
import ./demand
import ./desk
import ./playhead

pub var place = Place.metro

pub live runs = desk.current.replay_all(demand.visits)
pub live totals = Tally.of(@runs)
pub live run = @runs[Int(@place)]
pub live stock = @run.stock_at(playhead.minute)

pub fn look_at(chosen: Place) { @place = chosen }
