// Tries one withdrawal at the moment that's being shown, without changing the replay.
import ../rules/clauses { Request }
import ../rules/clock { time_text }
import ../rules/mixes { Amount }
import ../state/desk
import ../state/playhead
import ../state/results
import ./payout { Payout }

pub view Trial(edit amount: Amount?) {
  <section class="panel trial">
    <header class="panel-heading">
      <div>
        <h3>"Try a withdrawal"</h3>
        <p>"At {results.machine.name}, {time_text(playhead.minute)}"</p>
      </div>
      <div class="input">
        "$"<input aria-label="Amount to try" inputmode="numeric" value={edit @amount}/>
      </div>
    </header>
    if @amount is some(amount) {
      request = Request {
        place: results.run.place,
        amount,
        stock: results.stock,
        slot: results.run.slot,
      }
      <Payout request={request} rules={desk.current.clauses}/>
    } else {
      <p class="empty">"Enter a multiple of $50, from $50 to $9,000, or pick one in the grid."</p>
    }
  </section>
}
