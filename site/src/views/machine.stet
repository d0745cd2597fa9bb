// All about the machine that's been picked.
import widgets/tabs
import ../rules/clock { time_text }
import ../rules/mixes { Amount }
import ../state/playhead
import ../state/results
import ../words/figures { pesos }
import ./amounts { Amounts }
import ./cassettes { Cassettes }
import ./chart { Chart }
import ./transport { Transport }
import ./trial { Trial }

pub view Machine() {
  var amount: Amount? = 1200

  <tabs.Panel id="machines" class="machine">
    <section class="panel">
      <header class="panel-heading">
        <div>
          <h2>"{results.place.label} · {results.place.address}"</h2>
          <p class="cash">
            "{pesos(results.stock.pesos())} of {pesos(results.run.load().pesos())} left at {time_text(playhead.minute)}"
          </p>
        </div>
      </header>
      <div class="stock">
        <Chart run={results.run}/>
        <Cassettes run={results.run} stock={results.stock}/>
      </div>
    </section>
    <div class="pair">
      <Amounts
        run={results.run}
        now={playhead.minute}
        chosen={@amount}
        on.choose={@amount = value}
      />
      <Trial amount={edit @amount}/>
    </div>
    <Transport/>
  </tabs.Panel>
}
