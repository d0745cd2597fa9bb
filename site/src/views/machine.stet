// All about the machine that's been picked.
import icons { Icon }
import widgets/tabs
import ../rules/clock { time_text }
import ../rules/machines { Machine }
import ../rules/mixes { Amount }
import ../state/playhead
import ../state/results
import ../words/figures { pesos }
import ../words/machine_words { describe_machine }
import ./amounts { Amounts }
import ./cassettes { Cassettes }
import ./chart { Chart }
import ./journal { Journal }
import ./machine_editor { MachineEditor }
import ./transport { Transport }
import ./trial { Trial }

pub view MachinePanel() {
  var amount: Amount? = 1700
  var editing: Machine? = none

  <tabs.Panel id="machines" class="machine">
    <section class="panel">
      <header class="panel-heading">
        <div>
          <h2>{describe_machine(results.machine)}</h2>
          <p class="cash">
            "{pesos(results.stock.pesos())} of {pesos(results.run.load().pesos())} left at {time_text(playhead.minute)}"
          </p>
          <p class="slot-size">
            "Its slot takes {results.machine.slot.with_noun("note", "notes")}."
          </p>
        </div>
        <button class="small" on.click={@editing = results.machine}>
          <Icon name={icons.settings_2}/>"Edit machine"
        </button>
      </header>
      <div class="stock">
        <Chart run={results.run}/>
        <Cassettes run={results.run} stock={results.stock}/>
      </div>
    </section>
    <div class="pair">
      <Amounts
        run={results.run}
        now={playhead.minute}
        chosen={@amount}
        on.choose={@amount = value}
      />
      <Trial amount={edit @amount}/>
    </div>
    <Journal key={results.machine.id} machine={results.machine} run={results.run}/>
    <Transport/>
  </tabs.Panel>
  if @editing is some(opened) {
    <MachineEditor key={opened.id} opened={opened} on.close={@editing = none}/>
  }
}
