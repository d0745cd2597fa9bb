// Every amount that a customer can ask for, marked by whether the machine can still pay it.
import ../rules/clock { Minute, time_text }
import ../rules/gaps { all_amounts, lost_at }
import ../rules/mixes { Amount }
import ../rules/replay { Run }
import ../words/figures { pesos }
import ../words/gap_words { describe_gaps }

table Outlook | label: Str {
  safe        | "Payable to the end"
  doomed      | "Lost later"
  lost        | "Impossible now"
}

data Cell { key amount: Amount, lost_at: Minute? }

fn Cell.outlook(self, now: Minute) -> Outlook {
  minute = @lost_at else return :safe
  if minute <= now { :lost } else { :doomed }
}

fn Cell.description(self) -> Text {
  minute = @lost_at else return "{pesos(@amount)} can be paid all weekend"
  "{pesos(@amount)} is impossible from {time_text(minute)}"
}

pub view Amounts(run: Run, now: Minute, chosen: Amount?, on.choose: Amount) {
  live cells = all_amounts.map(amount => Cell { amount, lost_at: lost_at(amount, run) })
  live lost = @cells.filter(cell => cell.outlook(now) == :lost).map(cell => cell.amount)

  <section class="panel amounts">
    <header class="panel-heading">
      <div>
        <h3>"{@lost.size} of {@cells.size} amounts impossible at {time_text(now)}"</h3>
        <p class="gaps">{describe_gaps(@lost)}</p>
      </div>
    </header>
    // As radio buttons, the cells are one stop for the Tab key, and the arrows move among them.
    <div class="grid" role="radiogroup" aria-label="Amounts">
      for cell in @cells {
        <label id="amount-{cell.amount}" class="cell {cell.outlook(now).name}">
          <input
            type="radio"
            name="amount"
            aria-label={cell.description()}
            data-tip={cell.description()}
            checked={chosen == cell.amount}
            on.change={on.choose(cell.amount)}
          />
          {cell.amount.with_commas()}
        </label>
      }
    </div>
    <p class="legend">
      for outlook in Outlook.all {
        <span><span class="swatch {outlook.name}"></span>{outlook.label}</span>
      }
    </p>
  </section>
}
