// How the whole network did.
import icons { Icon }
import ../rules/tally { Tally }
import ../state/baseline
import ../state/demand
import ../state/results
import ../words/figures { average, percent, pesos, time_or_never }
import ../words/machine_words { describe_left_out }
import ./weekend_menu { WeekendMenu }

table Figure    | label: Str {
  refused       | "Withdrawals refused"
  first_refusal | "First refusal"
  pesos_refused | "Cash not paid"
  with_small    | "Got a small note"
  notes         | "Notes per payment"
}

fn Figure.text(self, totals: Tally) -> Text {
  match self {
    :refused => totals.refused.with_commas()
    :first_refusal => time_or_never(totals.first_refusal)
    :pesos_refused => pesos(totals.pesos_refused)
    :with_small => percent(totals.with_small, totals.withdrawals())
    :notes => average(totals.notes, totals.paid)
  }
}

pub view Verdict() {
  live origin = if demand.current is :invented(_, _) { "made-up" } else { "recorded" }
  live failing = results.runs.count(run => run.refusals() > 0)

  <section class="panel" aria-label="The whole network">
    <header class="panel-heading">
      <div>
        <h2 class="headline">
          match @failing {
            0 => "Every machine pays every customer"
            1 if results.runs.size == 1 => "Your only machine turns customers away"
            1 => "1 of {results.runs.size} machines turns customers away"
            else => "{@failing} of {results.runs.size} machines turn customers away"
          }
        </h2>
        <p>
          "{results.totals.withdrawals().with_noun("withdrawal", "withdrawals")} in a {@origin} weekend. Small notes are 50 and 100 pesos."
        </p>
      </div>
      <div class="row"><PinButton/><WeekendMenu/></div>
    </header>
    if demand.is_unreadable {
      <p class="alert" role="alert">
        "Your saved weekend couldn't be read, so this one is made up."
      </p>
    }
    if demand.is_file_unreadable {
      <p class="alert" role="alert">
        "Your kept file couldn't be read. Open it again to replace it."
      </p>
    }
    if baseline.is_unreadable {
      <p class="alert" role="alert">
        "Your pinned plan couldn't be read, so the figures are compared with no rules."
      </p>
    }
    <dl class="figures">
      for figure in Figure.all {
        <div>
          <dt>{figure.label}</dt>
          <dd class="figure">{figure.text(results.totals)}</dd>
          <dd class="compared muted">
            "{if baseline.is_pinned { "Pinned" } else { "No rules" }}: {figure.text(baseline.totals)}"
          </dd>
        </div>
      }
    </dl>
    <Caveats/>
  </section>
}

// What the figures don't show.
view Caveats() {
  <div class="caveats" role="status">
    if not results.left_out.is_empty() {
      <p class="alert warning">
        "{describe_left_out(results.left_out)}. A withdrawal counts only while a machine has its name."
      </p>
    }
    if baseline.has_other_machines {
      <p class="alert">
        "The pinned plan's machines differ from these, in their names or locations. It's replayed with its own."
      </p>
    } else if baseline.has_other_customers {
      <p class="alert">
        "A machine has been replaced since the plan was pinned, so its made-up customers aren't the same."
      </p>
    }
    if baseline.is_pinned and not baseline.left_out.is_empty() {
      <p class="alert">"With the pinned plan, {describe_left_out(baseline.left_out)}."</p>
    }
  </div>
}

view PinButton() {
  <button
    class="ghost small"
    data-tip={
      if baseline.is_pinned {
        "Compare with no rules again"
      } else {
        "Compare later changes with these rules and machines"
      }
    }
    on.click={if baseline.is_pinned { baseline.unpin() } else { baseline.pin() }}
  >
    <Icon name={if baseline.is_pinned { icons.pin_off } else { icons.pin }}/>
    if baseline.is_pinned { "Unpin" } else { "Pin to compare" }
  </button>
}
