// The notes that come out of the slot for one request, and how the rules chose them.
import ../rules/clauses { Clause, Request, pay }
import ../rules/explain { Explanation, Outcome }
import ../rules/gaps { obstacle }
import ../rules/notes { Bundle, Note }
import ../words/clause_words { describe_outcome, describe_wish }
import ../words/figures { note_name }
import ../words/gap_words { describe_obstacle }

// A taller pile than this is drawn no taller.
const most_drawn = 8

pub view Payout(request: Request, rules: List<Clause>) {
  <div class="fascia">
    <div class="slot"></div>
    if pay(request, rules) is some(mix) {
      <Piles mix={mix} key={mix}/>
    } else if obstacle(request.amount, request.stock, request.slot) is some(reason) {
      <p class="refusal">
        <strong>"Refused"</strong>
        <span>{describe_obstacle(reason, request.stock, request.slot)}</span>
      </p>
    }
  </div>
  <Reasons explanation={explain.explain(request, rules)}/>
}

view Piles(mix: Bundle) {
  <ul class="piles" aria-label="Notes paid">
    for note in Note.all.reversed() {
      count = mix.count(note)
      if count == 0 { continue }
      <li class="note-{note.name}">
        <span class="pile" aria-hidden="true">
          for _ in 0..min(count, most_drawn) { <span class="banknote"><b>"{note.pesos}"</b></span> }
        </span>
        <span class="pile-count">"{count} × {note_name(note)}"</span>
      </li>
    }
  </ul>
}

table tone(outcome: Outcome) -> Literal {
  :met or :followed               => "good"
  :outranked(_) or :impossible(_) => "bad"
  :skipped(_)                     => "muted"
}

view Reasons(explanation: Explanation) {
  if explanation.mixes == 0 {
    <p class="muted aside">
      "No rule can pay this now. To save it, keep notes back earlier, or change the load or the slot."
    </p>
    return
  }

  <ol class="reasons" aria-label="How the mix was chosen">
    <li>
      <span class="rank">"·"</span>
      <span>"Exact, in stock and within the slot"</span>
      <Remaining count={explanation.mixes} total={explanation.mixes}/>
    </li>
    for n, step in explanation.steps key step.clause.id {
      <li class.muted={step.outcome is :skipped(_)}>
        <span class="rank">"{n + 1}"</span>
        <span>
          {describe_wish(step.clause.wish)}
          <small class={tone(step.outcome)}>{describe_outcome(step.outcome)}</small>
        </span>
        <Remaining count={step.mixes_left} total={explanation.mixes}/>
      </li>
    }
    <li>
      <span class="rank">"·"</span>
      <span>"Fewest notes, then fewest small ones, then fewest $50s"</span>
      <Remaining count={1} total={explanation.mixes}/>
    </li>
  </ol>
}

view Remaining(count: Int, total: Int) {
  <span class="remaining">
    {count.with_noun("mix", "mixes")}
    <span class="share" style.width="{(100 * count).ceil_div(max(total, 1))}%"></span>
  </span>
}
