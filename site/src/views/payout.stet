// The notes that come out of the slot for one request, and how the rules chose them.
import ../rules/clauses { Clause, Request }
import ../rules/explain { Outcome, Step }
import ../rules/notes { Bundle, Note }
import ../words/clause_words { describe_outcome, describe_wish }
import ../words/figures { note_name }
import ../words/gap_words { describe_obstacle }

// A taller pile than this is drawn no taller.
const most_drawn = 8

pub view Payout(request: Request, rules: List<Clause>) {
  live explanation = explain.explain(request, rules)

  <div class="fascia">
    <div class="slot"></div>
    match @explanation {
      :paid(mix, _, _) => <Piles mix={mix} key={mix}/>
      :refused(reason) => <p class="refusal">
        <strong>"Refused"</strong>
        <span>{describe_obstacle(reason, request.stock, request.slot)}</span>
      </p>
    }
  </div>
  if @explanation is :paid(_, mixes, steps) {
    <Reasons mixes={mixes} steps={steps}/>
  } else {
    <p class="muted aside">
      "No rule can pay this now. To save it, keep notes back earlier, or change the load or the slot."
    </p>
  }
}

view Piles(mix: Bundle) {
  <ul class="piles" aria-label="Notes paid">
    for note in Note.all.reversed() {
      count = mix.count(note)
      if count == 0 { continue }
      <li class="note-{note.name}">
        <span class="pile" aria-hidden="true">
          for _ in 0..min(count, most_drawn) { <span class="banknote"><b>"{note.pesos}"</b></span> }
        </span>
        <span class="pile-count">"{count} × {note_name(note)}"</span>
      </li>
    }
  </ul>
}

table tone(outcome: Outcome) -> Literal {
  :met or :followed               => "good"
  :outranked(_) or :impossible(_) => "bad"
  :skipped(_)                     => "muted"
}

view Reasons(mixes: Int, steps: List<Step>) {
  <ol class="reasons" aria-label="How the mix was chosen">
    <li>
      <span class="rank">"·"</span>
      <span>"Exact, in stock and within the slot"</span>
      <Remaining count={mixes} total={mixes}/>
    </li>
    for n, step in steps key step.clause.id {
      <li class.muted={step.outcome is :skipped(_)}>
        <span class="rank">"{n + 1}"</span>
        <span>
          {describe_wish(step.clause.wish)}
          <small class={tone(step.outcome)}>{describe_outcome(step.outcome)}</small>
        </span>
        <Remaining count={step.mixes_left} total={mixes}/>
      </li>
    }
    <li>
      <span class="rank">"·"</span>
      <span>"Fewest notes, then fewest small ones, then fewest $50s"</span>
      <Remaining count={1} total={mixes}/>
    </li>
  </ol>
}

view Remaining(count: Int, total: Int) {
  <span class="remaining">
    {count.with_noun("mix", "mixes")}
    <span class="share" style.width="{(100 * count).ceil_div(max(total, 1))}%"></span>
  </span>
}
