// The dialog in which a rule is written, with a forecast of what it would do.
import widgets/dialog
import ../rules/clauses { Clause }
import ../rules/plan { unsaved_id }
import ../rules/tally { Tally }
import ../state/demand
import ../state/desk
import ../state/results
import ../words/clause_words { describe_scope, describe_wish }
import ../words/figures { percent }
import ./clause_fields { AmountFields, PlaceFields, StockFields, WishFields }
import ./clause_form { ClauseForm }

pub view Editor(original: Clause, on.close) {
  var draft = ClauseForm.of(original)
  live is_new = original.id == unsaved_id
  live replaces = desk.current.still_has(original)
  live title = if @is_new { "New rule" } else { "Edit rule" }

  fn save() {
    desk.put_clause(original, @draft.clause() else return)
    on.close()
  }

  // A stray click outside mustn't throw the draft away.
  <dialog.AlertDialog class="editor" aria-label={@title} on.close={on.close()}>
    <form on.submit={save()}>
      <h2>{@title}</h2>
      <WishFields draft={edit @draft}/>
      <PlaceFields chosen={edit @draft.places} search={edit @draft.place_search}/>
      <AmountFields smallest={edit @draft.smallest} largest={edit @draft.largest}/>
      <StockFields draft={edit @draft}/>
      <div class="preview" role="status">
        if @draft.clause() is some(clause) {
          <Forecast original={original} clause={clause}/>
        } else {
          for problem in @draft.problems() { <p class="bad">{problem.message}</p> }
        }
      </div>
      if not @is_new and not @replaces {
        <p class="alert" role="alert">
          "Another tab has changed or deleted this rule, so yours will be added as a new one."
        </p>
      }
      <footer>
        <button type="button" on.click={on.close()}>"Cancel"</button>
        <button class="primary" disabled={@draft.clause() is none}>
          if @replaces { "Save" } else { "Add as rule 1" }
        </button>
      </footer>
    </form>
  </dialog.AlertDialog>
}

view Forecast(original: Clause, clause: Clause) {
  var after: Tally? = none
  live before = results.totals
  live proposal = desk.current.proposal(original, clause)

  // Replaying the network at every step of a slider would make it stutter, so wait for a pause.
  task forecast {
    restart on clause, desk.current, demand.current

    @after = none
    await sleep(200ms)
    @after = Tally.of(@proposal.once_on.replay_all(demand.traffic))
  }

  <p><strong>"{describe_wish(clause.wish)}. "</strong>"{describe_scope(clause)}."</p>
  if not @proposal.is_on {
    <p class="off-notice">
      "This rule is off, and saving leaves it off. These are the figures once it's on."
    </p>
  }
  <p class="forecast">
    if @after is some(after) {
      <span>
        "Refused: {@before.refused.with_commas()} → " <b>{after.refused.with_commas()}</b>
      </span>
      <span>
        "Got a small note: {percent(@before.with_small, @before.withdrawals())} → "
        <b>{percent(after.with_small, after.withdrawals())}</b>
      </span>
    } else {
      "Replaying the weekend…"
    }
  </p>
}
