// The operator's rules, in order of rank.
import icons { Icon }
import extra/sortable { Sortable }
import widgets/dialog
import widgets/menus
import widgets/toasts
import ../rules/clauses { Clause }
import ../rules/presets { Preset, are_her_own }
import ../rules/tally { Reach }
import ../state/desk
import ../state/results
import ../words/clause_words { describe_scope, describe_wish }
import ../words/figures { percent }
import ./clause_form { suggested_clause }
import ./editor { Editor }

pub view Rulebook() {
  var editing: Clause? = none
  live rules = desk.current.clauses

  <section class="panel rulebook" aria-label="Rules" tabindex="-1">
    <header class="panel-heading">
      <h2>"Your rules"</h2>
      <Toolbar/>
      <p>"When two rules clash, the higher one wins. Drag to rank them."</p>
    </header>
    if @rules.is_empty() {
      <p class="empty">"With no rules, every machine pays the fewest notes that it can."</p>
    } else {
      <Sortable
        class="rules"
        items={@rules}
        id={clause => clause.id}
        name={clause => describe_wish(clause.wish)}
        label="Rules by rank"
        on.move={desk.move_clause(value)}
      >
        view row(clause) {
          <Rule
            clause={clause}
            rank={1 + (@rules.find_where(other => other.id == clause.id) else 0)}
            on.open={@editing = clause}
          />
        }
      </Sortable>
    }
    <button class="primary add" on.click={@editing = suggested_clause}>
      <Icon name={icons.plus}/>"Add a rule"
    </button>
    <Advice/>
    <ul class="promises" aria-label="Whatever the rules say">
      <li>
        <Icon name={icons.lock}/>
        "The notes always add up exactly, are in stock, and fit each machine's slot."
      </li>
      <li>
        <Icon name={icons.lock}/>
        "A rule that can't be met gives way. It never refuses a withdrawal."
      </li>
    </ul>
  </section>
  if @editing is some(clause) {
    <Editor key={clause.id} original={clause} on.close={@editing = none}/>
  }
}

view Advice() {
  if desk.is_unreadable {
    <p class="advice" role="alert">
      "Your saved rules and machines couldn't be read, so these are the ones that the page starts with."
    </p>
  } else if desk.is_first_draft {
    <p class="advice">
      <strong>"Try this. "</strong>
      "Rule 1 hands out $50s until there are none. Edit it to pause when they're low, and see who gets paid."
    </p>
  }
}

fn ask_to_replace(count: Int, preset: Preset) -> Bool {
  await dialog.confirm(
    "Replace your {count.with_noun("rule", "rules")} with “{preset.label}”?",
    detail: "Undo can bring {if count == 1 { "it" } else { "them" }} back only until a reload.",
    accept: "Replace",
    decline: "Keep my rules",
    is_destructive: true,
  )
}

action try_example(preset: Preset) {
  skip if running

  if desk.current.clauses == preset.clauses() { return }

  // This goes round again if another tab turns out to have saved rules that she wasn't asked about.
  while desk.current.clauses != preset.clauses() {
    shown = copy desk.current.clauses
    if are_her_own(shown) and not await ask_to_replace(shown.size, preset) { return }
    desk.start_from(preset, given_up: shown)
  }

  toasts.show("Now using “{preset.label}”. Undo brings back the rules that you had.")
}

view Toolbar() {
  <div class="toolbar">
    <button
      class="icon ghost small"
      aria-label="Undo"
      data-tip="Undo"
      disabled={not desk.can_undo}
      on.click={desk.undo_change()}
    >
      <Icon name={icons.undo_2}/>
    </button>
    <button
      class="icon ghost small"
      aria-label="Redo"
      data-tip="Redo"
      disabled={not desk.can_redo}
      on.click={desk.redo_change()}
    >
      <Icon name={icons.redo_2}/>
    </button>
    <menus.Menu class="small">
      view label() { "Examples" <Icon name={icons.chevron_down}/> }
      for preset in Preset.all {
        <menus.MenuItem aria-label={preset.label} on.click={try_example(preset)}>
          <span class="preset">{preset.label}<small class="muted">{preset.summary}</small></span>
        </menus.MenuItem>
      }
    </menus.Menu>
  </div>
}

fn describe_reach(clause: Clause, reach: Reach) -> Text {
  if not clause.is_on { return "Switched off" }
  if reach.applied == 0 { return "Applied to no payments" }
  payments = reach.applied.with_noun("payment", "payments")
  if not clause.wish.names_a_count() { return "Applied to {payments}" }
  "Met in {percent(reach.met, reach.applied)} of {payments}"
}

view Rule(clause: Clause, rank: Int, on.open) {
  live reach = Reach.of(clause, results.runs)

  <div class="rule" class.is-off={not clause.is_on}>
    <div class="line">
      <span class="rank">"{rank}"</span>
      <strong class="wish">{describe_wish(clause.wish)}</strong>
      <input
        type="checkbox"
        role="switch"
        aria-label="Use rule {rank}"
        checked={clause.is_on}
        on.change={desk.switch_clause(clause, checked)}
      />
    </div>
    <p class="scope">{describe_scope(clause)}</p>
    <div class="line">
      <small class="reach muted">{describe_reach(clause, @reach)}</small>
      <button
        class="icon ghost small"
        aria-label="Edit rule {rank}"
        data-tip="Edit"
        on.click={on.open()}
      >
        <Icon name={icons.pencil}/>
      </button>
      <button
        class="icon ghost small"
        aria-label="Delete rule {rank}"
        data-tip="Delete"
        on.click={desk.delete_clause(clause)}
      >
        <Icon name={icons.trash_2}/>
      </button>
    </div>
  </div>
}
