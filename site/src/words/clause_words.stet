// Puts a clause, and what came of it, into words.
import ../rules/clauses { Clause, Standing, StockTest }
import ../rules/explain { Outcome }
import ../rules/mixes { amount_step, max_amount }
import ../rules/places { Place }
import ../rules/wishes { Counted, Wish }
import ./figures { listed, note_name, pesos }

pub fn counted_name(counted: Counted) -> Text {
  match counted {
    :small => "small"
    :only(note) => note_name(note)
  }
}

const number_words = [
  "zero", "one", "two", "three", "four", "five", "six", "seven", "eight", "nine",
]

// A low count is spelled out, since "2 $50 notes" is hard to read.
fn notes_of(count: Int, counted: Counted) -> Text {
  number = if number_words.get(count) is some(word) { "{word}" } else { count.with_commas() }
  "{number} {counted_name(counted)} {if count == 1 { "note" } else { "notes" }}"
}

pub fn describe_wish(wish: Wish) -> Text {
  match wish {
    :at_least(count, counted) => "Include at least {notes_of(count, counted)}"
    :at_most(0, counted) => "Avoid {counted_name(counted)} notes"
    :at_most(count, counted) => "Use at most {notes_of(count, counted)}"
    :fewest_notes => "Use the fewest notes"
    :drain_evenly => "Drain the cassettes evenly"
    :keep_back(1, counted) => "Keep back the last {counted_name(counted)} note"
    :keep_back(count, counted) => "Keep back the last {notes_of(count, counted)}"
  }
}

// Says where and when the clause applies.
pub fn describe_scope(clause: Clause) -> Text {
  "{describe_places(clause.places)}{describe_amounts(clause)}{describe_test(clause.stock_test)}"
}

fn describe_places(chosen: [Place]) -> Text {
  names = Place.all.filter(place => chosen.has(place)).map(place => Text(place.label))
  if names.is_empty() { "Everywhere" } else { "At the {listed(names, "and")}" }
}

fn describe_amounts(clause: Clause) -> Text {
  if clause.from == clause.to { return ", for exactly {pesos(clause.from)}" }
  match (clause.from > amount_step, clause.to < max_amount) {
    (false, false) => ""
    (false, true) => ", up to {pesos(clause.to)}"
    (true, false) => ", for {pesos(clause.from)} or more"
    (true, true) => ", from {pesos(clause.from)} to {pesos(clause.to)}"
  }
}

fn describe_test(stock_test: StockTest) -> Text {
  match stock_test {
    :always => ""
    :unless_low(watched, mark) =>
      ", unless {counted_name(watched)} notes are below {mark.with_commas()}"
    :only_if_low(watched, mark) =>
      ", once {counted_name(watched)} notes are below {mark.with_commas()}"
  }
}

table describe_standing(standing: Standing) -> Str {
  :applies          => "Applies"
  :switched_off     => "Switched off"
  :other_place      => "Not for this machine"
  :other_amount     => "Not for this amount"
  :stock_is_low     => "Paused, since stock is low"
  :stock_is_not_low => "Waiting until stock is low"
}

pub fn describe_outcome(outcome: Outcome) -> Text {
  match outcome {
    :skipped(standing) => describe_standing(standing)
    :met => "Met"
    :followed => "Followed"
    :outranked(notes) => "Missed by {notes.with_noun("note", "notes")}, for a higher rule"
    :impossible(notes) => "Missed by {notes.with_noun("note", "notes")}, since no mix meets it"
  }
}
