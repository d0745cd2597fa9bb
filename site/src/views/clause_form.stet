// A clause as its form holds it. Unlike a Clause, this can be half filled in, and it remembers the
// fields that the current choices hide.
import ../rules/clauses { Clause, LowMark, StockTest }
import ../rules/mixes { Amount, read_amount }
import ../rules/places { Place }
import ../rules/plan { unsaved_id }
import ../rules/wishes { Counted, KeptCount, Wish, WishedCount }

pub table WishKind | label: Str                   | has_count: Bool | hint: Str {
  at_least         | "Include at least"           | true            | "The count is 0 to 60. If that can't be done, it gets as close as it can."
  at_most          | "Use at most"                | true            | "The count is 0 to 60. With 0, these notes are kept for amounts that need them."
  keep_back        | "Keep back"                  | true            | "The count is 1 to 6,000. The last that many are paid only for a higher rule, or for amounts that need them."
  drain_evenly     | "Drain the cassettes evenly" | false           | "Takes the smallest share that it can from the cassette that's hit hardest. This leaves little for lower rules to decide."
  fewest_notes     | "Use the fewest notes"       | false           | "This leaves little for lower rules to decide."
}

pub table TestKind | label: Str {
  always           | "Whatever is left"
  unless_low       | "Unless"
  only_if_low      | "Only once"
}

pub table Problem | message: Str {
  no_count        | "Say how many notes, from 0 to 60."
  no_kept_count   | "Say how many notes, from 1 to 6,000."
  unpicked_place  | "Pick a location from the list, or clear the field."
  bad_smallest    | "The smallest amount has to be a multiple of $50, from $50 to $9,000."
  bad_largest     | "The largest amount has to be a multiple of $50, from $50 to $9,000."
  crossed_amounts | "The smallest amount can't be above the largest."
  no_mark         | "Say what counts as low, from 1 to 6,000 notes."
}

// One end of a clause's amounts, just as it was typed.
pub data TypedAmount { text: Text }

pub fn TypedAmount.of(amount: Int) -> TypedAmount { TypedAmount { text: "{amount}" } }

pub fn TypedAmount.amount(self) -> Amount? { read_amount(@text.trim()) }

// A new clause opens on this. Most of the opening page's refusals come of running out of $50s.
// "Last the weekend" begins with the same clause, but neither has to change when the other does.
pub const suggested_clause = Clause {
  id: unsaved_id,
  wish: :at_most(0, :only(:fifty)),
  stock_test: :only_if_low(:only(:fifty), 150),
}

// A hidden count starts as the brief's own example, which is two small notes.
const starting_count = 2
const starting_counted = Counted.small

// No usual load has fewer of any note, so with this mark no such cassette starts the weekend low.
const starting_mark = 200

// A readonly field has a setter, since changing it can affect another.
pub type ClauseForm {
  id: Int,
  pub readonly wish_kind: WishKind,
  // Its range depends on the kind of wish, which can change after it's typed.
  pub count: Int?,
  pub readonly counted: Counted,
  pub places: List<Place>,
  // What has been typed under Location, and not yet picked.
  pub place_search: Text = "",
  pub smallest: TypedAmount,
  pub largest: TypedAmount,
  pub readonly test_kind: TestKind,
  pub readonly watched: Counted,
  pub readonly mark: LowMark?,
  // The stock test is hers if she has saved it, or has changed one of its own fields.
  is_test_hers: Bool,
  is_on: Bool,
}

pub fn ClauseForm.of(clause: Clause) -> ClauseForm {
  (wish_kind, count, counted) = wish_fields(clause.wish)
  (test_kind, watched, mark) = test_fields(clause.stock_test, counted)
  ClauseForm {
    id: clause.id,
    wish_kind,
    count,
    counted,
    places: clause.places,
    smallest: TypedAmount.of(clause.from),
    largest: TypedAmount.of(clause.to),
    test_kind,
    watched,
    mark,
    is_test_hers: clause.id != unsaved_id,
    is_on: clause.is_on,
  }
}

fn wish_fields(wish: Wish) -> (WishKind, Int, Counted) {
  match wish {
    :at_least(count, counted) => (:at_least, count, counted)
    :at_most(count, counted) => (:at_most, count, counted)
    :keep_back(count, counted) => (:keep_back, count, counted)
    :drain_evenly => (:drain_evenly, starting_count, starting_counted)
    :fewest_notes => (:fewest_notes, starting_count, starting_counted)
  }
}

fn test_fields(stock_test: StockTest, counted: Counted) -> (TestKind, Counted, LowMark) {
  match stock_test {
    :always => (:always, counted, starting_mark)
    :unless_low(watched, mark) => (:unless_low, watched, mark)
    :only_if_low(watched, mark) => (:only_if_low, watched, mark)
  }
}

// A suggested stock test suits only the wish that it was suggested with.
pub fn ClauseForm.set_wish_kind(edit self, kind: WishKind) {
  if kind != @wish_kind and not @is_test_hers { @test_kind = :always }
  @wish_kind = kind
}

pub fn ClauseForm.set_test_kind(edit self, kind: TestKind) {
  @test_kind = kind
  @is_test_hers = true
}

pub fn ClauseForm.set_watched(edit self, watched: Counted) {
  @watched = watched
  @is_test_hers = true
}

pub fn ClauseForm.set_mark(edit self, mark: LowMark?) {
  @mark = mark
  @is_test_hers = true
}

// A clause usually watches the notes that it counts, so the two move together until they differ.
pub fn ClauseForm.set_counted(edit self, counted: Counted) {
  if @watched == @counted { @watched = counted }
  @counted = counted
}

fn ClauseForm.wish(self) -> Wish? {
  match @wish_kind {
    :at_least => :at_least(try WishedCount.of(try @count), @counted)
    :at_most => :at_most(try WishedCount.of(try @count), @counted)
    :keep_back => :keep_back(try KeptCount.of(try @count), @counted)
    :drain_evenly => :drain_evenly
    :fewest_notes => :fewest_notes
  }
}

pub fn ClauseForm.has_bad_count(self) -> Bool { @wish() is none }

// All that stops the clause from being saved, in the order of the fields.
pub fn ClauseForm.problems(self) -> List<Problem> {
  var found = List<Problem>()
  if @has_bad_count() {
    found.push(if @wish_kind == :keep_back { :no_kept_count } else { :no_count })
  }

  if not @place_search.is_blank() { found.push(:unpicked_place) }

  (from, to) = (@smallest.amount(), @largest.amount())
  if from is none { found.push(:bad_smallest) }
  if to is none { found.push(:bad_largest) }
  if from is some(low) and to is some(high) and low > high { found.push(:crossed_amounts) }

  if @test_kind != :always and @mark is none { found.push(:no_mark) }
  found
}

// The clause that the fields show, or none while they have a problem.
pub fn ClauseForm.clause(self) -> Clause? {
  claim if result is some(clause) { clause.places == @places and @place_search.is_blank() }
  claim if result is some(clause) {
    @smallest.amount() == clause.from and @largest.amount() == clause.to
  }

  // The count is never cut down to fit the kind of wish.
  claim if result is some(clause) {
    match clause.wish {
      :at_least(count, _) | :at_most(count, _) => @count == count and 0 <= count <= 60
      :keep_back(count, _) => @count == count and 1 <= count <= 6000
      else => true
    }
  }

  // A form that's refused has a reason to show.
  claim (result is none) == not @problems().is_empty()

  if not @problems().is_empty() { return none }

  wish = try @wish()
  stock_test: StockTest = match @test_kind {
    :always => :always
    :unless_low => :unless_low(@watched, try @mark)
    :only_if_low => :only_if_low(@watched, try @mark)
  }

  (from, to) = (try @smallest.amount(), try @largest.amount())
  Clause { id: @id, wish, places: @places, from, to, stock_test, is_on: @is_on }
}
