// What an operator can prefer about a mix, and how the best mix is found.
import json { Json }
import ./mixes { Amount, Slot, all_mixes, is_payment }
import ./notes { Bundle, Note, NoteCount }

// The notes that a wish counts, or that a clause watches.
pub type Counted = small | only(Note)

Counted is Json

pub type WishedCount = Int where 0 <= it <= 60, "Enter 0 to 60 notes."

// Small notes can fill two cassettes.
pub type KeptCount = Int where 1 <= it <= 6000, "Enter 1 to 6,000 notes."

pub type Wish =
  | at_least(count: WishedCount, counted: Counted)
  | at_most(count: WishedCount, counted: Counted)
  | fewest_notes
  | drain_evenly
  | keep_back(count: KeptCount, counted: Counted)

Wish is Json

// These settle whatever the operator's own wishes leave open. The last is needed since six $100s
// and a $200 tie with six $50s and a $500.
pub const tie_breaks: List<Wish> = [:fewest_notes, :at_most(0, :small), :at_most(0, :only(:fifty))]

// Shares of a cassette are counted in this many parts. It's more than the square of a cassette's
// size, so two different shares never round to the same number.
const share_parts = 10_000_000

pub fn Counted.count_in(self, mix: Bundle) -> Int {
  claim if self is :only(note) {
    result == mix.count(note)
  } else {
    result == mix.fifties + mix.hundreds
  }

  match self {
    :small => mix.small_count()
    :only(note) => mix.count(note)
  }
}

fn share(taken: Int, held: Int) -> Int {
  if held == 0 { 0 } else { taken * share_parts / held }
}

// The share that the mix takes from the cassette that it hits hardest.
fn largest_share(mix: Bundle, stock: Bundle) -> Int {
  claim every note: Note { share(mix.count(note), stock.count(note)) <= result }
  claim any note: Note { share(mix.count(note), stock.count(note)) == result }

  of_small = max(share(mix.fifties, stock.fifties), share(mix.hundreds, stock.hundreds))
  of_large =
    max(share(mix.two_hundreds, stock.two_hundreds), share(mix.five_hundreds, stock.five_hundreds))
  max(of_small, of_large)
}

pub fn Wish.names_a_count(self) -> Bool {
  self is :at_least(_, _) | :at_most(_, _) | :keep_back(_, _)
}

// How badly a mix suits the wish, where less is better. For a wish that names a count, it's the
// number of notes by which the mix misses that, so a near miss beats a wide one.
pub fn Wish.cost(self, mix: Bundle, stock: Bundle) -> Int {
  match self {
    :at_least(count, counted) => max(0, count - counted.count_in(mix))
    :at_most(count, counted) => max(0, counted.count_in(mix) - count)
    :fewest_notes => mix.note_count()
    :drain_evenly => largest_share(mix, stock)
    :keep_back(count, counted) => {
      spare = max(0, counted.count_in(stock) - count)
      max(0, counted.count_in(mix) - spare)
    }
  }
}

// Compares two shares as exact fractions. Nothing is taken from an empty cassette.
spec fn is_smaller_share(taken: Int, held: Int, other_taken: Int, other_held: Int) -> Bool {
  taken * max(other_held, 1) < other_taken * max(held, 1)
}

// Of the last `count` notes in the stock, how many are still there once the mix has been paid.
spec fn still_kept(count: Int, counted: Counted, mix: Bundle, stock: Bundle) -> Int {
  min(count, counted.count_in(stock) - counted.count_in(mix))
}

// What each wish means to the operator. `cost` is checked against this, so it mustn't use that.
pub spec fn Wish.prefers(self, mix: Bundle, other: Bundle, stock: Bundle) -> Bool {
  opaque

  match self {
    :at_least(count, counted) => counted.count_in(other) < min(count, counted.count_in(mix))
    :at_most(count, counted) => counted.count_in(other) > max(count, counted.count_in(mix))
    :fewest_notes => mix.note_count() < other.note_count()
    :drain_evenly => any worst: Note {
      every note: Note {
        is_smaller_share(mix.count(note), stock.count(note), other.count(worst), stock.count(worst))
      }
    }
    :keep_back(count, counted) =>
      still_kept(count, counted, mix, stock) > still_kept(count, counted, other, stock)
  }
}

// By how many notes the mix misses the wish's count, or none if it names no count.
pub spec fn Wish.missed_by(self, mix: Bundle, stock: Bundle) -> Int? {
  match self {
    :at_least(count, counted) => count - min(count, counted.count_in(mix))
    :at_most(count, counted) => max(count, counted.count_in(mix)) - count
    :keep_back(count, counted) =>
      min(count, counted.count_in(stock)) - still_kept(count, counted, mix, stock)
    else => none
  }
}

// The harm that keeping notes back is there to stop: some are paid, and fewer than the count are
// left. It's a second opinion on `cost`, `prefers` and `missed_by`, so it mustn't use those.
pub spec fn Wish.loses_kept_notes(self, mix: Bundle, stock: Bundle) -> Bool {
  :keep_back(count, counted) = self else return false
  counted.count_in(mix) > 0 and counted.count_in(stock) - counted.count_in(mix) < count
}

// Rounding never hides a difference between two shares, or makes one up.
proof fn shares_are_exact(
  taken: NoteCount,
  held: NoteCount,
  other_taken: NoteCount,
  other_held: NoteCount,
) {
  require taken <= held and other_taken <= other_held
  claim (share(taken, held) < share(other_taken, other_held))
    == is_smaller_share(taken, held, other_taken, other_held)

  if held == 0 or other_held == 0 { return }

  // Put both shares over one denominator, which is less than `share_parts`.
  (mine, theirs) = (share(taken, held), share(other_taken, other_held))
  common = held * other_held
  prove mine * common <= taken * other_held * share_parts < (mine + 1) * common
  prove theirs * common <= other_taken * held * share_parts < (theirs + 1) * common
}

pub proof fn cost_follows_meaning(wish: Wish, mix: Bundle, other: Bundle, stock: Bundle) {
  require stock.covers(mix) and stock.covers(other)
  claim (wish.cost(mix, stock) < wish.cost(other, stock)) == wish.prefers(mix, other, stock)

  prove every a: Note, b: Note {
    (share(mix.count(a), stock.count(a)) < share(other.count(b), stock.count(b)))
      == is_smaller_share(mix.count(a), stock.count(a), other.count(b), stock.count(b))
  } by {
    shares_are_exact(mix.count(a), stock.count(a), other.count(b), stock.count(b))
  }
}

// Whether the wishes above this rank all like the two mixes equally.
pub spec fn are_tied(mix: Bundle, other: Bundle, wishes: [Wish], rank: Int, stock: Bundle) -> Bool {
  require rank <= wishes.size

  every higher in 0..rank {
    wishes[higher].cost(mix, stock) == wishes[higher].cost(other, stock)
  }
}

// One mix beats another if the first wish that tells them apart prefers it.
pub spec fn beats(mix: Bundle, other: Bundle, wishes: [Wish], stock: Bundle) -> Bool {
  any rank in 0..wishes.size {
    are_tied(mix, other, wishes, rank, stock)
      and wishes[rank].cost(mix, stock) < wishes[rank].cost(other, stock)
  }
}

// However many mixes the operator's wishes leave, the tie-breaks leave just one.
pub proof fn tie_breaks_leave_one(mix: Bundle, other: Bundle, stock: Bundle) {
  require mix.pesos() == other.pesos()
  claim mix == other or beats(mix, other, tie_breaks, stock) or beats(other, mix, tie_breaks, stock)
}

// Keeps the mixes that suit the wish best. It never drops them all, which is why a wish can't
// cause a refusal.
pub fn Wish.favorites(self, mixes: [Bundle], stock: Bundle) -> List<Bundle> {
  claim result.is_empty() == mixes.is_empty()
  claim every mix: Bundle {
    result.has(mix)
      == (mixes.has(mix) and every other in mixes { @cost(mix, stock) <= @cost(other, stock) })
  }

  favorite = mixes.min_by(mix => @cost(mix, stock)) else return []
  lowest = @cost(favorite, stock)
  mixes.filter(mix => @cost(mix, stock) == lowest)
}

// Finds the best way to pay, given wishes in order of rank. It's none if there's no way at all.
pub fn best_mix(amount: Amount, stock: Bundle, slot: Slot, wishes: [Wish]) -> Bundle? {
  claim if result is some(mix) { is_payment(mix, amount, stock, slot) }
  claim if result is none {
    every mix: Bundle { not is_payment(mix, amount, stock, slot) }
  }

  claim if result is some(mix) {
    every other: Bundle {
      if is_payment(other, amount, stock, slot) { not beats(other, mix, wishes, stock) }
    }
  }

  var mixes = all_mixes(amount, stock, slot)
  for rank, wish in wishes {
    invariant every mix in mixes { is_payment(mix, amount, stock, slot) }

    // So far nothing beats a mix that's left, and whatever ties with it is left too.
    invariant every mix in mixes {
      every other: Bundle {
        if is_payment(other, amount, stock, slot) {
          not beats(other, mix, wishes[..rank], stock)
            and (mixes.has(other) or not are_tied(other, mix, wishes, rank, stock))
        }
      }
    }

    mixes = wish.favorites(mixes, stock)
  }

  mixes.first()
}
