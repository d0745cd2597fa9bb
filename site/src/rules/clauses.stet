// A clause is a wish, with where and when it applies. The page calls it a rule.
import json { Json }
import ./mixes { Amount, Slot, amount_step, is_payment, max_amount }
import ./notes { Bundle }
import ./places { Place }
import ./wishes { Counted, Wish, are_tied, beats, best_mix, cost_follows_meaning, tie_breaks }

// Stock is low when there are fewer notes than this. Small notes can fill two cassettes.
pub type LowMark = Int where 1 <= it <= 6000, "Enter 1 to 6,000 notes."

pub type StockTest =
  | always
  | unless_low(watched: Counted, mark: LowMark)
  | only_if_low(watched: Counted, mark: LowMark)

StockTest is Json

pub data Clause {
  key id: Int,
  wish: Wish,
  // A clause that names no place applies at all of them.
  places: List<Place> = [],
  from: Amount = amount_step,
  to: Amount = max_amount,
  stock_test: StockTest = :always,
  is_on: Bool = true,
} where from <= to

Clause is Json

// All that a machine knows when someone asks it for cash.
pub data Request { place: Place, amount: Amount, stock: Bundle, slot: Slot }

pub type Standing =
  | applies
  | switched_off
  | other_place
  | other_amount
  | stock_is_low
  | stock_is_not_low

spec fn StockTest.passes(self, stock: Bundle) -> Bool {
  match self {
    :always => true
    :unless_low(watched, mark) => watched.count_in(stock) >= mark
    :only_if_low(watched, mark) => watched.count_in(stock) < mark
  }
}

spec fn Clause.is_for(self, place: Place) -> Bool { @places.size == 0 or @places.has(place) }

pub spec fn Clause.applies_to(self, request: Request) -> Bool {
  @is_on
    and @is_for(request.place)
    and @from <= request.amount <= @to
    and @stock_test.passes(request.stock)
}

// Says whether the clause applies to a request, or else the first reason why it doesn't.
pub fn Clause.standing(self, request: Request) -> Standing {
  claim (result == :applies) == @applies_to(request)
  claim match result {
    :applies => true
    :switched_off => not @is_on
    :other_place => not @is_for(request.place)
    :other_amount => request.amount < @from or request.amount > @to
    :stock_is_low => @stock_test is :unless_low(_, _) and not @stock_test.passes(request.stock)
    :stock_is_not_low => @stock_test is :only_if_low(_, _) and not @stock_test.passes(request.stock)
  }

  if not @is_on { return :switched_off }
  if not @places.is_empty() and not @places.has(request.place) { return :other_place }
  if not (@from <= request.amount <= @to) { return :other_amount }

  match @stock_test {
    :unless_low(watched, mark) if watched.count_in(request.stock) < mark => :stock_is_low
    :only_if_low(watched, mark) if watched.count_in(request.stock) >= mark => :stock_is_not_low
    else => :applies
  }
}

// The wishes that decide a request, highest first.
pub fn ranked_wishes(clauses: [Clause], request: Request) -> List<Wish> {
  applying = clauses.filter(clause => clause.standing(request) == :applies)
  applying.map(clause => clause.wish) + tie_breaks
}

pub spec fn Request.is_paid_by(self, mix: Bundle) -> Bool {
  is_payment(mix, @amount, @stock, @slot)
}

pub spec fn Clause.favors(self, mix: Bundle, other: Bundle, request: Request) -> Bool {
  @applies_to(request) and @wish.prefers(mix, other, request.stock)
}

// Whether one of the clauses above this rank would rather have the mix than the other.
pub spec fn is_favored_above(
  rank: Int,
  clauses: [Clause],
  mix: Bundle,
  other: Bundle,
  request: Request,
) -> Bool {
  require rank <= clauses.size

  any higher in 0..rank { clauses[higher].favors(mix, other, request) }
}

spec fn wins_tie(mix: Bundle, other: Bundle) -> Bool {
  (mix.note_count(), mix.small_count(), mix.fifties)
    < (other.note_count(), other.small_count(), other.fifties)
}

// The notes that the machine pays, or none if it has to refuse.
pub fn pay(request: Request, clauses: [Clause]) -> Bundle? {
  claim never panics
  claim terminates

  // Nobody is shortchanged or overpaid, promised a note that isn't there, or left with a jammed
  // slot.
  claim if result is some(mix) {
    50 * mix.fifties + 100 * mix.hundreds + 200 * mix.two_hundreds + 500 * mix.five_hundreds
        == request.amount
      and request.stock.covers(mix)
      and mix.fifties + mix.hundreds + mix.two_hundreds + mix.five_hundreds <= request.slot
  }

  // Whether it refuses doesn't depend on the clauses at all.
  claim (result is none) == every mix: Bundle { not request.is_paid_by(mix) }

  // A clause gives way only to a higher one.
  claim if result is some(mix) {
    every other: Bundle {
      every rank, clause in clauses {
        if request.is_paid_by(other) and clause.favors(other, mix, request) {
          is_favored_above(rank, clauses, mix, other, request)
        }
      }
    }
  }

  // What the clauses leave open goes to the fewest notes, the fewest small ones and the fewest
  // $50s.
  claim if result is some(mix) {
    every other: Bundle {
      if request.is_paid_by(other) and other != mix {
        is_favored_above(clauses.size, clauses, mix, other, request) or wins_tie(mix, other)
      }
    }
  }

  ranked = ranked_wishes(clauses, request)
  mix = try best_mix(request.amount, request.stock, request.slot, ranked)
  prove every other: Bundle, rank: Size {
    if rank <= clauses.size
        and request.is_paid_by(other)
        and not is_favored_above(rank, clauses, mix, other, request) {
      holds_at(rank, clauses, mix, other, request)
    }
  } by {
    ranks_carry_over(rank, clauses, mix, other, request)
  }

  mix
}

// The rest of this file takes what `best_mix` says of the ranked wishes back to their clauses.

// The other mix doesn't win at this rank. The tie-breaks rank just below the last clause.
spec fn holds_at(
  rank: Size,
  clauses: [Clause],
  mix: Bundle,
  other: Bundle,
  request: Request,
) -> Bool {
  clause = clauses.get(rank) else return other == mix or wins_tie(mix, other)
  not clause.favors(other, mix, request)
}

spec fn applying_above(rank: Size, clauses: [Clause], request: Request) -> Int {
  require rank <= clauses.size
  claim result <= clauses.count(clause => clause.standing(request) == :applies)

  clauses[..rank].count(clause => clause.standing(request) == :applies)
}

proof fn filter_keeps_order(clauses: [Clause], rank: Size, keeps: fn(Clause) -> Bool) {
  require rank < clauses.size

  spec kept = clauses.filter(keeps)
  spec above = clauses[..rank].count(keeps)
  claim if keeps(clauses[rank]) { above < kept.size and identical(kept[above], clauses[rank]) }

  prove identical(clauses, clauses[..rank] + clauses[rank..])
  filter_join(clauses[..rank], clauses[rank..], keeps)
}

proof fn wish_keeps_its_rank(rank: Size, clauses: [Clause], request: Request) {
  require rank < clauses.size

  spec ranked = ranked_wishes(clauses, request)
  claim if clauses[rank].applies_to(request) {
    ranked.get(applying_above(rank, clauses, request)) == clauses[rank].wish
  }

  filter_keeps_order(clauses, rank, clause => clause.standing(request) == :applies)
}

proof fn ranks_carry_over(
  rank: Size,
  clauses: [Clause],
  mix: Bundle,
  other: Bundle,
  request: Request,
) {
  spec ranked = ranked_wishes(clauses, request)

  require rank <= clauses.size and request.is_paid_by(mix) and request.is_paid_by(other)
  require not beats(other, mix, ranked, request.stock)
  require not is_favored_above(rank, clauses, mix, other, request)

  claim are_tied(other, mix, ranked, applying_above(rank, clauses, request), request.stock)
  claim holds_at(rank, clauses, mix, other, request)

  if rank > 0 {
    ranks_carry_over(rank - 1, clauses, mix, other, request)
    cost_follows_meaning(clauses[rank - 1].wish, mix, other, request.stock)
    cost_follows_meaning(clauses[rank - 1].wish, other, mix, request.stock)
    wish_keeps_its_rank(rank - 1, clauses, request)
  }

  if rank < clauses.size {
    cost_follows_meaning(clauses[rank].wish, other, mix, request.stock)
    wish_keeps_its_rank(rank, clauses, request)
  }
}
