// Says why a request went as it did: how each clause fared, or what stopped the payment.
import ./clauses { Clause, Request, Standing, is_favored_above, pay }
import ./gaps { Obstacle, obstacle }
import ./mixes { all_mixes }
import ./notes { Bundle }
import ./wishes { Wish }

pub type Outcome =
  | skipped(Standing)
  | met
  // A wish that names no count can't be met or missed. It just picks among the mixes.
  | followed
  | outranked(missed_by: Int)
  | impossible(missed_by: Int)

pub data Step { clause: Clause, outcome: Outcome, mixes_left: Int }

// A refusal has no steps, since the clauses have no say in it.
pub type Explanation = refused(Obstacle) | paid(mix: Bundle, mixes: Int, steps: List<Step>)

spec fn can_be_met(wish: Wish, request: Request) -> Bool {
  any mix: Bundle {
    request.is_paid_by(mix) and wish.missed_by(mix, request.stock) == 0
  }
}

// What each outcome tells the operator about the notes that were paid.
spec fn Outcome.is_true_of(self, clause: Clause, paid: Bundle, request: Request) -> Bool {
  (applies, missed_by) = (clause.applies_to(request), clause.wish.missed_by(paid, request.stock))
  match self {
    :skipped(standing) => not applies and standing == clause.standing(request)
    :met => applies and missed_by == 0
    :followed => applies and missed_by is none
    :outranked(notes) =>
      applies and missed_by == notes and notes > 0 and can_be_met(clause.wish, request)
    :impossible(notes) =>
      applies and missed_by == notes and notes > 0 and not can_be_met(clause.wish, request)
  }
}

spec fn is_indifferent(clause: Clause, mix: Bundle, paid: Bundle, request: Request) -> Bool {
  not clause.applies_to(request)
    or clause.wish.cost(mix, request.stock) == clause.wish.cost(paid, request.stock)
}

// The mixes that these clauses all like just as well as the one that was paid.
spec fn rivals(mixes: [Bundle], paid: Bundle, clauses: [Clause], request: Request) -> [Bundle] {
  last = clauses.last() else return mixes
  above = rivals(mixes, paid, clauses[..clauses.size - 1], request)
  above.filter(mix => is_indifferent(last, mix, paid, request))
}

pub fn explain(request: Request, clauses: [Clause]) -> Explanation {
  claim never panics
  claim terminates
  spec possible = all_mixes(request.amount, request.stock, request.slot)
  claim match result {
    :refused(reason) => pay(request, clauses) is none
      and reason.is_true_of(request.amount, request.stock, request.slot)
    :paid(mix, mixes, steps) =>
      pay(request, clauses) == mix and mixes == possible.size and steps.size == clauses.size
  }

  claim if result is :paid(paid, _, steps) {
    every rank, step in steps {
      step.clause == clauses[rank]
        and step.outcome.is_true_of(clauses[rank], paid, request)
        and step.mixes_left == rivals(possible, paid, clauses[..rank + 1], request).size
    }
  }

  // A clause is said to be missed for a higher one only if meeting it would have cost a higher one.
  claim if result is :paid(paid, _, steps) {
    every rank, step in steps {
      every other: Bundle {
        if step.outcome is :outranked(_)
            and request.is_paid_by(other)
            and step.clause.wish.missed_by(other, request.stock) == 0 {
          is_favored_above(rank, clauses, paid, other, request)
        }
      }
    }
  }

  // A payment that's said to meet a clause took none of the notes that it keeps back.
  claim if result is :paid(paid, _, steps) {
    every step in steps {
      if step.outcome == :met { not step.clause.wish.loses_kept_notes(paid, request.stock) }
    }
  }

  paid = pay(request, clauses) else {
    reason = obstacle(request.amount, request.stock, request.slot)
    return :refused(reason else panic("only an obstacle stops a payment"))
  }

  mixes = all_mixes(request.amount, request.stock, request.slot)
  var left = mixes, steps = List<Step>()
  for rank, clause in clauses {
    invariant left == rivals(mixes, paid, clauses[..rank], request) and steps.size == rank

    standing = clause.standing(request)
    var outcome = Outcome.skipped(standing)
    if standing == :applies {
      cost = clause.wish.cost(paid, request.stock)
      left = left.filter(mix => clause.wish.cost(mix, request.stock) == cost)
      outcome = judge(clause.wish, paid, mixes, request.stock)
    }

    prove outcome.is_true_of(clause, paid, request)
    prove left == rivals(mixes, paid, clauses[..rank + 1], request)
    steps.push(Step { clause, outcome, mixes_left: left.size })
  }

  :paid(paid, mixes.size, steps)
}

fn judge(wish: Wish, paid: Bundle, possible: [Bundle], stock: Bundle) -> Outcome {
  if not wish.names_a_count() { return :followed }
  missed_by = wish.cost(paid, stock)
  if missed_by == 0 { return :met }
  if possible.any(mix => wish.cost(mix, stock) == 0) {
    :outranked(missed_by)
  } else {
    :impossible(missed_by)
  }
}
