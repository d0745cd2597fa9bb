// Retraces how a request's mixes were narrowed down, a clause at a time.
import ./clauses { Clause, Request, Standing }
import ./mixes { all_mixes }
import ./notes { Bundle }
import ./wishes { Wish }

pub type Outcome =
  | skipped(Standing)
  | met
  // A wish that names no count can't be met or missed. It just picks among the mixes.
  | followed
  | outranked(missed_by: Int)
  | impossible(missed_by: Int)

pub data Step { clause: Clause, outcome: Outcome, mixes_left: Int }
pub data Explanation { mixes: Int, steps: List<Step> }

// There are no steps if the request can't be paid, since the clauses then have no say.
pub fn explain(request: Request, clauses: [Clause]) -> Explanation {
  possible = all_mixes(request.amount, request.stock, request.slot)
  if possible.is_empty() { return Explanation { mixes: 0, steps: [] } }

  var left = possible, steps = List<Step>()
  for clause in clauses {
    standing = clause.standing(request)
    var outcome = Outcome.skipped(standing)
    if standing == :applies {
      left = clause.wish.favorites(left, request.stock)
      outcome = judge(clause.wish, left[0], possible, request.stock)
    }

    steps.push(Step { clause, outcome, mixes_left: left.size })
  }

  Explanation { mixes: possible.size, steps }
}

fn judge(wish: Wish, kept: Bundle, possible: [Bundle], stock: Bundle) -> Outcome {
  if not wish.names_a_count() { return :followed }
  missed_by = wish.cost(kept, stock)
  if missed_by == 0 { return :met }
  if possible.any(mix => wish.cost(mix, stock) == 0) {
    :outranked(missed_by)
  } else {
    :impossible(missed_by)
  }
}
