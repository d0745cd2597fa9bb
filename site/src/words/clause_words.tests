test "a wish reads as an instruction" {
  expect describe_wish(:at_least(2, :small)) == "Include at least two small notes"
  expect describe_wish(:at_most(1, :only(:five_hundred))) == "Use at most one $500 note"
  expect describe_wish(:at_most(12, :only(:fifty))) == "Use at most 12 $50 notes"
  expect describe_wish(:at_most(0, :only(:fifty))) == "Avoid $50 notes"
}

test "a wish to keep notes back gives its count, unless that's one" {
  expect describe_wish(:keep_back(20, :only(:two_hundred))) == "Keep back the last 20 $200 notes"
  expect describe_wish(:keep_back(1, :only(:two_hundred))) == "Keep back the last $200 note"
  expect describe_wish(:keep_back(6, :only(:five_hundred))) == "Keep back the last six $500 notes"
  expect describe_wish(:keep_back(6000, :small)) == "Keep back the last 6,000 small notes"
}

test "a scope names only the limits that it has" {
  clause = Clause { id: 1, wish: :fewest_notes }
  expect describe_scope(clause) == "Everywhere"
  expect describe_scope(Clause { ..clause, from: 2000 }) == "Everywhere, for $2,000 or more"
  expect describe_scope(Clause { ..clause, from: 100, to: 100 }) == "Everywhere, for exactly $100"
  expect describe_scope(Clause { ..clause, places: [:mall, :metro], to: 500 })
    == "At the Metro and Mall, up to $500"
  expect describe_scope(Clause { ..clause, stock_test: :only_if_low(:small, 1200) })
    == "Everywhere, once small notes are below 1,200"
}

test "each reason for skipping a rule has its own words" {
  expect Standing.all[1..].map(standing => describe_outcome(:skipped(standing))) == [
    "Switched off",
    "Not for this machine",
    "Not for this amount",
    "Paused, since stock is low",
    "Waiting until stock is low",
  ]
}
