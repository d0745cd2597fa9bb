test "a seed repeats its weekend, and another seed gives another" {
  expect invent(:payday, 1) == invent(:payday, 1)
  expect invent(:payday, 1) != invent(:payday, 2)
}

test "a busier weekend has more visits, and larger ones" {
  weekends = Crowd.all.map(crowd => invent(crowd, 1))
  expect weekends.map(visits => visits.size) == [2080, 3200, 3520]

  means = weekends.map(visits => visits.sum(visit => Int(visit.amount)) / visits.size)
  expect means[0] < means[1] < means[2]
}

test "every amount that's drawn is one that a machine offers" (
  seed: Int,
  place: Place,
  crowd: Crowd,
) {
  var rng = random.new(seed)
  for _ in 0..100 {
    amount = draw_amount(edit rng, habits_at(place), crowd)
    expect 50 <= amount <= 9000 and amount % 50 == 0
  }
}

test "a machine's queue has only its own visits, in order of time" {
  visits = [
    Visit { place: :mall, minute: 9, amount: 300 },
    Visit { place: :metro, minute: 5, amount: 50 },
    Visit { place: :mall, minute: 9, amount: 100 },
    Visit { place: :mall, minute: 2, amount: 200 },
  ]
  expect queue_at(:mall, visits).map(withdrawal => withdrawal.amount) == [200, 300, 100]
}
