import ./machines { Fleet }
import ./weekend { Traffic, Weekend, queue_at }

fn at_first_five(crowd: Crowd, seed: Int) -> List<Traffic> {
  Weekend.invented(crowd, seed).traffic(Fleet.first_five().machines)
}

test "a seed repeats its weekend, and another seed gives another" {
  expect at_first_five(:payday, 1) == at_first_five(:payday, 1)
  expect at_first_five(:payday, 1) != at_first_five(:payday, 2)
}

test "a busier weekend has more withdrawals, and larger ones" {
  weekends = Crowd.all.map(crowd => at_first_five(crowd, 1).flat_map(it => it.withdrawals))
  expect weekends.map(drawn => drawn.size) == [2080, 3200, 3520]

  means = weekends.map(drawn => drawn.sum(it => Int(it.amount)) / drawn.size)
  expect means[0] < means[1] < means[2]
}

fn checksums(crowd: Crowd, seed: Int) -> List<Int> {
  traffic = at_first_five(crowd, seed)
  traffic.map(here => {
    var sum = 0
    for it in queue_at(here.name, traffic) {
      sum = (sum * 31 + it.minute * 10_000 + it.amount) % 1_000_003
    }

    sum
  })
}

// These were worked out by the last version of the page that had five fixed machines.
test "the first five keep their customers, in every crowd and draw" {
  expect checksums(:quiet, 1) == [861973, 219325, 969155, 971979, 829843]
  expect checksums(:quiet, 2) == [471583, 992288, 783165, 861230, 939315]
  expect checksums(:quiet, 57) == [895059, 707574, 627463, 426341, 978859]
  expect checksums(:payday, 1) == [374233, 361358, 32376, 802294, 579742]
  expect checksums(:payday, 2) == [267636, 865058, 105084, 861208, 540676]
  expect checksums(:payday, 57) == [449793, 274170, 881141, 895381, 596511]
  expect checksums(:aguinaldo, 1) == [341995, 227669, 825580, 97762, 931382]
  expect checksums(:aguinaldo, 2) == [201520, 282383, 292998, 12451, 795703]
  expect checksums(:aguinaldo, 57) == [218864, 208074, 904804, 352093, 795661]
}

test "machines at one place have as many customers as each other, and different ones" {
  place = Place.all[each(0..5)]
  drawn = List.filled_by(20, n => invent(:payday, 1 + n / 10, 1 + n % 10, place))
  expect drawn.all(it => it.size == [900, 760, 520, 600, 420][Int(place)])
  expect Set.of(drawn.map(it => it[..5].map(withdrawal => Int(withdrawal.minute)))).size == 20
}

test "every amount that's drawn is one that a machine offers" (
  seed: Int,
  place: Place,
  crowd: Crowd,
) {
  var rng = random.new(seed)
  for _ in 0..100 {
    amount = draw_amount(edit rng, habits_at(place), crowd)
    expect 50 <= amount <= 9000 and amount % 50 == 0
  }
}
