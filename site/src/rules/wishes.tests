import ../testing/values { plenty }

fn pay(amount: Amount, wishes: List<Wish>, stock: Bundle = plenty, slot: Slot = 40) -> Bundle? {
  best_mix(amount, stock, slot, wishes + tie_breaks)
}

test "with no wishes, the fewest notes are paid" {
  expect pay(1850, []) == Bundle { fifties: 1, hundreds: 1, two_hundreds: 1, five_hundreds: 3 }
}

test "between two mixes of three notes, the one that spares small notes wins" {
  expect pay(600, [], stock: Bundle { ..plenty, hundreds: 0 }) == Bundle { two_hundreds: 3 }
}

test "two small notes are included, in as few notes as possible" {
  expect pay(700, [:at_least(2, :small)]) == Bundle { hundreds: 2, five_hundreds: 1 }
  expect pay(700, [:at_least(2, :only(:fifty))])
    == Bundle { fifties: 2, hundreds: 1, five_hundreds: 1 }
}

test "when two wishes clash, the higher one wins" {
  (generous, stingy) = (Wish.at_least(2, :small), Wish.at_most(0, :small))
  expect pay(200, [generous, stingy]) == Bundle { hundreds: 2 }
  expect pay(200, [stingy, generous]) == Bundle { two_hundreds: 1 }
}

test "a wish that can't be met is missed by as little as possible" {
  expect pay(150, [:at_most(0, :only(:fifty))]) == Bundle { fifties: 1, hundreds: 1 }
  expect pay(500, [:at_least(6, :small)], slot: 3) == Bundle { hundreds: 1, two_hundreds: 2 }
}

test "draining evenly takes the same share of every cassette where it can" {
  stock = Bundle { fifties: 200, hundreds: 100, two_hundreds: 400, five_hundreds: 200 }
  expect pay(2000, [:drain_evenly], stock: stock)
    == Bundle { fifties: 2, hundreds: 1, two_hundreds: 4, five_hundreds: 2 }
}

test "draining evenly tells apart cassettes that differ by one note" {
  expect share(1, 3000) < share(1, 2999)
}

test "the tie-breaks always leave a single mix" (steps: u8, a: u8, b: u8, c: u8, d: u8) {
  stock = Bundle { fifties: a % 16, hundreds: b % 16, two_hundreds: c % 16, five_hundreds: d % 16 }
  var mixes = all_mixes((Int(steps) % 80 + 1) * 50, stock, 40)
  for wish in tie_breaks { mixes = wish.favorites(mixes, stock) }
  expect mixes.size <= 1
}

test "between two mixes with as many notes and as many small ones, the one that spares $50s wins" {
  wish = Wish.at_least(6, :small)
  var mixes = wish.favorites(all_mixes(800, plenty, 40), plenty)
  expect mixes.has(Bundle { fifties: 6, five_hundreds: 1 })

  for tie_break in tie_breaks { mixes = tie_break.favorites(mixes, plenty) }
  expect mixes == [Bundle { hundreds: 6, two_hundreds: 1 }]
}

test "keeping back pays down to the kept notes, and has no say until then" {
  expect pay(1500, [:keep_back(97, :only(:five_hundred))]) == Bundle { five_hundreds: 3 }
  expect pay(1500, [:keep_back(98, :only(:five_hundred))])
    == Bundle { hundreds: 1, two_hundreds: 2, five_hundreds: 2 }
  expect pay(400, [:keep_back(96, :only(:hundred)), :at_least(4, :only(:hundred))])
    == Bundle { hundreds: 4 }
}

test "a cassette that has no more than the count is all kept" {
  expect pay(1000, [:keep_back(each(100, 101, 6000), :only(:five_hundred))])
    == Bundle { two_hundreds: 5 }
}

test "small notes are kept back from both cassettes together" {
  stock = Bundle { ..plenty, fifties: 2, hundreds: 10 }
  expect pay(400, [:keep_back(9, :small), :at_least(4, :small)], stock: stock)
    == Bundle { fifties: 2, hundreds: 1, two_hundreds: 1 }
}

test "an amount that needs kept notes is paid, with as few of them as possible" {
  stock = Bundle { two_hundreds: 5, five_hundreds: 4 }
  expect pay(2000, [:keep_back(4, :only(:five_hundred))], stock: stock)
    == Bundle { two_hundreds: 5, five_hundreds: 2 }
}

test "draining evenly counts the kept notes too" {
  stock = Bundle { fifties: 200, hundreds: 100, two_hundreds: 400, five_hundreds: 200 }
  expect pay(2000, [:keep_back(390, :only(:two_hundred)), :drain_evenly], stock: stock)
    == pay(2000, [:drain_evenly], stock: stock)
}
