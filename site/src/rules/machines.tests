import random
import ../testing/values { named }

test "a file's names fit unless a new one has no place, or there would be over 20 machines" (
  seed: Int,
) {
  var rng = random.new(seed), fleet = Fleet.first_five()
  numbers = List.filled_by(24, n => n)
  known = rng.sample(numbers, rng.below(16))
  for n in known { expect fleet.add(named("Ñ{n}"), :mall) }

  in_file = rng.sample(numbers, rng.between(1, 20))
  placed = in_file.filter(_ => rng.chance(0.95))
  answers = Answers {
    places: Map.of(placed, n => (named("ñ{n}").key, Place.all[n % 5])),
    removes_others: rng.chance(0.5),
  }

  new = in_file.filter(n => not known.has(n))
  kept = known.filter(n => in_file.has(n) or not answers.removes_others)
  first = if answers.removes_others { 0 } else { 5 }
  fitted = fleet.fitted_to(in_file.map(n => named("ñ{n}")), answers)
  expect (fitted is not none)
    == (new.all(n => placed.has(n)) and first + kept.size + new.size <= 20)
  if fitted is some(it) {
    expect it.machines[first..].map(machine => "{machine.name} {machine.place.name}")
      == kept.map(n => "Ñ{n} mall") + new.map(n => "ñ{n} {Place.all[n % 5].name}")
  }
}
