// The customers of a made-up weekend.
import json { Json }
import random
import ./clock { Minute, minutes_per_day }
import ./machines { first_id_at }
import ./mixes { Amount, amount_step, max_amount }
import ./places { Place }
import ./replay { Withdrawal }

// The aguinaldo is the bonus that every employer has to pay by December 20.
pub table Crowd | label: Str          | percent_of_withdrawals: Int | percent_of_amount: Int {
  quiet         | "Quiet weekend"     | 65                          | 85
  payday        | "Payday weekend"    | 100                         | 100
  aguinaldo     | "Aguinaldo weekend" | 110                         | 125
}

Crowd is Json

// These are plausible guesses, and aren't measured. `odd_share` is the share of amounts that end in
// 50, and `days` says how busy each day is.
data Habits { withdrawals: Int, usual_amount: Int, odd_share: F64, days: [F64; 3] }

table habits_at(place: Place) -> Habits {
  :metro   => Habits { withdrawals: 900, usual_amount: 600, odd_share: 0.22, days: [5.0, 3.0, 2.5] }
  :market  => Habits { withdrawals: 760, usual_amount: 750, odd_share: 0.28, days: [3.0, 4.5, 3.5] }
  :factory => Habits { withdrawals: 520, usual_amount: 2100, odd_share: 0.16, days: [6.0, 3.0, 1.5] }
  :mall    => Habits { withdrawals: 600, usual_amount: 1600, odd_share: 0.05, days: [3.0, 4.0, 4.0] }
  :village => Habits { withdrawals: 420, usual_amount: 1000, odd_share: 0.2, days: [2.5, 3.0, 5.0] }
}

const busyness_by_hour: [F64; 24] = [
  0.6, 0.3, 0.2, 0.2, 0.3, 1.0, 2.5, 4.0, 5.0, 5.5, 6.5, 7.5,
  8.0, 8.5, 9.5, 9.0, 8.0, 9.0, 10.0, 9.0, 7.0, 4.5, 2.5, 1.2,
]

// One machine's customers. They depend on its id and its place, and on no other machine.
pub fn invent(crowd: Crowd, seed: Int, id: Int, place: Place) -> List<Withdrawal> {
  var rng = random.stream(seed, id)

  // A saved weekend is only its seed, and the first five have always drawn in turn from one stream.
  if id == first_id_at(place) {
    rng = random.new(seed)
    for earlier in Place.all[..Int(place)] { _ = draw_customers(edit rng, earlier, crowd) }
  }

  draw_customers(edit rng, place, crowd)
}

fn draw_customers(edit rng: random.Rng, place: Place, crowd: Crowd) -> List<Withdrawal> {
  habits = habits_at(place)
  List.filled_by(habits.withdrawals * crowd.percent_of_withdrawals / 100, _ => {
    minute = draw_minute(edit rng, habits)
    Withdrawal { minute, amount: draw_amount(edit rng, habits, crowd) }
  })
}

fn draw_minute(edit rng: random.Rng, habits: Habits) -> Minute {
  day = rng.weighted(habits.days) else panic("the weights are positive")
  hour = rng.weighted(busyness_by_hour) else panic("the weights are positive")
  day * minutes_per_day + hour * 60 + rng.below(60)
}

fn draw_amount(edit rng: random.Rng, habits: Habits, crowd: Crowd) -> Amount {
  usual = F64(habits.usual_amount * crowd.percent_of_amount) / 100.0
  needed = (usual * (0.8 * rng.normal()).exp()).to_int_clamped(amount_step, max_amount)
  if rng.chance(habits.odd_share) { return needed.ceil_div(100) * 100 - 50 }

  // Most people ask for a round sum, and the more they need, the rounder it is.
  unit = if needed > 1200 and rng.chance(0.6) { 500 } else { 100 }
  (needed + unit / 2) / unit * unit
}
