// Says which amounts can't be paid, and why.
import ../rules/gaps { Obstacle, all_amounts }
import ../rules/mixes { Amount, Slot, max_amount }
import ../rules/notes { Bundle }
import ./figures { listed, pesos }

const most_named = 5

// Sums up the impossible amounts by their patterns, and names the first few that fit none.
pub fn describe_gaps(lost: [Amount]) -> Text {
  if lost.is_empty() {
    return "Every amount from $50 to {pesos(max_amount)} can be paid."
  }

  payable = all_amounts.filter(amount => not lost.has(amount))
  largest = payable.last() else return "No amount can be paid."

  lacks_fifties = payable.all(amount => amount % 100 == 0)
  strays = lost.filter(amount => amount < largest and not (lacks_fifties and amount % 100 == 50))

  var parts = strays[..min(strays.size, most_named)].map(amount => pesos(amount))
  if strays.size > most_named {
    parts.push("{strays.size - most_named} more below {pesos(largest)}")
  }

  if lacks_fifties { parts.push("any amount that ends in 50") }
  if largest < max_amount { parts.push("anything over {pesos(largest)}") }
  "It can't pay {listed(parts, "or")}."
}

pub fn describe_obstacle(obstacle: Obstacle, stock: Bundle, slot: Slot) -> Text {
  match obstacle {
    :too_little_cash if stock.pesos() == 0 => "The machine is empty."
    :too_little_cash => "Only {pesos(stock.pesos())} is left."
    :no_exact_mix => "The notes that are left can't make this amount."
    :too_many_notes(needed) => "It takes {needed} notes, and the slot holds {slot}."
  }
}
