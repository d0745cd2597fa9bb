import ./machines { Fleet }
import ./notes { Bundle }
import ./plan { Plan }
import ./weekend { Visit }

test "a tally adds up every machine, and finds the earliest refusal among them" {
  setup = Plan {
    fleet: Fleet.first_five(loads: List.filled(5, Bundle { hundreds: 1, five_hundreds: 4 })),
  }

  visits = [
    Visit { place: :metro, minute: 1, amount: 600 },
    Visit { place: :metro, minute: 50, amount: 100 },
    Visit { place: :mall, minute: 20, amount: 250 },
    Visit { place: :mall, minute: 30, amount: 1500 },
    Visit { place: :village, minute: 40, amount: 9000 },
  ]
  expect Tally.of(setup.replay_all(visits)) == Tally {
    paid: 2,
    refused: 3,
    pesos_refused: 9350,
    with_small: 1,
    notes: 5,
    first_refusal: 20,
  }
}

test "a weekend with no visits has nothing to count" {
  expect Tally.of(Plan {}.replay_all([])) == Tally {}
}
