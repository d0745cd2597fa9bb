import ../testing/values { FileRow, traffic_of }
import ./machines { Fleet }
import ./notes { Bundle }
import ./plan { Plan }

test "a tally adds up every machine, and finds the earliest refusal among them" {
  plan = Plan {
    fleet: Fleet.first_five(loads: List.filled(5, Bundle { hundreds: 1, five_hundreds: 4 })),
  }

  rows = [
    FileRow { machine: "Metro", minute: 1, amount: 600 },
    FileRow { machine: "Metro", minute: 50, amount: 100 },
    FileRow { machine: "Mall", minute: 20, amount: 250 },
    FileRow { machine: "Mall", minute: 30, amount: 1500 },
    FileRow { machine: "Village", minute: 40, amount: 9000 },
  ]
  expect Tally.of(plan.replay_all(traffic_of(rows))) == Tally {
    paid: 2,
    refused: 3,
    pesos_refused: 9350,
    with_small: 1,
    notes: 5,
    first_refusal: 20,
  }
}

test "a weekend with no withdrawals has nothing to count" {
  expect Tally.of(Plan {}.replay_all([])) == Tally {}
}
