// A network that's small enough to work out by hand, for the page's tests. Every machine starts
// with three $50s, four $100s, five $200s and two $500s, and its slot takes six notes. The one rule
// asks for two $100s, unless fewer than three are left.
//
//                              Paid                 $50  $100  $200  $500 left
//     Metro  Fri 09:00   $700  500 100 100           3     2     5     1
//            Fri 18:30   $750  500 200 50            2     2     4     0
//            Sat 10:00   $150  100 50                1     1     4     0
//            Sat 12:15   $250  200 50                0     1     3     0
//            Sun 08:00   $350  no exact mix
//            Sun 20:00   $400  200 200               0     1     1     0
//     Mall   Sat 11:00 $2,000  needs seven notes
//            Sat 11:30 $1,000  500 200 100 100 100   3     1     4     1
import json
import test_tabs { BrowserTab, open_blank_tab }
import ../rules/clauses { Clause }
import ../rules/machines { Fleet }
import ../rules/notes { Bundle }
import ../rules/plan { Plan }
import ../rules/weekend { Weekend }
import ./values { FileRow, at, traffic_of }

const sample_plan = Plan {
  clauses: [
    Clause {
      id: 1,
      wish: :at_least(2, :only(:hundred)),
      stock_test: :unless_low(:only(:hundred), 3),
    },
  ],
  fleet: Fleet.first_five(
    loads: List.filled(5, Bundle { fifties: 3, hundreds: 4, two_hundreds: 5, five_hundreds: 2 }),
    slot: 6,
  ),
}

const sample_rows: List<FileRow> = [
  FileRow { machine: "Metro", minute: at(:friday, 9, 0), amount: 700 },
  FileRow { machine: "Metro", minute: at(:friday, 18, 30), amount: 750 },
  FileRow { machine: "Metro", minute: at(:saturday, 10, 0), amount: 150 },
  FileRow { machine: "Metro", minute: at(:saturday, 12, 15), amount: 250 },
  FileRow { machine: "Metro", minute: at(:sunday, 8, 0), amount: 350 },
  FileRow { machine: "Metro", minute: at(:sunday, 20, 0), amount: 400 },
  FileRow { machine: "Mall", minute: at(:saturday, 11, 0), amount: 2000 },
  FileRow { machine: "Mall", minute: at(:saturday, 11, 30), amount: 1000 },
]

pub fn open_with(saved: Plan, rows: [FileRow]) -> BrowserTab {
  tab = open_blank_tab()
  tab.store(:local, "plan", json.encode(saved))
  tab.store(:local, "weekend", json.encode(Weekend.recorded("sample.csv", traffic_of(rows))))
  tab.visit("/")
  tab
}

pub fn open_sample() -> BrowserTab { open_with(sample_plan, sample_rows) }

// One rule for everywhere can't show a mix-up of ranks or of places. So this puts "avoid $100s at
// the Mall" above it, and the Mall's $1,000 is then 500 500.
pub fn open_clash() -> BrowserTab {
  clashing = Clause { id: 2, wish: :at_most(0, :only(:hundred)), places: [:mall] }
  open_with(Plan { ..sample_plan, clauses: [clashing] + sample_plan.clauses }, sample_rows)
}
