// "Keep back" on the page. The notes that `open_mall` pays can be worked out by hand. The opening
// weekend is too long for that, so its figures are here to catch any change.
import json
import test_tabs { BrowserTab, css, open_blank_tab, open_tab, role, wait }
import ./rules/clauses { Clause }
import ./rules/machines { Fleet }
import ./rules/notes { Bundle }
import ./rules/plan { Plan }
import ./rules/presets { Preset }
import ./testing/sample { open_with }
import ./testing/steps { show }
import ./testing/values { FileRow, at }

with test_tabs

const ten_of_each = Bundle { fifties: 10, hundreds: 10, two_hundreds: 10, five_hundreds: 10 }

// The amounts are asked for at the Mall, on the hour from Friday 09:00.
fn open_mall(rules: List<Clause>, amounts: [Int]) -> BrowserTab {
  tab = open_with(
    Plan { clauses: rules, fleet: Fleet.first_five(loads: List.filled(5, ten_of_each)) },
    List.filled_by(amounts.size, n => FileRow {
      machine: "Mall",
      minute: at(:friday, 9 + n, 0),
      amount: amounts[n],
    }),
  )
  show(tab, "Mall")
  tab
}

fn payments(tab: BrowserTab) -> List<Text> {
  List.filled_by(
    tab.count(css(".journal tbody tr")),
    n => tab.texts(css(".journal tbody tr:nth-child({n + 1}) .note-chip")).join(", "),
  )
}

// What "Why?" says of one rule, for each withdrawal.
fn outcomes(tab: BrowserTab, rank: Int) -> List<Text> {
  var said = List<Text>()
  for row in 1..=tab.count(css(".journal tbody tr")) {
    tab.click(css(".journal tbody tr:nth-child({row}) button"))
    said.push(tab.texts(css(".why .reasons small"))[rank - 1])
    tab.click("Close")
  }

  said
}

fn final_stock(tab: BrowserTab, name: Str) -> List<Text> {
  show(tab, name)
  tab.type("Time", "{at(:sunday, 23, 59)}")
  tab.texts(css(".cassettes .left")).map(left => Text(left.cut(' ').0))
}

fn move_top_rule_down(tab: BrowserTab, ranks: Int) {
  tab.press_in(css(".rules > li:first-child > button"), "space")
  for _ in 0..ranks { tab.press("down") }
  tab.press("space")
}

test "the last 20 $200s last the opening weekend, unless the other rules are above that one" {
  set_time_limit(180s)
  tab = open_tab("/")
  tab.click("Add a rule")
  tab.type("Kind of preference", "Keep back")
  tab.type("How many notes", "20")
  tab.type("Notes to count", "$200 notes")
  for place in ["Factory", "Mall"] {
    tab.type("Locations", place)
    tab.click(role(:option, place))
  }

  tab.click("Add as rule 1")
  expect tab.texts(css(".wish"))[0] == "Keep back the last 20 $200 notes"
  expect tab.texts(css(".reach"))[0] == "Met in 100% of 1,120 payments"
  expect final_stock(tab, "Factory") == ["133", "0", "20", "124"]
  expect final_stock(tab, "Mall") == ["5", "0", "20", "119"]
  for name in ["Factory", "Mall"] {
    expect tab.texts(css("[data-card={name}] .note-two_hundred .until")) == ["lasts"]
  }

  expect tab.texts(css(".figure")) == ["201", "Sat 08:57", "$175,300", "70%", "5.9"]

  move_top_rule_down(tab, 3)
  tab.reload()
  expect tab.texts(css(".reach"))[3] == "Met in 99% of 1,120 payments"
  expect final_stock(tab, "Factory")[2] == "13" and final_stock(tab, "Mall")[2] == "1"
}

test "the Village's $4,500 takes its $200s from 22 to 20, where avoiding them once low left two" {
  set_time_limit(120s)
  avoid = Clause {
    id: 4,
    wish: :at_most(0, :only(:two_hundred)),
    stock_test: :only_if_low(:only(:two_hundred), 20),
  }

  keep = Clause { id: 4, wish: :keep_back(20, :only(:two_hundred)) }
  (rule, left) = each((avoid, 2), (keep, 20))

  tab = open_blank_tab()
  tab.store(:local, "plan", json.encode(Plan { clauses: [rule] + Preset.first_draft.clauses() }))
  tab.visit("/")
  show(tab, "Village")
  for (minute, count) in [(19, 22), (20, left)] {
    tab.type("Time", "{at(:sunday, 17, minute)}")
    expect tab.texts(css(".cassettes .left"))[2] == "{count} of 800"
  }
}

test "notes are paid down to the kept ones, and a count above the load keeps them all" {
  set_time_limit(120s)
  tab = open_mall([Clause { id: 1, wish: :keep_back(6, :only(:five_hundred)) }], [1500, 1000, 500])
  expect payments(tab) == ["3 × $500", "1 × $500, 2 × $200, 1 × $100", "2 × $200, 1 × $100"]
  expect tab.texts(css(".figure")) == ["0", "Never", "$0", "67%", "3.3"]

  tab.click("Pin to compare")
  tab.click("Edit rule 1")
  tab.type("How many notes", "11")
  wait(1s)
  expect tab.texts(css(".forecast span")) == ["Refused: 0 → 0", "Got a small note: 67% → 100%"]
  tab.click("Save")
  expect final_stock(tab, "Mall") == ["10", "0", "0", "10"]
  expect tab.texts(css(".figure"))[3..] == ["100%", "6.7"]
  expect tab.texts(css(".compared"))[3..] == ["Pinned: 67%", "Pinned: 3.3"]

  tab.click("Undo")
  expect tab.texts(css(".wish")) == ["Keep back the last six $500 notes"]
  tab.click("Use rule 1")
  expect payments(tab) == ["3 × $500", "2 × $500", "1 × $500"]
  tab.reload()
  expect tab.texts(css(".compared"))[3..] == ["Pinned: 67%", "Pinned: 3.3"]
}

test "a lower rule does without the kept notes, and a higher one gets them" {
  set_time_limit(120s)
  rules = [
    Clause { id: 1, wish: :keep_back(7, :only(:hundred)) },
    Clause { id: 2, wish: :at_least(2, :only(:hundred)) },
  ]
  tab = open_mall(rules, [400, 400, 400])
  expect payments(tab) == ["1 × $200, 2 × $100", "1 × $200, 1 × $100, 2 × $50", "2 × $200"]
  expect outcomes(tab, 1) == ["Met", "Met", "Met"]

  move_top_rule_down(tab, 1)
  expect payments(tab) == ["1 × $200, 2 × $100", "1 × $200, 2 × $100", "1 × $200, 2 × $100"]
  expect outcomes(tab, 2)
    == ["Met", "Missed by 1 note, for a higher rule", "Missed by 2 notes, for a higher rule"]
  expect tab.texts(css(".reach"))[1] == "Met in 33% of 3 payments"
}

test "the last small notes are kept from both cassettes together" {
  rules = [
    Clause { id: 1, wish: :keep_back(15, :small) },
    Clause { id: 2, wish: :at_least(4, :small) },
  ]
  tab = open_mall(rules, [700, 700, 600])
  expect payments(tab) == ["1 × $500, 4 × $50", "3 × $200, 1 × $100", "3 × $200"]
  expect final_stock(tab, "Mall") == ["6", "9", "4", "9"]
}

test "notes are kept back only from the rule's amounts" {
  rule = Clause { id: 1, wish: :keep_back(10, :only(:five_hundred)), to: 1000 }
  tab = open_mall([rule], [1000, 1500])
  expect payments(tab) == ["5 × $200", "3 × $500"]
  expect outcomes(tab, 1) == ["Met", "Not for this amount"]
}

// The other three cassettes hold $3,500 between them.
test "a withdrawal that needs kept notes isn't refused, and takes as few as it can" {
  tab = open_mall([Clause { id: 1, wish: :keep_back(10, :only(:five_hundred)) }], [4500])
  expect payments(tab) == ["2 × $500, 10 × $200, 10 × $100, 10 × $50"]
  expect outcomes(tab, 1) == ["Missed by 2 notes, since no mix meets it"]
  expect tab.texts(css(".reach")) == ["Met in 0% of 1 payment"]
}

test "a stock condition counts the kept notes too" {
  rules = [
    Clause { id: 1, wish: :keep_back(8, :only(:hundred)) },
    Clause {
      id: 2,
      wish: :at_least(2, :only(:fifty)),
      stock_test: :unless_low(:only(:hundred), 10),
    },
  ]
  expect outcomes(open_mall(rules, [200, 200]), 2) == ["Met", "Paused, since stock is low"]
}
