import test_tabs { BrowserTab, css, open_tab }
import ../rules/plan { Plan }
import ../testing/sample { open_clash, open_sample, open_with }
import ../testing/steps { show }
import ../testing/values { FileRow }

with test_tabs

test "the journal lists each withdrawal with the notes that it got" {
  tab = open_sample()
  show(tab, "Mall")
  expect tab.texts(css(".journal tbody .status")) == ["Refused", "Paid"]
  expect tab.texts(css(".note-chip")) == ["1 × $500", "1 × $200", "3 × $100"]

  show(tab, "Village")
  expect tab.is_visible("Nobody uses this machine this weekend.")
}

test "a withdrawal is explained by the stock that it found, and not by what's left now" {
  tab = open_sample()
  tab.click("Why? $700 at Fri 09:00")
  expect tab.texts(css(".why .pile-count")) == ["1 × $500", "2 × $100"]
  expect tab.texts(css(".why .reasons small")) == ["Met"]
}

test "a row that's found by searching still explains its own withdrawal" {
  tab = open_sample()
  tab.type(css(".journal input[type=search]"), "sun")
  test_tabs.wait(1s)
  expect tab.texts(css(".journal tbody .status")) == ["Refused", "Paid"]
  tab.click("Why? $350 at Sun 08:00")
  expect tab.texts(css(".why .refusal span")) == ["The notes that are left can't make this amount."]
}

test "the journal sorts by amount, and keeps each with its time" {
  tab = open_sample()
  tab.click(css(".journal th:nth-child(2) button"))
  expect tab.texts(css(".journal tbody tr > :nth-child(2)"))
    == ["$150", "$250", "$350", "$400", "$700", "$750"]
  expect tab.texts(css(".journal tbody tr > :first-child"))[3..]
    == ["Sun 20:00", "Fri 09:00", "Fri 18:30"]
}

test "a withdrawal is explained by the rules in order of rank, and with its row's notes" {
  tab = open_clash()
  show(tab, "Mall")
  expect tab.texts(css(".note-chip")) == ["2 × $500"]
  tab.click("Why? $1,000 at Sat 11:30")
  expect tab.texts(css(".why h2")) == ["$1,000 at Sat 11:30"]
  expect tab.texts(css(".why .pile-count")) == ["2 × $500"]
  expect tab.texts(css(".why .reasons small")) == ["Met", "Missed by 2 notes, for a higher rule"]
}

test "the journal sorts by how many notes were paid" {
  tab = open_sample()
  tab.click(css(".journal th:nth-child(4) button"))
  expect tab.texts(css(".journal tbody tr > :nth-child(2)"))
    == ["$350", "$150", "$250", "$400", "$700", "$750"]
}

test "a search for 50 doesn't find a withdrawal of $100 at midnight" {
  tab = open_with(Plan {}, List.filled(60, FileRow { machine: "Metro", minute: 0, amount: 100 }))
  tab.type(css(".journal input[type=search]"), "50")
  test_tabs.wait(1s)
  expect tab.texts(css(".journal tbody .status")) == []
}

test "a search finds just the rows whose time, amount or outcome shows it" {
  tab = open_sample()
  cells_shown = css(".journal tbody tr > :nth-child(-n + 3)")
  rows = tab.texts(cells_shown).chunks(3).map(cells => cells.join(" "))
  expect rows.size == 6

  for word in List.filled_by(10, digit => "{digit}") + ["Sat", "12:15", "$750", "Refused"] {
    tab.type(css(".journal input[type=search]"), word)
    test_tabs.wait(1s)
    found = tab.texts(cells_shown).chunks(3).filter(cells => cells.size == 3)
    expect found.map(cells => cells.join(" ")) == rows.filter(row => row.contains(word))
  }
}

fn times_and_amounts(tab: BrowserTab) -> List<Text> {
  tab.texts(css(".journal tbody tr > :nth-child(-n + 2)")).chunks(2).map(cells => cells.join(" "))
}

test "the filter counts each outcome, and a later page of refusals still explains its own rows" {
  set_time_limit(120s)
  tab = open_tab("/")
  tab.click("Filter by Outcome")
  expect tab.texts(css(".journal [popover] label")) == ["Paid 794", "Refused 106"]
  tab.click(css(".journal [popover] label", text: "Refused 106"))
  tab.press("escape")
  expect tab.texts(css(".journal tbody .status")) == List.filled(10, Text("Refused"))
  first_page = times_and_amounts(tab)
  expect (first_page[0], first_page[9]) == ("Sat 08:57 $2,150", "Sat 13:04 $750")

  tab.click("Next page")
  expect times_and_amounts(tab)[0] == "Sat 13:20 $350"
  tab.click(css(".journal tbody tr:first-child button"))
  expect tab.texts(css(".why h2, .why .refusal span"))
    == ["$350 at Sat 13:20", "The notes that are left can't make this amount."]
}
