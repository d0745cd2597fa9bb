// The editor's forecast. readback.tests also compares it with the model.
import test_tabs { css, open_tab, wait }
import ../testing/sample { open_clash, open_sample }
import ../testing/steps { preview }

with test_tabs

test "the suggested rule lowers the opening page's refusals" {
  tab = open_tab("/")
  tab.click("Add a rule")
  wait(1s)
  expect tab.texts(css(".forecast span")) == ["Refused: 201 → 34", "Got a small note: 70% → 73%"]
}

test "the forecast is what saving then gives" {
  tab = open_sample()
  tab.click("Edit rule 1")
  tab.type("Kind of preference", "Use the fewest notes")
  wait(1s)
  expect tab.texts(css(".forecast span")) == ["Refused: 2 → 2", "Got a small note: 63% → 38%"]
  tab.click("Save")
  expect tab.texts(css(".figure"))[3] == "38%"
  expect tab.texts(css(".wish")) == ["Use the fewest notes"]
}

test "the forecast warns of a refusal that the edit would cause" {
  tab = open_sample()
  tab.click("Edit rule 1")
  tab.type("Stock condition", "Whatever is left")
  wait(1s)
  expect tab.texts(css(".forecast span")) == ["Refused: 2 → 3", "Got a small note: 63% → 50%"]
}

test "the forecast ranks a new rule above the others" {
  tab = open_sample()
  tab.click("Add a rule")
  tab.type("Kind of preference", "Use the fewest notes")
  wait(1s)
  expect tab.texts(css(".forecast span")) == ["Refused: 2 → 2", "Got a small note: 63% → 38%"]
}

test "the forecast leaves an edited rule at its rank" {
  tab = open_clash()
  tab.click("Edit rule 2")
  tab.type("How many notes", "1")
  wait(1s)

  // If it were on top, the Mall's $1,000 would get a $100, which would make 63%.
  expect tab.texts(css(".forecast span")) == ["Refused: 2 → 2", "Got a small note: 50% → 50%"]
}

test "the forecast follows a change that another tab makes to the plan" {
  tab = open_clash()
  tab.click("Edit rule 2")
  wait(1s)
  expect tab.texts(css(".forecast span"))[1] == "Got a small note: 50% → 50%"
  open_tab("/").click("Use rule 1")
  wait(1s)
  expect tab.texts(css(".forecast span"))[1] == "Got a small note: 63% → 63%"
}

const off_notice = "This rule is off, and saving leaves it off. These are the figures once it's on."

test "the forecast for a rule that's off says so, and gives the figures once it's on" {
  set_time_limit(120s)
  tab = open_tab("/")
  for label in ["Use rule 1", "Edit rule 1"] { tab.click(label) }
  tab.type("How many notes", "9")
  expect preview(tab)[1..] == ["Refused: 24 → 357", "Got a small note: 73% → 69%"]
  expect tab.is_visible(off_notice)

  tab.click("Save")
  expect not tab.is_checked("Use rule 1")
  expect tab.texts(css(".figure")) == ["24", "Sun 19:24", "$23,750", "73%", "5.7"]
  tab.click("Use rule 1")
  expect tab.texts(css(".figure")) == ["357", "Fri 13:40", "$320,700", "69%", "6.0"]

  tab.click("Edit rule 1")
  expect preview(tab)[1] == "Refused: 357 → 357" and not tab.is_visible(off_notice)
}
