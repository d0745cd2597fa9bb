import test_tabs { css, open_tab }
import ../testing/sample { open_clash, open_sample }
import ../testing/steps { choose_example }

with test_tabs

test "a rule says where it applies, and how often it was met" {
  tab = open_sample()
  expect tab.texts(css(".wish")) == ["Include at least two $100 notes"]
  expect tab.texts(css(".scope")) == ["Everywhere, unless $100 notes are below 3"]
  expect tab.texts(css(".reach")) == ["Met in 100% of 2 payments"]
}

test "switching a rule off replays the weekend without it, and outlasts a reload" {
  tab = open_sample()
  tab.click("Use rule 1")
  expect tab.texts(css(".figure")) == ["2", "Sat 11:00", "$2,350", "38%", "2.2"]
  expect tab.texts(css("[data-card=Metro] .until"))
    == ["Sat 12:15", "lasts", "Sun 20:00", "Fri 18:30"]
  tab.reload()
  expect tab.texts(css(".reach")) == ["Switched off"]
}

test "ranking a rule higher changes what's paid" {
  tab = open_sample()
  choose_example(tab, "Last the weekend")
  tab.click("Replace")
  tab.type("Time", "0")
  tab.type("Amount to try", "1300")
  expect tab.texts(css(".pile-count")) == ["1 × $500", "3 × $200", "2 × $100"]

  choose_example(tab, "Customers first")
  tab.type("Amount to try", "900")
  expect tab.texts(css(".pile-count")) == ["1 × $500", "3 × $100", "2 × $50"]

  tab.press_in(css(".rules > li:last-child > button"), "space")
  tab.press("up")
  tab.press("space")
  expect tab.texts(css(".wish"))[1] == "Avoid $500 notes"
  expect tab.texts(css(".pile-count")) == ["4 × $200", "2 × $50"]
}

test "a deleted rule comes back with Undo, by the button or the keys" {
  tab = open_sample()
  expect tab.is_disabled("Undo")
  tab.click("Delete rule 1")
  expect tab.is_visible("With no rules, every machine pays the fewest notes that it can.")
  tab.press("ctrl+z")
  expect tab.count(css(".rule")) == 1
  tab.click("Redo")
  expect tab.count(css(".rule")) == 0
  tab.click("Undo")
  expect tab.count(css(".rule")) == 1
}

test "Undo can't erase what another tab has done" {
  tab = open_sample()
  tab.click("Use rule 1")
  open_tab("/").click("Delete rule 1")
  expect tab.count(css(".rule")) == 0 and tab.is_disabled("Undo")
}

test "switching and deleting act on the rule that's chosen, and leave the others" {
  tab = open_clash()
  tab.click("Use rule 2")
  expect tab.texts(css(".reach")) == ["Met in 100% of 1 payment", "Switched off"]
  tab.click("Use rule 2")
  expect tab.texts(css(".reach")) == ["Met in 100% of 1 payment", "Met in 50% of 2 payments"]
  tab.click("Delete rule 2")
  expect tab.texts(css(".wish")) == ["Avoid $100 notes"]
}

test "while storage is full the page says so, and its changes still build on each other" {
  tab = open_clash()
  tab.set_storage_full(true)
  tab.click("Use rule 1")
  tab.click("Delete rule 2")
  expect tab.texts(css(".reach")) == ["Switched off"]
  expect tab.has_text(css("body"), "Your changes couldn't be saved")

  tab.click("Undo")
  expect tab.texts(css(".reach")) == ["Switched off", "Met in 100% of 2 payments"]
}
