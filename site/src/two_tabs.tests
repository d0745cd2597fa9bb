// Every tab shares one plan, so what one of them saves mustn't undo what another has done.
import json
import test_tabs { BrowserTab, css, open_tab }
import ./rules/clauses { Clause }
import ./rules/plan { Plan }
import ./sample { open_clash, open_sample }

with test_tabs

test "saving a rule that another tab has deleted leaves the rule that took its id" {
  set_time_limit(120s)
  tab = open_clash()
  tab.click("Edit rule 1")
  other = open_tab("/")
  other.click("Delete rule 1")
  other.click("Add a rule")
  other.click("Add as rule 1")

  expect tab.has_text(css(".editor"), "Another tab has changed or deleted this rule")
  tab.click("Add as rule 1")
  expect tab.texts(css(".wish"))
    == ["Avoid $100 notes", "Include at least two small notes", "Include at least two $100 notes"]
}

test "saving a rule that another tab has rewritten keeps both versions" {
  set_time_limit(120s)
  tab = open_sample()
  tab.click("Edit rule 1")
  tab.type("How many notes", "3")
  other = open_tab("/")
  other.click("Edit rule 1")
  other.type("How many notes", "4")
  other.click("Save")

  tab.click("Add as rule 1")
  expect tab.texts(css(".wish"))
    == ["Include at least three $100 notes", "Include at least four $100 notes"]
}

test "saving a rule that another tab has switched off leaves it off" {
  tab = open_sample()
  tab.click("Edit rule 1")
  tab.type("How many notes", "3")
  open_tab("/").click("Use rule 1")

  expect not tab.has_text(css(".editor"), "Another tab")
  tab.click("Save")
  expect tab.texts(css(".wish, .reach")) == ["Include at least three $100 notes", "Switched off"]
}

test "saving one cassette's load leaves the slot and the cassette that another tab has changed" {
  tab = open_sample()
  tab.type("Time", "0")
  tab.click("Load and slot")
  tab.type("$50 notes", "7")
  other = open_tab("/")
  other.click("Load and slot")
  other.type("$500 notes", "8")
  other.type("Slot capacity", "9")
  other.click("Save")

  tab.click("Save")
  expect tab.texts(css(".cassettes .left")) == ["7 of 7", "4 of 4", "5 of 5", "8 of 8"]
  expect tab.has_text(css(".promises"), "fit the 9-note slot")
}

// Saves as another tab would. This tab may not have heard of that by its next click.
fn change_elsewhere(tab: BrowserTab, is_heard: Bool, make_change: fn(edit Plan)) {
  var saved = json.decode<Plan>(tab.stored(:local, "plan") else panic("the sample is saved"))
  make_change(edit saved)
  tab.store(:local, "plan", json.encode(saved), is_heard: is_heard)
}

test "a tab that hasn't heard of a new rule doesn't erase it" {
  tab = open_sample()
  change_elsewhere(tab, false, it => it.clauses.push(Clause { id: 9, wish: :drain_evenly }))
  tab.click("Use rule 1")
  tab.reload()
  expect tab.texts(css(".wish"))
    == ["Include at least two $100 notes", "Drain the cassettes evenly"]
}

test "a tab that hasn't heard of a new rule doesn't take it for the one that had its id" {
  tab = open_sample()
  change_elsewhere(tab, false, it => it.clauses = [Clause { id: 1, wish: :drain_evenly }])
  tab.click(each("Use rule 1", "Delete rule 1"))
  tab.reload()
  expect tab.texts(css(".wish")) == ["Drain the cassettes evenly"] and tab.is_checked("Use rule 1")
}
