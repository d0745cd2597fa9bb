import test_tabs { css, open_tab }
import ../rules/machines { Fleet }
import ../rules/plan { Plan }
import ../testing/sample { open_sample, open_with }
import ../testing/steps { edit_machine, show }

with test_tabs

test "a new load is for one machine, and the weekend is replayed with it" {
  tab = open_sample()
  show(tab, "Mall")
  tab.click("Edit machine")
  expect tab.texts(css(".total"))
    == ["That's $2,550. Customers here ask for $3,000. No rule can make up the missing $450."]

  tab.type("$500 notes", "9")
  expect tab.texts(css(".total")) == ["That's $6,050. Customers here ask for $3,000."]
  tab.click("Save")
  tab.type("Time", "0")
  expect tab.texts(css(".cassettes .left")) == ["3 of 3", "4 of 4", "5 of 5", "9 of 9"]
  expect tab.texts(css(".headline")) == ["1 of 5 machines turns customers away"]

  show(tab, "Metro")
  expect tab.texts(css(".cassettes .left"))[3] == "2 of 2"
}

test "a slot of seven pays the Mall's $2,000, which leaves too little for its $1,000" {
  tab = open_sample()
  edit_machine(tab, "Mall", "Slot capacity", "7")
  expect tab.texts(css(".figure"))[..3] == ["2", "Sat 11:30", "$1,350"]
  tab.click("Undo")
  expect tab.texts(css(".figure"))[..3] == ["2", "Sat 11:00", "$2,350"]
}

test "a load that doesn't fit a cassette can't be saved, but an empty machine can" {
  tab = open_sample()
  tab.click("Edit machine")
  tab.type("$50 notes", "3001")
  expect tab.is_disabled("Save") and tab.is_visible("Give each cassette 0 to 3,000 notes.")

  for note in Note.all { tab.type("{note_name(note)} notes", "0") }
  tab.click("Save")
  expect tab.texts(css(".fate")) == List.filled(4, Text("Not loaded"))
  expect tab.count(css(".flag")) == 0
  expect tab.texts(css(".gaps, .refusal span"))
    == ["No amount can be paid.", "The machine is empty."]
}

test "the dialog starts from the saved load and slot, so saving it untouched changes nothing" {
  load = Bundle { fifties: 1, hundreds: 2, two_hundreds: 3, five_hundreds: 4 }
  tab = open_with(Plan { fleet: Fleet.first_five(loads: List.filled(5, load), slot: 11) }, [])
  before = tab.stored(:local, "plan")
  tab.click("Edit machine")
  expect Note.all.map(note => tab.value("{note_name(note)} notes")) == ["1", "2", "3", "4"]
  expect tab.value("Slot capacity") == "11"
  tab.click("Save")
  expect tab.stored(:local, "plan") == before
}

test "a slot is one machine's own" {
  tab = open_tab("/")
  edit_machine(tab, "Factory", "Slot capacity", "20")
  expect tab.texts(css(".figure")) == ["203", "Sat 08:57", "$186,000", "70%", "5.8"]
  expect tab.texts(css(".outcome"))
    == ["106 refused", "71 refused", "2 refused", "All paid", "24 refused"]
}

test "a machine that's moved keeps its load, and has that location's customers until it's back" {
  set_time_limit(120s)
  tab = open_tab("/")
  figures = tab.texts(css(".figure"))
  edit_machine(tab, "Village", "Location", "Metro")
  expect tab.has_text(css("main"), "3,680 withdrawals in a made-up weekend")
  expect tab.texts(css(".outcome"))[..4] == ["106 refused", "71 refused", "All paid", "All paid"]
  expect tab.has_text(css(".cash"), "of $560,000 left")

  edit_machine(tab, "Village", "Location", "Village")
  expect tab.texts(css(".figure")) == figures
}

test "what customers ask for follows the name that's being typed" {
  tab = open_sample()
  edit_machine(tab, "Mall", "Name", "Plaza")
  tab.click("Edit machine")
  expect tab.texts(css(".total")) == ["That's $2,550. Customers here ask for $0."]
  tab.type("Name", "mall")
  expect tab.has_text(css(".total"), "Customers here ask for $3,000.")
}
