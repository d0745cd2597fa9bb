import test_tabs { css, open_blank_tab, open_tab, role }
import ./testing/sample { open_sample }
import ./testing/steps { pick }

with test_tabs

test "the page opens on a payday weekend that the first draft doesn't survive" {
  tab = open_tab("/")
  expect tab.texts(css(".headline")) == ["3 of 5 machines turn customers away"]
  expect tab.texts(css("[data-card=Metro] .until")) == ["Sat 08:27", "Sun 14:56", "lasts", "lasts"]
}

test "the page and its editor fit a phone" {
  tab = open_tab("/")
  tab.resize(360, 740)
  expect not tab.overflows_horizontally(css("html"))
  tab.click("Edit rule 2")
  expect not tab.overflows_horizontally(css("dialog"))
}

test "the page's advice works, and goes once it has been taken" {
  tab = open_tab("/")
  expect tab.has_text(css(".advice"), "Rule 1 hands out $50s")
  expect tab.texts(css(".figure"))[0] == "201"

  tab.click("Edit rule 1")
  tab.type("Stock condition", "Unless")
  tab.click("Save")
  expect tab.texts(css(".figure"))[0] == "30"
  expect tab.count(css(".advice")) == 0
}

test "a saved plan that's damaged is reported, and the page still works" {
  tab = open_blank_tab()
  tab.store(:local, "plan", `{"clauses":[],"loads":[],"slot":40}`)
  tab.visit("/")
  expect tab.has_text(css(".advice"), "Your saved rules and machines couldn't be read")
  tab.click("Delete rule 1")
  expect tab.count(css(".rule")) == 2 and tab.count(css(".advice")) == 0
}

test "saved rules that share an id are kept, each at its own rank" {
  tab = open_blank_tab()
  rules = `[{"id":1,"wish":"drain_evenly"},{"id":1,"wish":"fewest_notes"}]`
  tab.store(:local, "plan", `{"clauses":` + rules + "}")
  tab.visit("/")
  expect tab.texts(css(".rule .rank")) == ["1", "2"]
  tab.click("Delete rule 2")
  expect tab.texts(css(".wish")) == ["Drain the cassettes evenly"]
}

test "a saved weekend that's damaged is reported, since a made-up one takes its place" {
  tab = open_sample()
  tab.store(:local, "weekend", `{"recorded":`)
  tab.reload()
  expect tab.texts(css("#weekend")) == ["Payday weekend"]
  expect tab.has_text(css("main"), "Your saved weekend couldn't be read")
}

test "whatever the page saves is reported while it can't be read" {
  set_time_limit(120s)
  tab = open_sample()
  tab.click("Pin to compare")
  pick(tab, "Quiet weekend")
  keys = tab.stored_keys(:local)
  expect keys.size >= 4
  for key in keys {
    saved = tab.stored(:local, key)
    tab.store(:local, key, "[")
    tab.reload()
    expect tab.count(role(:alert), showing: "couldn't be read") == 1
    tab.store(:local, key, saved)
    expect tab.count(role(:alert), showing: "couldn't be read") == 0
  }
}

test "clicking and typing at random never breaks the page" {
  set_time_limit(120s)
  open_sample().run_random_steps(120)
}

// A tooltip shows for the keyboard only if its own element takes the focus.
test "every tooltip on the page and in its dialogs is on a control" {
  tab = open_sample()
  for opener in ["Edit rule 1", "Edit machine", "Why? $700 at Fri 09:00"] {
    tab.click(opener)
    expect tab.count(css("[data-tip]")) > 180
    expect tab.count(css("[data-tip]:not(button, input, select, a[href], [tabindex='0'])")) == 0
    tab.press("escape")
  }
}
