// Building and saving a rule. The editor_*.tests files have its other fields, and its forecast.
import test_tabs { css, open_tab, role }
import ../testing/sample { open_sample }
import ../testing/steps { choose_example, preview, show }

with test_tabs

test "the brief's own rule is built, forecast and added: two small notes, unless those are low" {
  set_time_limit(120s)
  tab = open_tab("/")
  choose_example(tab, "No rules")
  tab.click("Add a rule")
  tab.type("Kind of preference", "Include at least")
  tab.type("How many notes", "2")
  tab.type("Notes to count", "small notes ($50 + $100)")
  tab.type("Stock condition", "Unless")
  tab.type("Low mark", "200")
  expect preview(tab) == [
    "Include at least two small notes. Everywhere, unless small notes are below 200.",
    "Refused: 12 → 313",
    "Got a small note: 49% → 78%",
  ]

  tab.click("Add as rule 1")
  expect tab.texts(css(".figure")) == ["313", "Fri 17:03", "$482,800", "78%", "5.1"]
  expect tab.texts(css(".reach")) == ["Met in 99% of 2,339 payments"]
}

test "a rule is built by location, amount and stock, and goes to the top" {
  tab = open_sample()
  tab.click("Add a rule")
  tab.type("Kind of preference", "Include at least")
  tab.type("How many notes", "2")
  tab.type("Notes to count", "$50 notes")
  tab.type("Locations", "mal")
  tab.click(role(:option, "Mall"))
  tab.type("Smallest amount", "500")
  tab.type("Largest amount", "1000")
  tab.type("Stock condition", "Unless")
  tab.type("Low mark", "2")
  tab.click("Add as rule 1")
  expect tab.texts(css(".wish"))
    == ["Include at least two $50 notes", "Include at least two $100 notes"]
  expect tab.texts(css(".scope"))[0]
    == "At the Mall, from $500 to $1,000, unless $50 notes are below 2"

  // The Mall's $1,000 is now 500 200 100 100 50 50.
  show(tab, "Mall")
  expect tab.texts(css(".cassettes .left")) == ["1 of 3", "2 of 4", "4 of 5", "1 of 2"]
}

test "a rule that's often out of reach says how often it was met" {
  tab = open_sample()
  tab.click("Edit rule 1")
  tab.type("Stock condition", "Whatever is left")
  tab.click("Save")

  // The Metro's $100s go on its first two payments. It then pays $150 in $50s if it can, but has
  // only two, so that and $350 are refused, and $250 and $400 are paid with no $100s.
  expect tab.texts(css(".reach")) == ["Met in 60% of 5 payments"]
}

test "a half-filled rule can't be saved, until the blank field isn't needed" {
  tab = open_sample()
  tab.click("Edit rule 1")
  tab.type("How many notes", "")
  expect tab.is_disabled("Save") and tab.is_visible("Say how many notes, from 0 to 60.")
  tab.type("Kind of preference", "Drain the cassettes evenly")
  tab.type("Low mark", "0")
  expect tab.is_disabled("Save")
    and tab.is_visible("Say what counts as low, from 1 to 6,000 notes.")
  tab.type("Stock condition", "Whatever is left")
  tab.click("Save")
  expect tab.texts(css(".wish, .scope")) == ["Drain the cassettes evenly", "Everywhere"]
}

test "the count has to be in the range of the preference that's chosen, which the editor gives" {
  set_time_limit(120s)
  tab = open_sample()
  tab.click("Edit rule 1")
  tab.type("Kind of preference", "Keep back")
  expect tab.has_text(css(".editor small"), "The count is 1 to 6,000.")
  for count in ["0", "6001", "", "-1", "1.5"] {
    tab.type("How many notes", count)
    expect tab.is_disabled("Save")
    expect tab.texts(css(".preview p")) == ["Say how many notes, from 1 to 6,000."]
  }

  tab.type("How many notes", "1")
  tab.type("Notes to count", "$50 notes")
  expect tab.texts(css(".preview strong")) == ["Keep back the last $50 note."]
  for count in ["6000", "6,000"] {
    tab.type("How many notes", count)
    expect tab.texts(css(".preview strong")) == ["Keep back the last 6,000 $50 notes."]
  }

  tab.type("How many notes", "150")
  for kind in ["Use at most", "Include at least"] {
    tab.type("Kind of preference", kind)
    expect tab.is_disabled("Save") and tab.attribute("How many notes", "aria-invalid") == "true"
    expect tab.texts(css(".preview p")) == ["Say how many notes, from 0 to 60."]
    expect tab.has_text(css(".editor small"), "The count is 0 to 60.")
  }

  tab.type("Kind of preference", "Keep back")
  tab.click("Save")
  expect tab.texts(css(".wish")) == ["Keep back the last 150 $50 notes"]
}

test "a canceled edit changes nothing, and doesn't come back" {
  tab = open_sample()
  tab.click("Edit rule 1")
  tab.type("How many notes", "5")
  tab.press("escape")
  expect tab.is_disabled("Undo")
  tab.click("Edit rule 1")
  expect tab.value("How many notes") == "2"
}

test "two rules that are added alike are still two rules" {
  tab = open_sample()
  for _ in 0..2 {
    tab.click("Add a rule")
    tab.click("Add as rule 1")
  }

  tab.click("Delete rule 1")
  expect tab.count(css(".rule")) == 2
}
