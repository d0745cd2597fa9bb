import test_tabs { BrowserTab, css, open_tab, role, wait }
import ../testing/sample { open_clash, open_sample }
import ../testing/steps { show }

with test_tabs

test "a rule is built by location, amount and stock, and goes to the top" {
  tab = open_sample()
  tab.click("Add a rule")
  tab.type("Kind of preference", "Include at least")
  tab.type("How many notes", "2")
  tab.type("Notes to count", "$50 notes")
  tab.type("Locations", "mal")
  tab.click(role(:option, "Mall"))
  tab.type("Smallest amount", "500")
  tab.type("Largest amount", "1000")
  tab.type("Stock condition", "Unless")
  tab.type("Low mark", "2")
  tab.click("Add as rule 1")
  expect tab.texts(css(".wish"))
    == ["Include at least two $50 notes", "Include at least two $100 notes"]
  expect tab.texts(css(".scope"))[0]
    == "At the Mall, from $500 to $1,000, unless $50 notes are below 2"

  // The Mall's $1,000 is now 500 200 100 100 50 50.
  show(tab, "Mall")
  expect tab.texts(css(".cassettes .left")) == ["1 of 3", "2 of 4", "4 of 5", "1 of 2"]
}

test "the suggested rule lowers the opening page's refusals" {
  tab = open_tab("/")
  tab.click("Add a rule")
  wait(1s)
  expect tab.texts(css(".forecast span")) == ["Refused: 201 → 34", "Got a small note: 70% → 73%"]
}

test "the forecast is what saving then gives" {
  tab = open_sample()
  tab.click("Edit rule 1")
  tab.type("Kind of preference", "Use the fewest notes")
  wait(1s)
  expect tab.texts(css(".forecast span")) == ["Refused: 2 → 2", "Got a small note: 63% → 38%"]
  tab.click("Save")
  expect tab.texts(css(".figure"))[3] == "38%"
  expect tab.texts(css(".wish")) == ["Use the fewest notes"]
}

test "a rule that's often out of reach says how often it was met" {
  tab = open_sample()
  tab.click("Edit rule 1")
  tab.type("Stock condition", "Whatever is left")
  tab.click("Save")

  // The Metro's $100s go on its first two payments. It then pays $150 in $50s if it can, but has
  // only two, so that and $350 are refused, and $250 and $400 are paid with no $100s.
  expect tab.texts(css(".reach")) == ["Met in 60% of 5 payments"]
}

test "a half-filled rule can't be saved, until the blank field isn't needed" {
  tab = open_sample()
  tab.click("Edit rule 1")
  tab.type("How many notes", "")
  expect tab.is_disabled("Save") and tab.is_visible("Say how many notes, from 0 to 60.")
  tab.type("Kind of preference", "Drain the cassettes evenly")
  tab.type("Low mark", "0")
  expect tab.is_disabled("Save")
    and tab.is_visible("Say what counts as low, from 1 to 6,000 notes.")
  tab.type("Stock condition", "Whatever is left")
  tab.click("Save")
  expect tab.texts(css(".wish, .scope")) == ["Drain the cassettes evenly", "Everywhere"]
}

test "the count has to be in the range of the preference that's chosen, which the editor gives" {
  set_time_limit(120s)
  tab = open_sample()
  tab.click("Edit rule 1")
  tab.type("Kind of preference", "Keep back")
  expect tab.has_text(css(".editor small"), "The count is 1 to 6,000.")
  for count in ["0", "6001", "", "-1", "1.5"] {
    tab.type("How many notes", count)
    expect tab.is_disabled("Save")
    expect tab.texts(css(".preview p")) == ["Say how many notes, from 1 to 6,000."]
  }

  tab.type("How many notes", "1")
  tab.type("Notes to count", "$50 notes")
  expect tab.texts(css(".preview strong")) == ["Keep back the last $50 note."]
  for count in ["6000", "6,000"] {
    tab.type("How many notes", count)
    expect tab.texts(css(".preview strong")) == ["Keep back the last 6,000 $50 notes."]
  }

  tab.type("How many notes", "150")
  for kind in ["Use at most", "Include at least"] {
    tab.type("Kind of preference", kind)
    expect tab.is_disabled("Save") and tab.attribute("How many notes", "aria-invalid") == "true"
    expect tab.texts(css(".preview p")) == ["Say how many notes, from 0 to 60."]
    expect tab.has_text(css(".editor small"), "The count is 0 to 60.")
  }

  tab.type("Kind of preference", "Keep back")
  tab.click("Save")
  expect tab.texts(css(".wish")) == ["Keep back the last 150 $50 notes"]
}

test "a canceled edit changes nothing, and doesn't come back" {
  tab = open_sample()
  tab.click("Edit rule 1")
  tab.type("How many notes", "5")
  tab.press("escape")
  expect tab.is_disabled("Undo")
  tab.click("Edit rule 1")
  expect tab.value("How many notes") == "2"
}

test "two rules that are added alike are still two rules" {
  tab = open_sample()
  for _ in 0..2 {
    tab.click("Add a rule")
    tab.click("Add as rule 1")
  }

  tab.click("Delete rule 1")
  expect tab.count(css(".rule")) == 2
}

test "the forecast warns of a refusal that the edit would cause" {
  tab = open_sample()
  tab.click("Edit rule 1")
  tab.type("Stock condition", "Whatever is left")
  wait(1s)
  expect tab.texts(css(".forecast span")) == ["Refused: 2 → 3", "Got a small note: 63% → 50%"]
}

test "the forecast ranks a new rule above the others" {
  tab = open_sample()
  tab.click("Add a rule")
  tab.type("Kind of preference", "Use the fewest notes")
  tab.type("Stock condition", "Whatever is left")
  wait(1s)
  expect tab.texts(css(".forecast span")) == ["Refused: 2 → 2", "Got a small note: 63% → 38%"]
}

test "the forecast leaves an edited rule at its rank" {
  tab = open_clash()
  tab.click("Edit rule 2")
  tab.type("How many notes", "1")
  wait(1s)

  // If it were on top, the Mall's $1,000 would get a $100, which would make 63%.
  expect tab.texts(css(".forecast span")) == ["Refused: 2 → 2", "Got a small note: 50% → 50%"]
}

test "a rule can count one kind of note and watch any other" {
  tab = open_sample()
  tab.click("Edit rule 1")
  tab.type("Kind of preference", "Use at most")
  tab.type("Stock condition", "Only once")
  for watched in ["$50", "$100", "$200", "$500"] {
    tab.type("Notes to watch", "{watched} notes")
    expect tab.texts(css(".preview > p"))[0]
      == "Use at most two $100 notes. Everywhere, once {watched} notes are below 3."
  }

  tab.type("Notes to count", "$200 notes")
  tab.click("Save")
  expect tab.texts(css(".wish, .scope"))
    == ["Use at most two $200 notes", "Everywhere, once $500 notes are below 3"]
}

test "the forecast follows a change that another tab makes to the plan" {
  tab = open_clash()
  tab.click("Edit rule 2")
  wait(1s)
  expect tab.texts(css(".forecast span"))[1] == "Got a small note: 50% → 50%"
  open_tab("/").click("Use rule 1")
  wait(1s)
  expect tab.texts(css(".forecast span"))[1] == "Got a small note: 63% → 63%"
}

const pick_or_clear = "Pick a location from the list, or clear the field."

fn type_metro_without_picking() -> BrowserTab {
  tab = open_tab("/")
  tab.click("Add a rule")
  tab.type("Kind of preference", "Use the fewest notes")
  tab.type("Stock condition", "Whatever is left")
  tab.type("Locations", "Metro")
  tab.press("tab")
  tab
}

test "a location that's typed has to be picked before the rule can be saved" {
  set_time_limit(120s)
  tab = type_metro_without_picking()
  expect tab.is_disabled("Add as rule 1") and tab.texts(css(".preview p")) == [pick_or_clear]

  tab.click("Locations")
  tab.click(role(:option, "Metro"))
  tab.click("Add as rule 1")
  expect tab.texts(css(".scope"))[0] == "At the Metro"
  expect tab.texts(css(".figure")) == ["95", "Sat 20:26", "$91,400", "67%", "5.6"]
}

test "a location that's cleared, or is only spaces, means everywhere" {
  set_time_limit(120s)
  tab = type_metro_without_picking()
  tab.type("Locations", each("", "  "))
  tab.click("Add as rule 1")
  expect tab.texts(css(".scope"))[0] == "Everywhere"
  expect tab.texts(css(".figure")) == ["12", "Sat 16:32", "$103,100", "49%", "4.7"]
}

test "typed text also holds back a rule that has locations, and goes with Cancel" {
  set_time_limit(120s)
  tab = open_tab("/")
  tab.click("Edit rule 1")
  tab.type("Locations", "Mal")
  tab.press_in("How many notes", "enter")
  expect tab.is_disabled("Save") and tab.texts(css(".preview p")) == [pick_or_clear]

  tab.click("Cancel")
  tab.click("Edit rule 1")
  expect tab.value("Locations") == "" and tab.is_enabled("Save")
}

test "the editor gives every reason why a rule can't be saved" {
  tab = open_sample()
  tab.click("Edit rule 1")
  tab.type("How many notes", "")
  tab.type("Locations", "Airport")
  expect tab.texts(css(".preview p")) == ["Say how many notes, from 0 to 60.", pick_or_clear]
}

fn amount_fields(tab: BrowserTab) -> [Text; 2] {
  [tab.value("Smallest amount"), tab.value("Largest amount")]
}

fn thumbs(tab: BrowserTab) -> [Text; 2] {
  [tab.value("Smallest amount, on the slider"), tab.value("Largest amount, on the slider")]
}

test "typed amounts are never rounded, and can be saved only if they make a range" {
  set_time_limit(120s)
  tab = open_tab("/")
  tab.click("Edit rule 1")
  expect amount_fields(tab) == ["50", "500"]
  for largest in ["325", "", "9050"] {
    tab.type("Largest amount", largest)
    tab.press("enter")
    tab.press("tab")
    expect tab.is_disabled("Save") and amount_fields(tab) == ["50", largest]
    expect tab.texts(css(".preview p"))
      == ["The largest amount has to be a multiple of $50, from $50 to $9,000."]
  }

  tab.type("Smallest amount", "350")
  tab.type("Largest amount", "300")
  expect tab.is_disabled("Save")
  expect tab.texts(css(".preview p")) == ["The smallest amount can't be above the largest."]

  tab.type("Smallest amount", "50")
  expect thumbs(tab) == ["50", "300"]
  tab.click("Save")
  expect tab.texts(css(".scope"))[0] == "At the Metro and Market, up to $300"
  expect tab.texts(css(".figure")) == ["75", "Sun 13:06", "$55,000", "74%", "5.8"]
}

test "a thumb sets its own field, and leaves what's typed in the other" {
  tab = open_sample()
  tab.click("Edit rule 1")
  tab.type("Smallest amount", "325")
  tab.type("Largest amount, on the slider", "1000")
  expect amount_fields(tab) == ["325", "1000"]
  expect tab.texts(css(".preview p"))
    == ["The smallest amount has to be a multiple of $50, from $50 to $9,000."]

  tab.type("Largest amount", "$1,200")
  expect thumbs(tab) == ["50", "1200"]
  tab.type("Smallest amount, on the slider", "500")
  expect amount_fields(tab) == ["500", "$1,200"]
  tab.click("Save")
  expect tab.texts(css(".scope"))[0].starts_with("Everywhere, from $500 to $1,200,")
}

fn preview(tab: BrowserTab) -> List<Text> {
  wait(1s)
  tab.texts(css(".preview > p:first-child, .forecast span"))
}

test "a new rule drops the suggested condition when another preference is picked" {
  set_time_limit(120s)
  tab = open_tab("/")
  tab.click("Add a rule")
  expect preview(tab)[..2]
    == ["Avoid $50 notes. Everywhere, once $50 notes are below 150.", "Refused: 201 → 34"]
  tab.type("Kind of preference", "Keep back")
  tab.type("How many notes", "300")
  expect preview(tab) == [
    "Keep back the last 300 $50 notes. Everywhere.",
    "Refused: 201 → 0",
    "Got a small note: 70% → 74%",
  ]
  tab.click("Add as rule 1")
  expect tab.texts(css(".figure")) == ["0", "Never", "$0", "74%", "5.6"]

  tab.click("Add a rule")
  tab.type("Notes to count", "$200 notes")
  for kind in ["Include at least", "Use at most"] {
    tab.type("Kind of preference", kind)
    expect tab.value("Stock condition") == "always"
  }
}

test "a condition that she has changed, or saved, stays when another preference is picked" {
  set_time_limit(120s)
  tab = open_tab("/")
  tab.click("Add a rule")
  tab.type("Low mark", "200")
  tab.type("Kind of preference", "Keep back")
  tab.type("How many notes", "300")
  expect preview(tab)[..2] == [
    "Keep back the last 300 $50 notes. Everywhere, once $50 notes are below 200.",
    "Refused: 201 → 2",
  ]

  tab.click("Cancel")
  tab.click("Edit rule 2")
  tab.type("Kind of preference", "Keep back")
  expect preview(tab)[0]
    == "Keep back the last two $100 notes. Everywhere, unless $100 notes are below 100."
}

const off_notice = "This rule is off, and saving leaves it off. These are the figures once it's on."

test "the forecast for a rule that's off says so, and gives the figures once it's on" {
  set_time_limit(120s)
  tab = open_tab("/")
  for label in ["Use rule 1", "Edit rule 1"] { tab.click(label) }
  tab.type("How many notes", "9")
  expect preview(tab)[1..] == ["Refused: 24 → 357", "Got a small note: 73% → 69%"]
  expect tab.is_visible(off_notice)

  tab.click("Save")
  expect not tab.is_checked("Use rule 1")
  expect tab.texts(css(".figure")) == ["24", "Sun 19:24", "$23,750", "73%", "5.7"]
  tab.click("Use rule 1")
  expect tab.texts(css(".figure")) == ["357", "Fri 13:40", "$320,700", "69%", "6.0"]

  tab.click("Edit rule 1")
  expect preview(tab)[1] == "Refused: 357 → 357" and not tab.is_visible(off_notice)
}
