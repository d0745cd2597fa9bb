// The editor's stock condition. In whatever order the fields are changed, another preference never
// gets the suggested condition, and never loses one of hers.
import random
import test_tabs { BrowserTab, css, open_tab }
import ../testing/sample { open_sample }
import ../testing/steps { preview }

with test_tabs

test "a rule can count one kind of note and watch any other" {
  tab = open_sample()
  tab.click("Edit rule 1")
  tab.type("Kind of preference", "Use at most")
  tab.type("Stock condition", "Only once")
  for watched in ["$50", "$100", "$200", "$500"] {
    tab.type("Notes to watch", "{watched} notes")
    expect tab.texts(css(".preview > p"))[0]
      == "Use at most two $100 notes. Everywhere, once {watched} notes are below 3."
  }

  tab.type("Notes to count", "$200 notes")
  tab.click("Save")
  expect tab.texts(css(".wish, .scope"))
    == ["Use at most two $200 notes", "Everywhere, once $500 notes are below 3"]
}

test "a new rule drops the suggested condition when another preference is picked" {
  set_time_limit(120s)
  tab = open_tab("/")
  tab.click("Add a rule")
  expect preview(tab)[..2]
    == ["Avoid $50 notes. Everywhere, once $50 notes are below 150.", "Refused: 201 → 34"]
  tab.type("Kind of preference", "Keep back")
  tab.type("How many notes", "300")
  expect preview(tab) == [
    "Keep back the last 300 $50 notes. Everywhere.",
    "Refused: 201 → 0",
    "Got a small note: 70% → 74%",
  ]
  tab.click("Add as rule 1")
  expect tab.texts(css(".figure")) == ["0", "Never", "$0", "74%", "5.6"]

  tab.click("Add a rule")
  tab.type("Notes to count", "$200 notes")
  for kind in ["Include at least", "Use at most"] {
    tab.type("Kind of preference", kind)
    expect tab.value("Stock condition") == "always"
  }
}

test "a condition that she has changed, or saved, stays when another preference is picked" {
  set_time_limit(120s)
  tab = open_tab("/")
  tab.click("Add a rule")
  tab.type("Low mark", "200")
  tab.type("Kind of preference", "Keep back")
  tab.type("How many notes", "300")
  expect preview(tab)[..2] == [
    "Keep back the last 300 $50 notes. Everywhere, once $50 notes are below 200.",
    "Refused: 201 → 2",
  ]

  tab.click("Cancel")
  tab.click("Edit rule 2")
  tab.type("Kind of preference", "Keep back")
  expect preview(tab)[0]
    == "Keep back the last two $100 notes. Everywhere, unless $100 notes are below 100."
}

test "a low mark that isn't valid stays in its field, and makes the condition hers" {
  tab = open_sample()
  tab.click("Add a rule")
  typed = each("0", "lots")
  tab.type("Low mark", typed)
  expect tab.value("Low mark") == typed and tab.is_disabled("Add as rule 1")
  tab.type("Kind of preference", "Keep back")
  expect tab.value("Stock condition") == "only_if_low"
}

// Finding a field by its label alone would take most of this test's time.
fn labeled(label: Str) -> Text { css("[aria-label='{label}']") }

const preference = "Kind of preference"
const condition_fields: List<Text> = ["Stock condition", "Notes to watch", "Low mark"]
const other_fields: List<Text> = ["How many notes", "Notes to count", "Largest amount"]

fn shown_condition(tab: BrowserTab) -> List<Text> {
  condition_fields.map(it => labeled(it)).filter(it => tab.count(it) == 1).map(it => tab.value(it))
}

fn change(tab: BrowserTab, label: Str, edit rng: random.Rng) {
  field = labeled(label)
  before = tab.value(field)
  options = tab.texts(css("[aria-label='{label}'] option"))
  choices = if options.is_empty() { ["50", "150", ""] } else { options }
  while tab.value(field) == before { tab.type(field, choices[rng.below(choices.size)]) }
}

// Opening a page is slow, so each one is used for several edits.
test "picking a preference clears the condition only in a new rule, and if she hasn't changed it" {
  set_time_limit(180s)
  var rng = random.new(each(0..3))
  tab = open_sample()
  for round in 0..16 {
    is_new = round % 4 != 3
    tab.click(if is_new { "Add a rule" } else { "Edit rule 1" })
    var is_hers = not is_new
    for _ in 0..6 {
      fields = [preference, preference] + condition_fields + other_fields
      field = fields[rng.below(fields.size)]
      if tab.count(labeled(field)) == 0 { continue }

      before = shown_condition(tab)
      change(tab, field, edit rng)
      if condition_fields.has(field) {
        is_hers = true
      } else if field == preference {
        expect shown_condition(tab) == if is_hers { before } else { ["always"] }
      } else {
        expect shown_condition(tab)[0] == before[0]
      }
    }

    tab.click("Cancel")
  }
}
