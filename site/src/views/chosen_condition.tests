// In whatever order the editor's fields are changed, another preference never gets the suggested
// condition, and never loses one of hers.
import random
import test_tabs { BrowserTab, css }
import ../testing/sample { open_sample }

with test_tabs

// Finding a field by its label alone would take most of this test's time.
fn labeled(label: Str) -> Text { css("[aria-label='{label}']") }

const preference = "Kind of preference"
const condition_fields: List<Text> = ["Stock condition", "Notes to watch", "Low mark"]
const other_fields: List<Text> = ["How many notes", "Notes to count", "Largest amount"]

fn shown_condition(tab: BrowserTab) -> List<Text> {
  condition_fields.map(it => labeled(it)).filter(it => tab.count(it) == 1).map(it => tab.value(it))
}

fn change(tab: BrowserTab, label: Str, edit rng: random.Rng) {
  field = labeled(label)
  before = tab.value(field)
  options = tab.texts(css("[aria-label='{label}'] option"))
  choices = if options.is_empty() { ["50", "150", ""] } else { options }
  while tab.value(field) == before { tab.type(field, choices[rng.below(choices.size)]) }
}

// Opening a page is slow, so each one is used for several edits.
test "picking a preference clears the condition only in a new rule, and if she hasn't changed it" {
  set_time_limit(180s)
  var rng = random.new(each(0..3))
  tab = open_sample()
  for round in 0..16 {
    is_new = round % 4 != 3
    tab.click(if is_new { "Add a rule" } else { "Edit rule 1" })
    var is_hers = not is_new
    for _ in 0..6 {
      fields = [preference, preference] + condition_fields + other_fields
      field = fields[rng.below(fields.size)]
      if tab.count(labeled(field)) == 0 { continue }

      before = shown_condition(tab)
      change(tab, field, edit rng)
      if condition_fields.has(field) {
        is_hers = true
      } else if field == preference {
        expect shown_condition(tab) == if is_hers { before } else { ["always"] }
      } else {
        expect shown_condition(tab)[0] == before[0]
      }
    }

    tab.click("Cancel")
  }
}
