// However the editor's fields are filled in, a rule is saved with just what they show, or isn't
// saved.
import json
import random
import test_tabs { BrowserTab, css }
import ../rules/places { Place }
import ../rules/plan { Plan }
import ../sample { open_clash }

with test_tabs

const searches: List<Text> = ["", " \u{a0}", "ma", "Metro", "Airport"]

type Step = type_place | paste_place | pick | unpick | leave

fn one_of<T: Copy>(edit rng: random.Rng, choices: [T]) -> T { choices[rng.below(choices.size)] }

fn Step.make(self, tab: BrowserTab, edit rng: random.Rng) {
  match self {
    :type_place => tab.type("Locations", one_of(edit rng, searches))
    :paste_place => tab.paste("Locations", one_of(edit rng, searches))
    :pick => {
      tab.press_in("Locations", "down")
      if tab.count(css("[role=option]")) > 0 { tab.press("enter") }
    }
    :unpick => tab.press_in("Locations", "backspace")
    :leave => tab.press_in("Locations", "tab")
  }
}

// Tries to save rule 1, by the button or by Enter in a field, and closes the editor.
fn expect_saved_as_shown(tab: BrowserTab, by_button: Bool) {
  shown = Place.all.filter(place => tab.count("Remove: {place.label}") == 1)
  is_complete = tab.value("Locations").is_blank()
  expect tab.is_enabled("Save") == is_complete

  before = tab.stored(:local, "plan")
  tab.press_in(if is_complete and by_button { "Save" } else { "How many notes" }, "enter")
  after = tab.stored(:local, "plan")
  expect (after != before) == is_complete
  if not is_complete { return tab.click("Cancel") }

  saved = json.decode<Plan>(after else panic("it has been saved")).clauses[0]
  expect Place.all.filter(place => saved.places.has(place)) == shown
}

// Opening a page is slow, so each one is used for several edits.
test "a rule is saved with just what the editor's fields show, or isn't saved" {
  set_time_limit(180s)
  var rng = random.new(each(0..4))
  tab = open_clash()
  for round in 1..=8 {
    tab.click("Edit rule 1")
    tab.type("How many notes", "{round}")
    for _ in 0..4 { one_of(edit rng, Step.all).make(tab, edit rng) }
    expect_saved_as_shown(tab, rng.chance(0.5))
  }
}
