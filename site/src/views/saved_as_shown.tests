// However the editor's fields are filled in, a rule is saved with just what they show, or isn't
// saved.
import json
import random
import test_tabs { BrowserTab, css }
import ../rules/places { Place }
import ../rules/plan { Plan }
import ../testing/sample { open_clash }
import ../testing/steps { saved_plan }

with test_tabs

const searches: List<Text> = ["", " \u{a0}", "ma", "Metro", "Airport"]

const ends: List<Text> = ["Smallest amount", "Largest amount"]
const entries: List<Text> = ["50", "300", "350", "9000", "325", "9050", "1001", ""]

type Step = type_place | paste_place | pick | unpick | leave | type_amount | slide

fn one_of<T: Copy>(edit rng: random.Rng, choices: [T]) -> T { choices[rng.below(choices.size)] }

fn Step.make(self, tab: BrowserTab, edit rng: random.Rng) {
  match self {
    :type_place => tab.type("Locations", one_of(edit rng, searches))
    :paste_place => tab.paste("Locations", one_of(edit rng, searches))
    :pick => {
      tab.press_in("Locations", "down")
      if tab.count(css("[role=option]")) > 0 { tab.press("enter") }
    }
    :unpick => tab.press_in("Locations", "backspace")
    :leave => tab.press_in("Locations", "tab")
    :type_amount => tab.type(one_of(edit rng, ends), one_of(edit rng, entries))
    :slide =>
      tab.press_in("{one_of(edit rng, ends)}, on the slider", one_of(edit rng, ["left", "right"]))
  }
}

// Tries to save rule 1, by the button or by Enter in a field, and closes the editor.
fn expect_saved_as_shown(tab: BrowserTab, by_button: Bool) {
  shown = Place.all.filter(place => tab.count("Remove: {place.label}") == 1)
  amounts = ends.filter_map(end => tab.value(end).to_int()).filter(n => n % 50 == 0)
  is_range = amounts is [low, high] and 50 <= low <= high <= 9000
  if is_range {
    expect ends.map(end => tab.value("{end}, on the slider")) == amounts.map(n => "{n}")
  }

  is_complete = is_range and tab.value("Locations").is_blank()
  expect tab.is_enabled("Save") == is_complete

  before = tab.stored(:local, "plan")
  tab.press_in(if is_complete and by_button { "Save" } else { "How many notes" }, "enter")
  expect (tab.stored(:local, "plan") != before) == is_complete
  if not is_complete { return tab.click("Cancel") }

  saved = saved_plan(tab).clauses[0]
  expect Place.all.filter(place => saved.places.has(place)) == shown
  expect amounts == [saved.from, saved.to]
}

// Opening a page is slow, so each one is used for several edits.
test "a rule is saved with just what the editor's fields show, or isn't saved" {
  set_time_limit(180s)
  var rng = random.new(each(0..4))
  tab = open_clash()
  for round in 1..=10 {
    tab.click("Edit rule 1")
    tab.type("How many notes", "{round}")
    for _ in 0..5 { one_of(edit rng, Step.all).make(tab, edit rng) }
    expect_saved_as_shown(tab, rng.chance(0.5))
  }
}
