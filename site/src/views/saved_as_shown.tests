// However the editor's fields are filled in, a rule is saved with just what they show, or isn't
// saved.
import json
import test_tabs { BrowserTab, css }
import ../rules/places { Place }
import ../rules/plan { Plan }
import ../sample { open_clash }

with test_tabs

table Search | text: Str {
  nothing    | ""
  spaces     | " \u{a0}"
  part       | "ma"
  whole      | "Metro"
  unknown    | "Airport"
}

type Step = search(Search) | paste(Search) | pick | unpick | leave

fn Step.make(self, tab: BrowserTab) {
  match self {
    :search(search) => tab.type("Locations", search.text)
    :paste(search) => tab.paste("Locations", search.text)
    :pick => {
      tab.press_in("Locations", "down")
      if tab.count(css("li[role=option], div[role=option]")) > 0 { tab.press("enter") }
    }
    :unpick => tab.press_in("Locations", "backspace")
    :leave => tab.press_in("Locations", "tab")
  }
}

test "a rule is saved with the locations that its field shows, unless that has text in it" (
  steps: [Step; 4],
  by_enter: Bool,
) {
  set_time_limit(120s)
  tab = open_clash()
  tab.click("Edit rule 1")
  tab.type("How many notes", "7")
  for step in steps { step.make(tab) }

  shown = Place.all.filter(place => tab.count("Remove: {place.label}") == 1)
  is_complete = tab.value("Locations").is_blank()
  expect tab.is_enabled("Save") == is_complete

  before = tab.stored(:local, "plan")
  if is_complete and not by_enter {
    tab.press_in("Save", "enter")
  } else {
    tab.press_in("How many notes", "enter")
  }

  after = tab.stored(:local, "plan")
  expect (after != before) == is_complete
  if not is_complete { return }

  saved = json.decode<Plan>(after else panic("it has been saved")).clauses[0]
  expect Place.all.filter(place => saved.places.has(place)) == shown
}
