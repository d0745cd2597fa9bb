// The editor's locations and amounts. However those fields are filled in, a rule is saved with just
// what they show, or isn't saved.
import random
import test_tabs { BrowserTab, css, open_tab, role }
import ../rules/places { Place }
import ../testing/sample { open_clash, open_sample }
import ../testing/steps { saved_plan }

with test_tabs

const pick_or_clear = "Pick a location from the list, or clear the field."

fn type_metro_without_picking() -> BrowserTab {
  tab = open_tab("/")
  tab.click("Add a rule")
  tab.type("Kind of preference", "Use the fewest notes")
  tab.type("Locations", "Metro")
  tab.press("tab")
  tab
}

test "a location that's typed has to be picked before the rule can be saved" {
  set_time_limit(120s)
  tab = type_metro_without_picking()
  expect tab.is_disabled("Add as rule 1") and tab.texts(css(".preview p")) == [pick_or_clear]

  tab.click("Locations")
  tab.click(role(:option, "Metro"))
  tab.click("Add as rule 1")
  expect tab.texts(css(".scope"))[0] == "At the Metro"
  expect tab.texts(css(".figure")) == ["95", "Sat 20:26", "$91,400", "67%", "5.6"]
}

test "a location that's cleared, or is only spaces, means everywhere" {
  set_time_limit(120s)
  tab = type_metro_without_picking()
  tab.type("Locations", each("", "  "))
  tab.click("Add as rule 1")
  expect tab.texts(css(".scope"))[0] == "Everywhere"
  expect tab.texts(css(".figure")) == ["12", "Sat 16:32", "$103,100", "49%", "4.7"]
}

test "typed text also holds back a rule that has locations, and goes with Cancel" {
  set_time_limit(120s)
  tab = open_tab("/")
  tab.click("Edit rule 1")
  tab.type("Locations", "Mal")
  tab.press_in("How many notes", "enter")
  expect tab.is_disabled("Save") and tab.texts(css(".preview p")) == [pick_or_clear]

  tab.click("Cancel")
  tab.click("Edit rule 1")
  expect tab.value("Locations") == "" and tab.is_enabled("Save")
}

test "the editor gives every reason why a rule can't be saved" {
  tab = open_sample()
  tab.click("Edit rule 1")
  tab.type("How many notes", "")
  tab.type("Locations", "Airport")
  expect tab.texts(css(".preview p")) == ["Say how many notes, from 0 to 60.", pick_or_clear]
}

fn amount_fields(tab: BrowserTab) -> [Text; 2] {
  [tab.value("Smallest amount"), tab.value("Largest amount")]
}

fn thumbs(tab: BrowserTab) -> [Text; 2] {
  [tab.value("Smallest amount, on the slider"), tab.value("Largest amount, on the slider")]
}

test "typed amounts are never rounded, and can be saved only if they make a range" {
  set_time_limit(120s)
  tab = open_tab("/")
  tab.click("Edit rule 1")
  expect amount_fields(tab) == ["50", "500"]
  for largest in ["325", "", "9050"] {
    tab.type("Largest amount", largest)
    tab.press("enter")
    tab.press("tab")
    expect tab.is_disabled("Save") and amount_fields(tab) == ["50", largest]
    expect tab.texts(css(".preview p"))
      == ["The largest amount has to be a multiple of $50, from $50 to $9,000."]
  }

  tab.type("Smallest amount", "350")
  tab.type("Largest amount", "300")
  expect tab.is_disabled("Save")
  expect tab.texts(css(".preview p")) == ["The smallest amount can't be above the largest."]

  tab.type("Smallest amount", "50")
  expect thumbs(tab) == ["50", "300"]
  tab.click("Save")
  expect tab.texts(css(".scope"))[0] == "At the Metro and Market, up to $300"
  expect tab.texts(css(".figure")) == ["75", "Sun 13:06", "$55,000", "74%", "5.8"]
}

test "a thumb sets its own field, and leaves what's typed in the other" {
  tab = open_sample()
  tab.click("Edit rule 1")
  tab.type("Smallest amount", "325")
  tab.type("Largest amount, on the slider", "1000")
  expect amount_fields(tab) == ["325", "1000"]
  expect tab.texts(css(".preview p"))
    == ["The smallest amount has to be a multiple of $50, from $50 to $9,000."]

  tab.type("Largest amount", "$1,200")
  expect thumbs(tab) == ["50", "1200"]
  tab.type("Smallest amount, on the slider", "500")
  expect amount_fields(tab) == ["500", "$1,200"]
  tab.click("Save")
  expect tab.texts(css(".scope"))[0].starts_with("Everywhere, from $500 to $1,200,")
}

const searches: List<Text> = ["", " \u{a0}", "ma", "Metro", "Airport"]

const ends: List<Text> = ["Smallest amount", "Largest amount"]
const entries: List<Text> = ["50", "300", "350", "9000", "325", "9050", "1001", ""]

type Step = type_place | paste_place | pick | unpick | leave | type_amount | slide

fn one_of<T: Copy>(edit rng: random.Rng, choices: [T]) -> T { choices[rng.below(choices.size)] }

fn Step.make(self, tab: BrowserTab, edit rng: random.Rng) {
  match self {
    :type_place => tab.type("Locations", one_of(edit rng, searches))
    :paste_place => tab.paste("Locations", one_of(edit rng, searches))
    :pick => {
      tab.press_in("Locations", "down")
      if tab.count(css("[role=option]")) > 0 { tab.press("enter") }
    }
    :unpick => tab.press_in("Locations", "backspace")
    :leave => tab.press_in("Locations", "tab")
    :type_amount => tab.type(one_of(edit rng, ends), one_of(edit rng, entries))
    :slide =>
      tab.press_in("{one_of(edit rng, ends)}, on the slider", one_of(edit rng, ["left", "right"]))
  }
}

// Tries to save rule 1, by the button or by Enter in a field, and closes the editor.
fn expect_saved_as_shown(tab: BrowserTab, by_button: Bool) {
  shown = Place.all.filter(place => tab.count("Remove: {place.label}") == 1)
  amounts = ends.filter_map(end => tab.value(end).to_int()).filter(n => n % 50 == 0)
  is_range = amounts is [low, high] and 50 <= low <= high <= 9000
  if is_range {
    expect ends.map(end => tab.value("{end}, on the slider")) == amounts.map(n => "{n}")
  }

  is_complete = is_range and tab.value("Locations").is_blank()
  expect tab.is_enabled("Save") == is_complete

  before = tab.stored(:local, "plan")
  tab.press_in(if is_complete and by_button { "Save" } else { "How many notes" }, "enter")
  expect (tab.stored(:local, "plan") != before) == is_complete
  if not is_complete { return tab.click("Cancel") }

  saved = saved_plan(tab).clauses[0]
  expect Place.all.filter(place => saved.places.has(place)) == shown
  expect amounts == [saved.from, saved.to]
}

// Opening a page is slow, so each one is used for several edits.
test "a rule is saved with just what the editor's fields show, or isn't saved" {
  set_time_limit(180s)
  var rng = random.new(each(0..4))
  tab = open_clash()
  for round in 1..=10 {
    tab.click("Edit rule 1")
    tab.type("How many notes", "{round}")
    for _ in 0..5 { one_of(edit rng, Step.all).make(tab, edit rng) }
    expect_saved_as_shown(tab, rng.chance(0.5))
  }
}
