// What an operator does on the page, and what another tab does behind her back.
import json
import test_tabs { BrowserTab, becomes_true, css, open_blank_tab, wait }
import ../rules/plan { Plan }

// The opening page, on a touch screen.
pub fn open_phone() -> BrowserTab {
  tab = open_blank_tab()
  tab.add_touch_screen()
  tab.resize(390, 800)
  tab.visit("/")
  tab
}

pub fn shown_time(tab: BrowserTab) -> Text { tab.texts(css(".now"))[0] }

pub fn choose_example(tab: BrowserTab, label: Str) {
  tab.click("Examples")
  tab.click(label)
}

pub fn machine_names(tab: BrowserTab) -> List<Text> { tab.texts(css(".machine-card strong")) }

// Picks the machine by its card.
pub fn show(tab: BrowserTab, name: Str) { tab.click(css("[data-card='{name}']")) }

pub fn add_machine(tab: BrowserTab, name: Str, location: Str) {
  tab.click("Add a machine")
  tab.type("Name", name)
  tab.type("Location", location)
  tab.click("Add")
}

// Types into one of a machine's fields, and saves it.
pub fn edit_machine(tab: BrowserTab, name: Str, field: Str, text: Str) {
  show(tab, name)
  tab.click("Edit machine")
  tab.type(field, text)
  tab.click("Save")
}

pub fn remove_machine(tab: BrowserTab, name: Str) {
  show(tab, name)
  for label in ["Edit machine", "Remove"] { tab.click(label) }
}

pub const made_up: List<Text> = ["Quiet weekend", "Payday weekend", "Aguinaldo weekend"]

// The weekends in the menu, and those of them that are ticked.
pub fn menu(tab: BrowserTab) -> (List<Text>, List<Text>) {
  tab.click(css("#weekend"))
  listed = tab.texts(css("[role=menuitemradio]"))
  ticked = tab.texts(css("[role=menuitemradio][aria-checked=true]"))
  tab.press("escape")
  (listed, ticked)
}

// Picks an item in the weekend menu.
pub fn pick(tab: BrowserTab, item: Str) {
  tab.click(css("#weekend"))
  tab.click(css("[role^=menuitem]", text: item))
}

// The file begins with a byte-order mark, as Excel's do.
pub fn drop_file(tab: BrowserTab, name: Str, rows: Str) {
  tab.add_file(name, "text/csv", "\u{feff}machine,day,time,amount\n{rows}".bytes)
  tab.drop_files(css(".drop-zone"), [name])
}

// The rows leave out the line that names the columns.
pub fn open_file(tab: BrowserTab, name: Str, rows: Str) {
  pick(tab, "Use your own withdrawals…")
  drop_file(tab, name, rows)
}

// Opens a file that has no new names.
pub fn accept_file(tab: BrowserTab, name: Str, rows: Str) {
  open_file(tab, name, rows)
  expect becomes_true(5s, () => tab.count(css("dialog")) == 0)
}

// Opens a file that has new names, and stops at the dialog that asks where they are.
pub fn be_asked_about(tab: BrowserTab, name: Str, rows: Str) {
  open_file(tab, name, rows)
  expect becomes_true(5s, () => tab.count("Go on") == 1)
}

pub fn saved_plan(tab: BrowserTab) -> Plan {
  json.decode<Plan>(tab.stored(:local, "plan") else panic("the test has saved a plan"))
}

// Saves as another tab would. This tab may not have heard of that by its next click.
pub fn change_elsewhere(tab: BrowserTab, is_heard: Bool, make_change: fn(edit Plan)) {
  var saved = saved_plan(tab)
  make_change(edit saved)
  tab.store(:local, "plan", json.encode(saved), is_heard: is_heard)
}

// The rule as the editor reads it out, and then its forecast.
pub fn preview(tab: BrowserTab) -> List<Text> {
  wait(1s)
  tab.texts(css(".preview > p:first-child, .forecast span"))
}
