import test_tabs { BrowserTab, becomes_true, css, open_tab }
import ../testing/sample { open_sample }
import ../testing/steps {
  be_asked_about, change_elsewhere, edit_machine, machine_names, made_up, menu, open_file, pick,
  show,
}

with test_tabs

const own_rows = """
  ATM-7,Fri,09:00,500
  Peñón,Fri,09:30,500
  atm-7,Sat,10:00,2500
  Mall,Sat,11:00,1000
  PEÑÓN,Sun,12:00,350
  """

const remove_others = "Remove the machines that this file doesn't name"

fn open_own_file() -> BrowserTab {
  tab = open_tab("/")
  be_asked_about(tab, "own.csv", own_rows)
  tab.type("Location of ATM-7", "Metro")
  expect tab.is_disabled("Go on") and tab.is_visible("1 name still needs a location.")
  tab.type("Location of Peñón", "Village")
  tab.click("Go on")
  tab
}

fn first_payment(tab: BrowserTab, name: Str) -> List<Text> {
  show(tab, name)
  tab.texts(css(".journal tbody tr:first-child .note-chip"))
}

test "a file's new names are listed, and Cancel changes nothing" {
  set_time_limit(120s)
  tab = open_tab("/")
  be_asked_about(tab, "own.csv", own_rows)
  expect tab.texts(css(".new-names strong, .new-names small"))
    == ["ATM-7", "2 withdrawals", "Peñón", "2 withdrawals"]
  expect tab.is_disabled("Go on")

  tab.type("Location of ATM-7", "Metro")
  for label in [remove_others, "Cancel"] { tab.click(label) }
  expect machine_names(tab).size == 5 and tab.texts(css(".figure"))[0] == "201"
  expect menu(tab) == (made_up, ["Payday weekend"]) and tab.stored_keys(:local).is_empty()
}

test "a file's machines pay by their own locations, loads and slots" {
  set_time_limit(180s)
  tab = open_own_file()
  expect machine_names(tab)[4..] == ["Village", "ATM-7", "Peñón"]
  expect tab.texts(css(".figure")) == ["0", "Never", "$0", "100%", "5.2"]
  expect first_payment(tab, "ATM-7") == ["1 × $200", "2 × $100", "2 × $50"]
  expect first_payment(tab, "Peñón") == ["1 × $200", "3 × $100"]

  edit_machine(tab, "ATM-7", "Slot capacity", "4")
  edit_machine(tab, "Peñón", "Location", "Market")
  tab.type("Time", "0")
  expect tab.texts(css(".cassettes .left"))
    == ["300 of 300", "600 of 600", "800 of 800", "650 of 650"]
  expect first_payment(tab, "Peñón") == ["1 × $200", "2 × $100", "2 × $50"]
  expect first_payment(tab, "ATM-7") == ["2 × $200", "2 × $50"]
  expect tab.texts(css(".figure")) == ["1", "Sat 10:00", "$2,500", "80%", "4.8"]
  tab.click("Why? $2,500 at Sat 10:00")
  expect tab.texts(css(".why .refusal span")) == ["It takes 5 notes, and the slot holds 4."]
}

test "Undo takes away a file's machines, and leaves its withdrawals for any that gets their name" {
  set_time_limit(180s)
  tab = open_own_file()
  tab.click("Undo")
  expect machine_names(tab).size == 5 and tab.texts(css("#weekend")) == ["own.csv"]
  expect tab.has_text(css(".caveats"), "4 withdrawals are left out, at ATM-7 and Peñón.")
  expect tab.texts(css(".figure")) == ["0", "Never", "$0", "100%", "5.0"]

  edit_machine(tab, "Factory", "Name", "Atm-7")
  tab.reload()
  expect tab.has_text(css(".caveats"), "2 withdrawals are left out, at Peñón.")
  expect tab.texts(css(".figure"))[4] == "5.7"
  expect first_payment(tab, "Atm-7") == ["1 × $200", "3 × $100"]
}

fn rows_at_a(count: Size) -> Text {
  List.filled_by(count, n => "A{n + 1},Fri,09:00,500").join("\n")
}

test "twenty new names need the others removed, and their largest weekend can be opened again" {
  set_time_limit(300s)
  tab = open_tab("/")
  be_asked_about(tab, "twenty.csv", rows_at_a(20))
  for n in 1..=20 { tab.type("Location of A{n}", "Metro") }
  expect tab.is_disabled("Go on")
  expect tab.texts(css(".outlook p"))
    == ["The plan would have 25 machines, and can have 20 at most."]
  for label in [remove_others, "Go on"] { tab.click(label) }
  expect machine_names(tab) == List.filled_by(20, n => "A{n + 1}")
  expect tab.is_visible("Every withdrawal at A1") and tab.is_disabled("Add a machine")
  expect tab.texts(css(".figure")) == ["0", "Never", "$0", "100%", "5.0"]

  pick(tab, "Aguinaldo weekend")
  expect tab.has_text(css("main"), "19,800 withdrawals in a made-up weekend")
  figures = tab.texts(css(".figure, .outcome"))
  pick(tab, "Use your own withdrawals…")
  tab.click("Download this weekend")
  tab.add_file("again.csv", "text/csv", tab.downloads()[0].text().bytes)
  tab.drop_files(css(".drop-zone"), ["again.csv"])
  expect becomes_true(5s, () => tab.count(css("dialog")) == 0)
  expect tab.texts(css(".figure, .outcome")) == figures

  tab.reload()
  expect tab.has_text(css("main"), "19,800 withdrawals in a recorded weekend")
  expect tab.texts(css(".figure, .outcome")) == figures
}

test "a file with 21 names, or a blank one, changes no machine" {
  tab = open_sample()
  before = tab.stored(:local, "plan")
  (rows, line) = each((rows_at_a(21), 22), (Text(",Fri,09:00,500"), 2))
  open_file(tab, "bad.csv", rows)
  expect tab.has_text(css("dialog"), "bad.csv wasn't used. On line {line},")
  expect tab.stored(:local, "plan") == before
}

test "a name whose machine another tab has removed is asked about, whenever that's found out" {
  set_time_limit(120s)
  tab = open_sample()
  if each(false, true) {
    change_elsewhere(tab, false, it => { expect it.fleet.remove(4) })
    be_asked_about(tab, "own.csv", "Mall,Sat,11:00,1000")
  } else {
    be_asked_about(tab, "own.csv", "Mall,Sat,11:00,1000\nATM-7,Fri,09:00,500")
    tab.type("Location of ATM-7", "Metro")
    change_elsewhere(tab, false, it => { expect it.fleet.remove(4) })
    tab.click("Go on")
  }

  expect tab.is_disabled("Go on") and tab.texts(css("#weekend")) == ["sample.csv"]
  tab.type("Location of Mall", "Mall")
  tab.click("Go on")
  expect tab.texts(css("#weekend")) == ["own.csv"] and tab.texts(css(".caveats p")) == []
}
