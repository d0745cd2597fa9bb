// What the page does with a machine's name: as it's typed, in a heading, and in a file.
import test_tabs { css, open_tab }
import ./rules/clock { time_of_day }
import ./testing/sample { open_sample }
import ./testing/steps {
  add_machine, be_asked_about, edit_machine, machine_names, open_file, pick, show,
}
import ./testing/values { at }

with test_tabs

test "a new machine needs a name of its own" {
  tab = open_sample()
  tab.click("Add a machine")
  expect tab.is_disabled("Add") and tab.is_visible("Give it a name of 1 to 24 characters.")
  tab.type("Name", "mall")
  expect tab.is_disabled("Add") and tab.has_text(css("dialog"), "Another machine has this name.")
}

test "a machine can't take a bad name or another's, and keeps its customers under a new one" {
  set_time_limit(120s)
  tab = open_tab("/")
  figures = tab.texts(css(".figure"))
  show(tab, "Village")
  tab.click("Edit machine")
  bad = "Give it a name of 1 to 24 characters."
  taken = "Another machine has this name. Capitals don't make it a different one."
  for (name, reason) in [(Text(" MARKET "), taken), ("   ", bad), ("x".repeat(25), bad)] {
    tab.type("Name", name)
    tab.press("enter")
    expect tab.is_disabled("Save") and tab.texts(css(".objections p")) == [reason]
  }

  tab.type("Name", "VILLAGE")
  expect tab.is_enabled("Save")
  tab.type("Name", " Tepoztlán ")
  tab.click("Save")
  expect tab.is_visible("Every withdrawal at Tepoztlán")
  tab.reload()
  expect machine_names(tab) == ["Metro", "Market", "Factory", "Mall", "Tepoztlán"]
  expect tab.texts(css(".figure")) == figures
}

test "no machine can be given another's name with a stray space, or a name that can't be seen" {
  set_time_limit(120s)
  tab = open_sample()
  add_machine(tab, "La Merced", "Market")
  show(tab, "Mall")
  for (opener, button) in [("Add a machine", "Add"), ("Edit machine", "Save")] {
    tab.click(opener)
    tab.type("Name", "la  merced")
    expect tab.is_disabled(button)
    expect tab.has_text(css(".objections"), "Another machine has this name.")
    tab.type("Name", "\u{200b}")
    expect tab.is_disabled(button)
    expect tab.texts(css(".objections p")) == ["Give it a name of 1 to 24 characters."]
    tab.click("Cancel")
  }
}

test "the heading gives the location only if the name doesn't match it" {
  set_time_limit(120s)
  tab = open_tab("/")
  expect tab.texts(css(".machine h2")) == ["Metro"]
  edit_machine(tab, "Metro", "Name", "METRO")
  expect tab.texts(css(".machine h2")) == ["METRO"]
  edit_machine(tab, "METRO", "Location", "Market")
  expect tab.texts(css(".machine h2")) == ["METRO · at the Market"]
}

test "a heading leaves out a location that the name matches but for a zero-width space" {
  tab = open_sample()
  edit_machine(tab, "Mall", "Name", "Ma\u{200b}ll")
  expect tab.texts(css(".machine h2")).map(heading => heading.replace("\u{200b}", "")) == ["Mall"]
}

// 200 withdrawals of $5,000, one a minute, at "La Merced" and the other spelling by turns. The
// Market's usual load of $775,000 pays 155 of them, so one machine refuses 45 from Fri 10:35 on,
// and two machines would refuse none.
fn merced_rows(other: Str) -> Text {
  rows = List.filled_by(200, n => {
    name = if n % 2 == 0 { "La Merced" } else { other }
    "{name},Fri,{time_of_day(at(:friday, 8, n))},5000"
  })

  rows.join("\n")
}

test "a stray space in a file doesn't share one machine's withdrawals between two" {
  set_time_limit(180s)
  other = each("La  Merced", "La\u{a0}Merced", "La\tMerced", "La Merced\u{200b}")
  tab = open_tab("/")
  be_asked_about(tab, "merced.csv", merced_rows(other))
  expect tab.texts(css(".new-names strong, .new-names small")) == ["La Merced", "200 withdrawals"]
  tab.type("Location of La Merced", "Market")
  tab.click("Go on")
  figures: List<Text> = ["45", "Fri 10:35", "$225,000", "75%", "23.2"]
  expect tab.texts(css(".figure")) == figures
  tab.reload()
  expect tab.texts(css(".figure")) == figures
}

test "a missing space or an accent makes another name in a file" {
  set_time_limit(120s)
  other = each("LaMerced", "La Mercéd")
  tab = open_tab("/")
  be_asked_about(tab, "merced.csv", merced_rows(other))
  expect tab.texts(css(".new-names strong")) == ["La Merced", other]
}

test "a file's name can't be just a zero-width space, and one after Mall makes no difference" {
  set_time_limit(120s)
  tab = open_sample()
  open_file(tab, "bad.csv", "Mall,Fri,09:00,500\n\u{200b},Fri,09:00,500")
  expect tab.is_visible(
    "bad.csv wasn't used. On line 3, the machine's name has to have 1 to 24 characters."
  )

  tab.click("Close")
  open_file(tab, "mall.csv", "Mall\u{200b},Fri,09:00,500")
  expect tab.is_visible("Replayed 1 withdrawal from mall.csv.") and tab.count(css("dialog")) == 0
  show(tab, "Mall")
  expect tab.texts(css(".journal tbody tr > :nth-child(2)")) == ["$500"]
  expect machine_names(tab).size == 5
}

test "a name in a file that Excel saved as Windows-1252 keeps its accents" {
  tab = open_sample()
  pick(tab, "Use your own withdrawals…")
  bytes = concat(["machine,day,time,amount\nPe", [0xf1, 0xf3], "n,Fri,09:00,500"])
  tab.add_file("excel.csv", "text/csv", bytes)
  tab.drop_files(css(".drop-zone"), ["excel.csv"])
  expect tab.texts(css(".new-names strong")) == ["Peñón"]
}
