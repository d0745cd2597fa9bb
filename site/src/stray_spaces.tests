// Names that differ only in their spaces or zero-width characters. The figures are the owner's.
import test_tabs { BrowserTab, becomes_true, css, open_tab }
import ./rules/clock { time_of_day }
import ./testing/sample { open_sample }
import ./testing/steps { add_machine, be_asked_about, edit_machine, machine_names, open_file, show }
import ./testing/values { at }

with test_tabs

// 200 withdrawals of $5,000, one a minute, at "La Merced" and the other spelling by turns.
fn merced_rows(other: Str) -> Text {
  rows = List.filled_by(200, n => {
    name = if n % 2 == 0 { "La Merced" } else { other }
    "{name},Fri,{time_of_day(at(:friday, 8, n))},5000"
  })

  rows.join("\n")
}

test "a stray space in a file doesn't share one machine's withdrawals between two" {
  set_time_limit(180s)
  other = each("La  Merced", "La\u{a0}Merced", "La\tMerced", "La Merced\u{200b}")
  tab = open_tab("/")
  be_asked_about(tab, "merced.csv", merced_rows(other))
  expect tab.texts(css(".new-names strong, .new-names small")) == ["La Merced", "200 withdrawals"]
  tab.type("Location of La Merced", "Market")
  tab.click("Go on")
  figures: List<Text> = ["45", "Fri 10:35", "$225,000", "75%", "23.2"]
  expect tab.texts(css(".figure")) == figures
  tab.reload()
  expect tab.texts(css(".figure")) == figures
}

test "a missing space or an accent makes another name in a file" {
  set_time_limit(120s)
  other = each("LaMerced", "La Mercéd")
  tab = open_tab("/")
  be_asked_about(tab, "merced.csv", merced_rows(other))
  expect tab.texts(css(".new-names strong")) == ["La Merced", other]
}

test "no machine can be given another's name with a stray space, or a name that can't be seen" {
  set_time_limit(120s)
  tab = open_sample()
  add_machine(tab, "La Merced", "Market")
  show(tab, "Mall")
  for (opener, button) in [("Add a machine", "Add"), ("Edit machine", "Save")] {
    tab.click(opener)
    tab.type("Name", "la  merced")
    expect tab.is_disabled(button)
    expect tab.has_text(css(".objections"), "Another machine has this name.")
    tab.type("Name", "\u{200b}")
    expect tab.is_disabled(button)
    expect tab.texts(css(".objections p")) == ["Give it a name of 1 to 24 characters."]
    tab.click("Cancel")
  }
}

test "a file's name can't be just a zero-width space, and one after Mall makes no difference" {
  set_time_limit(120s)
  tab = open_sample()
  open_file(tab, "bad.csv", "Mall,Fri,09:00,500\n\u{200b},Fri,09:00,500")
  expect tab.is_visible(
    "bad.csv wasn't used. On line 3, the machine's name has to have 1 to 24 characters."
  )

  tab.click("Close")
  open_file(tab, "mall.csv", "Mall\u{200b},Fri,09:00,500")
  expect tab.is_visible("Replayed 1 withdrawal from mall.csv.") and tab.count(css("dialog")) == 0
  show(tab, "Mall")
  expect tab.texts(css(".journal tbody tr > :nth-child(2)")) == ["$500"]
  expect machine_names(tab).size == 5
}

test "a heading leaves out a location that the name matches but for a zero-width space" {
  tab = open_sample()
  edit_machine(tab, "Mall", "Name", "Ma\u{200b}ll")
  expect tab.texts(css(".machine h2")).map(heading => heading.replace("\u{200b}", "")) == ["Mall"]
}
