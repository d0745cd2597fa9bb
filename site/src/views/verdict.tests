import test_tabs { css, open_tab }
import ../rules/plan { Plan }
import ../testing/sample { open_sample, open_with }
import ../testing/steps { add_machine, edit_machine, pick, remove_machine, show }
import ../testing/values { FileRow }

with test_tabs

test "the verdict adds up the whole network" {
  tab = open_sample()
  expect tab.texts(css(".headline")) == ["2 of 5 machines turn customers away"]
  expect tab.texts(css(".figure")) == ["2", "Sat 11:00", "$2,350", "63%", "2.8"]
}

test "the figures are compared with no rules, until a plan is pinned" {
  tab = open_sample()
  expect tab.texts(css(".compared"))[3..] == ["No rules: 38%", "No rules: 2.2"]

  tab.click("Pin to compare")
  tab.click("Delete rule 1")
  tab.reload()
  expect tab.texts(css(".figure"))[3..] == ["38%", "2.2"]
  expect tab.texts(css(".compared"))[3..] == ["Pinned: 63%", "Pinned: 2.8"]

  tab.click("Unpin")
  expect tab.texts(css(".compared"))[3] == "No rules: 38%"
}

test "the figures for no rules follow the plan's slot and loads" {
  tab = open_sample()
  edit_machine(tab, "Mall", "Slot capacity", "7")

  // The Mall now pays its $2,000, and has too little left for its $1,000.
  expect tab.texts(css(".compared"))[..3]
    == ["No rules: 2", "No rules: Sat 11:30", "No rules: $1,350"]

  edit_machine(tab, "Mall", "$500 notes", "9")
  expect tab.texts(css(".compared"))[..3]
    == ["No rules: 1", "No rules: Sun 08:00", "No rules: $350"]
}

test "a pinned plan keeps its own slot and loads" {
  tab = open_sample()
  tab.click("Pin to compare")
  show(tab, "Mall")
  tab.click("Edit machine")
  tab.type("Slot capacity", "7")
  tab.type("$500 notes", "9")
  tab.click("Save")
  expect tab.texts(css(".figure"))[..3] == ["1", "Sun 08:00", "$350"]
  expect tab.texts(css(".compared"))
    == ["Pinned: 2", "Pinned: Sat 11:00", "Pinned: $2,350", "Pinned: 63%", "Pinned: 2.8"]
}

test "a weekend with no withdrawals has no refusals, and no shares or averages" {
  tab = open_with(Plan {}, [])
  expect tab.texts(css(".headline")) == ["Every machine pays every customer"]
  expect tab.texts(css(".figure")) == ["0", "Never", "$0", "–", "–"]
}

test "withdrawals at names that no machine has count in no figure, and are reported" {
  rows = [("ATM-7", 9000), ("mall", 1000), ("Peñón", 50), ("ATM-7", 50)]
  tab = open_with(Plan {}, rows.map(((machine, amount)) => FileRow { machine, minute: 0, amount }))
  expect tab.has_text(css("main"), "1 withdrawal in a recorded weekend")
  expect tab.texts(css(".figure")) == ["0", "Never", "$0", "0%", "2.0"]
  notice = "3 withdrawals are left out, at ATM-7 and Peñón."
  expect tab.texts(css(".caveats p"))
    == ["{notice} A withdrawal counts only while a machine has its name."]

  tab.click("Pin to compare")
  expect tab.texts(css(".caveats p"))[1] == "With the pinned plan, {notice}"

  pick(tab, "Use your own withdrawals…")
  expect tab.is_visible("In a download, as in the figures, {notice}")
  tab.click("Download this weekend")
  expect tab.downloads()[0].text().lines()[1..] == ["Mall,Fri,00:00,1000"]
}

const machines_differ = "The pinned plan's machines differ from these, in their names or locations. It's replayed with its own."

test "a pinned plan keeps a machine that's removed, and its made-up customers" {
  set_time_limit(120s)
  tab = open_tab("/")
  tab.click("Pin to compare")
  remove_machine(tab, "Metro")
  expect tab.has_text(css("main"), "2,300 withdrawals in a made-up weekend")
  expect tab.texts(css(".figure")) == ["95", "Sat 20:26", "$91,400", "71%", "6.5"]
  expect tab.texts(css(".compared"))[0] == "Pinned: 201"
  expect tab.texts(css(".caveats p")) == [machines_differ]

  edit_machine(tab, "Village", "Name", "Tepoztlán")
  tab.reload()
  expect tab.texts(css(".figure")) == ["95", "Sat 20:26", "$91,400", "71%", "6.5"]
  tab.click("Unpin")
  expect tab.texts(css(".caveats p")) == []
}

test "a pinned plan's machines differ by a name or a location, and not by a slot or a capital" {
  tab = open_sample()
  tab.click("Pin to compare")
  (field, text, differs) = each(
    ("Name", "Plaza", true),
    ("Location", "Metro", true),
    ("Name", "VILLAGE", false),
    ("Slot capacity", "9", false),
  )
  edit_machine(tab, "Village", field, text)
  expect tab.texts(css(".caveats p")).has(machines_differ) == differs
}

test "a machine that's removed and added again has the same rows, but other made-up customers" {
  set_time_limit(120s)
  tab = open_sample()
  tab.click("Pin to compare")
  remove_machine(tab, "Metro")
  add_machine(tab, "Metro", "Metro")
  expect tab.texts(css(".caveats p")) == []

  pick(tab, "Quiet weekend")
  expect tab.has_text(css(".caveats"), "so its made-up customers aren't the same.")

  add_machine(tab, "ATM-7", "Metro")
  expect tab.texts(css(".caveats p")) == [machines_differ]
}

test "an exact half of a tenth rounds up in the notes per payment, and in the compared figure" {
  set_time_limit(120s)
  (thousands, others, amount, shown) = each(
    (19, 1, 1500, "2.1"),
    (7, 13, 1500, "2.7"),
    (19, 1, 500, "2.0"),
    (15, 5, 1500, "2.3"),
    (24, 1, 1500, "2.0"),
  )

  tab = open_with(Plan {}, List.filled_by(thousands + others, minute => FileRow {
    machine: "Mall",
    minute,
    amount: if minute < thousands { 1000 } else { amount },
  }))

  expect tab.texts(css(".figure"))[4] == shown
  expect tab.texts(css(".compared"))[4] == "No rules: {shown}"
}
