import test_tabs { css, open_tab }
import ../rules/plan { Plan }
import ../testing/sample { open_sample, open_with }
import ../testing/steps { add_machine, machine_names, remove_machine, show }
import ../testing/values { FileRow, named }

with test_tabs

test "each machine shows its refusals, and when each cassette runs out" {
  tab = open_sample()
  expect tab.texts(css(".outcome"))
    == ["1 refused", "All paid", "All paid", "1 refused", "All paid"]
  expect tab.texts(css(".is-refusing strong")) == ["Metro", "Mall"]
  expect tab.texts(css("[data-card=Metro] .until")) == ["Sat 12:15", "lasts", "lasts", "Fri 18:30"]
  expect tab.attribute(css("[data-card=Metro] .note-fifty .bar"), "style") == "width: 50%;"
  expect tab.attribute(css("[data-card=Metro] .note-hundred .bar"), "style") == "width: 100%;"
}

test "a new machine goes last, with its own customers, and one Undo takes it away" {
  set_time_limit(120s)
  tab = open_tab("/")
  at_metro = tab.texts(css(".journal tbody tr"))
  add_machine(tab, "ATM-7", "Metro")
  expect machine_names(tab) == ["Metro", "Market", "Factory", "Mall", "Village", "ATM-7"]
  expect tab.has_text(css("main"), "4,100 withdrawals in a made-up weekend")
  expect tab.texts(css(".outcome"))[..5]
    == ["106 refused", "71 refused", "All paid", "All paid", "24 refused"]

  tab.type("Time", "0")
  expect tab.texts(css(".cassettes .left"))
    == ["500 of 500", "1,200 of 1,200", "1,300 of 1,300", "850 of 850"]
  expect tab.is_visible("Every withdrawal at ATM-7") and tab.is_visible("Its slot takes 40 notes.")
  expect tab.texts(css(".journal tbody tr")) != at_metro
  expect open_tab("/").texts(css(".figure")) == tab.texts(css(".figure"))

  tab.click("Undo")
  expect tab.texts(css(".figure")) == ["201", "Sat 08:57", "$175,300", "70%", "5.9"]
  expect tab.is_visible("Every withdrawal at Metro") and tab.is_disabled("Undo")
}

test "removing the machine on show shows the first, and the last one can't be removed" {
  set_time_limit(180s)
  tab = open_tab("/")
  remove_machine(tab, "Mall")
  expect tab.is_visible("Every withdrawal at Metro")
  for name in ["Metro", "Factory", "Market"] { remove_machine(tab, name) }
  expect machine_names(tab) == ["Village"] and tab.texts(css(".outcome")) == ["24 refused"]
  expect tab.texts(css(".headline")) == ["Your only machine turns customers away"]
  expect tab.has_text(css("main"), "420 withdrawals in a made-up weekend")

  tab.click("Edit machine")
  expect tab.is_disabled("Remove")
  expect tab.is_visible("A plan needs a machine, so its only one can't be removed.")
  for label in ["Cancel", "Undo"] { tab.click(label) }
  expect machine_names(tab) == ["Market", "Village"]
}

test "the keys undo a machine's removal, and redo it" {
  set_time_limit(120s)
  tab = open_tab("/")
  remove_machine(tab, "Metro")
  expect tab.texts(css(".figure")) == ["95", "Sat 20:26", "$91,400", "71%", "6.5"]
  tab.press("ctrl+z")
  expect machine_names(tab)[0] == "Metro" and tab.texts(css(".figure"))[0] == "201"
  expect tab.is_enabled("Redo")
  tab.press("ctrl+shift+z")
  expect not machine_names(tab).has("Metro") and tab.texts(css(".figure"))[0] == "95"
  expect tab.is_disabled("Redo")
}

test "twenty cards show their long names and their locations in full, on a phone too" {
  set_time_limit(120s)
  long_names = List.filled_by(15, n => "{"W".repeat(22)}{n + 10}")
  var plan = Plan {}
  for name in long_names { expect plan.fleet.add(named(name), :factory) }
  tab = open_with(plan, [FileRow { machine: "M".repeat(24), minute: 0, amount: 50 }])
  show(tab, long_names[14])
  expect machine_names(tab)[5..] == long_names
  expect tab.texts(css(".place"))[3..7] == ["Mall", "Village", "Factory", "Factory"]
  expect tab.is_visible("{long_names[14]} · at the Factory")

  tab.resize(each(360, 1280), 740)
  for target in ["html", ".machines", ".caveats", "[data-card={long_names[14]}]", ".machine"] {
    expect not tab.overflows_horizontally(css(target))
  }

  tab.click("Edit machine")
  expect not tab.overflows_horizontally(css("dialog"))
}
