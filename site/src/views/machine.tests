import test_tabs { css, wait }
import ../testing/sample { open_sample }
import ../testing/steps { show }
import ../testing/values { at }

with test_tabs

test "the cassettes follow the time" {
  tab = open_sample()
  tab.type("Time", "{at(:friday, 18, 29)}")
  expect tab.texts(css(".cassettes .left")) == ["3 of 3", "2 of 4", "5 of 5", "1 of 2"]
  expect tab.texts(css(".cash")) == ["$1,850 of $2,550 left at Fri 18:29"]

  tab.type("Time", "{at(:friday, 18, 30)}")
  expect tab.texts(css(".cassettes .left")) == ["2 of 3", "2 of 4", "4 of 5", "0 of 2"]
  expect tab.attribute(css(".cassettes .note-two_hundred .notes"), "style") == "width: 80%;"
  expect tab.texts(css(".fate"))
    == ["Runs out Sat 12:15", "Lasts the weekend", "Lasts the weekend", "Ran out Fri 18:30"]
}

test "picking another machine shows its cassettes" {
  tab = open_sample()
  show(tab, "Mall")
  expect tab.texts(css(".machine h2")) == ["Mall"]
  expect tab.texts(css(".cassettes .left")) == ["3 of 3", "1 of 4", "4 of 5", "1 of 2"]
}

test "the replay can be paused, and stops at the end of Sunday" {
  tab = open_sample()
  tab.click("Replay")
  wait(1020ms)
  tab.click("Pause")
  wait(5s)
  expect tab.texts(css(".now")) == ["Fri 04:00"]

  tab.click("Play")
  wait(20s)
  expect tab.texts(css(".now")) == ["Sun 23:59"]

  tab.click("Play")
  wait(270ms)
  expect tab.texts(css(".now")) == ["Fri 01:00"]
}

test "Replay pressed twice doesn't play twice as fast, and moving the slider pauses it" {
  tab = open_sample()
  tab.click("Replay")
  tab.click("Replay")
  wait(1020ms)
  expect tab.texts(css(".now")) == ["Fri 04:00"]

  tab.type("Time", "60")
  wait(1s)
  expect tab.texts(css(".now")) == ["Fri 01:00"]
}

test "refusals are counted as their time comes" {
  tab = open_sample()
  tab.type("Time", "{at(:sunday, 7, 59)}")
  expect tab.texts(css(".so-far")) == ["0 refused so far"]
  tab.type("Time", "{at(:sunday, 8, 0)}")
  expect tab.texts(css(".so-far")) == ["1 refused so far"]
}

test "moving the time by the keys doesn't scroll the page" {
  tab = open_sample()
  top = tab.bounding_box(css("h1")).y
  tab.click("Replay")
  tab.press("tab")
  tab.press("tab")
  tab.press("right")
  expect tab.is_focused("Time") and tab.bounding_box(css("h1")).y == top
}
