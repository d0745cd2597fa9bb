import test_tabs { css, wait }
import ../testing/sample { open_sample }
import ../testing/steps { open_phone, shown_time }
import ../testing/values { at }

with test_tabs

test "the replay can be paused, and stops at the end of Sunday" {
  tab = open_sample()
  tab.click("Replay")
  wait(1020ms)
  tab.click("Pause")
  wait(5s)
  expect tab.texts(css(".now")) == ["Fri 04:00"]

  tab.click("Play")
  wait(20s)
  expect tab.texts(css(".now")) == ["Sun 23:59"]

  tab.click("Play")
  wait(270ms)
  expect tab.texts(css(".now")) == ["Fri 01:00"]
}

test "Replay pressed twice doesn't play twice as fast, and moving the slider pauses it" {
  tab = open_sample()
  tab.click("Replay")
  tab.click("Replay")
  wait(1020ms)
  expect tab.texts(css(".now")) == ["Fri 04:00"]

  tab.type("Time", "60")
  wait(1s)
  expect tab.texts(css(".now")) == ["Fri 01:00"]
}

test "refusals are counted as their time comes" {
  tab = open_sample()
  tab.type("Time", "{at(:sunday, 7, 59)}")
  expect tab.texts(css(".so-far")) == ["0 refused so far"]
  tab.type("Time", "{at(:sunday, 8, 0)}")
  expect tab.texts(css(".so-far")) == ["1 refused so far"]
}

test "moving the time by the keys doesn't scroll the page" {
  tab = open_sample()
  top = tab.bounding_box(css("h1")).y
  tab.click("Replay")
  tab.press("tab")
  tab.press("tab")
  tab.press("right")
  expect tab.is_focused("Time") and tab.bounding_box(css("h1")).y == top
}

test "scrolling with a finger that starts on the time's slider leaves the time alone" {
  set_time_limit(120s)
  tab = open_phone()
  tab.type("Time", "3840")
  tab.finger_down("Time", 20.0, 8.0)
  for rise in [5.0, 30.0, 130.0] { tab.finger_move("Time", 20.0, 8.0 - rise) }
  tab.finger_up()
  expect shown_time(tab) == "Sun 16:00" and tab.value("Time") == "3840"
}

test "after a finger has scrolled from the time's slider, the keys still move it by a minute" {
  set_time_limit(120s)
  tab = open_phone()
  tab.finger_down("Time", 20.0, 8.0)
  for rise in [5.0, 30.0, 130.0] { tab.finger_move("Time", 20.0, 8.0 - rise) }
  tab.finger_up()
  expect shown_time(tab) == "Sun 16:00"
  tab.press_in("Time", "right")
  expect shown_time(tab) == "Sun 16:01"
}

test "the time's slider follows a tap, a finger that's dragged sideways, and the mouse" {
  set_time_limit(120s)
  tab = open_phone()
  tab.type("Time", "3840")
  width = tab.bounding_box("Time").width
  tab.finger_down("Time", 1.0, 8.0)
  tab.finger_up()
  expect shown_time(tab) == "Fri 00:00"

  tab.finger_down("Time", 1.0, 8.0)
  tab.finger_move("Time", width, 8.0)
  expect shown_time(tab) == "Sun 23:59"
  tab.finger_up()

  tab.point_at("Time", width / 2.0, 8.0)
  tab.pointer_down()
  expect shown_time(tab).starts_with("Sat")
  tab.point_at("Time", -20.0, -100.0)
  tab.pointer_up()
  expect shown_time(tab) == "Fri 00:00"
}
