import math
import test_tabs { BrowserTab, css, open_tab }
import ../testing/sample { open_sample }
import ../testing/steps { open_phone, show, shown_time }

with test_tabs

test "a cassette's line steps down at each withdrawal that draws on it" {
  tab = open_sample()
  expect tab.texts(css(".mark")) == ["0", "1", "2", "3", "4", "5"]
  expect tab.attribute(css(".stock-plot svg"), "viewBox") == "0 0 4319 5"
  expect tab.attribute(css(".mark", text: "4"), "style") == "bottom: 80%;"
  expect tab.attribute(css("polyline.note-five_hundred"), "points")
    == "0,2 540,2 540,1 1110,1 1110,0 4319,0"
  expect tab.attribute(css("polyline.note-hundred"), "points")
    == "0,4 540,4 540,2 2040,2 2040,1 4319,1"
}

test "a flag stands where each cassette runs out" {
  tab = open_sample()
  expect tab.texts(css(".flag span")) == ["$50 out", "$500 out"]
  expect tab.attribute(css(".flag.note-five_hundred"), "style") == "left: 25.7%;"
}

test "a refusal is drawn in its hour" {
  tab = open_sample()
  expect tab.count(css("rect.withdrawals")) == 6
  expect tab.attribute(css("rect.refused"), "x") == "56.1"

  show(tab, "Mall")
  expect tab.attribute(css(".hour-plot"), "viewBox") == "0 0 72 2"
  expect tab.attribute(css("rect.withdrawals"), "height") == "2"
  expect tab.attribute(css("rect.refused"), "height") == "1"
}

test "dragging on the chart moves the time, until the button is let go" {
  tab = open_sample()
  width = tab.bounding_box(css(".plots")).width
  tab.point_at(css(".plots"), width / 2.0, 40.0)
  tab.pointer_down()
  expect tab.has_text(css(".now"), "Sat 1")

  tab.point_at(css(".plots"), width + 30.0, 40.0)
  tab.pointer_up()
  tab.point_at(css(".plots"), 10.0, 40.0)
  expect tab.texts(css(".now")) == ["Sun 23:59"]
}

test "the playhead stands at the time that's shown" {
  tab = open_sample()
  tab.type("Time", "1110")
  expect tab.attribute(css(".future"), "style") == "left: 25.7%;"
}

const plots = css(".plots")

test "a left click on the chart moves the time, and a right click doesn't" {
  set_time_limit(120s)
  tab = open_tab("/")
  tab.right_click(plots)
  expect shown_time(tab) == "Sun 16:00"
  tab.click(plots)
  expect shown_time(tab) == "Sat 12:00"
}

// How far across the chart the middle of Friday is.
fn friday_noon(tab: BrowserTab) -> F64 { tab.bounding_box(plots).width / 6.0 }

test "scrolling with a finger that starts on the chart leaves the time alone" {
  set_time_limit(120s)
  drift = each(0.0, 0.2)
  tab = open_phone()
  friday = friday_noon(tab)
  tab.finger_down(plots, friday, 150.0)
  top = tab.bounding_box(plots).y
  always(
    () => shown_time(tab) == "Sun 16:00",
    () => {
      for rise in [5.0, 30.0, 130.0] { tab.finger_move(plots, friday + drift * rise, 150.0 - rise) }
      tab.finger_up()
    },
  )

  expect tab.bounding_box(plots).y < top
  expect tab.has_text(css("main"), "92 of 180 amounts impossible")
}

test "a tap on the chart moves the time, and so does a finger that's dragged sideways" {
  set_time_limit(120s)
  tab = open_phone()
  friday = friday_noon(tab)
  tab.finger_down(plots, friday, 150.0)
  tab.finger_up()
  expect shown_time(tab) == "Fri 12:00"

  tab.finger_down(plots, friday, 150.0)
  tab.finger_move(plots, 3.0 * friday, 150.0)
  expect shown_time(tab) == "Sat 12:00"
  tab.finger_up()
  expect shown_time(tab) == "Sat 12:00"
}

// The short strokes end before the browser would take over to scroll.
test "whichever way a finger sets off, it moves the time only if that's mostly sideways" {
  set_time_limit(180s)
  length = each(12.0, 40.0)
  tab = open_phone()
  friday = friday_noon(tab)
  for step in 0..16 {
    angle = (F64(step) + 0.5) * math.pi / 8.0
    (across, down) = (length * angle.cos(), length * angle.sin())
    tab.type("Time", "3840")
    tab.finger_down(plots, friday, 120.0)

    // No finger is steady, so it first slips a little at right angles to where it's going.
    tab.finger_move(plots, friday + down / length, 120.0 - across / length)
    tab.finger_move(plots, friday + across, 120.0 + down)
    tab.finger_up()
    expect shown_time(tab)[..3] == if across.abs() > down.abs() { "Fri" } else { "Sun" }
    expect across.abs() > down.abs() or shown_time(tab) == "Sun 16:00"
  }
}

test "a finger that has set off upward doesn't move the time by turning, or with a second finger" {
  set_time_limit(120s)
  tab = open_phone()
  friday = friday_noon(tab)
  tab.finger_down(plots, friday, 150.0)
  tab.finger_move(plots, friday, 138.0)
  tab.finger_move(plots, 3.0 * friday, 138.0)
  tab.finger_up()
  expect shown_time(tab) == "Sun 16:00"

  for finger in 1..=2 {
    tab.finger_down(plots, F64(finger) * friday, 150.0, finger: finger)
  }

  for finger in 1..=2 {
    tab.finger_move(plots, F64(finger) * friday, 110.0, finger: finger)
  }

  for finger in 1..=2 { tab.finger_up(finger: finger) }
  expect shown_time(tab) == "Sun 16:00"
}

test "a tap that slips by a few pixels is still a tap" {
  set_time_limit(120s)
  tab = open_phone()
  friday = friday_noon(tab)
  tab.finger_down(plots, friday, 150.0)
  tab.finger_move(plots, friday, 146.0)
  tab.finger_up()
  expect shown_time(tab) == "Fri 12:00"
}
