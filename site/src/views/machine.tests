import test_tabs { css }
import ../testing/sample { open_sample }
import ../testing/steps { show }
import ../testing/values { at }

with test_tabs

test "the cassettes follow the time" {
  tab = open_sample()
  tab.type("Time", "{at(:friday, 18, 29)}")
  expect tab.texts(css(".cassettes .left")) == ["3 of 3", "2 of 4", "5 of 5", "1 of 2"]
  expect tab.texts(css(".cash")) == ["$1,850 of $2,550 left at Fri 18:29"]

  tab.type("Time", "{at(:friday, 18, 30)}")
  expect tab.texts(css(".cassettes .left")) == ["2 of 3", "2 of 4", "4 of 5", "0 of 2"]
  expect tab.attribute(css(".cassettes .note-two_hundred .notes"), "style") == "width: 80%;"
  expect tab.texts(css(".fate"))
    == ["Runs out Sat 12:15", "Lasts the weekend", "Lasts the weekend", "Ran out Fri 18:30"]
}

test "picking another machine shows its cassettes" {
  tab = open_sample()
  show(tab, "Mall")
  expect tab.texts(css(".machine h2")) == ["Mall"]
  expect tab.texts(css(".cassettes .left")) == ["3 of 3", "1 of 4", "4 of 5", "1 of 2"]
}
