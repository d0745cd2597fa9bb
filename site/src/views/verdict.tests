import test_tabs { css }
import ../sample { open_sample }

with test_tabs

test "the verdict adds up the whole network" {
  tab = open_sample()
  expect tab.texts(css(".headline")) == ["2 of 5 machines turn customers away"]
  expect tab.texts(css(".figure")) == ["2", "Sat 11:00", "$2,350", "63%", "2.8"]
}

test "the figures are compared with no rules, until a plan is pinned" {
  tab = open_sample()
  expect tab.texts(css(".compared"))[3..] == ["No rules: 38%", "No rules: 2.2"]

  tab.click("Pin to compare")
  tab.click("Delete rule 1")
  tab.reload()
  expect tab.texts(css(".figure"))[3..] == ["38%", "2.2"]
  expect tab.texts(css(".compared"))[3..] == ["Pinned: 63%", "Pinned: 2.8"]

  tab.click("Unpin")
  expect tab.texts(css(".compared"))[3] == "No rules: 38%"
}
