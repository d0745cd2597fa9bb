import test_tabs { css, open_tab }

with test_tabs

test "the page opens on a payday weekend that the first draft doesn't survive" {
  tab = open_tab("/")
  expect tab.texts(css(".headline")) == ["3 of 5 machines turn customers away"]
  expect tab.texts(css("#card-metro .until")) == ["Sat 08:27", "Sun 14:56", "lasts", "lasts"]
}

test "the page and its editor fit a phone" {
  tab = open_tab("/")
  tab.resize(360, 740)
  expect not tab.overflows_horizontally(css("html"))
  tab.click("Edit rule 2")
  expect not tab.overflows_horizontally(css("dialog"))
}
