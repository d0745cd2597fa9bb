import test_tabs { css }
import ../sample { open_sample }

with test_tabs

test "the verdict adds up the whole network" {
  tab = open_sample()
  expect tab.texts(css(".headline")) == ["2 of 5 machines turn customers away"]
  expect tab.texts(css(".figure")) == ["2", "Sat 11:00", "$2,350", "63%", "2.8"]
}
