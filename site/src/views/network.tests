import test_tabs { css }
import ../sample { open_sample }

with test_tabs

test "each machine shows its refusals, and when each cassette runs out" {
  tab = open_sample()
  expect tab.texts(css(".outcome"))
    == ["1 refused", "All paid", "All paid", "1 refused", "All paid"]
  expect tab.texts(css("[data-card=Metro] .until")) == ["Sat 12:15", "lasts", "lasts", "Fri 18:30"]
  expect tab.attribute(css("[data-card=Metro] .note-fifty .bar"), "style") == "width: 50%;"
  expect tab.attribute(css("[data-card=Metro] .note-hundred .bar"), "style") == "width: 100%;"
}
