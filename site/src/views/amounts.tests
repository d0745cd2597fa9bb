import test_tabs { css, role, wait }
import ../testing/sample { open_sample }
import ../testing/values { at }

with test_tabs

test "with a $100 and three $200s left, only the hundreds up to $700 can be paid" {
  tab = open_sample()
  expect tab.texts(css(".amounts h3")) == ["173 of 180 amounts impossible at Sun 16:00"]
  expect tab.texts(css(".gaps"))
    == ["It can't pay any amount that ends in 50 or anything over $700."]
  expect tab.texts(css(".cell.safe")) == ["100", "200", "300"]
  expect tab.texts(css(".cell.doomed")) == ["400", "500", "600", "700"]
}

test "an amount turns impossible in the minute that its label names" {
  tab = open_sample()
  expect tab.name_of(css("#amount-350 input")) == "$350 is impossible from Sat 12:15"
  expect tab.name_of(css("#amount-300 input")) == "$300 can be paid all weekend"

  tab.type("Time", "{at(:saturday, 12, 14)}")
  expect tab.count(css("#amount-350.doomed")) == 1
  tab.type("Time", "{at(:saturday, 12, 15)}")
  expect tab.count(css("#amount-350.lost")) == 1
}

test "the keyboard shows when an amount is lost, as the pointer does" {
  tab = open_sample()
  tab.hover(css("#amount-350 input"))
  wait(1s)
  expect tab.texts(role(:tooltip)) == ["$350 is impossible from Sat 12:15"]

  tab.press_in(css("#amount-250 input"), "right")
  wait(1s)
  expect tab.texts(role(:tooltip)) == ["$300 can be paid all weekend"]
}
