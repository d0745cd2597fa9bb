import test_tabs { css }
import ../testing/sample { open_clash, open_sample }
import ../testing/steps { show }

with test_tabs

test "a trial shows the notes, and how the rule narrowed the mixes" {
  tab = open_sample()
  tab.type("Time", "0")
  tab.type("Amount to try", "400")
  expect tab.texts(css(".pile-count")) == ["1 × $200", "2 × $100"]
  expect tab.count(css(".banknote")) == 3

  // They're 200+200, 200+100+100, 200+100+50+50, four 100s, and three 100s with two 50s.
  expect tab.texts(css(".remaining")) == ["5 mixes", "3 mixes", "1 mix"]
  expect tab.texts(css(".reasons small")) == ["Met"]
}

test "a rule that can't be met doesn't stop the payment" {
  tab = open_sample()
  tab.type("Time", "0")
  tab.click(css("#amount-150 input"))
  expect tab.value("Amount to try") == "150"
  expect tab.texts(css(".pile-count")) == ["1 × $100", "1 × $50"]
  expect tab.texts(css(".reasons small")) == ["Missed by 1 note, since no mix meets it"]
}

test "by Sunday the rule has paused, and some amounts are refused" {
  tab = open_sample()
  tab.type("Amount to try", "400")
  expect tab.texts(css(".pile-count")) == ["2 × $200"]
  expect tab.texts(css(".reasons small")) == ["Paused, since stock is low"]

  tab.type("Amount to try", "350")
  expect tab.texts(css(".refusal span")) == ["The notes that are left can't make this amount."]
  tab.type("Amount to try", "800")
  expect tab.texts(css(".refusal span")) == ["Only $700 is left."]

  show(tab, "Village")
  tab.type("Amount to try", "2000")
  expect tab.texts(css(".refusal span")) == ["It takes 7 notes, and the slot holds 6."]
}

test "an amount that no machine offers gets a hint, and no stale notes" {
  tab = open_sample()
  for typed in ["", "125", "9050", "0", "lots"] {
    tab.type("Amount to try", "200")
    expect tab.count(css(".pile-count")) == 1
    tab.type("Amount to try", typed)
    expect tab.count(css(".pile-count")) == 0
      and tab.has_text(css(".trial"), "Enter a multiple of $50")
  }
}

test "a trial follows the rules for the machine that's picked" {
  tab = open_clash()
  tab.type("Time", "0")
  tab.type("Amount to try", "400")
  expect tab.texts(css(".pile-count")) == ["1 × $200", "2 × $100"]
  expect tab.texts(css(".reasons small")) == ["Not for this machine", "Met"]
  expect tab.texts(css(".remaining")) == ["5 mixes", "5 mixes", "3 mixes", "1 mix"]
  expect tab.has_text(css(".reasons li:nth-child(2)"), "Avoid $100 notes")
  expect tab.has_text(css(".reasons li:nth-child(3)"), "Include at least two $100 notes")

  show(tab, "Mall")
  expect tab.texts(css(".pile-count")) == ["2 × $200"]
  expect tab.texts(css(".reasons small")) == ["Met", "Missed by 2 notes, for a higher rule"]
}
