// Follows README.md's example, with the file and the results that it gives.
import test_tabs { BrowserTab, becomes_true, css, open_tab }
import ./testing/steps { choose_example, pick }

with test_tabs

const readme: Str = embed "../../README.md"

fn example_file() -> Text {
  fenced = readme.cut_text("```csv\n").1 else panic("the example has a file")
  fenced.cut_text("```").0.lines().map(line => Text(line.trim())).join("\n")
}

fn expect_row_of_step(tab: BrowserTab, step: Int) {
  given = readme.lines().first_where(line => line.starts_with("| {step} |"))
  expect given == "| {step} | {tab.texts(css(".figure, .gaps")).join(" | ")} |"
  expect tab.has_text(css(".amounts h3"), "impossible at Sun 16:00")
}

test "the README's example shows the figures and the impossible amounts that it gives" {
  set_time_limit(120s)
  tab = open_tab("/")
  pick(tab, "Use your own withdrawals…")
  tab.add_file("payday.csv", "text/csv", example_file().bytes)
  tab.type(css("input[type=file]"), "payday.csv")
  expect becomes_true(5s, () => tab.count(css("dialog")) == 0)

  tab.click("Edit machine")
  for (note, count) in [(50, 4), (100, 4), (200, 10), (500, 10)] {
    tab.type("${note} notes", "{count}")
  }

  tab.click("Save")
  choose_example(tab, "No rules")
  expect_row_of_step(tab, 4)

  tab.click("Add a rule")
  tab.type("Kind of preference", "Include at least")
  tab.type("How many notes", "2")
  tab.click("Add as rule 1")
  expect_row_of_step(tab, 5)
  expect tab.texts(css(".fate"))[0] == "Ran out Fri 18:30"

  tab.click("Edit rule 1")
  tab.type("Stock condition", "Unless")
  tab.type("Low mark", "3")
  tab.click("Save")
  expect_row_of_step(tab, 6)
}
