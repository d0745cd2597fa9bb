// The Examples menu. It never takes away rules of the operator's own without asking, whichever tab
// wrote them.
import test_tabs { css, open_tab }
import ./rules/clauses { Clause }
import ./rules/machines { Fleet }
import ./rules/notes { Bundle }
import ./rules/plan { Plan }
import ./rules/presets { Preset }
import ./testing/sample { open_sample, open_with }
import ./testing/steps { change_elsewhere, choose_example, saved_plan }

with test_tabs

test "an example replaces the rules, and keeps the slot and the loads" {
  tab = open_with(
    Plan { fleet: Fleet.first_five(loads: List.filled(5, Bundle { hundreds: 7 }), slot: 11) },
    [],
  )
  choose_example(tab, "Last the weekend")
  expect tab.texts(css(".wish")) == ["Avoid $50 notes", "Drain the cassettes evenly"]
  expect tab.texts(css(".cassettes .left")) == ["0 of 0", "7 of 7", "0 of 0", "0 of 0"]
  expect tab.is_visible("Its slot takes 11 notes.")
}

test "going from one example to another asks nothing" {
  set_time_limit(120s)
  tab = open_tab("/")
  for example in ["Customers first", "No rules", "First draft"] {
    choose_example(tab, example)
    expect tab.count(css("dialog")) == 0
  }

  expect tab.texts(css(".figure")) == ["201", "Sat 08:57", "$175,300", "70%", "5.9"]
}

test "an example asks before it replaces rules of her own, and Undo brings them back" {
  set_time_limit(120s)
  tab = open_tab("/")
  tab.click("Use rule 1")
  figures = tab.texts(css(".figure"))
  expect figures == ["24", "Sun 19:24", "$23,750", "73%", "5.7"]

  choose_example(tab, "No rules")
  expect tab.is_visible("Replace your 3 rules with “No rules”?")
  expect tab.is_visible("Undo can bring them back only until a reload.")
  expect tab.is_focused("Keep my rules")
  tab.press("escape")
  tab.reload()
  expect tab.count(css(".rule")) == 3 and not tab.is_checked("Use rule 1")

  choose_example(tab, "No rules")
  tab.click("Replace")
  expect tab.count(css(".rule")) == 0 and tab.texts(css(".figure"))[0] == "12"
  expect tab.is_visible("Now using “No rules”. Undo brings back the rules that you had.")
  tab.click("Undo")
  expect tab.count(css(".rule")) == 3 and not tab.is_checked("Use rule 1")
  expect tab.texts(css(".figure")) == figures
}

test "keeping her rules changes nothing, and adds no Undo step" {
  tab = open_sample()
  saved = tab.stored(:local, "plan")
  choose_example(tab, "Customers first")
  expect tab.is_visible("Replace your 1 rule with “Customers first”?")
  tab.press(each("enter", "escape"))
  expect tab.count(css("dialog")) == 0 and tab.is_focused("Examples")
  expect tab.stored(:local, "plan") == saved and tab.is_disabled("Undo")
}

// Each part of a list of rules that can differ from an example's.
table Difference | is_her_own: Bool {
  nothing        | false
  ids            | false
  picking_order  | false
  emptied        | false
  wish           | true
  place          | true
  smallest       | true
  largest        | true
  stock          | true
  switch         | true
  rank           | true
  deleted        | true
  added          | true
}

fn Difference.applied_to(self, preset: Preset) -> List<Clause> {
  var rules = preset.clauses()
  match self {
    :nothing => {}
    :ids => for edit rule in rules { rule.id = 10 - rule.id }
    :picking_order => rules[0].places.reverse()
    :emptied => rules.clear()
    :wish => rules[1].wish = :fewest_notes
    :place => rules[0].places.push(:village)
    :smallest => rules[1].from = 100
    :largest => rules[1].to = 8950
    :stock => rules[1].stock_test = :unless_low(:only(:hundred), 101)
    :switch => rules[1].is_on = false
    :rank => rules.swap(0, 1)
    :deleted => rules.truncate(rules.size - 1)
    :added => rules.push(Clause { ..rules[0], id: 9 })
  }

  rules
}

test "an example asks just when the saved rules are her own, and they stay until she agrees" {
  set_time_limit(180s)
  (start, chosen) = each(
    (Preset.first_draft, Preset.no_rules),
    (Preset.generous, Preset.lasting),
    (Preset.lasting, Preset.first_draft),
  )
  is_heard = each(true, false)
  tab = open_sample()
  for difference in Difference.all {
    change_elsewhere(tab, true, it => it.clauses = start.clauses())
    rules = difference.applied_to(start)
    change_elsewhere(tab, is_heard, it => it.clauses = rules)
    choose_example(tab, chosen.label)
    expect (tab.count(css("dialog")) == 1) == difference.is_her_own
    if difference.is_her_own {
      expect tab.has_text(css("dialog"), "your {rules.size} rule")
        and saved_plan(tab).clauses == rules
      tab.click("Replace")
    }

    expect saved_plan(tab).clauses == chosen.clauses()
  }
}

test "if another tab changes the rules while she's being asked, she's asked about those" {
  set_time_limit(120s)
  tab = open_sample()
  choose_example(tab, "No rules")
  rules = Difference.added.applied_to(:first_draft)
  change_elsewhere(tab, each(true, false), it => it.clauses = rules)
  tab.click("Replace")
  expect tab.is_visible("Replace your 4 rules with “No rules”?")
    and saved_plan(tab).clauses == rules
  expect tab.is_focused("Keep my rules")
  tab.click("Replace")
  expect saved_plan(tab).clauses.is_empty()
}

test "while storage is full, an example still asks about rules that this tab hasn't heard of" {
  set_time_limit(120s)
  tab = open_sample()
  change_elsewhere(tab, true, it => it.clauses = Preset.lasting.clauses())
  change_elsewhere(tab, false, it => it.clauses = Difference.added.applied_to(:first_draft))
  tab.set_storage_full(true)
  choose_example(tab, "No rules")
  expect tab.is_visible("Replace your 4 rules with “No rules”?")
  tab.click("Replace")
  expect tab.count(css(".rule")) == 0 and tab.count(css("dialog")) == 0
}
