// Every tab shares one plan, so what one of them saves mustn't undo what another has done.
import json
import test_tabs { BrowserTab, css, open_tab }
import ./rules/clauses { Clause }
import ./rules/machines { Machine }
import ./rules/plan { Plan }
import ./rules/weekend { Weekend }
import ./testing/sample { open_clash, open_sample }
import ./testing/steps {
  add_machine, change_elsewhere, choose_example, edit_machine, machine_names, remove_machine, show,
}
import ./testing/values { FileRow, named, traffic_of }

with test_tabs

test "saving a rule that another tab has deleted leaves the rule that took its id" {
  set_time_limit(120s)
  tab = open_clash()
  tab.click("Edit rule 1")
  other = open_tab("/")
  other.click("Delete rule 1")
  other.click("Add a rule")
  other.click("Add as rule 1")

  expect tab.has_text(css(".editor"), "Another tab has changed or deleted this rule")
  tab.click("Add as rule 1")
  expect tab.texts(css(".wish"))
    == ["Avoid $100 notes", "Avoid $50 notes", "Include at least two $100 notes"]
}

test "saving a rule that another tab has rewritten keeps both versions" {
  set_time_limit(120s)
  tab = open_sample()
  tab.click("Edit rule 1")
  tab.type("How many notes", "3")
  other = open_tab("/")
  other.click("Edit rule 1")
  other.type("How many notes", "4")
  other.click("Save")

  tab.click("Add as rule 1")
  expect tab.texts(css(".wish"))
    == ["Include at least three $100 notes", "Include at least four $100 notes"]
}

test "saving a rule that another tab has switched off leaves it off" {
  set_time_limit(120s)
  tab = open_sample()
  tab.click("Edit rule 1")
  tab.type("How many notes", "3")
  open_tab("/").click("Use rule 1")

  expect not tab.has_text(css(".editor"), "Another tab")
  tab.click("Save")
  expect tab.texts(css(".wish, .reach")) == ["Include at least three $100 notes", "Switched off"]
}

test "saving one cassette's load leaves the slot and the cassette that another tab has changed" {
  set_time_limit(120s)
  tab = open_sample()
  tab.type("Time", "0")
  tab.click("Edit machine")
  tab.type("$50 notes", "7")
  other = open_tab("/")
  other.click("Edit machine")
  other.type("$500 notes", "8")
  other.type("Slot capacity", "9")
  other.click("Save")

  tab.click("Save")
  expect tab.texts(css(".cassettes .left")) == ["7 of 7", "4 of 4", "5 of 5", "8 of 8"]
  expect tab.is_visible("Its slot takes 9 notes.")
}

test "a tab that hasn't heard of a new rule doesn't erase it" {
  tab = open_sample()
  change_elsewhere(tab, false, it => it.clauses.push(Clause { id: 9, wish: :drain_evenly }))
  tab.click("Use rule 1")
  tab.reload()
  expect tab.texts(css(".wish"))
    == ["Include at least two $100 notes", "Drain the cassettes evenly"]
}

test "a tab that hasn't heard of a new rule doesn't take it for the one that had its id" {
  tab = open_sample()
  change_elsewhere(tab, false, it => it.clauses = [Clause { id: 1, wish: :drain_evenly }])
  tab.click(each("Use rule 1", "Delete rule 1"))
  tab.reload()
  expect tab.texts(css(".wish")) == ["Drain the cassettes evenly"] and tab.is_checked("Use rule 1")
}

fn rename(edit plan: Plan, position: Int, name: Str) {
  machine = copy plan.fleet.machines[position]
  _ = plan.fleet.put(machine, Machine { ..machine, name: named(name) })
}

test "a name that another tab has taken isn't saved, and the dialog says so" {
  tab = open_sample()
  tab.click("Edit machine")
  tab.type("Name", "Centro")
  change_elsewhere(tab, each(false, true), it => rename(edit it, 1, "CENTRO"))
  tab.press("enter")
  expect tab.is_disabled("Save") and tab.has_text(css("dialog"), "Another machine has this name.")
  expect machine_names(tab)[..2] == ["Metro", "CENTRO"]
}

test "saving a slot leaves the name that another tab has changed, though its old one is reused" {
  tab = open_sample()
  tab.click("Edit machine")
  tab.type("Slot capacity", "9")
  change_elsewhere(tab, each(false, true), it => {
    rename(edit it, 0, "Centro")
    rename(edit it, 1, "Metro")
  })

  tab.click("Save")
  expect machine_names(tab)[..2] == ["Centro", "Metro"]
  expect tab.is_visible("Every withdrawal at Centro") and tab.is_visible("Its slot takes 9 notes.")
}

test "a machine that another tab has removed isn't saved, even over one that has its name" {
  tab = open_sample()
  tab.click("Edit machine")
  tab.type("Slot capacity", "9")
  change_elsewhere(tab, each(false, true), it => {
    _ = it.fleet.remove(1)
    _ = it.fleet.add(named("Metro"), :metro)
  })

  before = tab.stored(:local, "plan")
  tab.press("enter")
  expect tab.is_disabled("Save") and tab.has_text(css("dialog"), "This machine has been removed")
  expect tab.stored(:local, "plan") == before
}

test "a machine that another tab's Undo has removed isn't taken for the next that's added" {
  set_time_limit(120s)
  (tab, other) = (open_sample(), open_tab("/"))
  add_machine(other, "Norte", "Mall")
  show(tab, "Norte")
  tab.click("Edit machine")
  other.click("Undo")
  add_machine(other, "Sur", "Mall")
  expect tab.is_disabled("Save") and tab.has_text(css("dialog"), "This machine has been removed")
}

test "a machine isn't added once another tab has filled the plan" {
  tab = open_sample()
  tab.click("Add a machine")
  tab.type("Name", "Centro")
  change_elsewhere(tab, each(false, true), it => {
    for n in 0..15 { _ = it.fleet.add(named("A{n}"), :mall) }
  })

  tab.press("enter")
  expect tab.is_disabled("Add") and tab.has_text(css("dialog"), "The plan has 20 machines")
  expect machine_names(tab).size == 20 and not machine_names(tab).has("Centro")
}

test "a tab that hasn't heard that the other machines have gone doesn't remove the last" {
  tab = open_sample()
  change_elsewhere(tab, false, it => {
    for id in 2..=5 { _ = it.fleet.remove(id) }
  })

  remove_machine(tab, "Metro")
  expect tab.is_disabled("Remove") and machine_names(tab) == ["Metro"]
}

// Every way in which the page changes the plan.
type Edit =
  | add
  | rewrite
  | switch
  | delete
  | rank
  | example
  | load
  | name
  | new_machine
  | removal
  | undo
  | redo

fn Edit.make(self, tab: BrowserTab) {
  match self {
    :add => for label in ["Add a rule", "Add as rule 1"] { tab.click(label) }
    :rewrite => {
      tab.click("Edit rule 2")
      tab.type("How many notes", "3")
      tab.click("Save")
    }
    :switch => tab.click("Use rule 2")
    :delete => tab.click("Delete rule 2")
    :rank => {
      tab.press_in(css(".rules > li:nth-child(2) > button"), "space")
      for key in ["up", "space"] { tab.press(key) }
    }
    :example => {
      choose_example(tab, "No rules")
      tab.click("Replace")

      // A tab that hadn't heard of the new rule asks again.
      if tab.count("Replace") == 1 { tab.click("Replace") }
    }
    :load => edit_machine(tab, "Metro", "$50 notes", "7")
    :name => edit_machine(tab, "Metro", "Name", "Centro")
    :new_machine => add_machine(tab, "Centro", "Mall")
    :removal => remove_machine(tab, "Market")
    :undo => tab.press("ctrl+z")
    :redo => tab.press("ctrl+shift+z")
  }
}

// What's saved after the edit, and after undoing all that can then be undone.
fn plans_after(chosen: Edit, is_heard: Bool) -> (Text?, Text?) {
  tab = open_clash()
  for label in ["Use rule 1", "Use rule 2", "Undo"] { tab.click(label) }
  change_elsewhere(tab, is_heard, it => {
    it.clauses.push(Clause { id: 9, wish: :drain_evenly })
    metro = copy it.fleet.machines[0]
    _ = it.fleet.put(metro, Machine {
      ..metro,
      load: metro.load.with_count(:five_hundred, 8),
      slot: 9,
    })
  })

  chosen.make(tab)
  edited = tab.stored(:local, "plan")
  for _ in 0..2 { tab.press("ctrl+z") }
  undone = tab.stored(:local, "plan")
  tab.close()
  (edited, undone)
}

test "every edit saves the same plan, whether or not the tab has heard of another's change" {
  set_time_limit(180s)
  chosen = Edit.all[each(0..Edit.all.size)]
  expect plans_after(chosen, false) == plans_after(chosen, true)
}

test "a tab that hasn't heard of new rules doesn't rank one in place of the rule that was moved" {
  set_time_limit(120s)
  tab = open_clash()
  change_elsewhere(tab, false, it => {
    it.clauses = [Clause { id: 2, wish: :drain_evenly }, Clause { id: 1, wish: :fewest_notes }]
  })

  Edit.rank.make(tab)
  expect tab.texts(css(".wish")) == ["Drain the cassettes evenly", "Use the fewest notes"]
}

fn replay_elsewhere(tab: BrowserTab, withdrawals: Size) {
  rows = List.filled(withdrawals, FileRow { machine: "Metro", minute: 0, amount: 100 })
  tab.store(:local, "weekend", json.encode(Weekend.recorded("other.csv", traffic_of(rows))))
}

test "an explanation that another tab's weekend has closed doesn't open again by itself" {
  tab = open_sample()
  tab.click("Why? $400 at Sun 20:00")
  expect tab.texts(css(".why h2")) == ["$400 at Sun 20:00"]
  replay_elsewhere(tab, 1)
  replay_elsewhere(tab, 9)
  expect tab.texts(css(".why h2")) == []
}

test "an explanation follows another tab's rules, and closes when its weekend is replaced" {
  tab = open_sample()
  row = each(1, 6)
  tab.click(css(".journal tbody tr:nth-child({row}) button"))
  asked = tab.texts(css(".why h2"))
  change_elsewhere(tab, true, it => it.clauses[0].is_on = false)
  expect tab.texts(css(".why h2, .why small")) == asked + ["Switched off"]

  replay_elsewhere(tab, each(1, 6, 9))
  expect tab.count(css(".why")) == 0
}

test "an explanation closes when another tab gives its machine other customers" {
  tab = open_sample()
  tab.click("Why? $700 at Fri 09:00")
  change_elsewhere(tab, true, it => {
    rename(edit it, 3, "Plaza")
    rename(edit it, 0, "Mall")
  })

  expect tab.count(css(".why")) == 0
}
