// No claim says what a view is given or what it draws. So these open the page on generated plans,
// in which every machine, rank and load differs, and compare what it shows with the plain model.
// The seeds are few and fixed, since opening a page is slow.
import json
import random
import test_tabs { BrowserTab, css, wait }
import ./rules/clauses { Clause }
import ./rules/clock { Minute, time_text }
import ./rules/machines { Machine }
import ./rules/notes { Note }
import ./rules/plan { Plan }
import ./testing/generators { draw_minute, draw_plan, draw_rows }
import ./testing/model {
  Counts, applies, counts_of, expected_payment, expected_weekend, is_at, is_met, ways_to_pay,
}
import ./testing/sample { open_with }
import ./testing/steps { show }
import ./testing/values { FileRow }
import ./words/figures { average, percent, pesos, time_or_never }

with test_tabs

// The stock from Friday 00:00, and from each withdrawal on.
type History = List<(Minute, Counts)>

fn history_at(machine: Machine, plan: Plan, rows: [FileRow]) -> History {
  var history: History = [(0, counts_of(machine.load))]
  for it in expected_weekend(plan, machine, rows) { history.push((it.minute, it.after)) }
  history
}

fn first_time(history: History, holds: fn(Counts) -> Bool) -> Minute? {
  history.first_where(((_, stock)) => holds(stock)).map(((minute, _)) => minute)
}

fn stock_then(history: History, now: Minute) -> Counts {
  (_, stock) = history.last_where(((minute, _)) => minute <= now) else panic("it starts at 0")
  stock
}

fn expected_figures(plan: Plan, rows: [FileRow]) -> List<Text> {
  served = plan.fleet.machines.flat_map(machine => expected_weekend(plan, machine, rows))
  (paid, refused) = (served.filter_map(it => it.paid), served.filter(it => it.paid is none))
  [
    "{refused.size}",
    time_or_never(refused.map(it => it.minute).min()),
    pesos(refused.sum(it => it.amount)),
    percent(paid.count(way => way[0] + way[1] > 0), served.size),
    average(paid.sum(way => way.sum()), paid.size),
  ]
}

fn expected_reach(clause: Clause, plan: Plan, rows: [FileRow]) -> Text {
  var applied = 0, met = 0
  for machine in plan.fleet.machines {
    for it in expected_weekend(plan, machine, rows) {
      if it.paid is some(way) and applies(clause, machine.place, it.amount, it.before) {
        applied += 1
        if is_met(clause.wish, way, it.before) { met += 1 }
      }
    }
  }

  payments = applied.with_noun("payment", "payments")
  if not clause.is_on { return "Switched off" }
  if applied == 0 { return "Applied to no payments" }
  if clause.wish is :fewest_notes | :drain_evenly { return "Applied to {payments}" }
  "Met in {percent(met, applied)} of {payments}"
}

fn expected_left_out(plan: Plan, rows: [FileRow]) -> Text {
  strays = rows.filter(row => not plan.fleet.machines.any(machine => is_at(row, machine)))
  "{strays.size} withdrawals are left out, at {strays[0].machine}."
}

fn piles(paid: Counts?) -> List<Text> {
  way = paid else return []
  [3, 2, 1, 0].filter(n => way[n] > 0).map(n => "{way[n]} × ${[50, 100, 200, 500][n]}")
}

fn open_drawn(edit rng: random.Rng) -> (BrowserTab, Plan, List<FileRow>) {
  (plan, rows) = (draw_plan(edit rng), draw_rows(edit rng))
  (open_with(plan, rows), plan, rows)
}

test "the network's figures and run-out times are the model's" {
  set_time_limit(120s)
  var rng = random.new(each(0..5))
  (tab, plan, rows) = open_drawn(edit rng)
  expect tab.texts(css(".figure")) == expected_figures(plan, rows)
  expect tab.texts(css(".caveats p"))[0].starts_with(expected_left_out(plan, rows))
  expect tab.texts(css(".reach")) == plan.clauses.map(it => expected_reach(it, plan, rows))
  for machine in plan.fleet.machines {
    refused = expected_weekend(plan, machine, rows).count(it => it.paid is none)
    expect tab.texts(css("[data-card='{machine.name}'] .outcome"))
      == [if refused == 0 { "All paid" } else { "{refused} refused" }]

    history = history_at(machine, plan, rows)
    ends = [0, 1, 2, 3].map(n => first_time(history, stock => stock[n] == 0))
    expect tab.texts(css("[data-card='{machine.name}'] .until"))
      == ends.map(end => end.map(time_text) else "lasts")
  }

  expect tab.texts(css(".compared"))
    == expected_figures(Plan { ..plan, clauses: [] }, rows).map(it => "No rules: {it}")

  pinned = draw_plan(edit rng)
  tab.store(:local, "pinned", json.encode(pinned))
  expect tab.texts(css(".compared")) == expected_figures(pinned, rows).map(it => "Pinned: {it}")
  expect tab.is_visible("With the pinned plan, {expected_left_out(pinned, rows)}")
}

test "a machine's stock, grid and trial at any moment are the model's" {
  set_time_limit(120s)
  position = each(0..5)
  var rng = random.new(10 + position)
  (tab, plan, rows) = open_drawn(edit rng)
  machine = plan.fleet.machines[position]
  now = draw_minute(edit rng)
  show(tab, machine.name.text)
  tab.type("Time", "{now}")

  history = history_at(machine, plan, rows)
  (load, stock) = (history[0].1, stock_then(history, now))
  refused = expected_weekend(plan, machine, rows).count(it => it.paid is none and it.minute <= now)
  expect tab.texts(css(".cassettes .left")) == [0, 1, 2, 3].map(n => "{stock[n]} of {load[n]}")
  expect tab.texts(css(".so-far")) == ["{refused} refused so far"]

  amounts = List.filled_by(180, n => 50 * (n + 1))
  lost = amounts.filter(amount => ways_to_pay(amount, stock, machine.slot).is_empty())
  expect tab.texts(css(".cell.lost")) == lost.map(amount => amount.with_commas())

  for amount in rng.sample(amounts[..30], 4) {
    since = first_time(history, left => ways_to_pay(amount, left, machine.slot).is_empty())
    fate = since.map(it => "is impossible from {time_text(it)}") else "can be paid all weekend"
    expect tab.name_of(css("#amount-{amount} input")) == "{pesos(amount)} {fate}"

    tab.type("Amount to try", "{amount}")
    expect tab.texts(css(".trial .pile-count"))
      == piles(expected_payment(plan.clauses, machine.place, amount, stock, machine.slot))
  }
}

test "a machine's chart plots the model's stock, and flags each cassette that runs out" {
  set_time_limit(120s)
  position = each(0..5)
  var rng = random.new(30 + position)
  (tab, plan, rows) = open_drawn(edit rng)
  machine = plan.fleet.machines[position]
  show(tab, machine.name.text)
  history = history_at(machine, plan, rows)
  load = history[0].1

  top = tab.texts(css(".mark")).last()?.to_int() else panic("the axis has marks")
  expect load.all(count => count <= top)
  expect tab.attribute(css(".stock-plot svg"), "viewBox") == "0 0 4319 {top}"
  for n, note in Note.all {
    var corners: List<Text> = ["0,{load[n]}"]
    for it in expected_weekend(plan, machine, rows) {
      if it.after[n] < it.before[n] {
        corners.push("{it.minute},{it.before[n]} {it.minute},{it.after[n]}")
      }
    }

    left = stock_then(history, 4319)[n]
    expect tab.attribute(css("polyline.note-{note.name}"), "points")
      == "{corners.join(" ")} 4319,{left}"
    expect tab.count(css(".flag.note-{note.name}")) == if load[n] > 0 and left == 0 { 1 } else { 0 }
  }
}

test "the journal's rows, and their explanations, are the model's" {
  set_time_limit(120s)
  position = each(0..5)
  var rng = random.new(20 + position)
  (tab, plan, rows) = open_drawn(edit rng)
  machine = plan.fleet.machines[position]
  show(tab, machine.name.text)
  served = expected_weekend(plan, machine, rows)
  expect tab.texts(css(".journal tbody tr > :first-child"))
    == served.map(it => time_text(it.minute))
  expect tab.texts(css(".journal tbody tr > :nth-child(2)")) == served.map(it => pesos(it.amount))
  expect tab.texts(css(".note-chip")) == served.flat_map(it => piles(it.paid))

  for row in rng.sample(List.filled_by(served.size, n => n), 3) {
    tab.click(css(".journal tbody tr:nth-child({row + 1}) button"))
    expect tab.texts(css(".why .pile-count")) == piles(served[row].paid)
    tab.click("Close")
  }
}

test "the forecast for an edit is the model's, and so is what saving it gives" {
  set_time_limit(120s)
  var rng = random.new(each(0..5))
  (tab, plan, rows) = open_drawn(edit rng)
  rank = rng.below(plan.clauses.size)
  var edited = copy plan
  edited.clauses[rank].wish = :drain_evenly
  (before, after) = (expected_figures(plan, rows), expected_figures(edited, rows))

  tab.click("Edit rule {rank + 1}")
  tab.type("Kind of preference", "Drain the cassettes evenly")
  wait(1s)
  expect tab.texts(css(".forecast span"))
    == ["Refused: {before[0]} → {after[0]}", "Got a small note: {before[3]} → {after[3]}"]
  tab.click("Save")
  expect tab.texts(css(".figure")) == after
}

type Meanwhile = nothing | switched | deleted

test "on or off, a rule's forecast is the model's once it's saved and on, whatever another tab does" {
  set_time_limit(120s)
  (was_on, meanwhile) = (each(false, true), each(Meanwhile.all))
  var rng = random.new(40 + 2 * Int(meanwhile) + Int(was_on))
  var plan = draw_plan(edit rng), rank = rng.below(plan.clauses.size)
  rows = draw_rows(edit rng)
  plan.clauses[rank] = Clause { id: 9, wish: :fewest_notes, is_on: was_on }
  tab = open_with(plan, rows)
  tab.click("Edit rule {rank + 1}")
  tab.type("Kind of preference", "Include at least")

  match meanwhile {
    :nothing => {}
    :switched => plan.clauses[rank].is_on = not was_on
    :deleted => _ = plan.clauses.remove(rank)
  }

  tab.store(:local, "plan", json.encode(plan))
  is_on = was_on != (meanwhile == :switched)
  if meanwhile == :deleted { rank = 0 }
  var once_on = Plan { ..plan, clauses: plan.clauses.filter(clause => clause.id != 9) }
  once_on.clauses.insert(rank, Clause { id: 9, wish: :at_least(2, :small) })
  (before, after) = (expected_figures(plan, rows), expected_figures(once_on, rows))
  expect (before[0], before[3]) != (after[0], after[3])

  wait(1s)
  expect tab.texts(css(".forecast span"))
    == ["Refused: {before[0]} → {after[0]}", "Got a small note: {before[3]} → {after[3]}"]
  expect tab.has_text(css(".preview"), "This rule is off") == not is_on

  tab.click(if meanwhile == :deleted { "Add as rule 1" } else { "Save" })
  expect tab.is_checked("Use rule {rank + 1}") == is_on
  if not is_on { tab.click("Use rule {rank + 1}") }
  expect tab.texts(css(".figure")) == after
}
