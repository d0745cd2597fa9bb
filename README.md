# Cash Machine Note Rules

Customers want small peso notes, and a cash machine network wants its machines to last through payday. On this page you rank rules for the notes that your machines pay out. It replays a weekend of withdrawals, and shows when each cassette runs out and which amounts can no longer be paid.

## Using it

The page runs in your browser, with no server. To start it, run this command in the project's folder and open the address that it prints. It needs Stet, and Node 22.15 or later.

    stet run --watch

### An example

This example finds out what it costs to give every customer two $50 notes. It starts from the page as it first opens, so use a private window if you've already changed something.

1. Save these lines as payday.csv.

   ```csv
   machine,day,time,amount
   Metro,Fri,09:00,500
   Metro,Fri,18:30,700
   Metro,Sat,10:00,600
   Metro,Sun,12:00,350
   Metro,Sun,13:00,1000
   ```

2. Open the "Payday weekend" menu, pick "Use your own withdrawals…", and choose that file.
3. Press "Edit machine". Give Metro four $50 notes, four $100 notes, ten $200 notes and ten $500 notes, and press "Save".
4. Open "Examples", and pick "No rules".
5. Press "Add a rule". Choose "Include at least", type 2, leave "$50 notes" as it is, and press "Add as rule 1".
6. Press the rule's pencil. Change "Whatever is left" to "Unless", type 3 after "are below", and press "Save".

After each of the last three steps, the page shows these figures, and says this above Metro's grid of amounts.

| Step | Withdrawals refused | First refusal | Cash not paid | Got a small note | Notes per payment | Impossible amounts at Sun 16:00 |
|-|-|-|-|-|-|-|
| 4 | 0 | Never | $0 | 40% | 2.0 | It can't pay anything over $4,450. |
| 5 | 1 | Sun 12:00 | $350 | 60% | 3.0 | It can't pay any amount that ends in 50 or anything over $4,800. |
| 6 | 0 | Never | $0 | 60% | 2.6 | It can't pay anything over $4,450. |

The rule of step 5 hands out the last $50 on Friday at 18:30, so Sunday's $350 is refused. Step 6 pauses the rule once fewer than three $50s are left, and everyone is paid.

### What else you can do

- You can limit a rule to some locations and amounts, and drag the rules to rank them. The editor forecasts a rule's effect before you save it.
- The figures are compared with having no rules, or with a plan that you pin. A *plan* is your rules and your machines.
- To watch a machine run down, pick its card, and press "Replay" or drag along its chart.
- To see how each rule narrowed the choice of notes, try an amount, or press "Why?" beside a withdrawal.
- You can add, edit and remove machines, and switch between your file and three made-up weekends.

## What's proved and what's only tested

### What's proved

These hold for every amount, stock, slot, list of rules and weekend. A *mix* is a set of notes that makes the amount, is in stock and fits the slot. A time is a whole minute, and means after all of that minute's withdrawals.

1. **The notes are right.** They add up to the exact amount, and never exceed the stock or the slot's capacity. A withdrawal is refused only if there's no mix for it, and the reason that's given is true.
2. **Your ranking is followed.** A rule applies exactly when it's on, and the location, amount and stock fit it. It gets the mix that suits it best, of those that the higher rules leave, and the tie-breaks then leave just one.
3. **Kept notes go last.** Where a "Keep back" rule applies, its kept notes are paid only if every mix needs some, or if sparing them would go against a higher rule. A payment that took any never counts as meeting the rule.
4. **No withdrawal is lost or counted twice.** Each is replayed in order of time at the one machine that has its name, with that machine's location, load and slot, or is left out. Under the same rules, a machine has the same customers and pays the same notes whatever other machines there are.
5. **The times are right.** The stock at any minute is the load, less what has been paid. A cassette is empty, and an amount is impossible, from the time that's given and not before. If no time is given, it lasts the weekend.
6. **The counts are the replay's.** That covers those behind the five figures, the refusals so far, the hourly bars and how often a rule was met.
7. **"Why?" is true.** It explains the mix that's paid, counts the mixes correctly, and says truly whether each rule was skipped, met or missed, and by how many notes. "For a higher rule" means that some mix would have met it. "Since no mix meets it" means that none would, though a higher rule may have made the miss larger.
8. **A rule is saved as you entered it,** in its locations, amounts and count, or else there's a reason to show. It keeps its rank and its switch, or goes on top if it's new or another tab has rewritten or deleted it. No other rule changes.
9. **An example changes only the rules.** It takes one away only if you've agreed to give up the rules as they now stand, or if some example has that same rule.
10. **A change to one machine changes no other,** and an edit saves only what you changed in its dialog. A plan always has 1 to 20 machines, and no two have matching names. Adding is refused only if there's no room or the name is taken, and removing only if it would leave none.
11. **A name is accepted** exactly when something in it is visible, and it has at most 24 characters, either without its outer spaces or as it's seen.
12. **Going on with a file's new names gives each a machine,** at the location that you picked. The old machines stay as they were, apart from those that you asked to remove.
13. **Renaming an old save's machines keeps every one,** in its order, with its location, load and slot.
14. **Paying, replaying, explaining and finding a stock or a time always finish,** and never crash unless memory runs out.

### What's only tested

The proofs stop at the answers of the page's calculations, so the rest is only tested.

1. **What the page shows.** Tests check that each part gets the right plan, machine and moment, and draws its answer. That includes the forecast, the comparison, the headline, the cards' refusals and the chart's lines.
2. **Wording and rounding,** including percentages, averages and the sentence that sums up the impossible amounts.
3. **The dialogs.** That covers reading a typed amount, the preference, notes and stock condition that a rule gets, when a sound entry can be saved, and which reason is shown when it can't.
4. **Names.** That covers which spellings match, what's visible, and what counts as one character.
5. **Files and made-up weekends,** including that the last file is kept.
6. **Your work on the rules,** such as ranking, switching, deleting, Undo and pinning, and which rules count as your own.
7. **Saving.** That covers tabs that share a plan, and opening old saves, including which machines are renamed and to what.
8. **The mouse and touch,** with Chromium's emulated touch and not on a real phone.

The limits on an amount, a time, a load and a slot are checked as each is typed, or read from a file or the browser's storage.

### Where the proofs and tests are

The numbers are those of the two lists above. The proved functions are in site/src/rules, apart from `ClauseForm.clause`, which is in site/src/views.

| Proved | Functions |
|-|-|
| 1 | `pay`, `obstacle` |
| 2 | `Clause.standing`, `pay`, with each preference's meaning in `Wish.prefers` |
| 3 | `kept_notes_go_last`, `explain`, `Reach.of`, with the meaning in `Wish.loses_kept_notes` |
| 4 | `Plan.replay_all`, `queue_at`, `accounts_for_every_withdrawal`, `others_make_no_difference` |
| 5 | `Run`, `Run.stock_at`, `Run.runs_out_at`, `lost_at` |
| 6 | `Tally.of`, `Run.refusals_by`, `by_hour`, `Reach.of` |
| 7 | `explain`, `all_mixes` |
| 8 | `ClauseForm.clause`, `Plan.put` |
| 9 | `Plan.start_from` |
| 10 | `Fleet`, `Fleet.add`, `Fleet.put`, `Fleet.remove`, `Machine.with_edit` |
| 11 | `Name.of` |
| 12 | `Fleet.fitted_to` |
| 13 | `VerbatimFleet.with_distinct_names` |
| 14 | `pay`, `Plan.replay_all`, `explain`, `Run.stock_at`, `Run.runs_out_at`, `lost_at` |

| Only tested | Functions | Tests in site/src |
|-|-|-|
| 1 | The views, `Plan.proposal`, `stock_line` | Each view's own, and readback.tests, which compares 31 generated plans with a slow, plain model |
| 2 | `percent`, `average`, `describe_gaps` | words/ |
| 3 | `read_amount`, `ClauseForm`'s setters and `problems` | views/editor*.tests, views/clause_form.tests, views/machine_editor.tests, views/new_names.tests |
| 4 | `visible`, `Name.matches` | names.tests, rules/names.tests |
| 5 | `read_withdrawals`, `write_withdrawals`, `invent`, state/demand.stet | rules/withdrawal_file.tests, rules/customers.tests, views/weekend_menu.tests |
| 6 | `are_her_own`, state/desk.stet, state/baseline.stet | examples.tests, views/rulebook.tests, views/verdict.tests |
| 7 | `read_plan`, the `upgrade` functions | two_tabs.tests, old_saves.tests, rules/old_saves/ |
| 8 | `Pointers` | views/chart.tests, views/transport.tests |

## The rules

### What must always hold

- The notes always add up to the exact amount, and never exceed the stock or the slot's capacity.
- A withdrawal is never refused just because a preference can't be met.
- A payment that's shown as meeting a "Keep back" rule took none of the kept notes.
- Every withdrawal is replayed at exactly one machine, with that machine's stock, slot and location, or is reported as left out.
- Adding, editing or removing one machine never changes another's customers or notes.
- Withdrawals whose names differ only in case, in the kind or number of spaces between their words, or in zero-width characters are replayed at one machine.
- Whatever an earlier version of the page saved still opens, with every rule, machine and withdrawal.

### Choosing the notes

- Each machine has cassettes of $50, $100, $200 and $500 notes, which hold up to 3,000 notes and aren't refilled. Its slot takes 1 to 60 notes. Amounts are multiples of $50, up to $9,000.
- Small notes are $50 and $100, and a rule about them counts both cassettes together.
- A rule applies to every machine at the locations that it names, or everywhere if it names none. Stock is judged just before each withdrawal.
- A higher rule outweighs all the lower ones together. A rule that can't be met is missed by as few notes as possible. Ties go to the fewest notes, then the fewest small ones, and then the fewest $50s.
- A rule may cause a later refusal by using up notes. Showing that cost is what the page is for, so nothing is held in reserve unless a rule asks for it.
- "Keep back" keeps the last that many notes in the cassette, or all of them if there are fewer. Any mix that takes none of them meets the rule, which has no say among those mixes.
- Kept notes are paid if a higher rule wants them or no mix can do without them, and then as few as the higher rules allow. "Why?" says how many. Stock conditions, "Drain the cassettes evenly" and the chart count kept notes like any others.

### Editing rules

- "Keep back" has a count from 1 to 6,000, and "Include at least" and "Use at most" have 0 to 60. The editor says which range applies. Changing the preference leaves the count as it was typed, to be judged by the new range.
- A rule's amounts can be typed, as 1200 or $1,200, and are never rounded. The slider follows each amount that it can show, and moving a thumb changes just that end's field.
- A rule can't be saved unless both amounts are ones that a machine offers, with the smallest not above the largest. Nor can it be saved while Location holds text that hasn't been picked, other than spaces.
- A new rule opens on a suggestion, with a stock condition. Picking another preference sets that to "Whatever is left", unless you've changed one of the condition's own fields, even if you changed it back. Picking "Use at most" again doesn't restore it. In a saved rule, picking a preference never changes the condition.
- A forecast goes from today's figures to those that you get once the rule is saved and on. If the rule is off, the editor says so, and saving leaves it off.
- An example asks before it replaces rules of your own, and asks again if another tab changes them before you answer. They're your own unless they're exactly some example's, in what each says, their order and their switches, so an empty list is never asked about.

### Machines

- A plan has 1 to 20 machines, each with a name, one of the five locations, a load and a slot. The opening plan has Metro, Market, Factory, Mall and Village.
- A new machine goes last, with its location's usual load and a slot of 40. One that you add by hand goes on show.
- A machine is removed without asking. If it was on show, the first is shown.
- In a made-up weekend each machine has its own customers, with its location's habits and numbers, and they outlast a renaming and a reload. A machine that's moved keeps its load, and has the new location's customers until it's moved back.
- A machine that's removed and added again is a new one, with other made-up customers. Undo brings back the old one.

### Names

- A name is kept as it was typed, without its outer spaces, and has 1 to 24 characters. A letter with its accent counts as one. Extra spaces and zero-width characters don't count, so a name with nothing visible is refused. Zero-width characters are those that Unicode calls ignorable, such as a soft hyphen, and control characters other than spaces.
- Names match whatever their case, their spacing between words and their zero-width characters, and no two machines' names may match. An accent or a missing space makes another name, so Peñón isn't Penon.
- A machine's heading leaves out its location if its name matches that. Its card always gives the location.

### Files

- A file is CSV, with the columns `machine,day,time,amount`. It has up to 20,000 withdrawals, at up to 20 names, and one bad row rejects it. If it isn't UTF-8, it's read as Windows-1252, as Excel saves it.
- Its rows can be in any order. Seconds, if it has them, order the withdrawals within a minute, and aren't shown. Other ties keep the file's order.
- If it has names that no machine has, you give each a location, and may remove the machines that it doesn't name. Going on accepts the file and changes the machines, in one Undo step that leaves the file in use.
- A withdrawal belongs to whichever machine has its name now. If none does, it stays in the file and counts in no figure, and the page says how many are left out and where. A download omits those, so that opening it gives the same figures, and its dialog says so.
- The last file that was accepted is kept, and the weekend menu lists it after the made-up weekends. A rejected file doesn't replace it. If storage is too full to keep a file that's in use, a made-up weekend is shown without being saved, so a reload goes back to the file.

### Reading the results

- A customer who's refused leaves, and doesn't try another amount. "Got a small note" is a share of all customers, including those.
- An exact half rounds up, in percentages and in "Notes per payment".
- A pinned plan is replayed with its own machines. The page says if their names or locations aren't the current plan's, if one has been removed and added again, and what that plan leaves out of a file. Unpin forgets it without asking.
- On the chart and the time's slider, a finger that sets off more up or down than sideways leaves the time alone until it's lifted. That's judged once it has gone 10 pixels, and less than that is a tap.

### Saving

- The plan, the pinned plan, the weekend and the last file are saved in the browser. If one of them can't be read, the page says so.
- Undo (Ctrl+Z) covers rules and machines, until a reload or a change in another tab. Adding, editing or removing a machine is one step.
- Tabs share what's saved. If another tab rewrites or deletes a rule that you're editing, your edit is added as a new rule. If two tabs change the same thing about a machine, the later save wins.
- A save from when there were five fixed machines opens as the opening plan's five, with the loads, slot and customers that it had.
- If an old saved or pinned plan has names that now match, the first machine keeps its name, and so gets the withdrawals. Each later one gets the first of "Name (2)", "Name (3)" and so on that's free, cut short if the number wouldn't fit. An invisible name becomes "(no name)", in a plan or a file, and is numbered in the same way in a plan.

## Limits

- The built-in weekends and loads are made up, so their results say nothing about real machines.
- Stet's pages are experimental, and this one has only been tried in Chromium.
- The page doesn't respond while it replays. In the tests' build, a change takes about 0.2 s for the opening weekend, and 0.5 s for 20 machines and 19,800 ordinary withdrawals. It took about a minute with 20 rules, 20 full machines, slots of 60 and 20,000 withdrawals of $6,000, and that wait has been accepted.
- A file's other columns, such as a date or a status, are ignored. So two Fridays are replayed as one, and a row that's marked as declined is replayed like any other.
- Letters of other alphabets that merely look alike don't match, so "La Merced" with a Cyrillic "а" is another name.
- A tab that still runs an earlier version of the page can't read a plan or a file that this one has saved, so reload it before using it.
- A browser that's killed can lose the last change. Its storage has no lock, so it can also lose one of two tabs' saves that come within a few milliseconds.
- The grid's marks don't show in high contrast, though the sentence above the grid still says which amounts are impossible.
- On a touch screen, a vertical swipe that starts on the editor's amounts slider moves a thumb. The field shows the new amount before you save.
- A pen counts as a mouse on the chart, so pressing it there moves the time at once.

## The code

    stet test       # runs the tests, some of them in Chromium
    stet prove      # proves the claims
    stet release    # writes the site to site/dist

In site/src, rules/ has the logic, with no vars or views. words/ turns that into sentences, state/ has what the page remembers, and views/ draws it. rules/old_saves/ says what each earlier version saved. The code calls a rule a *clause*, its preference a *wish*, its stock condition a *stock test*, an example a *preset*, a location a *place*, the machines a *fleet*, and the withdrawals at one name its *traffic*.

A module's tests are beside it, and those on a subject that spans the page are at the top of site/src. testing/ has what they share: steps on the page, a sample network that's worked out by hand, small values, generators and the plain model. The model and the spec functions check the code, so they must share no logic with it. readme.tests follows the example above.

The page uses Stet's look, icons, sortable, data_table, undo, uploads, dialog, toasts, tabs, menus, tooltips, shortcuts, MultiSelect and range_slider. It leaves out these parts:

- **panes** fill a box of fixed size, while this page scrolls as a whole and stacks on a phone.
- **zoomable** pans by dragging, while dragging on the chart moves through time.
- **data_table** draws the journal but not the grid of amounts, which is a group of radio buttons with no columns to sort. Nor does it draw a file's new names, which are the fields of a form and stay in the file's order.
