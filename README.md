# Cash Machine Note Rules

Customers want small peso notes, and a cash machine network wants its machines to last through payday. On this page you rank rules for the notes that your machines pay out. It replays a weekend of withdrawals, and shows when each cassette runs out and which amounts can no longer be paid.

It runs in the browser, with no server. It's written in Stet, whose pages are experimental, and it has only been tried in Chromium.

    stet run --watch    # serves it, and prints its address (needs Node 22.15 or later)
    stet test           # runs the tests, some of them in Chromium
    stet prove          # proves the claims
    stet release        # writes the site to site/dist

## Using it

1. **Write rules.** Each has a preference, and can be limited by location, amount and remaining stock, as in "include at least two $100 notes, unless $100 notes are below 100". The editor forecasts a rule's effect before you save it. Drag rules to rank them.
2. **Read the result.** Every change replays the weekend. The figures are compared with having no rules, or with a plan that you pin.
3. **Pick a machine,** and press Replay or drag along its chart. The grid marks each amount that's impossible at that moment, or will be later.
4. **Ask why.** Try any amount at any moment, or press "Why?" beside a withdrawal, to see the notes and how each rule narrowed the choice.
5. **Set up your network.** Add machines, and use "Edit machine" to change one's name, location, load or slot, or to remove it.
6. **Change the weekend:** the crowd, or your own withdrawals from a CSV file with the columns `machine,day,time,amount`. The weekend menu keeps your last file, so you can compare it with the made-up weekends.

## Keeping notes back

These must always hold:

- A payment that's shown as meeting a "Keep back" rule took none of the kept notes.
- A plan without that preference pays the same notes as it did before there was one.

The other rules:

- **"Keep back" has a count from 1 to 6,000,** where "Include at least" and "Use at most" have 0 to 60. The editor says which range applies.
- **The kept notes are the last that many in the cassette,** just before each withdrawal. If it has fewer, all are kept. For small notes, both cassettes count together.
- **Any mix that takes none of them meets the rule,** and it has no say among those mixes.
- **Kept notes are paid** if a higher rule wants them, or if no mix can do without them. So a withdrawal that only kept notes can pay is paid, with as few of them as the higher rules allow. "Why?" says how many were taken.
- **Stock conditions, "Drain the cassettes evenly" and the chart** count every note in a cassette, kept or not.

## Her machines

These must always hold:

- Every withdrawal is replayed at exactly one machine, with that machine's stock, slot and location, or is reported as left out.
- Adding, editing or removing one machine never changes another's customers or notes.
- Withdrawals whose names differ only in case, in the kind or number of spaces between their words, or in zero-width characters are replayed at one machine.
- Whatever an earlier version of the page saved still opens, with every rule, machine and withdrawal.
- A plan and a weekend that were saved when there were five fixed machines give the same notes and figures as they did, though "Notes per payment" is now written with an exact half rounded up.

The other rules:

- **A plan has 1 to 20 machines,** each with a name, one of the five locations, a load and a slot. A rule applies to every machine at the locations that it names. The opening plan has Metro, Market, Factory, Mall and Village.
- **Adding, editing or removing a machine** is one Undo step. A new one goes last, with its location's usual load and a slot of 40. If the machine on show is removed, the first is shown.
- **A name** has 1 to 24 characters, without its outer spaces. Extra spaces between its words and zero-width characters don't count toward those, so a name with nothing visible is refused.
- **Names match** whatever their case, the kind or number of spaces between their words, and their zero-width characters. An accent or a missing space makes another name. No two machines' names may match, and a machine's heading leaves out its location if its name matches that.
- **If a saved or pinned plan has matching names,** the first machine keeps its name, and so gets the withdrawals. Each later one gets the first of "Name", "Name (2)", "Name (3)" and so on that no other machine has, with the name cut short if the number wouldn't fit. A machine with an invisible name is named in the same way, starting from "(no name)". A saved file's invisible names are read as "(no name)" too.
- **A file** has up to 20,000 withdrawals, at up to 20 names. If some are names that no machine has, she gives each a location, and may remove the machines that the file doesn't name. Going on accepts the file and changes the machines, in one Undo step that leaves the file in use.
- **A file's withdrawal belongs to whichever machine has its name now.** If none does, it stays in the file and counts in no figure, and the page says how many are left out and where. A download omits those, so that opening it gives the same figures, and its dialog says so.
- **In a made-up weekend** each machine has its own customers, with its location's habits and numbers. They outlast a renaming and a reload.
- **A pinned plan** is replayed with its own machines, and the page says if their names or locations aren't the current plan's.

## What's proved

These hold for every amount, stock, slot, list of rules and weekend. A *mix* is a set of notes that makes the amount, is in stock and fits the slot. The claims are in site/src/rules, unless a row says otherwise.

| Rule | Claimed by |
|-|-|
| The notes add up to the exact amount, and never exceed the stock or the slot's capacity. | `pay` in clauses.stet |
| A withdrawal is refused only if there's no mix for it. So it's never refused because a preference can't be met. | `pay` |
| A rule applies exactly when it's on, and the location, amount and stock fit it. | `Clause.standing` |
| Each rule that applies gets the mix that suits it best, of those that the higher rules leave. Ties go to the fewest notes, then the fewest small ones, and then the fewest $50s, which always leaves one mix. | `pay`. What each preference means is `Wish.prefers` in wishes.stet |
| A payment counts as meeting a "Keep back" rule, in "Why?" or in the rule's row, only if it took none of the kept notes. | `explain`, and `Reach.of` in tally.stet. What taking them means is `Wish.loses_kept_notes` in wishes.stet |
| Where a "Keep back" rule applies, its kept notes are paid only if every mix needs some, or if sparing them would go against a higher rule. | `kept_notes_go_last` in promises.stet |
| Each machine replays just the withdrawals at its name, in order of time, with its own location, load and slot, and the plan's rules. Those in the same minute keep their order. | `replay_all` in plan.stet, and `queue_at` in weekend.stet |
| Every withdrawal is either replayed at exactly one machine or left out, and the two counts add up to the whole weekend. | `accounts_for_every_withdrawal` in promises.stet |
| Under the same rules, a machine has the same customers and pays the same notes whatever other machines there are, in a file or a made-up weekend. | `others_make_no_difference` |
| A plan has 1 to 20 machines, and no two have matching names. A name is accepted exactly when something in it is visible, and it has at most 24 characters, either without its outer spaces or as it's seen. What's visible is only tested. | `Fleet` in machines.stet, and `Name.of` in names.stet |
| Renaming a saved plan's machines keeps every one, in its order, with its location, load and slot, and leaves no two names that match. Which ones are renamed, and to what, is only tested. | `VerbatimFleet.with_distinct_names` |
| Adding, editing or removing a machine changes no other. A new one goes last, with its location's usual load and a slot of 40. Adding is refused only if there's no room or the name is taken, and removing only if it would leave none. An edit is refused if the name is taken or the machine has gone. That every other edit is accepted is only tested. | `Fleet.add`, `Fleet.put` and `Fleet.remove` |
| Once she goes on with a file's new names, each name in it has a machine. The new ones have the locations that were picked, and the old ones stay as they were, apart from those that she asked to remove. | `Fleet.fitted_to` |
| The stock at any minute is the load, less the notes that were paid by the end of that minute. | `Run` and `stock_at` in replay.stet |
| A cassette is empty from the time that's given for it, and not before. If no time is given, it's never empty. | `runs_out_at` |
| An amount can't be paid from the time that's given for it, and can be until then. If no time is given, it can be paid all weekend. No withdrawal in the replay contradicts that. | `lost_at` in gaps.stet |
| "Why?" explains the mix that's paid, and its counts of mixes are right. So is what it says of each rule: skipped and why, met, or missed by so many notes. "For a higher rule" means that some mix would have met it. "Since no mix meets it" means that none would, though a higher rule may have made the miss larger. | `explain` in explain.stet, and `all_mixes` in mixes.stet |
| The reason for a refusal is true. If it says how many notes are needed, that many would do and no fewer. | `obstacle` in gaps.stet |
| The counts behind the network's figures, the first refusal, the refusals so far, the hourly bars and how often a rule was met are those of the replay. | `Tally.of` and `Reach.of` in tally.stet, `refusals_by`, and `by_hour` in series.stet |
| Saving a rule leaves it at its rank, and on or off as it is by then. A new rule goes on top with an id of its own, and so does an edit of one that has been rewritten or deleted meanwhile. No other rule changes. | `Plan.put` |
| A rule from the editor has just the locations that were picked, and the amounts and the count that were entered. It can't be saved while Location has unpicked text or the count is out of range, and whenever it can't be saved there's a reason to show. That it has the chosen preference, notes and stock condition is only tested. | `ClauseForm.clause` in views/clause_form.stet |
| An example changes only the rules. It takes a rule away only if she has agreed to give up the rules as they now stand, or if some example has that same rule. | `Plan.start_from` |
| Saving a machine changes its name, location, slot or a cassette only if that was changed in the dialog. | `Fleet.put` and `Machine.with_edit` |
| Paying, replaying, explaining, and finding a stock or one of those times always end, and never panic, unless memory runs out. | `pay`, `replay_all`, `explain`, `stock_at`, `runs_out_at` and `lost_at` |

A time is a whole minute, and means after all of that minute's withdrawals. A rule can still lead to a refusal later, by using up notes.

## What's only tested

The proofs stop at the answers of those functions. They don't cover what the page passes in, or what it draws.

- That the results, the trial, "Why?", the forecast and the comparison each get the right plan, machine and moment, and show their answers. Page tests read these back from a small weekend that's worked out by hand in sample.tests, and from the owner's cases in keep_back.tests. readback.tests compares 31 generated plans with a slow, plain model, which is in rules/model.tests.
- That a forecast gives the figures of the rule once it's saved and on, even if another tab switches or deletes it meanwhile (readback.tests and editor.tests).
- That a plan without "Keep back" pays what it did before. The claims on `pay` leave just one mix, but the comparison with the earlier page is a test, of each example over one weekend (presets.tests).
- Percentages and averages, whose rounding figures.tests compares with the exact fractions.
- The headline's count of machines, the refusals on each machine's card, and the chart's lines.
- All wording, including times of day and the sentence that sums up the impossible amounts.
- That the editor's fields show what the rule is made from, that a sound rule can be saved, and which reason is given (saved_as_shown.tests and editor.tests).
- When picking a preference clears the stock condition, which chosen_condition.tests tries with the fields changed in drawn orders.
- Which touches move the time. chart.tests tries 16 directions, with Chromium's emulated touch and not on a real phone.
- Reading a typed amount, which is tried on every whole number from -100 to 9,200.
- Which lists of rules count as her own, and that the page asks before it gives them up (own_rules.tests).
- That the last file is kept, across made-up weekends, reloads and tabs (weekend_menu.tests).
- Which spellings of a name match, what's visible, and what counts as one character. names.tests and withdrawal_file.tests draw spellings with many kinds of space and zero-width character, and stray_spaces.tests has the owner's cases.
- That a plan or a file that was saved with matching or invisible names opens, and which machine gets the withdrawals (plan.tests and old_saves.tests).
- When she can go on with a file's new names (machines.tests and new_names.tests), and the notices about what's left out and about a pinned plan's machines (verdict.tests).
- That what was saved with five fixed machines gives the same figures (old_saves.tests), and that those five keep their made-up customers, which is checked for three draws of each crowd (weekend.tests).
- That machines at one location get different customers, and keep them when they're renamed.
- Ranking, switching, deleting, undo, pinning, saving, CSV files and the made-up weekends.
- That one tab doesn't erase another's changes to the plan (two_tabs.tests). The browser's storage has no lock, so it can still lose one of two saves that come within a few milliseconds.

The limits on an amount, a time, a load and a slot are checked at run time, as each is typed, or read from a file or the browser's storage.

## What was decided where the brief is silent

- **The built-in weekends and loads are made up,** so their results say nothing about real machines.
- Each machine has cassettes of $50, $100, $200 and $500 notes, which hold up to 3,000 notes and aren't refilled. Small notes are $50 and $100.
- Amounts are multiples of $50, up to $9,000. A slot takes 1 to 60 notes.
- A higher rule always outweighs all the lower ones together. A rule that can't be met is missed by as few notes as possible. Ties go to the fewest notes, then the fewest small ones, and then the fewest $50s.
- A rule may cause a later refusal by using up notes: the opening rules refuse 201 withdrawals, where no rules refuse 12. Showing that cost is what the page is for, so nothing is held in reserve unless a rule asks for it.
- Stock is judged just before each withdrawal. A condition on small notes counts both cassettes together.
- A forecast's new figures are always those that she gets once the rule is saved and on. For a rule that's off, it goes from today's figures to those with the rule on at its rank, and says so. Saving leaves the rule off.
- A new rule opens on a suggestion, with a stock condition. Picking another preference sets that to "Whatever is left", unless she has changed one of the condition's own fields, even if she changed it back. Picking "Use at most" again doesn't restore it. In a saved rule, picking a preference never changes the condition.
- The count stays as it was typed when the preference is changed, and is then judged by the new one's range.
- On the chart and the time's slider, a finger that sets off more up or down than sideways leaves the time alone until it's lifted. That's judged once it has gone 10 pixels, and less than that is a tap.
- A machine's card gives its location even if its name matches that, so that all the cards read alike.
- A rule can't be saved while Location holds text that hasn't been picked, other than spaces. An empty field with nothing picked means everywhere.
- A rule's amounts can be typed, as 1200 or $1,200, or set on the slider. It can't be saved unless both are multiples of $50 from $50 to $9,000, with the smallest not above the largest. What's typed is never rounded. The slider follows each amount that it can show, and moving a thumb changes just that end's field.
- An exact half rounds up, in percentages and in "Notes per payment".
- A customer who's refused leaves, and doesn't try another amount. "Got a small note" is a share of all customers, including those.
- The plan, the pinned plan, the weekend and the last file are saved in the browser. Undo (Ctrl+Z) covers rules and machines, until a reload or a change in another tab. If one of the four can't be read, the page says so.
- An example asks before it replaces rules of her own. They're her own unless they're exactly some example's, in what each says, their order and their switches, so an empty list is never asked about. If another tab changes them before she answers, she's asked again.
- Tabs share what's saved. If another tab rewrites or deletes a rule that's being edited, the edit is added as a new rule. If two tabs change the same thing about a machine, the later save wins.
- One bad row rejects a CSV file. Its rows can be in any order. Seconds, if it has them, order the withdrawals within a minute, and aren't shown.
- A file that isn't UTF-8 is read as Windows-1252, as Excel saves it, so that its names keep their accents.
- An accent makes a different name, so Peñón isn't Penon. A letter with its accent counts as one character.
- A name is kept as it was typed, apart from its outer spaces. Zero-width characters are those that Unicode calls ignorable, such as a soft hyphen, and control characters other than spaces.
- A machine that's moved keeps its load, and gets made-up customers with the new location's habits. Moving it back brings back the ones that it had.
- A machine that's removed and added again is a new one, with other made-up customers, and the page says so if a pinned plan has the old one. Undo brings back the old one.
- A machine is removed without asking, and one that's added by hand goes on show.
- What a pinned plan leaves out of a file is reported too.
- The last file that was accepted is kept, and the weekend menu lists it after the made-up weekends. The next accepted file replaces it, and a rejected one doesn't. If storage is too full to keep a file that's in use, a made-up weekend is shown without being saved, so a reload goes back to the file.
- Unpin forgets the pinned plan without asking.

## Limits

The page doesn't respond while it replays, and the owner has accepted a minute's wait for an extreme plan. In the tests' build, a change takes about 0.2 s for the opening weekend, and 0.5 s for 20 machines and 19,800 ordinary withdrawals. It took about a minute with 20 rules, 20 full machines, slots of 60 and 20,000 withdrawals of $6,000.

A tab that still runs an earlier version of the page can't read a plan or a file that this one has saved, so reload it before using it.

Letters of other alphabets that merely look alike don't match, so "La Merced" with a Cyrillic "а" is another name.

A file's other columns, such as a date or a status, are ignored. So two Fridays are replayed as one, and a row that's marked as declined is replayed like any other.

The grid's marks don't show in high contrast, though the sentence above the grid still says which amounts are impossible.

A browser that's killed can lose the last change.

On a touch screen, a vertical swipe that starts on the editor's amounts slider moves a thumb. The field shows the new amount before the rule is saved.

A pen counts as a mouse on the chart, so pressing it there moves the time at once.

## The code

In site/src, rules/ has the logic, with no vars or views. words/ turns that into sentences, state/ has what the page remembers, and views/ draws it. The code calls a rule a *clause*, its preference a *wish*, a location a *place*, the machines a *fleet*, and the withdrawals at one name its *traffic*.

The page uses Stet's look, icons, sortable, data_table, undo, uploads, dialog, toasts, tabs, menus, tooltips, shortcuts, MultiSelect and range_slider. It leaves out these parts:

- **panes** fill a box of fixed size, while this page scrolls as a whole and stacks on a phone.
- **zoomable** pans by dragging, while dragging on the chart moves through time.
- **data_table** draws the journal but not the grid of amounts, which is a group of radio buttons with no columns to sort. Nor does it draw a file's new names, which are the fields of a form and stay in the file's order.
