# Cash Machine Note Rules

Customers want small peso notes, and a cash machine network wants its machines to last through payday. On this page you rank rules for the notes that five machines pay out. It replays a weekend of withdrawals, and shows when each cassette runs out and which amounts can no longer be paid.

It runs in the browser, with no server. It's written in Stet, whose pages are experimental, and it has only been tried in Chromium.

    stet run --watch    # serves it, and prints its address (needs Node 22.15 or later)
    stet test           # runs the tests, some of them in Chromium
    stet prove          # proves the claims
    stet release        # writes the site to site/dist

## Using it

1. **Write rules.** Each has a preference, and can be limited by location, amount and remaining stock, as in "include at least two $100 notes, unless $100 notes are below 100". The editor forecasts a rule's effect before you save it. Drag rules to rank them.
2. **Read the result.** Every change replays the weekend. The figures are compared with having no rules, or with a plan that you pin.
3. **Pick a machine,** and press Replay or drag along its chart. The grid marks each amount that's impossible at that moment, or will be later.
4. **Ask why.** Try any amount at any moment, or press "Why?" beside a withdrawal, to see the notes and how each rule narrowed the choice.
5. **Change the conditions:** a machine's load, the slot, the crowd, or your own withdrawals from a CSV file with the columns `machine,day,time,amount`.

## What's proved

These hold for every amount, stock, slot and list of rules. The claims are in site/src/rules, and are about calls that return.

| Rule | Claimed by |
|-|-|
| The notes add up to the exact amount, and never exceed the stock or the slot's capacity. | `pay` in clauses.stet |
| A withdrawal is refused only if no mix of the notes that are left could pay it within the slot. So it's never refused because a preference can't be met. | `pay` |
| No possible mix scores better than the one that's paid, going through the preferences by rank. Which rules apply, and how each scores a mix, are only tested. | `pay`, and `best_mix` in wishes.stet |
| A replay pays each withdrawal that it's given in that way, and the stock falls by just the notes that were paid. | `replay` in replay.stet |
| After any withdrawal, an amount counts as impossible exactly when no mix could pay it, and then stays so. Turning that into a time of day is only tested. | `stocks_that_pay` in gaps.stet |

A rule can still lead to a refusal later, by using up notes. Showing that is what the page is for.

## What's only tested

- Which rules apply and what each preference means. Generated weekends are compared with a slow, plain model in rules/model.tests.
- That the page gives the replay the right rules and withdrawals, and all that it shows: totals, run-out times, the chart, the grid, the reasons and the journal. Page tests read these back from a small weekend that's worked out by hand in sample.tests.
- Editing, ranking, undo, saving, CSV files and the made-up weekends.

## What was decided where the brief is silent

- **The built-in weekends and loads are made up,** so their results say nothing about real machines.
- There are five machines, one at each location. Each has cassettes of $50, $100, $200 and $500 notes, which hold up to 3,000 notes and aren't refilled. Small notes are $50 and $100.
- Amounts are multiples of $50, up to $9,000. Every machine has the same slot, which takes 40 notes unless you change it.
- A higher rule always outweighs all the lower ones together. A rule that can't be met is missed by as few notes as possible. Ties go to the fewest notes, then the fewest small ones, and then the fewest $50s.
- Stock is judged just before each withdrawal. A condition on small notes counts both cassettes together.
- A customer who's refused leaves, and doesn't try another amount. "Got a small note" is a share of all customers, including those.
- The plan, the pinned plan and the weekend are saved in the browser. Undo (Ctrl+Z) covers rules, loads and the slot, until a reload or a change in another tab.
- A CSV file can have 10,000 withdrawals, and one bad row rejects it. Choosing a built-in weekend forgets it.

## The code

In site/src, rules/ has the logic, with no vars or views. words/ turns that into sentences, state/ has what the page remembers, and views/ draws it. The code calls a rule a *clause*, and its preference a *wish*.

The page uses Stet's look, icons, sortable, data_table, undo, uploads, dialog, toasts, tabs, menus, tooltips, shortcuts, MultiSelect and range_slider. It leaves out these parts:

- **panes** fill a box of fixed size, while this page scrolls as a whole and stacks on a phone.
- **zoomable** pans by dragging, while dragging on the chart moves through time.
- **data_table** draws the journal but not the grid of amounts, which is a group of radio buttons with no columns to sort.
