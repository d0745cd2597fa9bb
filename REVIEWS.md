# Reviews

## 2027-01-08, at cac9d7e

**No bug found.**

### What was tried

All of this was on the built page, in Chromium.

- 150 generated plans and files, with all five preferences, against a model written for this review. The figures, rule rows, run-out times, grid of amounts, notes paid and outcomes in "Why?" all agreed.
- Some 35 odd CSV files: other separators and line ends, blank lines, repeated columns, stray quotes, huge numbers, one cut short and one given twice. Each was read as it's written, or rejected with a reason.
- 20,000 withdrawals at one machine, at 20 new names, and in the five-machine version's saved form. Each took about a second or less, and the 20 names' download gave the same figures. With 20 "Keep back" rules, 20 full machines and withdrawals of $6,000, the page loaded in 8 s.
- Double clicks, dragging, Undo and Redo, pinning, the editor by keyboard, numbers typed in three browser languages, the journal's search, filter and pages, and a phone's width.
- Two tabs, full storage, a saved plan cut short, and a tab from before "Keep back". That tab said that it couldn't read the plan, and didn't overwrite it.

### For the owner to decide

None of these breaks SPEC.md or README.md, but each could mislead an operator or cost her work.

1. **"Why?" can hide that a higher rule took kept notes.** Load Mall with 10 of each note. Rule 1 includes at least nine $500s, and rule 2 keeps back the last 10. $4,500 is paid as 9 × $500, and rule 2 is "Missed by 9 notes, since no mix meets it". With rule 1 off it's missed by 2, so seven went to the higher rule. Should "Why?" give both numbers?
2. **A doubled space makes a second machine.** 200 withdrawals of $5,000 at `La Merced`, placed at the Market, give 45 refusals under the opening rules. With two spaces in every other row's name, the dialog lists "La Merced" twice, each gets a full load, and nobody is refused. A no-break or zero-width space makes a new name too. Should names that look alike match?
3. **A new "Keep back" rule starts with the suggested rule's stock condition.** On the opening page, add a rule and choose "Keep back", 300 and $200 notes. It applies only "once $200 notes are below 150", so Factory ends with 143 of them, against 288 with "Whatever is left". The editor does show the condition. Should choosing "Keep back" clear it?
4. **A kept cassette can still run out,** which is README.md's open question. With "Keep back the last 20 $200 notes" on top of the opening rules, its row says "Met in 99%", and Village's $200s run out at Sun 21:02.
5. **Removing a machine doesn't ask,** and after a reload its load and slot are gone for good. An example does ask before it replaces her rules.
6. **With every withdrawal left out, the headline is "Every machine pays every customer".** Open a file whose only name is new, go on, and press Undo. The warning about what's left out does show, under the figures.
7. **A browser that's set to Spanish (Spain) refuses counts as the page writes them.** A "Keep back" count of `1,000` or `1.000` gets "Say how many notes, from 1 to 6,000", while `1000` works. Loads and low marks are refused likewise. Mexican Spanish and US English accept `1,000`.

## 2027-01-08, second review, at fa23dcc

**No bug found:** no wrong answer, panic or long wait. Work was lost only as points 2, 5 and 8 say.

### What was tried

All of this was on the built page, in Chromium, and looks where the first review didn't.

- Two long sessions, of 584 random steps in all, that mixed rules, machines, Undo, pinning, files and weekends. After every third step the page matched a freshly loaded one, chart and grid included. Downloads opened with the same figures, with names such as `ATM "7"`, `a;b;c;d;e` and `__proto__`.
- Files with extra columns, quotes left open in those, mixed encodings, a million rows or 20 MB of noise, and one mended and chosen again. Each was read as README.md says, or rejected with a reason, in 5 s at most.
- Storage that's blocked, coming Back to a page that another tab has changed, a killed browser, and a change made in a tab from before "Keep back".
- Changing the plan or the weekend under the journal's page, filter and order. Undo while a rule is lifted, dragging in a list that scrolls, the slider against typed amounts, and Replay with 20,000 withdrawals.
- Touch (emulated), a short window, high contrast and printing.

### For the owner to decide

The first review's seven points are still open. These are new.

1. **Scrolling past the chart with a finger changes the time.** At a phone's size, put a finger on the middle of Friday and swipe straight up. The page scrolls, but Sun 16:00 also becomes Fri 12:00, and "92 of 180 amounts impossible" becomes "0 of 180". The figures are right for the time shown. It looks unintended, since a comment in chart.stet means to allow for scrolling. Should only a tap or a sideways drag move the time?
2. **One click in an old tab replaces her plan.** Keep a tab from before "Keep back" open. In a new tab, add a machine and a "Keep back" rule. Then switch a rule off in the old one. The new tab goes back to the opening rules and machines, with no notice and no Undo. Her plan is left in storage as `plan.unread`, which the page never offers. README.md says to reload such a tab, but the tab says only that it couldn't read the plan. Should the page offer that copy back?
3. **The forecast for a rule that's off shows no effect, and doesn't say why.** Switch the opening rule 1 off, edit it, and change its count to 9. The forecast is "Refused: 24 → 24", and the editor doesn't say that the rule is off. Once it's saved and switched on, 357 are refused. Should the editor say so, or forecast it as on?
4. **A file's other columns are ignored without a word.** With a `date` column, 150 withdrawals of $5,000 at Mall on each of two Fridays are replayed as one Friday, and 27 are refused. One Friday alone has no refusals. Rows whose `status` is `declined` or `reversed` are paid too. Should the page name the columns that it ignores?
5. **A pinned plan can't be seen or brought back.** Pin a plan, choose an example and reload. The old rules still give the "Pinned" figures, but nothing shows what they were, and Unpin forgets them with no Undo. Should there be a way back to the pinned plan?
6. **In high contrast, the grid marks nothing.** With the system's forced colors, all 180 amounts and the legend's three keys look alike, though the sentence above the grid is still right. In print, "Lost later" has no mark, and the chart is blank after the time on show. Should the marks have more than a background color?
7. **"Customers first" gives the fewest customers a small note.** It's described as "Plenty of small notes, with no thought for Sunday". On the opening weekend 41% get one, against 49% with no rules, and refusals start at Fri 11:49. Should its description warn of that?
8. **A browser that's killed can lose the last change.** A rule that was deleted 2 s before the kill was back afterwards, while one deleted 8 s before stayed deleted. README.md doesn't name this limit. Is it acceptable?
