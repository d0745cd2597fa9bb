# Reviews

## 2027-01-08, at cac9d7e

**No bug found.**

### What was tried

All of this was on the built page, in Chromium.

- 150 generated plans and files, with all five preferences, against a model written for this review. The figures, rule rows, run-out times, grid of amounts, notes paid and outcomes in "Why?" all agreed.
- Some 35 odd CSV files: other separators and line ends, blank lines, repeated columns, stray quotes, huge numbers, one cut short and one given twice. Each was read as it's written, or rejected with a reason.
- 20,000 withdrawals at one machine, at 20 new names, and in the five-machine version's saved form. Each took about a second or less, and the 20 names' download gave the same figures. With 20 "Keep back" rules, 20 full machines and withdrawals of $6,000, the page loaded in 8 s.
- Double clicks, dragging, Undo and Redo, pinning, the editor by keyboard, numbers typed in three browser languages, the journal's search, filter and pages, and a phone's width.
- Two tabs, full storage, a saved plan cut short, and a tab from before "Keep back". That tab said that it couldn't read the plan, and didn't overwrite it.

### For the owner to decide

None of these breaks SPEC.md or README.md, but each could mislead an operator or cost her work.

1. **"Why?" can hide that a higher rule took kept notes.** Load Mall with 10 of each note. Rule 1 includes at least nine $500s, and rule 2 keeps back the last 10. $4,500 is paid as 9 × $500, and rule 2 is "Missed by 9 notes, since no mix meets it". With rule 1 off it's missed by 2, so seven went to the higher rule. Should "Why?" give both numbers?
2. **A doubled space makes a second machine.** 200 withdrawals of $5,000 at `La Merced`, placed at the Market, give 45 refusals under the opening rules. With two spaces in every other row's name, the dialog lists "La Merced" twice, each gets a full load, and nobody is refused. A no-break or zero-width space makes a new name too. Should names that look alike match?
3. **A new "Keep back" rule starts with the suggested rule's stock condition.** On the opening page, add a rule and choose "Keep back", 300 and $200 notes. It applies only "once $200 notes are below 150", so Factory ends with 143 of them, against 288 with "Whatever is left". The editor does show the condition. Should choosing "Keep back" clear it?
4. **A kept cassette can still run out,** which is README.md's open question. With "Keep back the last 20 $200 notes" on top of the opening rules, its row says "Met in 99%", and Village's $200s run out at Sun 21:02.
5. **Removing a machine doesn't ask,** and after a reload its load and slot are gone for good. An example does ask before it replaces her rules.
6. **With every withdrawal left out, the headline is "Every machine pays every customer".** Open a file whose only name is new, go on, and press Undo. The warning about what's left out does show, under the figures.
7. **A browser that's set to Spanish (Spain) refuses counts as the page writes them.** A "Keep back" count of `1,000` or `1.000` gets "Say how many notes, from 1 to 6,000", while `1000` works. Loads and low marks are refused likewise. Mexican Spanish and US English accept `1,000`.
