# What each version of the page saved

This folder has the forms that earlier versions saved, and turns them into today's types as they're read. Nothing but an `upgrade` uses them. Each file is a part of the module that has today's type, since an upgrade has to write that type's private fields.

A plan is under the keys `plan` and `pinned`. A file's traffic is under `weekend` while the file is in use, and under `file`, where its field is called `visits`. Each record counts its own versions in `stet_version`, and a record that has none is version 1.

| The page had | Its plan | Its fleet | Its traffic |
|-|-|-|-|
| **Five machines,** one at each location, with no names and one size of slot | 1, `FiveMachinePlan` | None | 1, a `FiveMachineRow` for each withdrawal |
| **Verbatim names,** in which every space and zero-width character counted | 2, `Plan` | 1, `VerbatimFleet` | 2, `VerbatimTraffic` |
| **Today's names** | 2, `Plan` | 2, `Fleet` | 3, `Traffic` |

Two changes needed no new version. The key `file` came while there were five machines, and "Keep back" came while names were verbatim.

`stet check` can follow a rename or a move of this code. Another edit, even `internal` in place of `pub`, can make it ask you to vouch that old saves read as before.

Besides the tests here, site/src/old_saves.tests opens the page on texts that those versions saved.
