# Reviews

## 2027-01-08, at 4843fd2

Three bugs, all with removed cases. Each input starts from a copy of example/, on 2027-01-08. To
"dispose of" a case, run `propose`, approve just its row, and run `dispose`.

### Bugs, worst first

**1. After a series is renamed, a removed case lends nothing, and a permanent folder is destroyed.**

- Input:
  1. In schedule.csv, make NAME-1's action `transfer_with_references`. In links.csv, change
     `A-402,relies_on,M-101` to `N-201,relies_on,M-101`. Add `N-202,names,Other` to cases.csv, with
     a folder.
  2. Dispose of N-201.
  3. Rename the series `names` to `name_changes`, everywhere in schedule.csv and cases.csv. The
     preview still has `M-101  transfer  2023-11-20  NAME-1 of N-201: …`.
  4. Delete N-201's row from cases.csv, as README.md allows, and leave all its other rows. Steps 3
     and 4 may come in either order.
- Right answer: M-101 is still transferred, or else it is kept or the office is told. The rule and
  the link are still there, and NOTES.md's rule 11 says that no folder that borrows a transfer is
  destroyed. README.md does say that a removed case lends by its entry's series. But the office has
  renamed the series in every file that it may edit, and an entry must never change.
- What it did: `M-101  destroy  2020-12-31`, and then `M-101 destroyed, entry 2`, with exit code 0
  and nothing on standard error. `explain` no longer mentions N-201, and `audit` finds nothing. A
  running period is lost too: if step 3 also makes NAME-1 30 years, step 4 turns `keep  2043-11-20`
  into `destroy  2020-12-31`.

**2. Deleting a removed case's last closure revives an earlier one, and a folder goes years early.**

- Input:
  1. Make APP-1's period 1 year. Replace A-401's event with `A-401,closed,2017-01-10` and
     `A-401,closed,2025-06-01`.
  2. Dispose of A-401, and delete its row from cases.csv. The preview has `C-301  keep  2028-06-01`.
  3. Delete `A-401,closed,2025-06-01`.
- Right answer: C-301 is kept. The ticket lets staff delete leftover rows. README.md advises them to
  wait, but says that a folder which waits for the appeal "is then kept until the closure is put
  back". A-401's entry still reads `1 year from 2025-06-01, when it was closed`.
- What it did: `C-301  destroy  2022-02-28`, and then `C-301 destroyed, entry 2`, with no warning.

**3. An id that differs from a removed case's only in capitals is accepted.** This one is minor.

- Input: dispose of N-201 and delete its row. Add the case `n-201,moves,New` with a folder, the event
  `n-201,closed,2010-01-01`, and a hold meant for it but typed as `H-9,N-201,2026-01-01,,x`.
- Right answer: exit code 2, as it is while N-201 is listed. NOTES.md says that two ids can't differ
  only in capitals.
- What it did: the hold went to the removed case, and `n-201 destroyed, entry 2`. The register has
  both spellings, and `audit` finds nothing.

### For the owner to decide

Each was tried, and could hurt. README.md or NOTES.md already named 4 to 8.

1. **Should a case whose series has no rule keep what it reaches?** After step 1 of bug 1, type
   N-201's series as `Names;moves`. N-201 is kept, but M-101 is destroyed and not transferred. There
   is no warning, since N-202 uses the rule, and `blockers` is empty.
2. **Should a folder be searched for other cases' folders before it goes?** With held M-103 moved to
   folders/M-101/M-103, destroying M-101 destroys both, and M-103 gets no entry. It is the same if
   folders/M-103 is a link to there. Only `audit` notices that M-103 is out of place.
3. **Should the program notice that one of the five files has lost rows?** With holds.csv cut after
   line 2, held C-303 is due. With events.csv cut after line 3, reopened M-102 is due.
4. **May a removed case's links be deleted?** With a hold on removed N-201 and
   `N-201,relies_on,C-301`, deleting that link makes C-301 due, with no message.
5. **May removing a row close an open case?** Let N-201 rely on M-101 in place of A-402, dispose of
   it, and then record `N-201,reopened,2022-05-01`. M-101 is kept for the open case. Delete just
   N-201's row in cases.csv, and M-101 is destroyed. README.md says to leave a reopened case's row,
   but `explain N-201`, which it tells staff to consult, doesn't show the reopening.
6. **Should a reused id be reported?** A new case that is given removed N-201's id has no row in the
   preview. Only `audit` notices, by its folder.
7. **Should a lost register be named as the cause?** Remove N-201 and delete register.csv. Even
   `audit` says only `events.csv, line 7: case N-201 isn't in cases.csv`, though register.count shows
   the loss. The ticket asks for that message, but it invites staff to delete rows that protect folders.
8. **Are a file's size and time enough to notice an edit during a run?** When a hold's release was
   changed from 2020 to 2030 in the middle of a batch, and the file's time was put back, its folder
   was destroyed.

### Tried, with nothing found

- 1,500 generated offices against a separate model, each through three rounds of disposals, removals,
  deleted events and new links and holds. Decisions, dates and `blockers` agreed. They included
  circles, leap days, and periods and holds that end today.
- Until a case was removed, those offices got the same output from `preview`, `blockers`, `propose`,
  `explain` and `audit` as from the build before the ticket.
- About 3,600 odd ids, titles, series and approvers, through the sheet, the register and removal.
  Odd dates, words for yes, and time zones.
- 120 kills during `dispose`, with two runs at once after every third. A register cut short or
  emptied, a removed case's folder in staging/, a restored folder, and a full standard output.
- Links in place of the office, holds.csv, folders/ and transferred/. `propose` piped into `dispose`,
  and a sheet kept inside the folder that it approves.
- 300,000 cases with 2,000 rules, a chain of 100,000 links, or 100,000 cases in one appeal: under 3
  seconds a command. A chain of 5,000 appeals took 2 seconds, and disposing of 19,000 folders took 5.
