# Reviews

## 2027-01-08, at 4843fd2

Three bugs, all with removed cases. Each input starts from a copy of example/, on 2027-01-08. To
"dispose of" a case, run `propose`, approve just its row, and run `dispose`.

### Bugs, worst first

**1. After a series is renamed, a removed case lends nothing, and a permanent folder is destroyed.**

- Input:
  1. In schedule.csv, make NAME-1's action `transfer_with_references`. In links.csv, change
     `A-402,relies_on,M-101` to `N-201,relies_on,M-101`. Add `N-202,names,Other` to cases.csv, with
     a folder.
  2. Dispose of N-201.
  3. Rename the series `names` to `name_changes`, everywhere in schedule.csv and cases.csv. The
     preview still has `M-101  transfer  2023-11-20  NAME-1 of N-201: …`.
  4. Delete N-201's row from cases.csv, as README.md allows, and leave all its other rows. Steps 3
     and 4 may come in either order.
- Right answer: M-101 is still transferred, or else it is kept or the office is told. The rule and
  the link are still there, and NOTES.md's rule 11 says that no folder that borrows a transfer is
  destroyed. README.md does say that a removed case lends by its entry's series. But the office has
  renamed the series in every file that it may edit, and an entry must never change.
- What it did: `M-101  destroy  2020-12-31`, and then `M-101 destroyed, entry 2`, with exit code 0
  and nothing on standard error. `explain` no longer mentions N-201, and `audit` finds nothing. A
  running period is lost too: if step 3 also makes NAME-1 30 years, step 4 turns `keep  2043-11-20`
  into `destroy  2020-12-31`.

**2. Deleting a removed case's last closure revives an earlier one, and a folder goes years early.**

- Input:
  1. Make APP-1's period 1 year. Replace A-401's event with `A-401,closed,2017-01-10` and
     `A-401,closed,2025-06-01`.
  2. Dispose of A-401, and delete its row from cases.csv. The preview has `C-301  keep  2028-06-01`.
  3. Delete `A-401,closed,2025-06-01`.
- Right answer: C-301 is kept. The ticket lets staff delete leftover rows. README.md advises them to
  wait, but says that a folder which waits for the appeal "is then kept until the closure is put
  back". A-401's entry still reads `1 year from 2025-06-01, when it was closed`.
- What it did: `C-301  destroy  2022-02-28`, and then `C-301 destroyed, entry 2`, with no warning.

**3. An id that differs from a removed case's only in capitals is accepted.** This one is minor.

- Input: dispose of N-201 and delete its row. Add the case `n-201,moves,New` with a folder, the event
  `n-201,closed,2010-01-01`, and a hold meant for it but typed as `H-9,N-201,2026-01-01,,x`.
- Right answer: exit code 2, as it is while N-201 is listed. NOTES.md says that two ids can't differ
  only in capitals.
- What it did: the hold went to the removed case, and `n-201 destroyed, entry 2`. The register has
  both spellings, and `audit` finds nothing.

### For the owner to decide

Each was tried, and could hurt. README.md or NOTES.md already named 4 to 8.

1. **Should a case whose series has no rule keep what it reaches?** After step 1 of bug 1, type
   N-201's series as `Names;moves`. N-201 is kept, but M-101 is destroyed and not transferred. There
   is no warning, since N-202 uses the rule, and `blockers` is empty.
2. **Should a folder be searched for other cases' folders before it goes?** With held M-103 moved to
   folders/M-101/M-103, destroying M-101 destroys both, and M-103 gets no entry. It is the same if
   folders/M-103 is a link to there. Only `audit` notices that M-103 is out of place.
3. **Should the program notice that one of the five files has lost rows?** With holds.csv cut after
   line 2, held C-303 is due. With events.csv cut after line 3, reopened M-102 is due.
4. **May a removed case's links be deleted?** With a hold on removed N-201 and
   `N-201,relies_on,C-301`, deleting that link makes C-301 due, with no message.
5. **May removing a row close an open case?** Let N-201 rely on M-101 in place of A-402, dispose of
   it, and then record `N-201,reopened,2022-05-01`. M-101 is kept for the open case. Delete just
   N-201's row in cases.csv, and M-101 is destroyed. README.md says to leave a reopened case's row,
   but `explain N-201`, which it tells staff to consult, doesn't show the reopening.
6. **Should a reused id be reported?** A new case that is given removed N-201's id has no row in the
   preview. Only `audit` notices, by its folder.
7. **Should a lost register be named as the cause?** Remove N-201 and delete register.csv. Even
   `audit` says only `events.csv, line 7: case N-201 isn't in cases.csv`, though register.count shows
   the loss. The ticket asks for that message, but it invites staff to delete rows that protect folders.
8. **Are a file's size and time enough to notice an edit during a run?** When a hold's release was
   changed from 2020 to 2030 in the middle of a batch, and the file's time was put back, its folder
   was destroyed.

### Tried, with nothing found

- 1,500 generated offices against a separate model, each through three rounds of disposals, removals,
  deleted events and new links and holds. Decisions, dates and `blockers` agreed. They included
  circles, leap days, and periods and holds that end today.
- Until a case was removed, those offices got the same output from `preview`, `blockers`, `propose`,
  `explain` and `audit` as from the build before the ticket.
- About 3,600 odd ids, titles, series and approvers, through the sheet, the register and removal.
  Odd dates, words for yes, and time zones.
- 120 kills during `dispose`, with two runs at once after every third. A register cut short or
  emptied, a removed case's folder in staging/, a restored folder, and a full standard output.
- Links in place of the office, holds.csv, folders/ and transferred/. `propose` piped into `dispose`,
  and a sheet kept inside the folder that it approves.
- 300,000 cases with 2,000 rules, a chain of 100,000 links, or 100,000 cases in one appeal: under 3
  seconds a command. A chain of 5,000 appeals took 2 seconds, and disposing of 19,000 folders took 5.

## 2027-01-08, a second review, at e90554e

This one looked where the first didn't: at the layout of the CSV files, permissions, odd names on the
disk, and other changes during a run. It found one bug that costs a folder, and three minor ones. The
code hasn't changed since the first, so its bugs stand. Inputs start as they do above.

### Bugs, worst first

**1. Two ditto marks in cases.csv give a case the next one's series, and a permanent folder is
destroyed.**

- Input: put the columns of cases.csv in the order `case,title,series`, which the program accepts.
  Add these rows, each with a folder, and the event `N-202,closed,2020-01-10`. M-104 is a new case,
  so it has no events yet. Dispose of N-202.

      N-202,",names
      M-104,",moves

- Right answer: exit code 2, or else `N-202  keep  2030-01-10  NAME-1: …; then transfer`, as with an
  ordinary title. Its row says `names`, and NOTES.md's rule 4 says that such a folder is never destroyed.
- What it did: `N-202  destroy  2025-12-31  MOVE-1: …`, and then `N-202 destroyed, entry 1`, with exit
  code 0 and no warning. The entry's series is `moves`. The only signs are a garbled title, and that
  `audit` says `folders/M-104 belongs to no case`. With the example's order of columns, N-202 is kept.

**2. `audit` overlooks a folder whose name ends in a space or has a backslash.** Minor.

- Input: copy folders/C-301 to `folders/C-301 `, with a space at the end. Make the directories
  `folders/2019\114` and `staging/M-103 `. Dispose of C-301, and run `audit`.
- Right answer: exit code 1, and a finding for each, as for any other folder that belongs to no case.
  NOTES.md excepts only names that begin with a dot.
- What it did: `The folders agree with the register`, with exit code 0. All three are still there, so
  a copy of a destroyed folder survives unreported.

**3. A blank row or an extra column can stop every command.** Minor.

- Input: add a line with just a space to the end of any of the five files. Or add `,,` to holds.csv.
  Or give holds.csv two extra columns with one heading, as in `hold,case,placed,by,released,by,reason`.
- Right answer: the usual preview. NOTES.md says "Extra columns and blank rows are ignored", and both
  of those blank rows are ignored above the header.
- What it did: exit code 2, with `a row has a different number of cells than the header`, or with
  `two columns have the same name`.

**4. A valid cases.csv with semicolons is refused if its first heading has two lines.** Minor.

- Input: separate the cells of cases.csv with semicolons. Add a first column whose quoted heading is
  `Case`, a line break, and `officer`.
- Right answer: the usual preview, which the same cells get with commas. README.md allows line breaks
  in cases.csv, and NOTES.md allows extra columns and either separator.
- What it did: exit code 2, with `cases.csv, line 2: there's text after a cell's closing quote`.

### For the owner to decide

Each was tried, and could hurt. README.md or NOTES.md already named 7 to 9, and parts of 2 and 5.

1. **Should what the program creates be as private as folders/?** With folders/ at mode 700, the five
   files at 600 and the usual umask, staging/ and transferred/ get 755, and register.csv gets 644. So
   a transferred folder and the titles lose that protection.
2. **Should permissions be checked before a folder is entered?** After `chmod -R a-w folders/C-301`,
   the whole batch is put back on every run. If just C-301/scans is read-only, C-301 gets its entry
   and is half destroyed. After a hold, `explain` then says that `the folder is still in
   staging/C-301`, though decision.txt has gone.
3. **Should Ctrl-C let an approval be taken back?** A batch of 2,000 was stopped just after its
   entries were saved, with every folder intact, and it printed nothing. A second run, whose sheet
   said `no` to them all, destroyed them all.
4. **Should `dispose` notice that register.csv changes during a run?** An older copy was saved over it
   just after 4,000 entries were made. All 4,000 folders were then destroyed, with exit code 0.
   `audit` reported the lost entries afterwards.
5. **How does a folder get back into use once it has an entry?** A case that was reopened during a
   batch, before its folder was moved, still got its entry. `audit` says `run dispose again`, which
   can't help. Move the folder back, as NOTES.md allows, and `explain` says `destroyed on 2027-01-08`.
   The open case is in no preview, and only `audit` shows that its folder exists.
6. **Should a hold on a case that has gone be reported?** Transfer N-201, and then place a hold on it
   while it is still in transferred/. Neither `explain N-201` nor `audit` mentions the hold, so
   nothing tells staff to stop the archive from collecting it.
7. **Should the register be guarded further?** With an entry's approver and day edited, `audit` finds
   nothing. With register.csv and register.count both deleted, `dispose` starts again at entry 1.
8. **Should 1970-01-01 count as a placeholder?** With `C-301,reopened,1970-01-01`, C-301 is destroyed.
9. **Should `blockers` show a folder that waits for a removed case?** Dispose of A-401 with a period of
   1 year, and delete its row and its closure. C-301 is still kept in 2200, and `blockers` omits it.

### Tried, with nothing found

- A folder 3,000 levels deep, one with 200,000 files, and one with a pipe, a name that isn't UTF-8,
  and hard and symbolic links into a held folder.
- Links in place of staging/, register.csv and register.count. A read-only office, register or
  transferred/. A limit on file size while the register is saved. A register with CR LF endings. The
  register keeps its group and mode.
- SIGINT, SIGTERM and SIGHUP, before and after the register is saved, and then a second run. Closed
  standard streams, and a full standard error. A folder that is created again during its disposal.
- Periods from 0 days to beyond any calendar, and malformed ones. `--on` in the years 0 and 9999.
  Swapped arguments, unknown options, and ditto marks for the approver in a proposed sheet.
- A million cases, a third of them linked: `preview` took 4 seconds and `blockers` 9. A batch of
  100,000 folders took 37. A preview with 200,000 holds took 1, and one with 10,000 cases in an appeal
  that has 2,000 appeals of its own took 2.
