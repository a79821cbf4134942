# Notes

README.md says what it means for a case to reach another, and to be removed or missing.

## Rules that must always hold
1. A hold protects its case and everything that case relies on, however long the chain.
2. No folder goes before the last of its periods has ended, both its own and those that it borrows,
   and a missing trigger date means keep.
3. An open case is kept, no period starts before its case's closure, and reopening a case restarts
   its clock.
4. A folder that any rule marks for permanent transfer, even a borrowed one, is never destroyed.
5. Nothing is disposed of unless somebody approved it, and it is still due as they approved it.
6. Every folder disposed of has exactly one register entry, even after a crash, and no entry is ever
   changed or lost.
7. No line of the five files is ever swallowed by another row.
8. A case with a missing event date is never disposed of, nor is a case whose period waits for it as
   an appeal.
9. No folder is disposed of while it is reached by an open case, or by one whose series has no rule.
10. A row that names a case which is in neither cases.csv nor the register stops every command.
11. No folder gets an entry while it contains a missing case's folder.

## Other rules

### Reading the files
- A missing file or an invalid row stops every command. Extra columns are ignored, and cells may be
  separated by commas or semicolons. An apostrophe that guards a cell from a spreadsheet, as in
  `'007`, is dropped.
- A row of blank cells is ignored above and below the header, in the five files and the approval
  sheet, whatever its width and its separator. Line numbers in messages count it. A line inside a
  quoted cell is no row.
- A line break that is refused is reported at the line where its row begins. Headings, extra columns
  and blank rows are checked too. The approval sheet and the register may have line breaks.
- A case's id is its folder's name, so it can't begin with a dot or contain a slash, and two ids
  can't differ only in capitals. That goes for a removed case's too, unless both have entries.
- The schedule is refused if two of its series differ only in capitals, in spacing or in characters
  that can't be seen.
- A register with fewer entries than register.count says stops every command but `audit`, which
  reports it. If the count is missing, the register is taken as it is, until a disposal counts it.
- If the register is refused and the five files have a mistake, the mistake is reported, unless it
  is an unknown case that the register's file mentions, or that file can't be opened. `audit` reports
  a damaged register first. Every command follows an unknown case with any loss of entries, provided
  that the register and its count can both be read.

### Periods
- A folder is kept through the last day of its period, and is due on the next.
- A period of months or years ends on the same day of the month, or on the last day of a shorter
  month. One that ends after the year 9999 keeps the folder.
- If a case is closed and reopened on the same day, it is open until a closure on a later day.
- A case's appeals have finished when all of them, and their own appeals, are closed. An `appeal_end`
  period starts at the latest of those closures, any `no_appeal` event, and the case's own closure.
  The last is explained as `when it was closed`, or as `when it was closed again` after a reopening
  or an earlier closure. A second closure with no reopening recorded needs no new `no_appeal`.
- A period hasn't started if its trigger date is missing. One whose trigger is recorded for a later
  day already has its dates, and is lent with them.
- A case lends even while it is itself kept, but a borrowed period never stands in for a missing
  rule of the folder's own series.
- Closing an open case starts no new period for the folders that it kept.
- A hold protects as soon as it is recorded, and through the day of its release.

### Cases that have been disposed of
- A case that has an entry but is still listed counts like any other row of cases.csv, for what it
  reaches, lends and blocks, and for the warnings. It is never disposed of again, even if its folder
  is restored.
- A removed case is matched to its entry by exactly its id. In the order of cases.csv, the removed
  cases come last, in the register's order.
- If a removed case's last closure is earlier than its entry shows, all its closures count as
  deleted. `when it was closed again` shows the day as `when it was closed` does. A period that runs
  from a deleted closure hasn't started, however long ago that was. The reason is `the closure of
  appeal A-401 is no longer recorded` or `NAME-1 of N-201 hasn't started`, and `explain` says that
  the closure is no longer recorded.
- An entry's period is borrowed if it is named `X of Y`, where Y is a case or X is a rule that lends,
  and no rule has that whole name. Any other name is the case's own, even if that rule has gone.

### Reasons and reports
- A case with a missing event date has the reason `an event's date is missing`, unless it is held.
  `explain` lists such events first.
- A borrowed period that hasn't started keeps the folder with no date. That reason ranks just after
  the folder's own periods that haven't started.
- A case that is open, or has a series with no rule, is another folder's reason only if that folder
  would otherwise be due, by its borrowed periods too. The first open case in cases.csv is named, or
  else the first with such a series, and its first such series.
- Where several periods could be named, the folder's own come first, then the order of cases.csv,
  then that of the schedule. One that ends after the year 9999 isn't named, borrowed or not.
- `explain` shows each hold that protects the case on that day, and the preview names the nearest.
- `explain` shows each borrowed period, and each case that reaches the folder and is open or has a
  series with no rule, in the order of cases.csv, with a shortest chain of links. In a circle, a case
  isn't listed for itself.
- `blockers` doesn't count a folder that has an entry, but does count one with a borrowed period
  still running. Most folders come first, then the order of cases.csv.
- Each rule that applies to no case gets one warning, in the schedule's order. A removed case counts
  only for a rule that it lends along a link.
- A folder that has an entry but is still in staging/ is left out of the preview and the proposal.
  `explain` and `audit` say that its disposal is unfinished, even if its case has been removed.

### Disposing of folders
- A folder is one directory for each case. An empty directory can stand for a paper folder.
- An approval lapses if its case's action or date has changed, even by a borrowed period. One refused
  folder doesn't stop the others, but a disk error before the register is saved stops the whole batch.
- A folder is refused, and gets no entry, if it is missing, is a symbolic link, or has an id that is
  too long for the disk. No link inside the office's directory is followed.
- A transfer never replaces anything, and transferred/ has to be on the same disk as folders/.
- The search for missing cases' folders includes hidden directories, and names the first case in
  cases.csv. A symbolic link is no directory, either there or as a case's own. A folder with a
  directory that the user may not read is refused, since it can't be searched.
- `dispose` reads the records again once it has saved the entries. A folder that is no longer due
  stays in staging/ and is reported by each run, until it is due again as its entry says, or somebody
  moves it. The entry stands, and its `disposed_on` is the day on which it was entered, whatever
  delays the folder.
- If one of the five files changes after that reading, `dispose` finishes the folder in progress and
  stops. The rest wait in staging/ for the next run.
- `dispose` silently leaves alone a plain file in staging/, such as Thumbs.db, whose name is in
  neither cases.csv nor the register. `audit` reports that it belongs to no case. Anything else there
  that has no entry is put back in folders/. Both ignore names that begin with a dot.
