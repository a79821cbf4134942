# Notes

## Open questions about the spec
1. Should a rule that is kept under a series' old name still get the warning that it applies to no
   case? For now it does, unless it is lent, though deleting it would keep what a removed case reaches.
2. Should a register that is empty or damaged count as having lost entries? For now it doesn't, so a
   leftover row can still get the blame from every command but `audit`, which names the damage.

## Rules that must always hold
1. A hold protects its case and everything that case relies on, however long the chain.
2. No folder goes before the last of its periods has ended, and a missing trigger date means keep.
3. An open case is kept, and reopening a case restarts its clock.
4. A folder that any rule marks for permanent transfer is never destroyed.
5. Nothing is disposed of unless somebody approved it, and it is still due as they approved it.
6. Every folder disposed of has exactly one register entry, even after a crash, and no entry is ever
   changed or lost.
7. No line of the five files is ever swallowed by another row.
8. A case with a missing event date is never disposed of, nor is a case whose period waits for it as
   an appeal.
9. No period starts before its case's closure.
10. No folder is disposed of while an open case reaches it. A case reaches every other case that a
    hold on it would protect.
11. No folder goes before every period that it borrows has ended, and none that borrows a transfer
    is destroyed.
12. No folder is due sooner than its own periods allow.
13. A row that names a case which is in neither cases.csv nor the register stops every command.
14. The rules on removed cases change no answer for an office that has removed none.
15. No folder is disposed of while a case whose series has no rule reaches it.
16. No folder gets an entry while it contains a missing case's folder. A case is missing if it is
    listed, and has no entry and no directory of its own in folders/ or staging/.

## Other rules
- A folder is one directory for each case. An empty directory can stand for a paper folder.
- The latest ending sets a folder's date, but it is transferred if any of its rules says so, even
  one that ends earlier.
- A folder is kept through the last day of its period, and is due on the next. Today is the date in
  the machine's time zone.
- A period of months or years ends on the same day of the month, or on the last day of a shorter
  month. One that ends after the year 9999 keeps the folder.
- Every recorded event counts, however late it is, so `--on` is a forecast and can't rebuild the past.
- A case with a missing event date has the reason `an event's date is missing`, unless it is held.
  `explain` lists such events first. As an open case, it keeps what it reaches.
- If a case is closed twice, the later closure counts. If it is closed and reopened on the same day,
  it is open until a closure on a later day.
- A case's appeals have finished when all of them, and their own appeals, are closed. The period
  starts at the last of those closures, or at a `no_appeal` event if that is later.
- If the closure that stands is later still, the period starts then. It is explained as `when it was
  closed`, or as `when it was closed again` after a reopening or an earlier closure.
- With neither an appeal nor a `no_appeal` event, the trigger date is missing, so the folder is kept.
- After a reopening, an earlier `no_appeal` no longer counts. A second closure with no reopening
  recorded needs no new one.
- A hold protects as soon as it is recorded, and through the day of its release. It reaches through
  cases that have already been disposed of.
- A case and its appeal rely on each other, so a hold on either protects the other.
- Every row of cases.csv reaches, lends and blocks, even one that has been disposed of.
- A case is removed if it has a register entry and isn't in cases.csv, by exactly that id. Its
  leftover rows count like any others: it is held, reaches and finishes as an appeal by them, and it
  lends by the series in its entry. Where order matters, removed cases follow those of cases.csv, in
  the register's order.
- Any leftover row of a removed case may be deleted. It then protects nothing, and nothing notices.
- A removed case's entry shows that it was closed by its `keep_until`. So with no closure that
  stands, it is open only if it has a reopening on or after that day, or an event with no date.
- A period that runs from a removed case's deleted closure hasn't started, however long ago that was.
  The reason is `the closure of appeal A-401 is no longer recorded` or `NAME-1 of N-201 hasn't
  started`, and `explain` says that the closure is no longer recorded.
- If a removed case's last closure is earlier than its entry shows, all its closures count as
  deleted. `when it was closed again` shows the day as `when it was closed` does.
- An entry's period is borrowed if it is named `X of Y`, where Y is a case or X is a rule that lends,
  and no rule has that whole name. Any other name is the case's own, even if that rule has gone.
- `blockers` never lists a removed case, and doesn't count a folder that only removed cases block.
- A removed case is never due, so its folder stays in staging/ until its row is put back. `explain`
  shows just its entry, and says if that is unfinished.
- `open case A-402 relies on it` is the reason only for a folder that would otherwise be due, by its
  borrowed periods too. It names the first such case in cases.csv. Closing that case starts no new
  period for the folder.
- A series that the schedule lacks is another folder's reason only if that folder would otherwise be
  due, and no open case reaches it. It names the first such case, and that case's first such series.
- A case lends the period of each of its `_with_references` rules to every case that it reaches,
  whatever keeps the lender itself. It never stands in for a missing rule of the folder's own series.
- A borrowed period that hasn't started keeps the folder with no date. That reason ranks just after
  the folder's own periods that haven't started.
- A period hasn't started if its trigger date is missing. One whose trigger is recorded for a later
  day already has its dates, and is lent with them.
- Where several periods could be named, the folder's own come first, then the order of cases.csv,
  then that of the schedule. One that ends after the year 9999 isn't named, borrowed or not.
- `explain` shows each borrowed period, and each case that reaches the folder and is open or has a
  series with no rule, in the order of cases.csv, with a shortest chain of links. In a circle, a case
  isn't listed for itself.
- `blockers` counts a folder if it has no register entry, and would be due but for the cases that
  reach it. So a held folder isn't counted, and one with a borrowed period still running is.
  Most folders come first, then the order of cases.csv.
- `explain` shows each hold that protects the case on that day, and the preview names the nearest.
- A case in a series that the schedule lacks is kept.
- Each rule that applies to no case gets one warning, in the schedule's order. Every row of
  cases.csv counts, even one that has been disposed of. A removed case counts only for a rule that
  it lends along a link. `explain` and `audit` don't warn.
- The schedule is refused if two of its series differ only in capitals, in spacing or in characters
  that can't be seen.
- A missing file, an invalid row, or a row that names an unknown case stops every command. Extra
  columns and blank rows are ignored, and cells may be separated by commas or semicolons.
  An apostrophe that guards a cell from a spreadsheet, as in `'007`, is dropped.
- A line break that is refused is reported at the line where its row begins. Headings, extra columns
  and blank rows are checked too. The approval sheet and the register may have line breaks.
- A row of blank cells is ignored above and below the header, in the five files and the approval
  sheet, whatever its width and its separator. Line numbers in messages count it. A line inside a
  quoted cell is no row.
- A case's id is its folder's name, so it can't begin with a dot or contain a slash, and two ids
  can't differ only in capitals. That goes for a removed case's too, unless both have entries.
- An approval lapses if its case's action or date has changed, even by a borrowed period. One refused
  folder doesn't stop the others, but a disk error before the register is saved stops the whole batch.
- A folder that is missing, or is a symbolic link, is refused and gets no entry. No link inside the
  office's directory is followed.
- Of several missing cases' folders inside one, the first in cases.csv is named. A symbolic link is
  no directory, either there or as a case's own. Hidden directories are searched too.
- A folder with a directory that the user may not read is refused, since it can't be searched.
- A folder that already has its entry stays in staging/ while it contains a missing case's folder.
- A case whose id is too long for the disk is refused as one whose folder is missing.
- A transfer never replaces anything, and transferred/ has to be on the same disk as folders/.
- A register with fewer entries than register.count says stops every command but `audit`, which
  reports it. If the count is missing, the register is taken as it is, until a disposal counts it.
- If the register is refused and the five files have a mistake, the mistake is reported, unless it
  is an unknown case that the register's file mentions, or that file can't be opened. `audit`
  reports a damaged register first. A case whose entry has been lost is unknown, and not removed.
- If register.count shows a loss, that is reported after any unknown case, even by `audit`. A
  register or a count that can't be read shows none.
- A case in the register is never disposed of again, even if its folder is restored.
- `dispose` reads the records once more after it has saved the entries. If a hold or another change
  has arrived by then, the folder stays in staging/ and is reported by each run, until it is due
  again as its entry says, or somebody moves it.
- If one of the five files changes after that reading, `dispose` finishes the folder in progress and
  stops. The rest wait in staging/ for the next run.
- An entry stands if a hold arrives after it is made. Its `disposed_on` is the day on which it was
  entered, even if a crash or a hold delays the folder in staging/.
- A folder that has an entry but is still in staging/ is left out of the preview and the proposal.
  `explain` and `audit` say that its disposal is unfinished.
- `dispose` silently leaves alone a plain file in staging/, such as Thumbs.db, whose name is in
  neither cases.csv nor the register. `audit` reports that it belongs to no case. Anything else there
  that has no entry is put back in folders/. Both ignore names that begin with a dot.
- Destroying a folder removes its files. It doesn't overwrite the disk or reach backups.
