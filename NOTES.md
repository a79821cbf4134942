# Notes

## Open questions about the spec
Where SPEC.md is silent, the program takes the reading that keeps a folder.

1. **When periods disagree on the action, which action wins?** The latest ending sets the date. But
   the folder is transferred if any of its rules says so, even one that ends earlier, since a
   destruction can't be undone.
2. **What if a period starts at the end of an appeal, and there is no appeal?** The trigger date is
   missing, so the folder is kept. The office can record a `no_appeal` event, and the period then
   starts on that day.
3. **Does a case rely on its appeal, or the appeal on the case?** Both, so a hold on either protects
   the other.
4. **Does a cross-reference keep a folder when there is no hold?** No. If an open case relies on a
   folder that is due, the approver is warned.
5. **What is a folder?** One directory for each case. An empty directory can stand for a paper
   folder.

## Rules that must always hold
1. A hold protects its case and everything that case relies on, however long the chain.
2. No folder goes before the last of its periods has ended, and a missing trigger date means keep.
3. An open case is kept, and reopening a case restarts its clock.
4. A folder that any rule marks for permanent transfer is never destroyed.
5. Nothing is disposed of unless somebody approved it, and it is still due as they approved it.
6. Every folder disposed of has exactly one register entry, even after a crash, and no entry is ever
   changed or lost.
