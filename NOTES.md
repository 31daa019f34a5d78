# Notes

## Rules that must always hold
1. Saved or not, an edit becomes permanent only if its subtransaction and every ancestor succeeded,
   and going back didn't undo it.
2. The change lands on every vault, with all of its edits, or on none. A decision never changes.
3. A failed branch restores exactly the revisions that its parent saw. Its saved edits go too, even
   if their vault was down when it failed.
4. A vault that lost needed tentative work in a crash votes no. Losing only a failed branch's edits
   doesn't cause a no.
5. Every orphan is stopped, and its edits are undone, before any vault votes.
6. Once the faults are over, every vault learns the outcome. A change is aborted only if it failed,
   its own vault crashed before deciding and it couldn't go back to a save, needed work was lost, or
   it was undecided at the deadline.
7. No crash loses an edit once its save is complete. A save puts no other edits on disk than the
   subtransaction's own and those handed up to it.
8. Going back restores exactly the revisions seen at the save, less any unsaved edit that a crash
   erased.
9. No work starts, goes on or goes back after the deadline, and a change that's undecided then never
   commits. A deadline that falls after every vault has the outcome changes nothing that's printed.
10. A label in the report or the trace stands for one attempt only.

## Other rules that a user would notice
**Plans**
- A plan has one change, and part names are unique across vaults.
- Two siblings' names count as the same if they're printed the same. A report prints each control
  character as U+FFFD, and leaves out invisible direction marks.
- Times and starting revisions go from 0 to 4294967295. So every outage ends, and since `--loss` is
  at most 99, so does every run.

**Work and the vote**
- Siblings run in order. Only orphans run beside the live work.
- Each surviving edit raises its part's revision by one, even if the design is the same. An undone
  edit's number is used again.
- The vote waits for every vault, even one that the change needs no edit from.

**Crashes**
- If a child's vault crashes after the child has ended, but before its parent has heard, the child
  is retried as lost, even if it had saved. But a result that was already on its way still counts if
  it arrives first.
- Once a parent has heard of a child's success, a crash that loses the child's unsaved edits goes
  unnoticed until a save needs them, or else until the vote. Until then, later work there sees the
  permanent revisions, with any saved edits on top.
- If the change's own vault crashes before it has decided, the change aborts when that vault
  restarts, unless it goes back to a save. If that restart is at or after the deadline, the reason
  is the deadline.

**Saves and going back**
- A save that needs no vault but its own takes no time. Any other asks again as often as a waiting
  parent does. It waits even for a vault whose edits were all saved before, but acts on the first
  report of a loss without waiting for the other vaults.
- If a parent and its descendant have both saved, and their one vault crashes, only the parent goes
  back. It cancels the descendant, which isn't listed as an orphan.
- A subtransaction with a save goes back even if the same crash erased its parent, or aborted the
  change. It's then stopped as an orphan.

**Time**
- `--timeout` is rounded up to a multiple of 5 ms. It limits a vault's silence, and not how long a
  child may work. A parent asks five times in each timeout, so it cancels as much as a fifth late.
- Within one millisecond, the change's beginning or the deadline comes first, then crashes and
  restarts in the plan's order, and then packets and timers. So a change whose own vault crashes at
  0 begins, and aborts unless it has saved by then.
- A vault's packets to itself are never delayed, lost or repeated.

**The report and the trace**
- "Failed attempts" gives each failure as the parent saw it, even if the parent is an orphan. So a
  child whose parent hadn't heard of its failure is left out if the parent was lost or stopped, and
  is listed as undone if the parent went back.
- "Orphans stopped" includes an attempt that was still running after its parent timed out on it. It
  leaves out one that had already finished, or had crashed and not gone back, whose edits go all the
  same.
- In the trace, the change's own vault `decides to abort` just after it `gives up at the deadline`.
- The edits that a vault drops in an abort get no `undoes` lines.
