# Notes

## Open questions
None.

## Rules that must always hold
1. Saved or not, an edit becomes permanent only if its subtransaction and every ancestor succeeded.
2. The change lands on every vault or on none, and a change that lands has all of its edits.
3. A failed branch restores exactly the revisions that its parent saw. Its saved edits go too, even
   if their vault was down when it failed.
4. A vault that lost needed tentative work in a crash votes no.
5. Every orphan is stopped, and its edits are undone, before any vault votes.
6. Once the faults are over, every vault learns the outcome. A change is aborted only if it failed,
   its own vault crashed before deciding and it couldn't go back to a save, needed work was lost, or
   it was undecided at the deadline.
7. No crash loses an edit once its save is complete. A save puts no other edits on disk than the
   subtransaction's own and those handed up to it.
8. Going back restores exactly the revisions seen at the save, less any unsaved edit that a crash
   erased. Nothing that it undid ever becomes permanent.
9. No work starts or goes on after the deadline.
10. A change that's undecided at the deadline never commits.
11. A deadline that falls after every vault has the outcome changes nothing that's printed.
12. A label in the report or the trace stands for one attempt only.

## Other rules that a user would notice
- Siblings run in order, and there's one change in a run. Only orphans run beside the live work.
- The vote waits for every vault, even one that the change needs no edit from.
- A vault that has voted yes waits for the decision, deadline or not. So it can be left waiting all
  day, if the change's own vault goes down after that yes.
- An aborted change stays aborted.
- Each surviving edit raises its part's revision by one, even if the design is the same. An undone
  edit's number is used again.
- Part names are unique across vaults. Children of different parents may share a name, and the
  names of the change, vaults and parts may hold `#` and `/`.
- Two siblings' names count as the same if they're printed the same. A report prints each control
  character as U+FFFD, and leaves out invisible direction marks.
- Once a parent has heard of a child's success, a crash that loses the child's unsaved edits goes
  unnoticed until a save needs them, or else until the vote. Until then, later work there sees the
  permanent revisions, with any saved edits on top.
- A crash that loses only a failed branch's edits doesn't cause a no.
- If the change's own vault crashes before it has decided, the change aborts when that vault
  restarts, unless it has a complete save and hasn't ended. If that restart is at or after the
  deadline, it aborts even with a save, and the reason is the deadline.
- In the trace, the change's own vault `decides to abort` just after it `gives up at the deadline`.
  As in any abort, the edits that a vault drops get no `undoes` lines.
- A save that needs no vault but its own takes no time. Any other asks again as often as a waiting
  parent does, and acts on the first report of a loss without waiting for the other vaults.
- A save waits for every vault that holds any of its edits, even if they were all saved before.
- A child that failed before its parent had heard is listed as undone if the parent goes back.
- If a parent and its descendant have both saved, and their one vault crashes, only the parent goes
  back. It cancels the descendant, which isn't listed as an orphan.
- A subtransaction with a save goes back even if the same crash erased its parent, or aborted the
  change. It's then stopped as an orphan. Nothing goes back once the deadline has passed.
- An attempt that's still running after its parent timed out on it counts as an orphan too.
  "Orphans stopped" leaves out one that had already finished, or had crashed and not gone back,
  whose edits go all the same.
- "Failed attempts" gives each failure as the parent saw it, even if the parent is an orphan. So it
  leaves out one whose parent was lost or stopped before it heard.
- `--timeout` is rounded up to a multiple of 5 ms. It limits a vault's silence, and not how long a
  child may work. A parent asks five times in each timeout, so it gives up as much as a fifth late.
- If a child's vault crashes after the child has ended, but before its parent has heard, the child
  is retried as lost, even if it had saved. But a result that was already on its way still counts if
  it arrives first, and then the crash is one that came after the parent had heard.
- Within one millisecond, the change's beginning or the deadline comes first, then crashes and
  restarts in the plan's order, and then packets and timers. So a change whose own vault crashes at
  0 begins, and aborts unless it has saved by then.
- Every outage ends and `--loss` is at most 99, so every run ends. Times and starting revisions go
  from 0 to 4294967295.
- A vault's packets to itself are never delayed, lost or repeated.
