# Notes

## Open questions
SPEC.md is a short brief. These are the readings that the program takes, for the owner to confirm.

- **Do siblings run side by side?** Taken as no. A subtransaction runs its steps in order and waits
  for each child, so "the revisions that its parent saw" has one meaning. Only orphans run beside
  the live work. There's one change in a run.
- **Must the vote wait for a vault that's away?** Taken as yes, even if the change needs no edit
  from it. Nobody can tell a vault that's down from one that's cut off and still running an orphan.
- **Is the whole change retried after a no?** Taken as no. Subtransactions are retried, but an
  aborted change is reported and stays aborted.
- **How large and how long are real changes?** Taken as thousands of subtransactions, and hours of
  simulated time. Waits of weeks, or tens of thousands of failures, take minutes (README.md, Size).
  Doing better takes a parent that asks less often as it waits, and packets that carry only news.
- **Must `--timeout` be exact?** Taken as no, as described below. An exact one takes another timer
  for each answer, and would change the times in traces.

## Rules that must always hold
1. An edit becomes permanent only if its subtransaction and every ancestor succeeded.
2. The change lands on every vault or on none, and a change that lands has all of its edits.
3. A failed branch restores exactly the revisions that its parent saw.
4. A vault that lost needed tentative work in a crash votes no.
5. Every orphan is stopped, and its edits are undone, before any vault votes.
6. Once the faults are over, every vault learns the outcome. A change is aborted only if it failed,
   its own vault crashed before deciding, or needed work was lost.

## Other rules that a user would notice
- Each surviving edit raises its part's revision by one, even if the design is the same. An undone
  edit's number is used again.
- Part names are unique across vaults. Subtransaction names needn't be.
- Once a parent has heard of a child's success, a crash that loses the child's edits goes unnoticed
  until the vote, so it isn't retried. Until then, later work there sees the permanent revisions.
- A crash that loses only a failed branch's edits doesn't cause a no.
- If the change's own vault crashes before it has decided, the change aborts when that vault
  restarts. A vault that has voted yes waits for the decision, however long that takes.
- An attempt that's still running after its parent timed out on it counts as an orphan too.
  "Orphans stopped" leaves out one that had already finished or crashed, whose edits go all the same.
- "Failed attempts" gives each failure as the parent saw it, even if the parent is an orphan. So it
  leaves out one whose parent crashed or was stopped before it heard.
- `--timeout` is rounded up to a multiple of 5 ms. It limits a vault's silence, and not how long a
  child may work. A parent asks five times in each timeout, so it gives up as much as a fifth late.
- If a child's vault crashes after the child has ended, but before its parent has heard, the child
  is retried as lost. But a result that was already on its way still counts if it arrives first, and
  if the crash erased that success's edits, the vault votes no.
- Within one millisecond, the change begins first, then come crashes and restarts in the plan's
  order, and then packets and timers. So a change whose own vault crashes at 0 begins, and aborts.
- Every outage ends and `--loss` is at most 99, so every run ends. Times and starting revisions go
  from 0 to 4294967295.
- A vault's packets to itself are never delayed, lost or repeated.
