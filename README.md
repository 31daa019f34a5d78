# changetree

A gearbox redesign touches gears, shafts and housings that are stored on different servers.
changetree simulates such a change, to show how one part of it can fail and be retried while the
whole still commits together. You describe the change and any outages in a text file, called a plan.
The command runs it on a simulated network that delays, loses and repeats packets, and prints which
edits survived and the revision that each part ends on.

This page and the program's reports use these words:
- A **vault** is a server that stores parts. Each part has a design and a revision number. An edit
  makes the part's next revision, which is tentative until the whole change commits.
- A **subtransaction** is a piece of the change that runs on one vault. It can edit that vault's
  parts, and call other subtransactions as its children, so the change is a tree. A child that
  succeeds hands its edits up to its parent.
- A **branch** is a subtransaction with all of its descendants. It fails if that subtransaction
  fails by itself, or if its parent cancels it.
- An **attempt** is one run of a subtransaction, which may be tried several times. Its label is its
  path in the tree, so `gearbox/shaft#2/bore` is the child `bore` of the second try at `shaft`.
- An **orphan** is an attempt that's still running though it or an ancestor has been canceled, as
  happens when its parent's vault crashes. Its work has to be stopped and undone.

## Running a change
This is the plan in examples/alternative.plan. It tries a helical pinion, rejects that, and takes a
herringbone one in its place.

    vault gears
      part pinion r3 spur
    vault housings
      part case r7 cast iron

    change gearbox on housings
      try helical on gears
        edit pinion helical
        reject too much axial load
      or herringbone on gears
        edit pinion herringbone
      edit case ribbed

From the project's top folder, build the program with `stet build`, and then run the plan:

    tmp/main examples/alternative.plan

It prints this report:

    gearbox committed

    Failed attempts:
      gearbox/helical  rejected: too much axial load

    Orphans stopped: none

    Surviving edits:
      pinion  r4  herringbone  by gearbox/herringbone
      case    r8  ribbed       by gearbox

    Part revisions:
      gears     pinion  r3 -> r4  herringbone
      housings  case    r7 -> r8  ribbed

There are two more plans to try. In examples/gearbox.plan, a crash leaves an orphan and the change
still commits. In examples/lost-work.plan, a crash loses an edit and the change aborts.

If you name no plan, the command reads one from standard input. `--trace` first prints what each
vault did, step by step. `--delay`, `--loss`, `--duplicates` and `--seed` set how the network
behaves, `--timeout` and `--tries` set how patient a parent is, and `--deadline` limits the whole
change. `--help` describes each of them. The same plan and options always give the same run.

The exit code is 0 for a commit, 1 for an abort, 2 for bad input and 3 if output was lost. A closed
pipe, as with `| head`, ends the command quietly with 141.

## Writing a plan
Indent with spaces, and declare vaults and parts before you use them. Times are simulated
milliseconds.

| Line | Meaning |
|-|-|
| `vault NAME` | A server. Its parts are indented below it. |
| `part NAME REVISION DESIGN` | A part, and its permanent revision. |
| `change NAME on VAULT` | The top of the tree, with its steps below it. That vault coordinates the commit. |
| `edit PART DESIGN` | Makes the next revision of a part in the vault that this step runs on. |
| `work MS` | Takes some time. |
| `save` | Puts on disk this subtransaction's edits so far, and those handed up to it. It can go back to here. |
| `reject REASON` | Fails this subtransaction. |
| `try NAME on VAULT` | Runs a child, whose steps are below it, and takes over its edits. If the child fails and has no alternative, its parent fails. |
| `or NAME on VAULT` | An alternative to the child above. One with no steps makes that child optional. |
| `crash VAULT at MS for MS` | The vault loses its memory, and restarts later. |
| `isolate VAULT at MS for MS` | The vault keeps running, but off the network. |

A line that starts with `#` is a comment. A comment needs a line of its own, so any other line with
a lone `#` among its words is refused. A `#` that's joined to other characters, as in
`#10-32 screw`, is ordinary text.

A child's name can't hold `#` or `/`, or be that of an earlier child of the same parent.

## What a vault does
- **Edits** stay in their vault's memory until a save or the vote, so a crash can erase them.
- **Retries.** A parent keeps asking after its child. If the child was lost in a crash or goes
  silent, the parent cancels it and tries again, as `name#2`. After a rejection, or the last try, it
  calls the next alternative.
- **Saves.** A `save` asks each vault that holds one of its edits, and no other, and waits until all
  have confirmed. Saved edits outlast crashes, but are still undone if their branch fails or the
  change aborts. If its first save finds that a crash has erased an edit, the subtransaction fails
  as lost.
- **Going back.** A subtransaction goes back to its last complete save when its vault restarts after
  a crash, or when a later save finds an edit erased. Its own later edits are undone, and each child
  that it has called since is canceled, whatever that child saved. It then takes those steps again
  as the same try. Its children continue their numbering, with their full `--tries`, and
  alternatives begin from the first. The change itself goes back too, but nothing that has ended
  does.
- **Orphans.** Every packet lists the failed branches that its sender knows of. The receiver first
  stops their work and undoes their edits.
- **The commit** is led by the change's own vault, in three rounds. Every vault is swept of orphans
  and closed to work. Then each is sent its share of the surviving edits, and votes yes if that's
  exactly what it holds. Then the decision is announced.
- **The deadline.** With `--deadline MS`, each vault that has no outcome by then gives up by itself,
  even if it's isolated, or else as soon as it restarts. It stops its work, drops its tentative
  edits, saved or not, and aborts. The subtransactions that it stops are listed as orphans. A change
  that was undecided is `aborted: the deadline passed`, and an earlier decision stands.
- **A vault that has voted yes waits for the decision,** even past the deadline, since the others
  may have committed. So it can wait all day if the change's own vault is down that long. That vault
  knows the decision, so it never has to wait itself.

NOTES.md has the rules that must always hold, and the finer points.

## What's proved, and what's tested
**Proved of a whole run,** for every plan, and whenever packets, timers and crashes come:
- An edit becomes permanent, or is handed to the report as surviving, only if its subtransaction and
  every ancestor succeeded, and none of them ever failed or was canceled. That includes saved edits,
  and children that going back undid. Nothing else changes a permanent revision
  (`Outcome.keeps_only_successes`). That a subtransaction takes all of its steps before it succeeds
  is only tested.
- When a save is complete, the edits that the subtransaction has collected are on disk in their
  vaults (`Worker.complete_save`). Each stays there through any crash, until its branch fails or is
  canceled, or its vault votes or aborts (`Worker.keeps_saved_edits`). That it has collected every
  edit, and that no other edit is saved, is only tested.
- Work never builds on an edit of a failed branch, wherever that branch failed (`Worker.revise`).
  For an orphan's work, that's only tested.
- A vault undoes a branch only if it has failed or its parent has canceled it, and leaves its other
  edits as they were (`Worker.undo_branch`). That the parent had cause to cancel it is only tested.
- Going back to a save keeps the edits that the subtransaction had collected by then, and drops the
  rest. Each child that has handed up an edit since is canceled. Its vault undoes the
  subtransaction's unsaved edits and those of its later children, and no others (`Worker.go_back`).
  It's only tested that it goes back when it should, that it goes to its latest save and not an
  earlier one, and that its own undone edits never come back. So "no crash loses a saved edit" is
  proved of the disk, but only tested of the change as a whole.

**Proved of one vault:**
- Canceling a branch restores each part to the revision that it had before the branch's edits, if
  the vault had no other edit and no crash meanwhile (src/proofs/restoration.stet).
- Going back leaves just the edits that were there at the save, less any unsaved ones that a crash
  erased. This assumes that only the subtransaction and its later children have edited the vault
  since, and that none of its own later edits was saved (src/proofs/restoration.stet).
- A vault neither runs work nor holds a tentative edit for a branch that it knows has failed. It
  runs nothing once it has been swept of orphans.
- A vault votes yes only if it holds exactly the edits that it's asked about. A crash erases those
  that it has neither saved nor voted for, so one that has lost a needed edit votes no.
- A vault's permanent revisions change only when it commits, and then to the edits it voted for.
- A crash makes a vault forget the results of its subtransactions, and erases those that were
  running with no complete save. It still knows which it had started. No packet reaches it while
  it's down.
- From the deadline on, a vault that's up does no work: no subtransaction starts, edits, saves,
  calls a child or finishes. It has either aborted and dropped its edits, or voted yes
  (`Machine.undergo`). **After a yes, it may still hold the edits that it voted for,** until it
  hears the decision.
- A change that's undecided at the deadline is aborted for that reason, as soon as its own vault is
  up. No decision is ever changed (`Machine.undergo`).

**Proved of the commit's rules,** with any number of vaults, under any crashes, any deadline and any
lost, late or repeated messages (src/proofs/agreement.stet):
- If one vault has committed, every vault has its whole share of the surviving edits on disk, and
  none has aborted.
- No vault is asked to vote while any still takes work.
- The rule for the deadline never has a vault go back on its yes while others may commit.

The last two groups are about the real vault and coordinator rules, but the code that connects them
in a run is only tested. So it isn't proved that a run lands on every vault or on none. These rest
on tests:
- Each vault is asked about the right edits, and its vote reaches the coordinator unchanged.
- No vault gives up before the deadline, and one that has voted yes waits for the decision.
- Crashes and the deadline come on time and in order, and a crash cancels a vault's timers.

No proof says that a change ever commits, or that a run ends or never panics. **The following is
only tested,** on thousands of random trees, saves, faults and timeouts. Each run is compared with a
one-machine model (src/trials/model.tests), and its packets, timers and saves are watched
(src/trials/observer.tests, src/trials/ledger.tests).
- A change that should commit does, with all of its edits, after the right retries and alternatives.
- Every edit builds on just the revisions that the model has, less any that a crash erased. When a
  vault votes, it holds no orphan's edit.
- A save asks just the vaults that hold its edits, and is complete as soon as all have confirmed. An
  attempt goes back just when the rules say, and lists the children that it undid in order.
- A vault reports just what became of an attempt, which is "lost" exactly when a crash erased it.
  Every "no answer" follows a whole timeout of unanswered questions, which an outage or the network
  explains.
- A vault does nothing while it's down, and its timers from before a crash never ring. No packet
  leaves or reaches one that's isolated, and work takes the time that the plan gives it.
- Every vault learns the outcome, and a change aborts only for the reason that's printed.
- A run with a deadline is the same as one without until then, and to the end if every vault already
  has the outcome. Each vault then gives up or waits just as the rules say, and lists just the
  subtransactions that it stopped (src/trials/with_deadline.tests).

It's only tested that a label stands for one attempt (src/report.tests), and that a vault learns of
failures in the order that a packet lists them (src/known_failures.tests). Otherwise the plan reader, the
network and the report are tested by examples. No proof is about time, but the scripts in test/ run
long plans, long waits and many failures against a time limit.

## Size
100,000 subtransactions in a row take about a second, even if each one saves, fails or is retried.
So do 400,000 tries at one child, or a tree that's 1,000 deep, which needs 90 MB. Some shapes grow
faster than the plan does:

| Time grows with | For example |
|-|-|
| the children that one going back undoes, times their edits | 10,000 with an edit each take 3 s, and 30,000 take 26 s |
| the square of the vaults | 50,000 with a part each take 15 s |
| vaults times failed attempts, and memory too | 1,000 vaults and 10,000 failures take 4 s and 1.4 GB |
| isolations times packets | 50,000 isolations, with as many subtransactions, take 7 s |
| crashes times saved edits | 1,000 crashes among 100,000 saves take 3 s |
| crashes times failed attempts | 1,000 crashes among 10,000 failures take 2 s |
| the cube of the depth, and memory with its square | 2,000 levels take 10 s and 360 MB, even if all fail |
| the cube of the depth, more steeply if every level saves | 1,000 levels take 5 s |

Every question that a waiting parent, save or vote asks is simulated. One wait costs under a second
per simulated day at the default `--timeout`, and ten times that at a tenth of it, however many
edits are waiting or attempts have failed. Each waiting parent adds to that: an hour's wait takes
5 s below 50 parents. A deadline doesn't end the simulation: the outcome is still announced to a
vault that's away until it's back, which takes about 20 s for the longest outage.
