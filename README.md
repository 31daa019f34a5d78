# changetree

A gearbox redesign touches gears, shafts and housings that are stored on different servers.
changetree simulates such a change, to show how one part of it can fail and be retried while the
whole still commits together. You describe the change and any outages in a text file, called a plan.
The command runs it on a simulated network that delays, loses and repeats packets, and prints which
edits survived and the revision that each part ends on.

This page and the program's reports use these words:
- A **vault** is a server that stores parts. Each part has a design and a revision number. An edit
  makes the part's next revision, which is tentative until the whole change commits.
- A **subtransaction** is a piece of the change that runs on one vault. It can edit that vault's
  parts, and call other subtransactions as its children, so the change is a tree. A child that
  succeeds hands its edits up to its parent.
- A **branch** is a subtransaction with all of its descendants. It fails if that subtransaction
  fails by itself, or if its parent cancels it.
- An **attempt** is one run of a subtransaction, which may be tried several times. Its label is its
  path in the tree, so `gearbox/shaft#2/bore` is the child `bore` of the second try at `shaft`.
- An **orphan** is an attempt that's still running though it or an ancestor has been canceled, as
  happens when its parent's vault crashes. Its work has to be stopped and undone.

## Running a change
This is the plan in examples/alternative.plan. It tries a helical pinion, rejects that, and takes a
herringbone one in its place.

    vault gears
      part pinion r3 spur
    vault housings
      part case r7 cast iron

    change gearbox on housings
      try helical on gears
        edit pinion helical
        reject too much axial load
      or herringbone on gears
        edit pinion herringbone
      edit case ribbed

From the project's top folder, build the program with `stet build`, and then run the plan:

    tmp/main examples/alternative.plan

It prints this report:

    gearbox committed

    Failed attempts:
      gearbox/helical  rejected: too much axial load

    Orphans stopped: none

    Surviving edits:
      pinion  r4  herringbone  by gearbox/herringbone
      case    r8  ribbed       by gearbox

    Part revisions:
      gears     pinion  r3 -> r4  herringbone
      housings  case    r7 -> r8  ribbed

There are two more plans to try. In examples/gearbox.plan, a crash leaves an orphan and the change
still commits. In examples/lost-work.plan, a crash loses an edit and the change aborts.

If you name no plan, the command reads one from standard input. `--trace` first prints what each
vault did, step by step. `--delay`, `--loss`, `--duplicates` and `--seed` set how the network
behaves, `--timeout` and `--tries` set how patient a parent is, and `--deadline` limits the whole
change. `--help` describes each of them. The same plan and options always give the same run.

The exit code is 0 for a commit, 1 for an abort, 2 for bad input and 3 if output was lost. A closed
pipe, as with `| head`, ends the command quietly with 141.

## Writing a plan
Indent with spaces, and declare vaults and parts before you use them. Times are simulated
milliseconds.

| Line | Meaning |
|-|-|
| `vault NAME` | A server. Its parts are indented below it. |
| `part NAME REVISION DESIGN` | A part, and its permanent revision. |
| `change NAME on VAULT` | The top of the tree, with its steps below it. That vault coordinates the commit. |
| `edit PART DESIGN` | Makes the next revision of a part in the vault that this step runs on. |
| `work MS` | Takes some time. |
| `save` | Puts on disk this subtransaction's edits so far, and those handed up to it. It can go back to here. |
| `reject REASON` | Fails this subtransaction. |
| `try NAME on VAULT` | Runs a child, whose steps are below it, and takes over its edits. If the child fails and has no alternative, its parent fails. |
| `or NAME on VAULT` | An alternative to the child above. One with no steps makes that child optional. |
| `crash VAULT at MS for MS` | The vault loses its memory, and restarts later. |
| `isolate VAULT at MS for MS` | The vault keeps running, but off the network. |

A line that starts with `#` is a comment. A comment needs a line of its own, so any other line with
a lone `#` among its words is refused. A `#` that's joined to other characters, as in
`#10-32 screw`, is ordinary text.

A child's name can't hold `#` or `/`, or be that of an earlier child of the same parent.

## What a vault does
- **Edits** stay in their vault's memory until a save or the vote, so a crash can erase them.
- **Retries.** A parent keeps asking after its child. If the child was lost in a crash or goes
  silent, the parent cancels it and tries again, as `name#2`. After a rejection, or the last try, it
  calls the next alternative.
- **Saves.** A `save` asks each vault that holds one of its edits, and no other, and waits until all
  have confirmed. Saved edits outlast crashes, but are still undone if their branch fails or the
  change aborts. If its first save finds that a crash has erased an edit, the subtransaction fails
  as lost.
- **Going back.** A subtransaction goes back to its last complete save when its vault restarts after
  a crash, or when a later save finds an edit erased. Its own later edits are undone, and each child
  that it has called since is canceled, whatever that child saved. It then takes those steps again
  as the same try. Its children continue their numbering, with their full `--tries`, and
  alternatives begin from the first. The change itself goes back too, but nothing that has ended
  does.
- **Orphans.** Every packet lists the failed branches that its sender knows of. The receiver first
  stops their work and undoes their edits.
- **The commit** is led by the change's own vault, in three rounds. Every vault is swept of orphans
  and closed to work. Then each is sent its share of the surviving edits, and votes yes if that's
  exactly what it holds. Then the decision is announced.
- **The deadline.** With `--deadline MS`, each vault that has no outcome by then gives up by itself,
  even if it's isolated, or else as soon as it restarts. It stops its work, drops its tentative
  edits, saved or not, and aborts. The subtransactions that it stops are listed as orphans. A change
  that was undecided is `aborted: the deadline passed`, and an earlier decision stands.
- **A vault that has voted yes waits for the decision,** even past the deadline, since the others
  may have committed. So it can wait all day if the change's own vault is down that long. That vault
  knows the decision, so it never has to wait itself.

NOTES.md has the rules that must always hold, and the finer points.

## What's proved, and what's only tested
The numbers are those of the rules in NOTES.md. A proof covers every plan and every timing of
packets and crashes. Some are about one vault, or about the commit's rules taken alone, and then the
code that joins those into a run is only tested. The tests run thousands of random plans and faults,
and compare each run with a model that has one machine.

**1. Only successful work becomes permanent.**
- *Proved:* An edit becomes permanent only if its subtransaction and every ancestor succeeded, and
  none was ever canceled. Nothing else changes a permanent revision
  (`Outcome.keeps_only_successes`).
- *Only tested:* A subtransaction takes all of its steps before it succeeds. Its own edits never
  return once going back has undone them.

**2. The change lands on every vault or on none.**
- *Proved:* A decision never changes. Under the commit's rules, if one vault has committed, then
  every vault has its whole share on disk and none has aborted (src/proofs/agreement.stet).
- *Only tested:* A whole run keeps to those rules, and no edit is missing from the shares.

**3. A failed branch restores what its parent saw.**
- *Proved:* Only an orphan can build on a failed branch's edit. A vault undoes a branch only if it
  has failed, and then leaves the other edits alone. With no crash and no other edit meanwhile, that
  restores each part's revision (`Worker.revise`, `Worker.undo_branch`,
  src/proofs/restoration.stet).
- *Only tested:* Work sees the right revisions in every other case, and so does an orphan. A parent
  cancels a child only with cause.

**4. A vault that lost needed work votes no.**
- *Proved:* A vault votes yes only if it holds exactly the edits that it's asked about. A crash
  erases those that it has neither saved nor voted for (`Vault.answer`, `Vault.crash`).
- *Only tested:* It's asked about the right edits, and its vote arrives unchanged. Losing only a
  failed branch's edits doesn't cause a no.

**5. Orphans are gone before the vote.**
- *Proved:* A vault has no work and no tentative edit for a branch that it knows has failed, and
  runs nothing once it's swept. Under the commit's rules, none is asked to vote while any takes work
  (`Worker`, `Vault`, src/proofs/agreement.stet).
- *Only tested:* Every orphan's edits are undone by the vote.

**6. Every vault learns the outcome, and a change aborts only with cause.**
- *Proved:* None of this is proved. No proof says that a change ever commits, or that a run ends or
  never panics.
- *Only tested:* A change that should commit does, after the right retries and alternatives. Any
  other aborts for the reason that's printed, and every vault learns which.

**7. No crash loses a saved edit.**
- *Proved:* When a save is complete, the edits that the subtransaction has collected are on disk.
  Each stays there until its branch fails, or its vault votes or aborts (`Worker.complete_save`,
  `Worker.keeps_saved_edits`).
- *Only tested:* It has collected every edit, no other edit is saved, and the change goes on to use
  what was saved.

**8. Going back restores the revisions at the save.**
- *Proved:* The subtransaction keeps just the edits that it had then, and cancels each child that
  has handed up an edit since. Its vault undoes just its unsaved edits and its later children's.
  That leaves the vault's edits as they were at the save, less any that a crash erased, provided
  that only the subtransaction and its later children have edited the vault since, and that none of
  its own later edits was saved (`Worker.go_back`, src/proofs/restoration.stet).
- *Only tested:* It goes back when it should, and to its latest save. The revisions are right in
  every other case, and on the other vaults.

**9. Nothing goes on after the deadline.**
- *Proved:* Once the deadline has come, a vault that's up does no work, and has either aborted or
  voted yes. An undecided change is aborted as soon as its own vault is up (`Machine.undergo`).
- *Only tested:* The deadline comes on time, and changes nothing before that, or at all if every
  vault already has the outcome. A vault that has voted yes waits for the decision.

**10. A label stands for one attempt.**
- *Proved:* None of this is proved.
- *Only tested:* No two attempts of a random plan have the same label.

Reading a plan, the network, the timing of outages and the printed report are only tested. So is
speed, by the scripts in test/.

## Size
A row of 100,000 subtransactions takes about a second, even if each one saves, fails or is retried.
So do 400,000 tries at one child, or a tree that's 1,000 deep, which needs 90 MB. Some shapes grow
faster than the plan does:

| Time grows with | For example |
|-|-|
| the children that one going back undoes, times their edits | 10,000 with an edit each take 3 s, and 30,000 take 26 s |
| the square of the vaults | 50,000 with a part each take 15 s |
| vaults times failed attempts, and memory too | 1,000 vaults and 10,000 failures take 4 s and 1.4 GB |
| isolations times packets | 50,000 isolations, with as many subtransactions, take 7 s |
| crashes times saved edits | 1,000 crashes among 100,000 saves take 3 s |
| crashes times failed attempts | 1,000 crashes among 10,000 failures take 2 s |
| the cube of the depth, and memory with its square | 2,000 levels take 10 s and 360 MB, even if all fail |
| the cube of the depth, more steeply if every level saves | 1,000 levels take 5 s |

Every question that a waiting parent, save or vote asks is simulated. One wait costs under a second
per simulated day at the default `--timeout`, and ten times that at a tenth of it, however many
edits are waiting or attempts have failed. Each waiting parent adds to that: an hour's wait takes
5 s below 50 parents. A deadline doesn't end the simulation: the outcome is still announced to a
vault that's away until it's back, which takes about 20 s for the longest outage.

## Where things are
| To read about | Start at |
|-|-|
| what one server does with each packet, timer and crash | src/node.stet |
| running and retrying subtransactions | src/worker.stet, src/saving.stet, src/going_back.stet |
| a vault's edits, and the failures that it knows of | src/vault.stet, src/known_failures.stet |
| the commit | src/coordinator.stet |
| the simulated time and network | src/simulation.stet, src/network.stet |
| the proofs | the claims on those rules, and src/proofs/ |
| examples of a subject | the .tests file in src/ that's named for it |
| the random runs and their model | src/trials/ |
| runs of the built program | test/, whose scripts share test/helpers.sh |

A change has to pass `stet prove --thorough`, and then `stet test --thorough --scripts`.
