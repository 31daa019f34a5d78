# Reviews

## 2027-01-07, at c682d35
One bug, of speed. No wrong verdict, edit or revision was found, and no panic.

### Bug: a day's outage takes minutes if a save or the vote is waiting with many edits

    {
      printf 'vault office\nvault gears\n  part pinion r3 spur\n'
      printf 'change quiet on office\n  try helical on gears\n'
      seq -f '    edit pinion design %g' 2000
      printf '  work 100\n  save\ncrash gears at 50 for 86400000\n'
    } | tmp/main --delay 1

**The right answer** is `quiet aborted: the change failed`, in about a second. README.md puts a wait
at a second per simulated day, and names only waiting parents and failed branches as adding to it.
This plan has one parent and no failed branch while it waits. A vault that's down for a day is the
deadline ticket's own example, and a save has to wait for it "however long".

**The program** gave that answer after 198 s. It takes 0.6 s with one edit, 108 s with 1,000, and
was stopped at 400 s with 5,000. Without the `save`, 5,000 edits take 0.6 s.

The vote does the same. Use 1,000 edits, and put `isolate gears at 5 for 86400000` in place of the
plan's last three lines, so that gears is cut off after the sweep. The change commits after 72 s. It
takes 0.5 s with one edit, or 0.3 s if the isolation begins at 3.

### For the owner to decide
1. **A vault that has voted yes hangs past the deadline,** though the ticket says that each vault
   gives up. It's the open question in NOTES.md. With `--delay 1 --deadline 300 --trace`, gears
   votes yes at 5 ms and keeps its edit until 86400007 ms. Only the trace shows it. Giving up could
   land a change on some vaults only, so waiting looks like the safer choice.

       vault office
       vault gears
         part pinion r3 spur
       change quiet on office
         try helical on gears
           edit pinion helical
       crash office at 6 for 86400000

2. **A vault that the change never uses can now abort it.** In that plan, put `vault archive` and
   `isolate archive at 0 for 1000` in place of the crash. The vote waits for archive, so the
   deadline passes, and the report doesn't say who held it up. The ticket's cases want this verdict.
3. **Siblings with one name share a label.** If one `helical` is rejected and another succeeds,
   `quiet/helical` is under "Failed attempts" and is also the author of surviving edits.

### What was tried
- 44,000 random trees with saves, in about 375,000 runs of the built program. Crashes, isolations
  and deadlines were aimed at the times of events, under varied loss, repeats, delays and timeouts.
  A separate script checked the edits and revisions against the plan, one outcome on every vault, no
  work after a vote or the deadline, who gives up and which orphans they list, and that a deadline
  changes nothing before it comes.
- The change's own vault crashing in each millisecond of the commit, and a crash that goes unnoticed
  until the vote.
- The options at their limits, CR LF, a byte order mark, wide and control characters, keywords as
  names, the largest revision, a plan given twice, a link, a folder, the report piped back in, and
  full or closed output.
- Day-long outages with 1,000 vaults (2 s) and after 1,000 failures (21 s), and deep trees on
  hopeless networks.
- Three slips in a scratch copy, which together passed every proof: a later save doesn't replace the
  first as the point to go back to, a vault aborts at the deadline after its yes, and one vault
  gives up on restarting with no deadline. The tests failed on that copy.

## 2027-01-07, a second review, at 1a3bfe9
One more bug, also of speed. No wrong verdict, edit or revision was found, and no panic. The code is
as it was at the first review, so that one's bug and questions are still open.

### Bug: a long plan takes minutes if some of its subtransactions fail or are retried

    plan() {
      printf 'vault office\nvault gears\n  part pinion r3 spur\nchange quiet on office\n'
      seq -f '  try t%g on gears' 100000 | sed 's/$/\n    edit pinion helical/'
    }
    plan | sed '/t[0-9]*0 on/s/$/\n    reject no\n  or other on gears/' | tmp/main

**The right answer** is `quiet committed`, in ten seconds or so. One subtransaction in ten is
rejected. README.md gives a second for 100,000 subtransactions and 10 s for 10,000 failed branches,
and each alone does take about that. Its table doesn't say that the two multiply.

**The program** gave that answer after 118 s. A poor network does the same to a plan with no
`reject`:

| `plan \| tmp/main`, with | Retries | Time |
|-|-|-|
| no options | 0 | 0.6 s |
| `--loss 30 --tries 20` | 3,641 | 34 s |
| `--delay 150 --tries 20` | 5,895 | 165 s |
| `--loss 40 --tries 20` | 12,100 | 202 s |

It takes a plan near README.md's largest size to reach minutes, so it matters less than the first
review's bug.

### For the owner to decide
1. **Retrying until a vault is back takes minutes or hours, even with a deadline.** README.md says
   that time grows with the square of the retries, but this small plan is enough to meet that. With
   `--tries 1000000 --deadline 3600000`, meaning "keep trying for an hour", it aborts rightly after
   405 s, and lists 17,999 failed attempts. With no deadline, an outage of one hour takes 9 s, two
   take 40 s and four take 229 s, so a day would take hours. Waiting by `--timeout 86400000` in
   place of `--tries` is instant.

       vault office
       vault gears
         part pinion r3 spur
       change quiet on office
         try helical on gears
           edit pinion helical
       crash gears at 0 for 86400000

2. **A comment at the end of an `edit` line becomes part of the design.** `edit p x # note` commits
   the design `x # note`, though `work 5 # note` is refused. README.md offers only whole-line
   comments, and a design may well hold a `#`.

### What was tried
- The tickets' promises that old plans print what they did, against builds from before each ticket.
  150,000 random runs matched the build from before `--deadline`, trace included, and the 43,000 of
  them with no `save` matched the build from before `save`.
- Those runs had up to seven rounds of outages aimed at events, many of no length or back to back.
  In each, every vault got an outcome, and neither `--trace` nor a deadline 1 ms after the last
  outcome changed the report. Their edits weren't checked against the plan, as the first review's
  were.
- Text that looks like something else: `#`, `/` and `#2` in names or designs, a lone CR, no-break
  spaces, joiners, direction marks, NUL, UTF-16, Latin-1, and other ways to write a number.
- About 50 large or slow runs, with most rows of README.md's table of sizes, which held, and pairs
  of its shapes. Also `--delay`, `--timeout` and `work` at their limits, and `--loss 99`.
- All the cases in examples.jsonl and ticket.jsonl, which pass.
