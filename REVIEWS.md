# Reviews

## 2027-01-07, at c682d35
One bug, of speed. No wrong verdict, edit or revision was found, and no panic.

### Bug: a day's outage takes minutes if a save or the vote is waiting with many edits

    {
      printf 'vault office\nvault gears\n  part pinion r3 spur\n'
      printf 'change quiet on office\n  try helical on gears\n'
      seq -f '    edit pinion design %g' 2000
      printf '  work 100\n  save\ncrash gears at 50 for 86400000\n'
    } | tmp/main --delay 1

**The right answer** is `quiet aborted: the change failed`, in about a second. README.md puts a wait
at a second per simulated day, and names only waiting parents and failed branches as adding to it.
This plan has one parent and no failed branch while it waits. A vault that's down for a day is the
deadline ticket's own example, and a save has to wait for it "however long".

**The program** gave that answer after 198 s. It takes 0.6 s with one edit, 108 s with 1,000, and
was stopped at 400 s with 5,000. Without the `save`, 5,000 edits take 0.6 s.

The vote does the same. Use 1,000 edits, and put `isolate gears at 5 for 86400000` in place of the
plan's last three lines, so that gears is cut off after the sweep. The change commits after 72 s. It
takes 0.5 s with one edit, or 0.3 s if the isolation begins at 3.

### For the owner to decide
1. **A vault that has voted yes hangs past the deadline,** though the ticket says that each vault
   gives up. It's the open question in NOTES.md. With `--delay 1 --deadline 300 --trace`, gears
   votes yes at 5 ms and keeps its edit until 86400007 ms. Only the trace shows it. Giving up could
   land a change on some vaults only, so waiting looks like the safer choice.

       vault office
       vault gears
         part pinion r3 spur
       change quiet on office
         try helical on gears
           edit pinion helical
       crash office at 6 for 86400000

2. **A vault that the change never uses can now abort it.** In that plan, put `vault archive` and
   `isolate archive at 0 for 1000` in place of the crash. The vote waits for archive, so the
   deadline passes, and the report doesn't say who held it up. The ticket's cases want this verdict.
3. **Siblings with one name share a label.** If one `helical` is rejected and another succeeds,
   `quiet/helical` is under "Failed attempts" and is also the author of surviving edits.

### What was tried
- 44,000 random trees with saves, in about 375,000 runs of the built program. Crashes, isolations
  and deadlines were aimed at the times of events, under varied loss, repeats, delays and timeouts.
  A separate script checked the edits and revisions against the plan, one outcome on every vault, no
  work after a vote or the deadline, who gives up and which orphans they list, and that a deadline
  changes nothing before it comes.
- The change's own vault crashing in each millisecond of the commit, and a crash that goes unnoticed
  until the vote.
- The options at their limits, CR LF, a byte order mark, wide and control characters, keywords as
  names, the largest revision, a plan given twice, a link, a folder, the report piped back in, and
  full or closed output.
- Day-long outages with 1,000 vaults (2 s) and after 1,000 failures (21 s), and deep trees on
  hopeless networks.
- Three slips in a scratch copy, which together passed every proof: a later save doesn't replace the
  first as the point to go back to, a vault aborts at the deadline after its yes, and one vault
  gives up on restarting with no deadline. The tests failed on that copy.
