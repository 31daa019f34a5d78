// Examples of who gives up at the deadline, and who waits. trials/with_deadline.tests has random
// ones.
import server/scenarios { CommandResult }
import ./attempts { Attempt }
import ./helpers { bare_office, gears, office }
import ./main { run_tool }
import ./protocol { Event }
import ./simulation { Outcome, changed, revisions, run_with, time_of, unchanged }

const brief_change = """
  change quiet on office
    try helical on gears
      edit pinion helical
      work 299
    edit assembly quiet gearbox

  """

// What's printed when the change on office and gears aborts.
fn abort_of_quiet(
  reason: Str = "the deadline passed",
  failures: [Str] = [],
  orphans: [Str] = [],
) -> CommandResult {
  stdout = "quiet aborted: {reason}\n\n"
    + "Failed attempts:{listed(failures)}\n\n"
    + "Orphans stopped:{listed(orphans)}\n\n"
    + "Surviving edits: none\n\n"
    + "Part revisions:\n  office  assembly  r12  gearbox\n  gears   pinion    r3   spur\n"
  CommandResult { exit_code: 1, stdout }
}

fn listed(rows: [Str]) -> Text {
  if rows.is_empty() { " none" } else { rows.map(row => "\n  {row}").join("") }
}

test "a change that's done before the deadline commits" with scenarios {
  stdout = """
    quiet committed

    Failed attempts: none

    Orphans stopped: none

    Surviving edits:
      pinion    r4   helical        by quiet/helical
      assembly  r13  quiet gearbox  by quiet

    Part revisions:
      office  assembly  r12 -> r13  quiet gearbox
      gears   pinion    r3 -> r4    helical

    """
  options = "--delay 1 --deadline {each("1000", "4294967295")}"
  expect run_tool(options, office + gears + brief_change) == CommandResult { stdout }
}

test "the deadline stops work that would end in its millisecond" with scenarios {
  timeline = """
      0 ms  office  starts quiet
      1 ms  gears   starts quiet/helical
      1 ms  gears   makes pinion r4: helical
    300 ms  office  gives up at the deadline
    300 ms  office  decides to abort
    300 ms  office  aborts
    300 ms  gears   gives up at the deadline
    300 ms  gears   stops the orphan quiet/helical
    300 ms  gears   aborts
    """
  input = office + gears + brief_change
  expected = abort_of_quiet(orphans: ["quiet/helical  on gears at 300 ms"])
  expect run_tool("--delay 1 --deadline 300", input) == expected
  expect run_tool("--delay 1 --deadline 300 --trace", input).stdout
    == "{timeline}\n\n{expected.stdout}"
}

test "no outage holds up the deadline, and nothing goes back to a save after it" with scenarios {
  change = """
    change quiet on office
      try helical on gears
        edit pinion helical
        save
        work 2000
      edit assembly quiet gearbox


    """
  stopped = abort_of_quiet(orphans: ["quiet/helical  on gears at 300 ms"])
  (outage, timeout, expected) = each(
    ("isolate gears at 100 for 5000", " --timeout 10000", copy stopped),
    ("crash gears at 100 for 400", " --timeout 10000", abort_of_quiet()),
    ("crash office at 100 for 86400000", "", copy stopped),
  )

  input = office + gears + change + "{outage}\n"
  expect run_tool("--delay 1 --deadline 300{timeout}", input) == expected
}

test "a change that has finished, but can't be voted on, aborts at the deadline" with scenarios {
  input = office + gears + """
    change quiet on office
      try helical on gears
        edit pinion helical
        reject too much axial load
      or herringbone on gears
        edit pinion herringbone
      edit assembly quiet gearbox

    vault archive
    crash archive at 0 for 60000

    """
  expect run_tool("--delay 1 --deadline 300", input)
    == abort_of_quiet(failures: ["quiet/helical  rejected: too much axial load"])
}

test "an abort before the deadline keeps its reason" with scenarios {
  input = office + gears + """
    change quiet on office
      try helical on gears
        edit pinion helical
        work 2000
      edit assembly quiet gearbox

    isolate gears at 100 for 5000

    """
  expected = abort_of_quiet(
    reason: "the change failed",
    failures: [
      "quiet/helical  no answer from gears",
      "quiet          a child failed, and had no alternative left",
    ],
    orphans: ["quiet/helical  on gears at 1000 ms"],
  )

  expect run_tool("--delay 1 --deadline 1000 --tries 1", input) == expected
}

test "a vault that's cut off after its yes commits long after the deadline" with scenarios {
  input = bare_office + gears + """
    change quiet on office
      try helical on gears
        edit pinion helical
    isolate gears at 6 for 1000

    """
  stdout = """
       0 ms  office  starts quiet
       1 ms  gears   starts quiet/helical
       1 ms  gears   makes pinion r4: helical
       1 ms  gears   finishes quiet/helical
       2 ms  office  takes over the edits of quiet/helical
       2 ms  office  finishes quiet
       2 ms  office  has no orphans left, and takes no more work
       3 ms  gears   has no orphans left, and takes no more work
       4 ms  office  votes yes
       5 ms  gears   votes yes
       6 ms  office  decides to commit
       6 ms  office  commits
    1043 ms  gears   commits

    quiet committed

    Failed attempts: none

    Orphans stopped: none

    Surviving edits:
      pinion  r4  helical  by quiet/helical

    Part revisions:
      gears  pinion  r3 -> r4  helical

    """
  expect run_tool("--delay 1 --deadline 300 --trace", input) == CommandResult { stdout }
}

test "a coordinator that's down at the deadline aborts at its restart, and a yes waits"
    with scenarios {
  input = bare_office + gears + """
    change quiet on office
      try helical on gears
        edit pinion helical
    crash office at 6 for 1000

    """
  stdout = """
       0 ms  office  starts quiet
       1 ms  gears   starts quiet/helical
       1 ms  gears   makes pinion r4: helical
       1 ms  gears   finishes quiet/helical
       2 ms  office  takes over the edits of quiet/helical
       2 ms  office  finishes quiet
       2 ms  office  has no orphans left, and takes no more work
       3 ms  gears   has no orphans left, and takes no more work
       4 ms  office  votes yes
       5 ms  gears   votes yes
       6 ms  office  crashes
    1006 ms  office  restarts
    1006 ms  office  gives up at the deadline
    1006 ms  office  decides to abort
    1006 ms  office  aborts
    1007 ms  gears   aborts

    quiet aborted: the deadline passed

    Failed attempts: none

    Orphans stopped: none

    Surviving edits: none

    Part revisions:
      gears  pinion  r3  spur

    """
  expect run_tool("--delay 1 --deadline 300 --trace", input)
    == CommandResult { exit_code: 1, stdout }
}

// The rest run the plan of simulation.tests. With no outage, gears decides at this time, a
// millisecond after the others have voted.
const decision_time = 608

fn Outcome.events_from(self, time: Int, vault: Size) -> List<(Int, Event)> {
  @log.filter(it => it.time >= time and it.vault == vault).map(it => (it.time, it.event))
}

test "a change that's decided just before the deadline commits everywhere, however late" {
  outage = "{each("crash", "isolate")} housings at {decision_time} for 1000"
  outcome = run_with(outage, deadline: decision_time + 1)
  expect time_of(outcome, 0, :committed) == decision_time
  expect time_of(outcome, 1, :committed) == decision_time + 1
  expect time_of(outcome, 2, :committed) is some(time) and time > decision_time + 1000
  expect revisions(outcome) == changed
  expect not outcome.log.any(entry => entry.event is :gave_up_at_deadline)
}

test "votes that arrive at the deadline are too late, and those who cast them hear of the abort" {
  outcome = run_with("", deadline: decision_time)
  expect outcome.vaults.all(vault => time_of(outcome, vault.id, :voted_yes) is not none)
  expect outcome.events_from(decision_time, 0).map(it => it.1)
    == [:gave_up_at_deadline, :decided(:abort(:deadline_passed)), :aborted]
  expect outcome.events_from(decision_time, each(1, 2)) == [(decision_time + 1, :aborted)]
  expect revisions(outcome) == unchanged
}

test "a vault that has voted yes waits for a coordinator that's down at the deadline" {
  outcome = run_with("crash gears at {decision_time} for 1000", deadline: 700)
  expect time_of(outcome, 0, :gave_up_at_deadline) == decision_time + 1000
  expect outcome.events_from(decision_time, each(1, 2)) == [(decision_time + 1001, :aborted)]
  expect outcome.decision == :abort(:deadline_passed) and revisions(outcome) == unchanged
}

test "the deadline comes before a restart or a crash in its millisecond" {
  expect run_with("crash gears at 50 for 10", deadline: 61).decision == :abort(:coordinator_crashed)
  expect run_with("crash gears at 50 for 10", deadline: 60).decision == :abort(:deadline_passed)
  expect run_with("crash shafts at 50 for 10", deadline: 50).events_from(50, 1) == [
    (50, :gave_up_at_deadline),
    (50, :orphan_stopped(Attempt.root().child(1, 1))),
    (50, :aborted),
    (50, :crashed),
    (60, :restarted),
  ]
}

test "a change that has saved gives up once when its vault restarts, and doesn't go back" {
  outcome = run_with(
    """
        save
        work 500
      crash gears at 650 for 100
      crash gears at 800 for 10
      """,
    deadline: 700,
  )
  expect time_of(outcome, 0, :saved(Attempt.root())) is some(time) and time < 650
  expect outcome.events_from(700, 0) == [
    (750, :restarted),
    (750, :gave_up_at_deadline),
    (750, :decided(:abort(:deadline_passed))),
    (750, :aborted),
    (800, :crashed),
    (810, :restarted),
  ]
  expect outcome.vaults.all(vault => vault.saved.is_empty() and vault.tentative.is_empty())
}
