import tasks
import ./attempts { Attempt }
import ./parser
import ./protocol { Failure }

// The change edits a gear, and then has the shafts vault run a child on the housings vault.
const plan_text = """
  vault gears
    part sun r3 spur
  vault shafts
    part input r1 solid
  vault housings
    part case r7 cast
  change gearbox on gears
    edit sun helical
    try shaft on shafts
      edit input hollow
      try bore on housings
        edit case bored
        work 500
    work 100

  """

const unchanged: List<Text> = ["r3 spur", "r1 solid", "r7 cast"]
const changed: List<Text> = ["r4 helical", "r2 hollow", "r8 bored"]

fn run_with(outages: Str, deadline: Deadline? = none) -> Outcome {
  run(parser.parse(plan_text + outages), Conditions { max_delay: 1 }, Patience {}, deadline)
}

fn Outcome.revisions(self) -> List<Text> {
  @vaults.flat_map(vault => vault.permanent.map((_, it) => "r{it.number} {it.design}"))
}

fn Outcome.time_of(self, vault: Size, event: Event) -> Int? {
  @log.first_where(entry => entry.vault == vault and entry.event == event)?.time
}

test "a change commits on every vault" {
  outcome = run_with("")
  expect outcome.decision is :commit(edits) and edits.size == 3
  expect outcome.revisions() == changed
}

test "a crash orphans a grandchild, which is stopped before the retry edits the same part" {
  outcome = run_with("crash shafts at 50 for 10")
  orphan = Attempt.root().child(1, 1).child(2, 1)

  // The probe at 80 takes four hops: to shafts, back as lost, out as a retry, and on to housings.
  expect outcome.time_of(2, :orphan_stopped(orphan)) == 84
  expect outcome.revisions() == changed
}

test "a vault that lost a finished child's edit votes no" {
  outcome = run_with("crash housings at 550 for 10")
  expect outcome.decision == :abort(:voted_no(2)) and outcome.revisions() == unchanged
}

test "a child is retried if its vault crashes after it finished, but before its parent heard" {
  bore = Attempt.root().child(1, 1).child(2, 1)
  outcome = run_with("isolate housings at 500 for 5\ncrash housings at 505 for 5")
  expect outcome.time_of(2, :succeeded(bore)) == 502
  expect outcome.time_of(1, :canceled(bore, :lost)) is not none
  expect outcome.decision is :commit(_) and outcome.revisions() == changed
}

test "a success that's already on its way when its vault crashes is taken, and ends in a no" {
  bore = Attempt.root().child(1, 1).child(2, 1)
  outcome = run_with("crash housings at 503 for 5")
  expect outcome.time_of(2, :succeeded(bore)) == 502 and outcome.time_of(1, :adopted(bore)) == 503
  expect outcome.decision == :abort(:voted_no(2)) and outcome.revisions() == unchanged
}

test "a child that a crash erased is retried, even if word that it failed got out first" {
  plan = parser.parse("""
    vault office
    vault gears
    change gearbox on office
      try measure on gears
      try helical on gears
        reject too much axial load
      or spur on gears
    crash gears at 200 for 1
    """)

  // The rejection is lost. But a late answer about `measure` tells office that `helical` is
  // canceled, and office's next question tells gears so, after its crash.
  outcome = run(plan, Conditions { seed: 97, max_delay: 60, loss: 30 }, Patience {})
  endings: List<(Int, Failure)> = outcome.log.filter_map(entry => {
    :canceled(child, failure) = entry.event else return none
    (child.last_try().number, failure)
  })

  expect endings == [(1, :lost), (2, :rejected("too much axial load"))]
}

test "a vault that crashes after its yes still commits" {
  voted = run_with("").time_of(2, :voted_yes) else panic("it votes")
  outcome = run_with("crash housings at {voted + 1} for 1000")
  expect outcome.time_of(2, :committed) is some(time) and time > voted + 1000
  expect outcome.revisions() == changed
}

test "a crash of the change's own vault aborts it, and stops its orphans" {
  outcome = run_with("crash gears at 50 for 10")
  expect outcome.decision == :abort(:coordinator_crashed) and outcome.revisions() == unchanged
  expect outcome.log.count(entry => entry.event is :orphan_stopped(_)) == 2
}

test "a coordinator that crashes after it has decided announces nothing until it restarts" {
  decided = run_with("").time_of(0, :committed) else panic("it commits")

  // The first announcement is lost to housings, so a reminder is due while gears is down.
  outcome = run_with("isolate housings at {decided} for 5\ncrash gears at {decided + 5} for 1000")
  expect outcome.time_of(2, :committed) == decided + 1006
  expect outcome.revisions() == changed
}

test "a change fails when a vault is away for all of its tries" {
  outcome = run_with("{each("crash", "isolate")} shafts at 0 for 5000")
  expect outcome.decision == :abort(:change_failed) and outcome.revisions() == unchanged
  expect outcome.vaults.all(vault => vault.stage is :aborted)
}

test "a vault stays down until the last of its overlapping crashes ends" {
  outcome = run_with("crash shafts at 0 for 100\ncrash shafts at 20 for 30")
  expect outcome.time_of(1, :restarted) == 100 and outcome.revisions() == changed
}

test "the change begins before a crash at 0, and any other work comes after a crash at its time" {
  early = run_with("crash gears at 0 for 10")
  expect early.log[0].event == :started(Attempt.root()) and early.time_of(0, :crashed) == 0
  expect early.decision == :abort(:coordinator_crashed)

  bore = Attempt.root().child(1, 1).child(2, 1)
  expect run_with("crash housings at 502 for 0").time_of(2, :succeeded(bore)) is none
}

test "the longest steps take their whole time" {
  outcome = run_with("  work 4294967295\n  work 4294967295")
  expect outcome.time_of(0, :succeeded(Attempt.root())) == 604 + 2 * 4294967295
}

test "a deep tree with an edit at each level runs in little memory" {
  var text = "vault v\n part p r0 old\nchange deep on v\n", indent = " "
  for _ in 0..400 {
    text += "{indent}edit p new\n{indent}try next on v\n"
    indent += " "
  }

  revisions = tasks.isolated(limits: tasks.Limits { memory: 64 << 20 }, () => {
    run(parser.parse(text), Conditions {}, Patience {}).revisions()
  })

  expect revisions == ["r400 new"]
}

fn Outcome.events_from(self, time: Int, vault: Size) -> List<(Int, Event)> {
  @log.filter(it => it.time >= time and it.vault == vault).map(it => (it.time, it.event))
}

// With no outage, gears decides at this time, a millisecond after the others have voted.
const decision_time = 608

test "a change that's decided just before the deadline commits everywhere, however late" {
  outage = "{each("crash", "isolate")} housings at {decision_time} for 1000"
  outcome = run_with(outage, deadline: decision_time + 1)
  expect outcome.time_of(0, :committed) == decision_time
  expect outcome.time_of(1, :committed) == decision_time + 1
  expect outcome.time_of(2, :committed) is some(time) and time > decision_time + 1000
  expect outcome.revisions() == changed
  expect not outcome.log.any(entry => entry.event is :gave_up_at_deadline)
}

test "votes that arrive at the deadline are too late, and those who cast them hear of the abort" {
  outcome = run_with("", deadline: decision_time)
  expect outcome.vaults.all(vault => outcome.time_of(vault.id, :voted_yes) is not none)
  expect outcome.events_from(decision_time, 0).map(it => it.1)
    == [:gave_up_at_deadline, :decided(:abort(:deadline_passed)), :aborted]
  expect outcome.events_from(decision_time, each(1, 2)) == [(decision_time + 1, :aborted)]
  expect outcome.revisions() == unchanged
}

test "a vault that has voted yes waits for a coordinator that's down at the deadline" {
  outcome = run_with("crash gears at {decision_time} for 1000", deadline: 700)
  expect outcome.time_of(0, :gave_up_at_deadline) == decision_time + 1000
  expect outcome.events_from(decision_time, each(1, 2)) == [(decision_time + 1001, :aborted)]
  expect outcome.decision == :abort(:deadline_passed) and outcome.revisions() == unchanged
}

test "the deadline comes before a restart or a crash in its millisecond" {
  expect run_with("crash gears at 50 for 10", deadline: 61).decision == :abort(:coordinator_crashed)
  expect run_with("crash gears at 50 for 10", deadline: 60).decision == :abort(:deadline_passed)
  expect run_with("crash shafts at 50 for 10", deadline: 50).events_from(50, 1) == [
    (50, :gave_up_at_deadline),
    (50, :orphan_stopped(Attempt.root().child(1, 1))),
    (50, :aborted),
    (50, :crashed),
    (60, :restarted),
  ]
}

test "a change that has saved gives up once when its vault restarts, and doesn't go back" {
  outcome = run_with(
    """
        save
        work 500
      crash gears at 650 for 100
      crash gears at 800 for 10
      """,
    deadline: 700,
  )
  expect outcome.time_of(0, :saved(Attempt.root())) is some(time) and time < 650
  expect outcome.events_from(700, 0) == [
    (750, :restarted),
    (750, :gave_up_at_deadline),
    (750, :decided(:abort(:deadline_passed))),
    (750, :aborted),
    (800, :crashed),
    (810, :restarted),
  ]
  expect outcome.vaults.all(vault => vault.saved.is_empty() and vault.tentative.is_empty())
}
