// Examples of retries, orphans and the commit, under crashes and isolations.
import tasks
import server/scenarios { CommandResult }
import ./attempts { Attempt }
import ./helpers { bare_office, gears, housings }
import ./main { run_tool }
import ./parser
import ./protocol { Failure }

// The change edits a gear, and then has the shafts vault run a child on the housings vault.
const plan_text = """
  vault gears
    part sun r3 spur
  vault shafts
    part input r1 solid
  vault housings
    part case r7 cast
  change gearbox on gears
    edit sun helical
    try shaft on shafts
      edit input hollow
      try bore on housings
        edit case bored
        work 500
    work 100

  """

pub const unchanged: List<Text> = ["r3 spur", "r1 solid", "r7 cast"]
pub const changed: List<Text> = ["r4 helical", "r2 hollow", "r8 bored"]

pub fn run_with(outages: Str, deadline: Deadline? = none) -> Outcome {
  run(parser.parse(plan_text + outages), Conditions { max_delay: 1 }, Patience {}, deadline)
}

pub fn revisions(outcome: Outcome) -> List<Text> {
  outcome.vaults.flat_map(vault => vault.permanent.map((_, it) => "r{it.number} {it.design}"))
}

pub fn time_of(outcome: Outcome, vault: Size, event: Event) -> Int? {
  outcome.log.first_where(entry => entry.vault == vault and entry.event == event)?.time
}

test "a change commits on every vault" {
  outcome = run_with("")
  expect outcome.decision is :commit(edits) and edits.size == 3
  expect revisions(outcome) == changed
}

test "a failed branch restores its parent's revisions, whatever the network does" with scenarios {
  input = bare_office + gears + housings + """

    change quiet on gears
      edit pinion hardened
      try helical on gears
        edit pinion helical
        try collar on housings
          edit case thrust collar
          reject no room
      or skip on office
      edit pinion hardened, ground
      try ribs on housings
        edit case ribbed

    """
  stdout = """
    quiet committed

    Failed attempts:
      quiet/helical/collar  rejected: no room
      quiet/helical         a child failed, and had no alternative left

    Orphans stopped: none

    Surviving edits:
      pinion  r4  hardened          by quiet
      pinion  r5  hardened, ground  by quiet
      case    r8  ribbed            by quiet/ribs

    Part revisions:
      gears     pinion  r3 -> r5  hardened, ground
      housings  case    r7 -> r8  ribbed

    """
  options = each("--delay 1", "--seed 7 --delay 30 --duplicates 100")
  expect run_tool(options, input) == CommandResult { stdout }
}

test "a crash orphans a grandchild, which is stopped before the retry edits the same part" {
  outcome = run_with("crash shafts at 50 for 10")
  orphan = Attempt.root().child(1, 1).child(2, 1)

  // The probe at 80 takes four hops: to shafts, back as lost, out as a retry, and on to housings.
  expect time_of(outcome, 2, :orphan_stopped(orphan)) == 84
  expect revisions(outcome) == changed
}

test "a vault that lost a finished child's edit votes no" {
  outcome = run_with("crash housings at 550 for 10")
  expect outcome.decision == :abort(:voted_no(2)) and revisions(outcome) == unchanged
}

test "a child is retried if its vault crashes after it finished, but before its parent heard" {
  bore = Attempt.root().child(1, 1).child(2, 1)
  outcome = run_with("isolate housings at 500 for 5\ncrash housings at 505 for 5")
  expect time_of(outcome, 2, :succeeded(bore)) == 502
  expect time_of(outcome, 1, :canceled(bore, :lost)) is not none
  expect outcome.decision is :commit(_) and revisions(outcome) == changed
}

test "a success that's already on its way when its vault crashes is taken, and ends in a no" {
  bore = Attempt.root().child(1, 1).child(2, 1)
  outcome = run_with("crash housings at 503 for 5")
  expect time_of(outcome, 2, :succeeded(bore)) == 502 and time_of(outcome, 1, :adopted(bore)) == 503
  expect outcome.decision == :abort(:voted_no(2)) and revisions(outcome) == unchanged
}

test "a child that a crash erased is retried, even if word that it failed got out first" {
  plan = parser.parse("""
    vault office
    vault gears
    change gearbox on office
      try measure on gears
      try helical on gears
        reject too much axial load
      or spur on gears
    crash gears at 200 for 1
    """)

  // The rejection is lost. But a late answer about `measure` tells office that `helical` is
  // canceled, and office's next question tells gears so, after its crash.
  outcome = run(plan, Conditions { seed: 97, max_delay: 60, loss: 30 }, Patience {})
  endings: List<(Int, Failure)> = outcome.log.filter_map(entry => {
    :canceled(child, failure) = entry.event else return none
    (child.last_try().number, failure)
  })

  expect endings == [(1, :lost), (2, :rejected("too much axial load"))]
}

test "a vault that crashes after its yes still commits" {
  voted = time_of(run_with(""), 2, :voted_yes) else panic("it votes")
  outcome = run_with("crash housings at {voted + 1} for 1000")
  expect time_of(outcome, 2, :committed) is some(time) and time > voted + 1000
  expect revisions(outcome) == changed
}

test "a crash of the change's own vault aborts it, and stops its orphans" {
  outcome = run_with("crash gears at 50 for 10")
  expect outcome.decision == :abort(:coordinator_crashed) and revisions(outcome) == unchanged
  expect outcome.log.count(entry => entry.event is :orphan_stopped(_)) == 2
}

test "the change's own vault decides to abort as it restarts, and then tells the others"
    with scenarios {
  input = bare_office + gears + """
    change quiet on office
      try helical on gears
        edit pinion helical
        work 500
    crash office at 50 for 10

    """
  stdout = """
     0 ms  office  starts quiet
     1 ms  gears   starts quiet/helical
     1 ms  gears   makes pinion r4: helical
    50 ms  office  crashes
    60 ms  office  restarts
    60 ms  office  decides to abort
    60 ms  office  aborts
    61 ms  gears   stops the orphan quiet/helical
    61 ms  gears   aborts

    quiet aborted: office crashed before it had decided

    Failed attempts: none

    Orphans stopped:
      quiet/helical  on gears at 61 ms

    Surviving edits: none

    Part revisions:
      gears  pinion  r3  spur

    """
  expect run_tool("--delay 1 --trace", input) == CommandResult { exit_code: 1, stdout }
}

test "a coordinator that crashes after it has decided announces nothing until it restarts" {
  decided = time_of(run_with(""), 0, :committed) else panic("it commits")

  // The first announcement is lost to housings, so a reminder is due while gears is down.
  outcome = run_with("isolate housings at {decided} for 5\ncrash gears at {decided + 5} for 1000")
  expect time_of(outcome, 2, :committed) == decided + 1006
  expect revisions(outcome) == changed
}

test "a change fails when a vault is away for all of its tries" {
  outcome = run_with("{each("crash", "isolate")} shafts at 0 for 5000")
  expect outcome.decision == :abort(:change_failed) and revisions(outcome) == unchanged
  expect outcome.vaults.all(vault => vault.stage is :aborted)
}

test "a vault stays down until the last of its overlapping crashes ends" {
  outcome = run_with("crash shafts at 0 for 100\ncrash shafts at 20 for 30")
  expect time_of(outcome, 1, :restarted) == 100 and revisions(outcome) == changed
}

test "the change begins before a crash at 0, and any other work comes after a crash at its time" {
  early = run_with("crash gears at 0 for 10")
  expect early.log[0].event == :started(Attempt.root()) and time_of(early, 0, :crashed) == 0
  expect early.decision == :abort(:coordinator_crashed)

  bore = Attempt.root().child(1, 1).child(2, 1)
  expect time_of(run_with("crash housings at 502 for 0"), 2, :succeeded(bore)) is none
}

test "the longest steps take their whole time" {
  outcome = run_with("  work 4294967295\n  work 4294967295")
  expect time_of(outcome, 0, :succeeded(Attempt.root())) == 604 + 2 * 4294967295
}

test "a deep tree with an edit at each level runs in little memory" {
  var text = "vault v\n part p r0 old\nchange deep on v\n", indent = " "
  for _ in 0..400 {
    text += "{indent}edit p new\n{indent}try next on v\n"
    indent += " "
  }

  final = tasks.isolated(limits: tasks.Limits { memory: 64 << 20 }, () => {
    revisions(run(parser.parse(text), Conditions {}, Patience {}))
  })

  expect final == ["r400 new"]
}
