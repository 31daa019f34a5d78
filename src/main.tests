// These tests run the real main on a simulated machine.
import server/scenarios { CommandResult, run_command }
import ./helpers { bare_office, gears, housings, office }

const gearbox: [u8] = embed "../examples/gearbox.plan"
const lost_work: [u8] = embed "../examples/lost-work.plan"

const gearbox_report = """
  quiet-gearbox committed

  Failed attempts:
    quiet-gearbox/helical  rejected: too much axial load
    quiet-gearbox/stiffen  lost when shafts crashed

  Orphans stopped:
    quiet-gearbox/stiffen/seats  on housings at 302 ms

  Surviving edits:
    case         r8   cast iron, ribbed               by quiet-gearbox/ribs
    pinion       r4   herringbone, 19 teeth           by quiet-gearbox/herringbone
    wheel        r6   herringbone, 57 teeth           by quiet-gearbox/herringbone
    input-shaft  r3   solid, 30 mm                    by quiet-gearbox/stiffen#2
    case         r9   cast iron, ribbed, 30 mm seats  by quiet-gearbox/stiffen#2/seats
    assembly     r13  quiet gearbox, 40 kW            by quiet-gearbox

  Part revisions:
    office    assembly      r12 -> r13  quiet gearbox, 40 kW
    gears     pinion        r3 -> r4    herringbone, 19 teeth
    gears     wheel         r5 -> r6    herringbone, 57 teeth
    shafts    input-shaft   r2 -> r3    solid, 30 mm
    shafts    output-shaft  r4          solid, 40 mm
    housings  case          r7 -> r9    cast iron, ribbed, 30 mm seats

  """

const lost_work_report = """
  light-gearbox aborted: gears lost tentative work in a crash, and voted no

  Failed attempts: none

  Orphans stopped: none

  Surviving edits: none

  Part revisions:
    housings  case    r7  cast iron
    gears     pinion  r3  spur, 18 teeth

  """

fn with_tool(scene: fn()) {
  scenarios.run(main, autostart: false, () => {
    scenarios.write_file("gearbox", gearbox)
    scenarios.write_file("lost-work", lost_work)
    scene()
  })
}

// Runs the command once, with this plan on its standard input.
pub fn run_tool(arguments: Str, input: Str = "") -> CommandResult {
  var result = CommandResult {}
  with_tool(() => { result = run_command(arguments, input: input) })
  result
}

fn first_line(result: CommandResult) -> Text { result.stdout.cut('\n').0 }

fn refusal(message: Str) -> CommandResult {
  CommandResult { exit_code: 2, stderr: "changetree: {message}\n" }
}

test "the examples" with scenarios {
  expect run_tool("gearbox") == CommandResult { stdout: gearbox_report }
  expect run_tool("lost-work") == CommandResult { exit_code: 1, stdout: lost_work_report }
}

test "each reason to abort is told" with scenarios {
  rejected = run_tool("", "vault v\nchange c on v\n  reject too heavy")
  expect rejected.exit_code == 1 and first_line(rejected) == "c aborted: the change failed"
  expect rejected.stdout.contains("  c  rejected: too heavy\n")

  crashed = run_tool("", "vault v\nchange c on v\n  work 9\ncrash v at 5 for 1")
  expect first_line(crashed) == "c aborted: v crashed before it had decided"
}

// The change's own vault isn't the first, a failure is nested, and an edit keeps its design.
const troubled = gears + """
  vault shafts
  vault office
  change gearbox on office
    try mesh on gears
      try whirl on shafts
        reject it whirls
    or balance on shafts
      work 900
    or keep on gears
      edit pinion spur
  isolate shafts at 20 for 400

  """

const troubles = """
  Failed attempts:
    gearbox/mesh/whirl  rejected: it whirls
    gearbox/mesh        a child failed, and had no alternative left
    gearbox/balance     no answer from shafts

  Orphans stopped:
    gearbox/balance  on shafts at 447 ms

  """

test "every failure and orphan is reported, and the right vault is named" with scenarios {
  (crash, verdict) = each(
    ("", "committed"),
    ("crash gears at 300 for 1", "aborted: gears lost tentative work in a crash, and voted no"),
    ("crash office at 300 for 26", "aborted: office crashed before it had decided"),
  )

  (exit_code, edits, revision) = if crash == "" {
    (u8(0), "\n  pinion  r4  spur  by gearbox/keep", "r3 -> r4")
  } else {
    (u8(1), " none", "r3")
  }

  stdout = "gearbox {verdict}\n\n{troubles}\nSurviving edits:{edits}\n\n"
    + "Part revisions:\n  gears  pinion  {revision}  spur\n"
  expect run_tool("--delay 1 --tries 1", troubled + crash) == CommandResult { exit_code, stdout }
}

test "the options reach the nodes and the network" with scenarios {
  expect run_tool("gearbox --tries 1").exit_code == 1
  expect run_tool("gearbox --timeout 5").stdout.contains("no answer from")
  expect run_tool("gearbox --loss 99").stdout.contains("no answer from")
  expect run_tool("gearbox --delay 9000").stdout.contains("no answer from")
  expect run_tool("gearbox --seed 2").stdout != gearbox_report
  expect run_tool("gearbox --duplicates 100").stdout != gearbox_report
}

test "each option has just the value that it was given" with scenarios {
  plan = parser.parse(gearbox.utf8() else panic("the example is text"))
  conditions = Conditions { seed: 7, max_delay: 60, loss: 70, duplicates: 50 }
  outcome = simulation.run(plan, conditions, Patience { timeout: 90, tries: 9 })
  stdout = report.summary(plan, outcome)
  expect stdout.contains("#9")

  options = "--seed 7 --delay 60 --loss 70 --duplicates 50 --timeout 90 --tries 9"
  expect run_tool("gearbox {options}").stdout == stdout
}

test "bad input is refused" with scenarios {
  with_tool(() => {
    expect run_command("missing") == refusal("\"missing\": no such file or folder")
    expect run_command("", input: "") == refusal("the plan has no line `change NAME on VAULT`")
    expect run_command("", input: "\nchange c on v")
      == refusal("line 2: no vault named v is declared above")
    expect run_command("gearbox --loss 100") == refusal("--loss must be 0 to 99 (see --help)")
    scenarios.write_file("binary", [0xff])
    expect run_command("binary") == refusal("the plan isn't UTF-8")
  })
}

test "a plan may have a byte-order mark, but can't send escapes to the terminal" with scenarios {
  result = run_tool("", "\u{feff}vault v\n  part p r1 \u{1b}[2J\nchange \u{1b}[2J on v")
  expect result.exit_code == 0 and not result.stdout.contains("\u{1b}")
}

test "--trace prints a timeline before the report" with scenarios {
  timeline = """
      0 ms  housings  starts light-gearbox
      1 ms  gears     starts light-gearbox/lighten
      1 ms  gears     makes pinion r4: spur, 18 teeth, webbed
      1 ms  gears     finishes light-gearbox/lighten
      2 ms  housings  takes over the edits of light-gearbox/lighten
      2 ms  housings  makes case r8: aluminium
    100 ms  gears     crashes
    150 ms  gears     restarts
    302 ms  housings  finishes light-gearbox
    302 ms  housings  has no orphans left, and takes no more work
    303 ms  gears     has no orphans left, and takes no more work
    304 ms  housings  votes yes
    305 ms  gears     votes no
    306 ms  housings  decides to abort
    306 ms  housings  aborts
    """
  expect run_tool("lost-work --trace --delay 1").stdout == "{timeline}\n\n{lost_work_report}"
  expect run_tool("gearbox --trace").stdout.contains(
    "housings  stops the orphan quiet-gearbox/stiffen/seats\n302 ms  housings  undoes case r9\n"
  )
}

test "nothing may follow `save`" with scenarios {
  input = housings + gears + """

    change light on housings
      edit case aluminium
      save
      save case

    """
  expect run_tool("", input) == refusal("line 9: expected nothing after `save`")
}

test "the message for an unknown step offers `save`" with scenarios {
  input = office + gears + """

    change quiet on office
      sav

    """
  expect run_tool("", input) == refusal(
    "line 7: expected `edit PART DESIGN`, `work MS`, `save`, `reject REASON`, "
      + "`try NAME on VAULT` or `or NAME on VAULT`"
  )
}

const brief_change = """
  change quiet on office
    try helical on gears
      edit pinion helical
      work 299
    edit assembly quiet gearbox

  """

// What's printed when the change on those two vaults aborts.
fn abort_of_quiet(
  reason: Str = "the deadline passed",
  failures: [Str] = [],
  orphans: [Str] = [],
) -> CommandResult {
  stdout = "quiet aborted: {reason}\n\n"
    + "Failed attempts:{listed(failures)}\n\n"
    + "Orphans stopped:{listed(orphans)}\n\n"
    + "Surviving edits: none\n\n"
    + "Part revisions:\n  office  assembly  r12  gearbox\n  gears   pinion    r3   spur\n"
  CommandResult { exit_code: 1, stdout }
}

fn listed(rows: [Str]) -> Text {
  if rows.is_empty() { " none" } else { rows.map(row => "\n  {row}").join("") }
}

test "a change that's done before the deadline commits" with scenarios {
  stdout = """
    quiet committed

    Failed attempts: none

    Orphans stopped: none

    Surviving edits:
      pinion    r4   helical        by quiet/helical
      assembly  r13  quiet gearbox  by quiet

    Part revisions:
      office  assembly  r12 -> r13  quiet gearbox
      gears   pinion    r3 -> r4    helical

    """
  options = "--delay 1 --deadline {each("1000", "4294967295")}"
  expect run_tool(options, office + gears + brief_change) == CommandResult { stdout }
}

test "the deadline stops work that would end in its millisecond" with scenarios {
  timeline = """
      0 ms  office  starts quiet
      1 ms  gears   starts quiet/helical
      1 ms  gears   makes pinion r4: helical
    300 ms  office  gives up at the deadline
    300 ms  office  decides to abort
    300 ms  office  aborts
    300 ms  gears   gives up at the deadline
    300 ms  gears   stops the orphan quiet/helical
    300 ms  gears   aborts
    """
  input = office + gears + brief_change
  expected = abort_of_quiet(orphans: ["quiet/helical  on gears at 300 ms"])
  expect run_tool("--delay 1 --deadline 300", input) == expected
  expect run_tool("--delay 1 --deadline 300 --trace", input).stdout
    == "{timeline}\n\n{expected.stdout}"
}

test "no outage holds up the deadline, and nothing goes back to a save after it" with scenarios {
  change = """
    change quiet on office
      try helical on gears
        edit pinion helical
        save
        work 2000
      edit assembly quiet gearbox


    """
  stopped = abort_of_quiet(orphans: ["quiet/helical  on gears at 300 ms"])
  (outage, timeout, expected) = each(
    ("isolate gears at 100 for 5000", " --timeout 10000", copy stopped),
    ("crash gears at 100 for 400", " --timeout 10000", abort_of_quiet()),
    ("crash office at 100 for 86400000", "", copy stopped),
  )

  input = office + gears + change + "{outage}\n"
  expect run_tool("--delay 1 --deadline 300{timeout}", input) == expected
}

test "a change that has finished, but can't be voted on, aborts at the deadline" with scenarios {
  input = office + gears + """
    change quiet on office
      try helical on gears
        edit pinion helical
        reject too much axial load
      or herringbone on gears
        edit pinion herringbone
      edit assembly quiet gearbox

    vault archive
    crash archive at 0 for 60000

    """
  expect run_tool("--delay 1 --deadline 300", input)
    == abort_of_quiet(failures: ["quiet/helical  rejected: too much axial load"])
}

test "an abort before the deadline keeps its reason" with scenarios {
  input = office + gears + """
    change quiet on office
      try helical on gears
        edit pinion helical
        work 2000
      edit assembly quiet gearbox

    isolate gears at 100 for 5000

    """
  expected = abort_of_quiet(
    reason: "the change failed",
    failures: [
      "quiet/helical  no answer from gears",
      "quiet          a child failed, and had no alternative left",
    ],
    orphans: ["quiet/helical  on gears at 1000 ms"],
  )

  expect run_tool("--delay 1 --deadline 1000 --tries 1", input) == expected
}

test "a deadline is from 1 to 4294967295" with scenarios {
  expect run_tool("gearbox --deadline 1").exit_code == 1
  expect run_tool("gearbox --deadline {each("0", "-1", "4294967296")}")
    == refusal("--deadline must be 1 to 4294967295 (see --help)")
}

test "a child can't have a name that would pass for another attempt's label" with scenarios {
  twins = """
    change quiet on office
      try helical on gears
        edit pinion helical 30 deg
        reject too much axial load
      or helical on gears
        edit pinion helical 15 deg
    """
  false_retry = """
    change quiet on office
      try helical on gears
        edit pinion helical
      try helical#2 on gears
        edit pinion helical, hardened
    """
  false_child = """
    change quiet on office
      try a on gears
        try b on gears
          edit pinion wide
      try a/b on gears
        edit pinion narrow
    """
  (change, message) = each(
    (twins, "line 8: quiet already has a child named helical"),
    (false_retry, "line 7: a child's name can't hold `#` or `/`, but found helical#2"),
    (false_child, "line 8: a child's name can't hold `#` or `/`, but found a/b"),
  )

  expect run_tool("", bare_office + gears + change) == refusal(message)
}

test "other names may hold `#` and `/`, and different parents' children may share one"
    with scenarios {
  input = """
    vault office
    vault gears/2
      part pinion#1 r3 spur
    change ECR#1042 on office
      try helical on gears/2
        # the same name # under another parent
        try screw on gears/2
          edit pinion#1 helical, #10-32 screw
        reject fails test #4
      or screw on gears/2
        try screw on gears/2
          edit pinion#1 spur, 1/4 in, #10-32 screw

    """
  stdout = """
    ECR#1042 committed

    Failed attempts:
      ECR#1042/helical  rejected: fails test #4

    Orphans stopped: none

    Surviving edits:
      pinion#1  r4  spur, 1/4 in, #10-32 screw  by ECR#1042/screw/screw

    Part revisions:
      gears/2  pinion#1  r3 -> r4  spur, 1/4 in, #10-32 screw

    """
  expect run_tool("--delay 1", input) == CommandResult { stdout }
}

test "a comment can't follow a design" with scenarios {
  change = """
    change quiet on office
      # a whole-line comment # is fine
      try helical on gears
        edit pinion helical # ask about noise

    """
  expect run_tool("", bare_office + gears + change)
    == refusal("line 7: a comment needs a line of its own, so a lone `#` can't be on this one")
}
