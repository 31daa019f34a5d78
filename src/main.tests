// The command itself: its input, its options and the plans in examples/. These tests, and any
// others that call `run_tool`, run the real main on a simulated machine.
import server/scenarios { CommandResult, run_command }
import ./helpers { office }

const readme: [u8] = embed "../README.md"
const alternative: [u8] = embed "../examples/alternative.plan"
const gearbox: [u8] = embed "../examples/gearbox.plan"
const lost_work: [u8] = embed "../examples/lost-work.plan"

const gearbox_report = """
  quiet-gearbox committed

  Failed attempts:
    quiet-gearbox/helical  rejected: too much axial load
    quiet-gearbox/stiffen  lost when shafts crashed

  Orphans stopped:
    quiet-gearbox/stiffen/seats  on housings at 302 ms

  Surviving edits:
    case         r8   cast iron, ribbed               by quiet-gearbox/ribs
    pinion       r4   herringbone, 19 teeth           by quiet-gearbox/herringbone
    wheel        r6   herringbone, 57 teeth           by quiet-gearbox/herringbone
    input-shaft  r3   solid, 30 mm                    by quiet-gearbox/stiffen#2
    case         r9   cast iron, ribbed, 30 mm seats  by quiet-gearbox/stiffen#2/seats
    assembly     r13  quiet gearbox, 40 kW            by quiet-gearbox

  Part revisions:
    office    assembly      r12 -> r13  quiet gearbox, 40 kW
    gears     pinion        r3 -> r4    herringbone, 19 teeth
    gears     wheel         r5 -> r6    herringbone, 57 teeth
    shafts    input-shaft   r2 -> r3    solid, 30 mm
    shafts    output-shaft  r4          solid, 40 mm
    housings  case          r7 -> r9    cast iron, ribbed, 30 mm seats

  """

const lost_work_report = """
  light-gearbox aborted: gears lost tentative work in a crash, and voted no

  Failed attempts: none

  Orphans stopped: none

  Surviving edits: none

  Part revisions:
    housings  case    r7  cast iron
    gears     pinion  r3  spur, 18 teeth

  """

fn with_tool(scene: fn()) {
  scenarios.run(main, autostart: false, () => {
    scenarios.write_file("gearbox", gearbox)
    scenarios.write_file("lost-work", lost_work)
    scene()
  })
}

// Runs the command once, with this plan on its standard input.
pub fn run_tool(arguments: Str, input: Str = "") -> CommandResult {
  var result = CommandResult {}
  with_tool(() => { result = run_command(arguments, input: input) })
  result
}

pub fn refusal(message: Str) -> CommandResult {
  CommandResult { exit_code: 2, stderr: "changetree: {message}\n" }
}

// The text as a code block of Markdown, with a blank line on each side.
fn as_block(text: Str) -> Text {
  "\n\n" + text.lines().map(line => if line == "" { "\n" } else { "    {line}\n" }).join("") + "\n"
}

test "the README's plan prints the report that it shows" with scenarios {
  plan = alternative.utf8() else panic("the example is text")
  result = run_tool("", plan)
  expect result.exit_code == 0
  expect readme.contains(as_block(plan)) and readme.contains(as_block(result.stdout))
}

test "the examples" with scenarios {
  expect run_tool("gearbox") == CommandResult { stdout: gearbox_report }
  expect run_tool("lost-work") == CommandResult { exit_code: 1, stdout: lost_work_report }
}

test "a plan in a file has its lost child retried, and its orphan listed" with scenarios {
  plan = office + """
    vault shafts
      part input r2 solid
    vault housings
      part case r7 cast iron

    change stiff on office
      try shaft on shafts
        edit input hollow
        try seats on housings
          edit case wide seats
          work 400
      edit assembly stiff gearbox

    crash shafts at 50 for 10

    """
  stdout = """
    stiff committed

    Failed attempts:
      stiff/shaft  lost when shafts crashed

    Orphans stopped:
      stiff/shaft/seats  on housings at 84 ms

    Surviving edits:
      input     r3   hollow         by stiff/shaft#2
      case      r8   wide seats     by stiff/shaft#2/seats
      assembly  r13  stiff gearbox  by stiff

    Part revisions:
      office    assembly  r12 -> r13  stiff gearbox
      shafts    input     r2 -> r3    hollow
      housings  case      r7 -> r8    wide seats

    """
  with_tool(() => {
    scenarios.write_file("stiff.plan", plan)
    expect run_command("stiff.plan --delay 1") == CommandResult { stdout }
  })
}

test "the options reach the nodes and the network" with scenarios {
  expect run_tool("gearbox --tries 1").exit_code == 1
  expect run_tool("gearbox --timeout 5").stdout.contains("no answer from")
  expect run_tool("gearbox --loss 99").stdout.contains("no answer from")
  expect run_tool("gearbox --delay 9000").stdout.contains("no answer from")
  expect run_tool("gearbox --seed 2").stdout != gearbox_report
  expect run_tool("gearbox --duplicates 100").stdout != gearbox_report
}

test "each option has just the value that it was given" with scenarios {
  plan = parser.parse(gearbox.utf8() else panic("the example is text"))
  conditions = Conditions { seed: 7, max_delay: 60, loss: 70, duplicates: 50 }
  outcome = simulation.run(plan, conditions, Patience { timeout: 90, tries: 9 })
  stdout = report.summary(plan, outcome)
  expect stdout.contains("#9")

  options = "--seed 7 --delay 60 --loss 70 --duplicates 50 --timeout 90 --tries 9"
  expect run_tool("gearbox {options}").stdout == stdout
}

test "a deadline is from 1 to 4294967295" with scenarios {
  expect run_tool("gearbox --deadline 1").exit_code == 1
  expect run_tool("gearbox --deadline {each("0", "-1", "4294967296")}")
    == refusal("--deadline must be 1 to 4294967295 (see --help)")
}

test "bad input is refused" with scenarios {
  with_tool(() => {
    expect run_command("missing") == refusal("\"missing\": no such file or folder")
    expect run_command("", input: "") == refusal("the plan has no line `change NAME on VAULT`")
    expect run_command("", input: "\nchange c on v")
      == refusal("line 2: no vault named v is declared above")
    expect run_command("gearbox --loss 100") == refusal("--loss must be 0 to 99 (see --help)")
    scenarios.write_file("binary", [0xff])
    expect run_command("binary") == refusal("the plan isn't UTF-8")
  })
}

test "a plan may have a byte-order mark, but can't send escapes to the terminal" with scenarios {
  result = run_tool("", "\u{feff}vault v\n  part p r1 \u{1b}[2J\nchange \u{1b}[2J on v")
  expect result.exit_code == 0 and not result.stdout.contains("\u{1b}")
}

test "--trace prints a timeline before the report" with scenarios {
  timeline = """
      0 ms  housings  starts light-gearbox
      1 ms  gears     starts light-gearbox/lighten
      1 ms  gears     makes pinion r4: spur, 18 teeth, webbed
      1 ms  gears     finishes light-gearbox/lighten
      2 ms  housings  takes over the edits of light-gearbox/lighten
      2 ms  housings  makes case r8: aluminium
    100 ms  gears     crashes
    150 ms  gears     restarts
    302 ms  housings  finishes light-gearbox
    302 ms  housings  has no orphans left, and takes no more work
    303 ms  gears     has no orphans left, and takes no more work
    304 ms  housings  votes yes
    305 ms  gears     votes no
    306 ms  housings  decides to abort
    306 ms  housings  aborts
    """
  expect run_tool("lost-work --trace --delay 1").stdout == "{timeline}\n\n{lost_work_report}"
  expect run_tool("gearbox --trace").stdout.contains(
    "housings  stops the orphan quiet-gearbox/stiffen/seats\n302 ms  housings  undoes case r9\n"
  )
}
