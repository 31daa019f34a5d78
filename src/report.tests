import server/scenarios { CommandResult }
import ./helpers { gears }
import ./main { run_tool }
import ./parser

fn first_line(result: CommandResult) -> Text { result.stdout.cut('\n').0 }

test "each reason to abort is told" with scenarios {
  rejected = run_tool("", "vault v\nchange c on v\n  reject too heavy")
  expect rejected.exit_code == 1 and first_line(rejected) == "c aborted: the change failed"
  expect rejected.stdout.contains("  c  rejected: too heavy\n")

  crashed = run_tool("", "vault v\nchange c on v\n  work 9\ncrash v at 5 for 1")
  expect first_line(crashed) == "c aborted: v crashed before it had decided"
}

// The change's own vault isn't the first, a failure is nested, and an edit keeps its design.
const troubled = gears + """
  vault shafts
  vault office
  change gearbox on office
    try mesh on gears
      try whirl on shafts
        reject it whirls
    or balance on shafts
      work 900
    or keep on gears
      edit pinion spur
  isolate shafts at 20 for 400

  """

const troubles = """
  Failed attempts:
    gearbox/mesh/whirl  rejected: it whirls
    gearbox/mesh        a child failed, and had no alternative left
    gearbox/balance     no answer from shafts

  Orphans stopped:
    gearbox/balance  on shafts at 447 ms

  """

test "every failure and orphan is reported, and the right vault is named" with scenarios {
  (crash, verdict) = each(
    ("", "committed"),
    ("crash gears at 300 for 1", "aborted: gears lost tentative work in a crash, and voted no"),
    ("crash office at 300 for 26", "aborted: office crashed before it had decided"),
  )

  (exit_code, edits, revision) = if crash == "" {
    (u8(0), "\n  pinion  r4  spur  by gearbox/keep", "r3 -> r4")
  } else {
    (u8(1), " none", "r3")
  }

  stdout = "gearbox {verdict}\n\n{troubles}\nSurviving edits:{edits}\n\n"
    + "Part revisions:\n  gears  pinion  {revision}  spur\n"
  expect run_tool("--delay 1 --tries 1", troubled + crash) == CommandResult { exit_code, stdout }
}

// Names that are made of the same letters, or of a label's own signs. A report prints a control
// character as U+FFFD, and leaves out a direction mark.
const names: List<Text> = [
  "a",
  "b",
  "a#2",
  "#2",
  "a/a",
  "a/",
  "a\u{1}",
  "a\u{2}",
  "a\u{fffd}",
  "a\u{200e}",
  "\u{200e}",
]

type NameIndex = Int where 0 <= it < names.size
type Depth = Int where 0 <= it <= 2
data ChildLine { name: NameIndex, depth: Depth, is_alternative: Bool, is_remote: Bool }

fn printed(text: Str) -> Text { columns([[text]]) }

// The labels of the first two tries at each task below this attempt, and the attempt's own.
fn printed_labels(plan: Plan, attempt: Attempt) -> List<Text> {
  var labels: List<Text> = [printed(label(plan, attempt))]
  for step in plan.task_of(attempt).steps {
    :call(alternatives) = step else continue
    for task in alternatives {
      for number in 1..=2 {
        labels.append(printed_labels(plan, attempt.child(task, number)))
      }
    }
  }

  labels
}

test "a label stands for one attempt, and a plain name is refused only if its label is taken" (
  lines: List<ChildLine>,
) {
  var text = "vault v\nvault w\nchange c#2/a on v\n", latest: List<Text> = ["c#2/a"]
  var labels = List<Text>()
  for line in lines {
    depth = min(line.depth, latest.size - 1)
    has_sibling = depth + 1 < latest.size
    keyword = if line.is_alternative and has_sibling { "or" } else { "try" }
    name = names[line.name]
    longer =
      "{text}{" ".repeat(depth + 1)}{keyword} {name} on {if line.is_remote { "w" } else { "v" }}\n"
    wanted = "{latest[depth]}/{name}"
    is_free = not name.has('#') and not name.has('/') and not labels.has(printed(wanted))

    plan = parser.parse(longer) catch e {
      expect not is_free and e is :bad_line(number, _) and number == longer.lines().size
      continue
    }

    labels = printed_labels(plan, Attempt.root())
    expect Set.of(labels).size == labels.size
    expect is_free

    text = longer
    latest.truncate(depth + 1)
    latest.push(wanted)
  }
}
