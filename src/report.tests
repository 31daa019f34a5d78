import ./parser

// Names that are made of the same letters, or of a label's own signs. A report prints a control
// character as U+FFFD, and leaves out a direction mark.
const names: List<Text> = [
  "a",
  "b",
  "a#2",
  "#2",
  "a/a",
  "a/",
  "a\u{1}",
  "a\u{2}",
  "a\u{fffd}",
  "a\u{200e}",
  "\u{200e}",
]

type NameIndex = Int where 0 <= it < names.size
type Depth = Int where 0 <= it <= 2
data ChildLine { name: NameIndex, depth: Depth, is_alternative: Bool, is_remote: Bool }

fn printed(text: Str) -> Text { columns([[text]]) }

// The labels of the first two tries at each task below this attempt, and the attempt's own.
fn printed_labels(plan: Plan, attempt: Attempt) -> List<Text> {
  var labels: List<Text> = [printed(label(plan, attempt))]
  for step in plan.task_of(attempt).steps {
    :call(alternatives) = step else continue
    for task in alternatives {
      for number in 1..=2 {
        labels.append(printed_labels(plan, attempt.child(task, number)))
      }
    }
  }

  labels
}

test "a label stands for one attempt, and a plain name is refused only if its label is taken" (
  lines: List<ChildLine>,
) {
  var text = "vault v\nvault w\nchange c#2/a on v\n", latest: List<Text> = ["c#2/a"]
  var labels = List<Text>()
  for line in lines {
    depth = min(line.depth, latest.size - 1)
    has_sibling = depth + 1 < latest.size
    keyword = if line.is_alternative and has_sibling { "or" } else { "try" }
    name = names[line.name]
    longer =
      "{text}{" ".repeat(depth + 1)}{keyword} {name} on {if line.is_remote { "w" } else { "v" }}\n"
    wanted = "{latest[depth]}/{name}"
    is_free = not name.has('#') and not name.has('/') and not labels.has(printed(wanted))

    plan = parser.parse(longer) catch e {
      expect not is_free and e is :bad_line(number, _) and number == longer.lines().size
      continue
    }

    labels = printed_labels(plan, Attempt.root())
    expect Set.of(labels).size == labels.size
    expect is_free

    text = longer
    latest.truncate(depth + 1)
    latest.push(wanted)
  }
}
