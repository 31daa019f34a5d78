// Puts a run's outcome into words.
import unicode
import ./attempts { Attempt, Edit }
import ./coordinator { Decision }
import ./plan { Plan }
import ./protocol { Event, Failure }
import ./simulation { Outcome }

type Row = List<Text>

pub fn summary(plan: Plan, outcome: Outcome) -> Text {
  surviving: List<Edit> = if outcome.decision is :commit(edits) { edits } else { [] }
  edit_rows: List<Row> = surviving.map(made => [
    made.part,
    "r{made.revision.number}",
    made.revision.design,
    "by {label(plan, made.author)}",
  ])

  columns([["{plan.tasks[0].name} {verdict(plan, outcome.decision)}"]])
    + section("Failed attempts", failure_rows(plan, outcome))
    + section("Orphans stopped", orphan_rows(plan, outcome))
    + section("Surviving edits", edit_rows)
    + section("Part revisions", revision_rows(plan, outcome))
}

// Everything that happened, in order.
pub fn timeline(plan: Plan, outcome: Outcome) -> Text {
  rows: List<Row> = outcome.log.map(entry => {
    ["{entry.time} ms", plan.vaults[entry.vault].name, describe(plan, entry.event)]
  })

  unicode.format_table(rows, [:right])
}

fn describe(plan: Plan, event: Event) -> Text {
  match event {
    :started(attempt) => "starts {label(plan, attempt)}"
    :revised(made) => "makes {made.part} r{made.revision.number}: {made.revision.design}"
    :saved(attempt) => "saves {label(plan, attempt)}"
    :went_back(attempt) => "takes {label(plan, attempt)} back to its last save"
    :succeeded(attempt) => "finishes {label(plan, attempt)}"
    :failed(attempt, failure) => "fails {label(plan, attempt)} ({explain(plan, attempt, failure)})"
    :adopted(child) => "takes over the edits of {label(plan, child)}"
    :canceled(child, failure) => "cancels {label(plan, child)} ({explain(plan, child, failure)})"
    :orphan_stopped(orphan) => "stops the orphan {label(plan, orphan)}"
    :undone(made) => "undoes {made.part} r{made.revision.number}"
    :swept => "has no orphans left, and takes no more work"
    :voted_yes => "votes yes"
    :voted_no => "votes no"
    :decided(:commit(_)) => "decides to commit"
    :decided(:abort(_)) => "decides to abort"
    :gave_up_at_deadline => "gives up at the deadline"
    :committed => "commits"
    :aborted => "aborts"
    :crashed => "crashes"
    :restarted => "restarts"
  }
}

fn verdict(plan: Plan, decision: Decision) -> Text {
  match decision {
    :commit(_) => "committed"
    :abort(:change_failed) => "aborted: the change failed"
    :abort(:coordinator_crashed) =>
      "aborted: {plan.vaults[plan.home()].name} crashed before it had decided"
    :abort(:voted_no(vault)) =>
      "aborted: {plan.vaults[vault].name} lost tentative work in a crash, and voted no"
    :abort(:deadline_passed) => "aborted: the deadline passed"
  }
}

// Each failure as the parent saw it. The top of the change has no parent, so it speaks for itself.
fn failure_rows(plan: Plan, outcome: Outcome) -> List<Row> {
  var rows = List<Row>()
  for entry in outcome.log {
    (attempt, failure) = match entry.event {
      :canceled(child, failure) => (child, failure)
      :failed(top, failure) if top == Attempt.root() => (top, failure)
      else => continue
    }

    rows.push([label(plan, attempt), explain(plan, attempt, failure)])
  }

  rows
}

fn orphan_rows(plan: Plan, outcome: Outcome) -> List<Row> {
  outcome.log.filter_map(entry => {
    :orphan_stopped(orphan) = entry.event else return none
    [label(plan, orphan), "on {plan.vaults[entry.vault].name} at {entry.time} ms"]
  })
}

// These come from the vaults' own disks, and not from the coordinator's list of edits.
fn revision_rows(plan: Plan, outcome: Outcome) -> List<Row> {
  var rows = List<Row>()
  for id, vault in plan.vaults {
    for part, before in vault.parts {
      after = outcome.vaults[id].permanent[part]
      step = if after == before { "" } else { " -> r{after.number}" }
      rows.push([vault.name, part, "r{before.number}{step}", after.design])
    }
  }

  rows
}

fn explain(plan: Plan, attempt: Attempt, failure: Failure) -> Text {
  vault = plan.vaults[plan.task_of(attempt).vault].name
  match failure {
    :rejected(reason) => "rejected: {reason}"
    :out_of_alternatives => "a child failed, and had no alternative left"
    :lost => "lost when {vault} crashed"
    :erased(holder) => "lost when {plan.vaults[holder].name} crashed"
    :silent => "no answer from {vault}"
    :refused => "{vault} no longer takes work for it"
    :undone => "undone when its parent went back to a save"
  }
}

// Such as gearbox/shaft#2/bore, for the child of the second try at shaft.
fn label(plan: Plan, attempt: Attempt) -> Text {
  attempt.path
    .map(step => plan.tasks[step.task].name + if step.number > 1 { "#{step.number}" } else { "" })
    .join("/")
}

fn section(title: Str, rows: [Row]) -> Text {
  if rows.is_empty() { return "\n{title}: none\n" }
  "\n{title}:\n" + columns(rows).lines().map(line => "  {line}\n").join("")
}

// This also makes any control characters in the plan's words safe to print.
fn columns(rows: [Row]) -> Text { unicode.format_table(rows, []) }
