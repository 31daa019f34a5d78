import ./helpers { gears, housings, office }
import ./network { Conditions }
import ./parser
import ./patience { Tries }
import ./report
import ./simulation

const vaults = office + gears + housings

// What `--trace --delay 1` prints, with single spaces.
fn printed(change: Str, tries: Tries = 3) -> List<Text> {
  plan = parser.parse(vaults + change)
  outcome = simulation.run(plan, Conditions { max_delay: 1 }, Patience { tries })
  text = report.timeline(plan, outcome) + report.summary(plan, outcome)
  text.lines().map(line => line.words().list().join(" "))
}

fn saves(lines: [Text]) -> List<Text> { lines.filter(line => line.contains(" saves ")) }

test "a save waits for a vault that's away, far beyond the timeout, and asks no other" {
  lines = printed("""
    change c on office
      try outer on gears
        try inner on housings
          edit case ribbed
        work 10
        save
    isolate housings at 10 for 5000
    """)
  expect saves(lines) == ["5015 ms gears saves c/outer"]
  expect lines.has("c committed") and lines.has("Failed attempts: none")

  unneeded = printed("""
    change c on office
      try idle on housings
      try teeth on gears
        edit pinion helical
      save
    crash housings at 3 for 5000
    """)
  expect saves(unneeded) == ["6 ms office saves c"]
}

test "a save waits for a vault whose edits were saved before" {
  lines = printed("""
    change c on office
      try teeth on gears
        edit pinion helical
      save
      work 10
      save
    crash gears at 10 for 100
    """)
  expect saves(lines) == ["4 ms office saves c", "136 ms office saves c"]
  expect lines.has("c committed")
}

test "a child's save leaves out its parent's edit in the same vault" {
  lines = printed("""
    change c on office
      try first on gears
        edit pinion helical
      try second on gears
        edit pinion hardened
        save
      work 100
      try third on gears
        edit pinion ground
    crash gears at 50 for 10
    """)
  expect lines.has("105 ms gears makes pinion r6: ground")
  expect lines.has("c aborted: gears lost tentative work in a crash, and voted no")
}

test "the change fails if its first save finds a loss, and names the first vault to report one" {
  lines = printed("""
    change c on office
      try teeth on gears
        edit pinion helical
      try ribs on housings
        edit case ribbed
      work 100
      save
    crash gears at 50 for 500
    crash housings at 50 for 10
    """)
  expect lines.has("106 ms office fails c (lost when housings crashed)")
  expect lines.has("c aborted: the change failed") and lines.has("c lost when housings crashed")
}

test "a child that saved is retried as lost if its vault crashes before its parent has heard" {
  lines = printed("""
    change c on office
      try teeth on gears
        edit pinion helical
        save
        work 10
    isolate gears at 10 for 5
    crash gears at 15 for 5
    """)
  expect lines.has("c/teeth lost when gears crashed")
  expect lines.has("pinion r4 helical by c/teeth#2") and lines.has("c committed")
}

test "a late receipt doesn't count for a later save, and no timer moves an attempt past one" {
  plan = parser.parse(vaults + "change c on office\n try teeth on gears\n save\n save")
  var on_office = Worker.new(Frozen.of(plan), 0, Patience {}), out = Outbox.new(0)
  (root, teeth) = (Attempt.root(), Attempt.root().child(1, 1))
  revision = plan.vaults[1].parts["pinion"]
  made = Edit { author: teeth, vault: 1, part: "pinion", revision }
  on_office.run(root, edit out)
  on_office.hear(teeth, :succeeded([made]), edit out)
  first = SaveId { attempt: root, number: 1 }
  on_office.hear_receipt(first, 1, :saved, edit out)
  expect out.drain().count(effect => effect == :note(:saved(root))) == 1

  on_office.hear_receipt(first, 1, each(Receipt.saved, Receipt.erased), edit out)
  on_office.ask_to_save(first, edit out)
  on_office.resume(root, edit out)
  expect out.effects.is_empty()
}

test "going back undoes a child's saved edits, and what an unfinished save had put on disk" {
  lines = printed("""
    change c on office
      save
      try ribs on housings
        edit case ribbed
        save
      try seats on housings
        edit case seated
      try teeth on gears
        edit pinion helical
      edit assembly quiet
      work 100
      save
    crash gears at 50 for 100
    crash housings at 120 for 10
    """)
  expect lines.filter(line => line.contains(" undoes ") or line.contains(" takes c back")) == [
    "188 ms office takes c back to its last save",
    "188 ms office undoes assembly r13",
    "189 ms housings undoes case r8",
    "189 ms housings undoes case r9",
  ]
  expect lines.has("case r9 seated by c/seats#2") and lines.has("assembly r13 quiet by c")
  expect lines.has("c committed")
}

test "a child that's called again continues its numbering, with its full tries" {
  lines = printed(
    """
      change c on office
        save
        try teeth on gears
          edit pinion helical
          work 100
        work 100
        save
      crash gears at 10 for 10
      crash gears at 200 for 10
      crash gears at 260 for 10
      """,
    tries: 2,
  )
  expect lines.filter(line => line.starts_with("c/teeth")) == [
    "c/teeth lost when gears crashed",
    "c/teeth#2 undone when its parent went back to a save",
    "c/teeth#3 lost when gears crashed",
  ]
  expect lines.has("pinion r4 helical by c/teeth#4")
}

test "a parent goes back before its child on the same vault, which never runs again" {
  lines = printed("""
    change c on office
      save
      try sketch on office
        edit assembly quiet
        save
        work 100
    crash office at 50 for 10
    """)
  expect lines.filter(line => line.starts_with("60 ms")) == [
    "60 ms office restarts",
    "60 ms office takes c back to its last save",
    "60 ms office cancels c/sketch (undone when its parent went back to a save)",
    "60 ms office undoes assembly r13",
    "60 ms office starts c/sketch#2",
    "60 ms office makes assembly r13: quiet",
    "60 ms office saves c/sketch#2",
  ]
  expect lines.has("Orphans stopped: none") and lines.has("c committed")
}

test "a child goes back though the same crash erased its parent, and is stopped as an orphan" {
  lines = printed("""
    change c on office
      try sketch on office
        edit assembly quiet
        save
        work 100
    crash office at 50 for 10
    """)
  expect lines.has("c aborted: office crashed before it had decided")
  expect lines.has("c/sketch on office at 60 ms") and lines.has("office assembly r12 gearbox")
}

test "a failure from before the save still reaches its vault, though only the crashed one knew" {
  lines = printed(
    """
      change c on office
        try helical on gears
          edit pinion helical
          save
          work 5000
        or nothing on office
        save
        work 1000
        try keep on gears
          edit pinion polished
      isolate gears at 10 for 500
      crash office at 600 for 10
      """,
    tries: 1,
  )
  expect lines.has("c committed") and lines.has("pinion r4 polished by c/keep")
}

test "a crash during the first save is as with no save, and during a later one goes back" {
  has_saved = each(false, true)
  lines = printed("""
    change c on office
      {if has_saved { "save" } else { "work 0" }}
      try teeth on gears
        edit pinion helical
      save
    crash office at 3 for 10
    """)
  expect lines.has(
    if has_saved {
      "pinion r4 helical by c/teeth#2"
    } else {
      "c aborted: office crashed before it had decided"
    }
  )
}

test "a change that has ended doesn't go back, and one that saved at 0 does" {
  change = "change c on office\n edit assembly quiet\n save\n work 10\n"
  expect printed(change + "crash office at 11 for 5")
    .has("c aborted: office crashed before it had decided")
  expect printed(change + "crash office at {each(0, 10)} for 5").has("c committed")
}

test "a late request can't start an orphan on top of its successor's saved edits, after a crash" {
  plan =
    parser.parse(vaults + "change c on office\n try teeth on gears\n  edit pinion spur\n  save")
  var on_gears = Worker.new(Frozen.of(plan), 1, Patience {}), out = Outbox.new(0)
  (first, second) = (Attempt.root().child(1, 1), Attempt.root().child(1, 2))
  on_gears.undo_branch(first, edit out)
  on_gears.run(second, edit out)
  on_gears.crash()
  on_gears.run(first, edit out)
  expect on_gears.vault.tentative.map(made => made.author) == [second]
}

test "an attempt goes back after each of two crashes in one millisecond, and works once" {
  lines = printed("""
    change c on office
      save
      edit assembly quiet
      work 100
      work 100
    crash office at 10 for 10
    crash office at 20 for 0
    """)
  expect lines.count(line => line == "20 ms office takes c back to its last save") == 2
  expect lines.has("220 ms office finishes c") and lines.has("assembly r13 quiet by c")
}

test "an orphan's save doesn't blame a crash for edits that an abort undid" {
  lines = printed("""
    change c on office
      try outer on gears
        try inner on housings
          edit case ribbed
        work 30
        save
    crash office at 10 for 10
    isolate gears at 15 for 10
    """)
  expect lines.has("21 ms housings aborts") and lines.has("c/outer on gears at 61 ms")
  expect saves(lines).is_empty() and not lines.any(line => line.contains("lost when"))
}
