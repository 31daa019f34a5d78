// Examples of what a save puts on disk, whom it waits for, and what it does about a lost edit.
import server/scenarios { CommandResult }
import ./helpers { gears, housings, office, printed, three_vaults }
import ./main { run_tool }
import ./parser

fn saves(lines: [Text]) -> List<Text> { lines.filter(line => line.contains(" saves ")) }

test "an edit that comes after the last save is lost, and its vault votes no" with scenarios {
  input = housings + gears + """
    change light on housings
      try lighten on gears
        edit pinion webbed
        save
        edit pinion webbed, hardened
      edit case aluminium
      work 300

    crash gears at 100 for 50

    """
  stdout = """
    light aborted: gears lost tentative work in a crash, and voted no

    Failed attempts: none

    Orphans stopped: none

    Surviving edits: none

    Part revisions:
      housings  case    r7  cast iron
      gears     pinion  r3  spur

    """
  expect run_tool("--delay 1", input) == CommandResult { exit_code: 1, stdout }
}

test "a failed branch's saved edit is undone, though its vault was down" with scenarios {
  input = office + gears + housings + """
    change quiet on office
      try helical on gears
        try collar on housings
          edit case thrust collar
        edit pinion helical
        save
        work 100
        reject too much axial load
      or herringbone on gears
        edit pinion herringbone
      work 100
      try ribs on housings
        edit case ribbed

    crash housings at 50 for 100

    """
  stdout = """
    quiet committed

    Failed attempts:
      quiet/helical  rejected: too much axial load

    Orphans stopped: none

    Surviving edits:
      pinion  r4  herringbone  by quiet/herringbone
      case    r8  ribbed       by quiet/ribs

    Part revisions:
      office    assembly  r12       gearbox
      gears     pinion    r3 -> r4  herringbone
      housings  case      r7 -> r8  ribbed

    """
  expect run_tool("--delay 1", input) == CommandResult { stdout }
}

test "a first save that finds an edit erased fails as lost, and is retried" with scenarios {
  input = office + gears + housings + """
    change stiff on office
      try widen on gears
        edit pinion wide
        try seats on housings
          edit case wide seats
        work 200
        save

    crash housings at 100 for 20

    """
  stdout = """
    stiff committed

    Failed attempts:
      stiff/widen  lost when housings crashed

    Orphans stopped: none

    Surviving edits:
      pinion  r4  wide        by stiff/widen#2
      case    r8  wide seats  by stiff/widen#2/seats

    Part revisions:
      office    assembly  r12       gearbox
      gears     pinion    r3 -> r4  wide
      housings  case      r7 -> r8  wide seats

    """
  expect run_tool("--delay 1", input) == CommandResult { stdout }
}

test "a save waits for a vault that's away, far beyond the timeout, and asks no other" {
  lines = printed("""
    change c on office
      try outer on gears
        try inner on housings
          edit case ribbed
        work 10
        save
    isolate housings at 10 for 5000
    """)
  expect saves(lines) == ["5015 ms gears saves c/outer"]
  expect lines.has("c committed") and lines.has("Failed attempts: none")

  unneeded = printed("""
    change c on office
      try idle on housings
      try teeth on gears
        edit pinion helical
      save
    crash housings at 3 for 5000
    """)
  expect saves(unneeded) == ["6 ms office saves c"]
}

test "a save waits for a vault whose edits were saved before" {
  lines = printed("""
    change c on office
      try teeth on gears
        edit pinion helical
      save
      work 10
      save
    crash gears at 10 for 100
    """)
  expect saves(lines) == ["4 ms office saves c", "136 ms office saves c"]
  expect lines.has("c committed")
}

test "a child's save leaves out its parent's edit in the same vault" {
  lines = printed("""
    change c on office
      try first on gears
        edit pinion helical
      try second on gears
        edit pinion hardened
        save
      work 100
      try third on gears
        edit pinion ground
    crash gears at 50 for 10
    """)
  expect lines.has("105 ms gears makes pinion r6: ground")
  expect lines.has("c aborted: gears lost tentative work in a crash, and voted no")
}

test "the change fails if its first save finds a loss, and names the first vault to report one" {
  lines = printed("""
    change c on office
      try teeth on gears
        edit pinion helical
      try ribs on housings
        edit case ribbed
      work 100
      save
    crash gears at 50 for 500
    crash housings at 50 for 10
    """)
  expect lines.has("106 ms office fails c (lost when housings crashed)")
  expect lines.has("c aborted: the change failed") and lines.has("c lost when housings crashed")
}

test "a child that saved is retried as lost if its vault crashes before its parent has heard" {
  lines = printed("""
    change c on office
      try teeth on gears
        edit pinion helical
        save
        work 10
    isolate gears at 10 for 5
    crash gears at 15 for 5
    """)
  expect lines.has("c/teeth lost when gears crashed")
  expect lines.has("pinion r4 helical by c/teeth#2") and lines.has("c committed")
}

test "a late receipt doesn't count for a later save, and no timer moves an attempt past one" {
  plan = parser.parse(three_vaults + "change c on office\n try teeth on gears\n save\n save")
  var on_office = Worker.new(Frozen.of(plan), 0, Patience {}), out = Outbox.new(0)
  (root, teeth) = (Attempt.root(), Attempt.root().child(1, 1))
  revision = plan.vaults[1].parts["pinion"]
  made = Edit { author: teeth, vault: 1, part: "pinion", revision }
  on_office.run(root, edit out)
  on_office.hear(teeth, :succeeded([made]), edit out)
  first = SaveId { attempt: root, number: 1 }
  on_office.hear_receipt(first, 1, :saved, edit out)
  expect out.drain().count(effect => effect == :note(:saved(root))) == 1

  on_office.hear_receipt(first, 1, each(Receipt.saved, Receipt.erased), edit out)
  on_office.ask_to_save(first, edit out)
  on_office.resume(root, edit out)
  expect out.effects.is_empty()
}

test "a late request can't start an orphan on top of its successor's saved edits, after a crash" {
  plan = parser.parse(
    three_vaults + "change c on office\n try teeth on gears\n  edit pinion spur\n  save"
  )
  var on_gears = Worker.new(Frozen.of(plan), 1, Patience {}), out = Outbox.new(0)
  (first, second) = (Attempt.root().child(1, 1), Attempt.root().child(1, 2))
  on_gears.undo_branch(first, edit out)
  on_gears.run(second, edit out)
  on_gears.crash()
  on_gears.run(first, edit out)
  expect on_gears.vault.tentative.map(made => made.author) == [second]
}

test "an orphan's save doesn't blame a crash for edits that an abort undid" {
  lines = printed("""
    change c on office
      try outer on gears
        try inner on housings
          edit case ribbed
        work 30
        save
    crash office at 10 for 10
    isolate gears at 15 for 10
    """)
  expect lines.has("21 ms housings aborts") and lines.has("c/outer on gears at 61 ms")
  expect saves(lines).is_empty() and not lines.any(line => line.contains("lost when"))
}
