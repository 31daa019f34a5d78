// Examples of when a subtransaction goes back to its last save, and of what that undoes.
import server/scenarios { CommandResult }
import ./helpers { gears, housings, office, printed }
import ./main { run_tool }

test "a child goes back to its save after a crash, and its saved edits outlast another"
    with scenarios {
  input = housings + gears + """
    change light on housings
      try lighten on gears
        edit pinion webbed
        save
        edit pinion webbed, hardened
        work 100
        save
      edit case aluminium
      work 300

    crash gears at 50 for 20
    crash gears at 300 for 50

    """
  stdout = """
    light committed

    Failed attempts: none

    Orphans stopped: none

    Surviving edits:
      pinion  r4  webbed            by light/lighten
      pinion  r5  webbed, hardened  by light/lighten
      case    r8  aluminium         by light

    Part revisions:
      housings  case    r7 -> r8  aluminium
      gears     pinion  r3 -> r5  webbed, hardened

    """
  expect run_tool("--delay 1", input) == CommandResult { stdout }
}

test "the change goes back, and the children that it called since are undone" with scenarios {
  input = office + gears + housings + """
    change quiet on office
      try teeth on gears
        edit pinion herringbone
      save
      edit assembly quiet gearbox
      try ribs on housings
        edit case ribbed
        save
      try seats on housings
        edit case ribbed, wide seats
        work 400

    crash gears at 100 for 20
    crash office at 200 for 50

    """
  stdout = """
    quiet committed

    Failed attempts:
      quiet/ribs   undone when its parent went back to a save
      quiet/seats  undone when its parent went back to a save

    Orphans stopped:
      quiet/seats  on housings at 251 ms

    Surviving edits:
      pinion    r4   herringbone         by quiet/teeth
      assembly  r13  quiet gearbox       by quiet
      case      r8   ribbed              by quiet/ribs#2
      case      r9   ribbed, wide seats  by quiet/seats#2

    Part revisions:
      office    assembly  r12 -> r13  quiet gearbox
      gears     pinion    r3 -> r4    herringbone
      housings  case      r7 -> r9    ribbed, wide seats

    """
  expect run_tool("--delay 1", input) == CommandResult { stdout }
}

test "a later save that finds an edit erased goes back, and alternatives begin again"
    with scenarios {
  input = housings + gears + """
    change light on housings
      edit case aluminium
      save
      edit case aluminium, ribbed
      try nylon on gears
        edit pinion nylon
        reject too weak
      or lighten on gears
        edit pinion webbed
      work 300
      save

    crash gears at 100 for 50

    """
  stdout = """
    light committed

    Failed attempts:
      light/nylon    rejected: too weak
      light/lighten  undone when its parent went back to a save
      light/nylon#2  rejected: too weak

    Orphans stopped: none

    Surviving edits:
      case    r8  aluminium          by light
      case    r9  aluminium, ribbed  by light
      pinion  r4  webbed             by light/lighten#2

    Part revisions:
      housings  case    r7 -> r9  aluminium, ribbed
      gears     pinion  r3 -> r4  webbed

    """
  expect run_tool("--delay 1 --tries 1", input) == CommandResult { stdout }
}

test "a child that goes back after its parent timed out is an orphan" with scenarios {
  input = office + gears + housings + """
    change quiet on office
      try helical on gears
        edit pinion helical
        save
        work 4000
      or ribs on housings
        edit case ribbed

    crash gears at 100 for 500

    """
  stdout = """
    quiet committed

    Failed attempts:
      quiet/helical  no answer from gears

    Orphans stopped:
      quiet/helical  on gears at 603 ms

    Surviving edits:
      case  r8  ribbed  by quiet/ribs

    Part revisions:
      office    assembly  r12       gearbox
      gears     pinion    r3        spur
      housings  case      r7 -> r8  ribbed

    """
  expect run_tool("--delay 1 --tries 1", input) == CommandResult { stdout }
}

test "going back undoes a child's saved edits, and what an unfinished save had put on disk" {
  lines = printed("""
    change c on office
      save
      try ribs on housings
        edit case ribbed
        save
      try seats on housings
        edit case seated
      try teeth on gears
        edit pinion helical
      edit assembly quiet
      work 100
      save
    crash gears at 50 for 100
    crash housings at 120 for 10
    """)
  expect lines.filter(line => line.contains(" undoes ") or line.contains(" takes c back")) == [
    "188 ms office takes c back to its last save",
    "188 ms office undoes assembly r13",
    "189 ms housings undoes case r8",
    "189 ms housings undoes case r9",
  ]
  expect lines.has("case r9 seated by c/seats#2") and lines.has("assembly r13 quiet by c")
  expect lines.has("c committed")
}

test "a child that's called again continues its numbering, with its full tries" {
  lines = printed(
    """
      change c on office
        save
        try teeth on gears
          edit pinion helical
          work 100
        work 100
        save
      crash gears at 10 for 10
      crash gears at 200 for 10
      crash gears at 260 for 10
      """,
    tries: 2,
  )
  expect lines.filter(line => line.starts_with("c/teeth")) == [
    "c/teeth lost when gears crashed",
    "c/teeth#2 undone when its parent went back to a save",
    "c/teeth#3 lost when gears crashed",
  ]
  expect lines.has("pinion r4 helical by c/teeth#4")
}

test "a parent goes back before its child on the same vault, which never runs again" {
  lines = printed("""
    change c on office
      save
      try sketch on office
        edit assembly quiet
        save
        work 100
    crash office at 50 for 10
    """)
  expect lines.filter(line => line.starts_with("60 ms")) == [
    "60 ms office restarts",
    "60 ms office takes c back to its last save",
    "60 ms office cancels c/sketch (undone when its parent went back to a save)",
    "60 ms office undoes assembly r13",
    "60 ms office starts c/sketch#2",
    "60 ms office makes assembly r13: quiet",
    "60 ms office saves c/sketch#2",
  ]
  expect lines.has("Orphans stopped: none") and lines.has("c committed")
}

test "a child goes back though the same crash erased its parent, and is stopped as an orphan" {
  lines = printed("""
    change c on office
      try sketch on office
        edit assembly quiet
        save
        work 100
    crash office at 50 for 10
    """)
  expect lines.has("c aborted: office crashed before it had decided")
  expect lines.has("c/sketch on office at 60 ms") and lines.has("office assembly r12 gearbox")
}

test "a failure from before the save still reaches its vault, though only the crashed one knew" {
  lines = printed(
    """
      change c on office
        try helical on gears
          edit pinion helical
          save
          work 5000
        or nothing on office
        save
        work 1000
        try keep on gears
          edit pinion polished
      isolate gears at 10 for 500
      crash office at 600 for 10
      """,
    tries: 1,
  )
  expect lines.has("c committed") and lines.has("pinion r4 polished by c/keep")
}

test "a crash during the first save is as with no save, and during a later one goes back" {
  has_saved = each(false, true)
  lines = printed("""
    change c on office
      {if has_saved { "save" } else { "work 0" }}
      try teeth on gears
        edit pinion helical
      save
    crash office at 3 for 10
    """)
  expect lines.has(
    if has_saved {
      "pinion r4 helical by c/teeth#2"
    } else {
      "c aborted: office crashed before it had decided"
    }
  )
}

test "a change that has ended doesn't go back, and one that saved at 0 does" {
  change = "change c on office\n edit assembly quiet\n save\n work 10\n"
  expect printed(change + "crash office at 11 for 5")
    .has("c aborted: office crashed before it had decided")
  expect printed(change + "crash office at {each(0, 10)} for 5").has("c committed")
}

test "an attempt goes back after each of two crashes in one millisecond, and works once" {
  lines = printed("""
    change c on office
      save
      edit assembly quiet
      work 100
      work 100
    crash office at 10 for 10
    crash office at 20 for 0
    """)
  expect lines.count(line => line == "20 ms office takes c back to its last save") == 2
  expect lines.has("220 ms office finishes c") and lines.has("assembly r13 quiet by c")
}
