import server/scenarios { CommandResult }
import ./helpers { bare_office, gears, housings, office }
import ./main { refusal, run_tool }

const vaults = """
  vault gears
    part sun r3 spur, 24 teeth
  vault shafts
    part input r1 solid

  """

test "every kind of line is read" {
  plan = parse(
    vaults + """
      # A comment, and then a blank line.

      change gearbox on gears
          try hollow on shafts
            edit input  hollow,   #2 bore
            try check on gears
            reject it whirls
          or keep on shafts
          work 20
          save
      crash shafts at 5 for 10
      isolate gears at 0 for 4294967295
      """
  )

  expect plan.vaults.map(vault => vault.name) == ["gears", "shafts"]
  expect plan.vaults[0].parts["sun"] == Revision { number: 3, design: "spur, 24 teeth" }
  expect plan.tasks == [
    Task { name: "gearbox", vault: 0, steps: [:call([1, 3]), :work(20), :save] },
    Task {
      name: "hollow",
      vault: 1,
      steps: [:revise("input", "hollow, #2 bore"), :call([2]), :reject("it whirls")],
    },
    Task { name: "check", vault: 0 },
    Task { name: "keep", vault: 1 },
  ]
  expect plan.outages == [
    Outage { kind: :crash, vault: 1, start: 5, length: 10 },
    Outage { kind: :isolate, vault: 0, start: 0, length: 4294967295 },
  ]
}

// What's wrong with these lines, which are numbered from 1.
fn problem(lines: Str) -> Text {
  _ = parse(vaults + lines) catch e {
    return if e is :bad_line(number, message) { "{number - 4}: {message}" } else { "no change" }
  }

  "nothing"
}

test problem {
  ""                                        => "no change"
  "change c on gears\r\n  work 1\r\n"       => "nothing"
  "vault gears"                             => "1: there's already a vault named gears"
  "  part sun r1 x"                         => "1: gears already has a part named sun"
  "  part pin r1"                           => "1: expected `part NAME REVISION DESIGN`"
  "  part pin r-1 x"                        => "1: expected a revision from r0 to r4294967295, but found r-1"
  "change c on cases"                       => "1: no vault named cases is declared above"
  "change c on gears\nchange d on gears"    => "2: a plan has only one change"
  "change c on gears\n  edit pin x"         => "2: no part named pin is declared above"
  "change c on gears\n  edit input x"       => "2: input is in shafts, so edit it under `try NAME on shafts`"
  "change c on gears\n  or d on gears"      => "2: `or` has to follow a `try` or another `or`"
  "change c on gears\n  work 4294967296"    => "2: expected milliseconds from 0 to 4294967295, but found 4294967296"
  "change c on gears\n  save sun"           => "2: expected nothing after `save`"
  "change c on gears\n\twork 1"             => "2: indent with spaces only"
  "change c on gears\n  work 1\n    work 1" => "3: this line's indent doesn't match the lines above it"
  "change c on gears\n  work 1\n work 1"    => "3: this line's indent doesn't match the lines above it"
  "crash gears at 1 for 1\n  work 1"        => "2: this line's indent doesn't match the lines above it"
}

test "an unknown line is told what may stand there" {
  expect problem("work 1").starts_with("1: expected `vault NAME`")
  expect problem("change c on gears\n  reject").starts_with("2: expected `edit PART DESIGN`")
}

test "the message for an unknown step offers `save`" with scenarios {
  input = office + gears + """

    change quiet on office
      sav

    """
  expect run_tool("", input) == refusal(
    "line 7: expected `edit PART DESIGN`, `work MS`, `save`, `reject REASON`, "
      + "`try NAME on VAULT` or `or NAME on VAULT`"
  )
}

test "nothing may follow `save`" with scenarios {
  input = housings + gears + """

    change light on housings
      edit case aluminium
      save
      save case

    """
  expect run_tool("", input) == refusal("line 9: expected nothing after `save`")
}

test "a child's name is its own among its parent's children, on whatever vault" {
  start = "change c on gears\n  try a on gears\n    try b on gears\n  or d on gears\n  work 1\n"
  taken = "6: c already has a child named"
  expect problem(start + "  try a on shafts") == "{taken} a"
  expect problem(start + "  try d on gears") == "{taken} d"
  expect problem(start + "  try a\u{200e} on gears") == "{taken} a\u{200e}"
  expect problem(start + "  try {each("b", "c", "A")} on gears") == "nothing"
}

test "a child can't have a name that would pass for another attempt's label" with scenarios {
  twins = """
    change quiet on office
      try helical on gears
        edit pinion helical 30 deg
        reject too much axial load
      or helical on gears
        edit pinion helical 15 deg
    """
  false_retry = """
    change quiet on office
      try helical on gears
        edit pinion helical
      try helical#2 on gears
        edit pinion helical, hardened
    """
  false_child = """
    change quiet on office
      try a on gears
        try b on gears
          edit pinion wide
      try a/b on gears
        edit pinion narrow
    """
  (change, message) = each(
    (twins, "line 8: quiet already has a child named helical"),
    (false_retry, "line 7: a child's name can't hold `#` or `/`, but found helical#2"),
    (false_child, "line 8: a child's name can't hold `#` or `/`, but found a/b"),
  )

  expect run_tool("", bare_office + gears + change) == refusal(message)
}

test "the alternatives of two different calls can't share a name" with scenarios {
  input = bare_office + gears + """
    change quiet on office
      try helical on gears
        edit pinion helical
      or spur on gears
      try ribs on office
      or spur on office

    """
  expect run_tool("", input) == refusal("line 9: quiet already has a child named spur")
}

test "other names may hold `#` and `/`, and different parents' children may share one"
    with scenarios {
  input = """
    vault office
    vault gears/2
      part pinion#1 r3 spur
    change ECR#1042 on office
      try helical on gears/2
        # the same name # under another parent
        try screw on gears/2
          edit pinion#1 helical, #10-32 screw
        reject fails test #4
      or screw on gears/2
        try screw on gears/2
          edit pinion#1 spur, 1/4 in, #10-32 screw

    """
  stdout = """
    ECR#1042 committed

    Failed attempts:
      ECR#1042/helical  rejected: fails test #4

    Orphans stopped: none

    Surviving edits:
      pinion#1  r4  spur, 1/4 in, #10-32 screw  by ECR#1042/screw/screw

    Part revisions:
      gears/2  pinion#1  r3 -> r4  spur, 1/4 in, #10-32 screw

    """
  expect run_tool("--delay 1", input) == CommandResult { stdout }
}

test "a comment can't follow a design" with scenarios {
  change = """
    change quiet on office
      # a whole-line comment # is fine
      try helical on gears
        edit pinion helical # ask about noise

    """
  expect run_tool("", bare_office + gears + change)
    == refusal("line 7: a comment needs a line of its own, so a lone `#` can't be on this one")
}

test "a comment can't follow a reason" with scenarios {
  input = bare_office + gears + """
    change quiet on office
      try helical on gears
        edit pinion helical
        reject too loud # measured at full load

    """
  expect run_tool("", input)
    == refusal("line 7: a comment needs a line of its own, so a lone `#` can't be on this one")
}

const every_kind_of_line: List<Text> = [
  "vault housings",
  "  part case r7 cast iron",
  "change gearbox on gears",
  "  try quieten on gears",
  "    edit sun helical, #10-32 screw",
  "    reject fails test#4 ## twice",
  "  or keep on gears",
  "  work 20",
  "  save",
  "crash gears at 5 for 10",
  "isolate gears at 0 for 1",
]

test "a remark on a line of its own changes no plan, and one on any other line is refused" {
  at = each(0..every_kind_of_line.size)
  line = every_kind_of_line[at]
  remark = each("#", "# ask about noise", "#\t# noise")
  space = each(" ", "\t", "  ")

  var commented = copy every_kind_of_line
  commented.insert(at, space + remark)
  expect parse(vaults + commented.join("\n")) == parse(vaults + every_kind_of_line.join("\n"))

  // The remark may follow any of the line's words.
  for end in 1..=line.size {
    if line[end - 1] == ' ' or (end < line.size and line[end] != ' ') { continue }
    var mixed = copy every_kind_of_line
    mixed[at] = "{line[..end]}{space}{remark}{line[end..]}"
    refusal = problem(mixed.join("\r\n"))
    expect refusal.starts_with("{at + 1}: a comment needs a line of its own")
  }
}
