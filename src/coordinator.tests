import ./attempts { Attempt, Revision }

fn shaft_edit() -> Edit {
  Edit {
    author: Attempt.root(),
    vault: 1,
    part: "input",
    revision: Revision { number: 2, design: "hollow" },
  }
}

fn Coordinator.requests(self) -> List<Request?> { [@request_for(0), @request_for(1)] }

fn voting() -> Coordinator {
  var coordinator = Coordinator.new(2)
  coordinator.hear_success([shaft_edit()])
  for vault in 0..2 { _ = coordinator.hear_reply(vault, :swept) }
  coordinator
}

test "nobody is asked to vote until every vault is swept" {
  var coordinator = Coordinator.new(2)
  expect coordinator.requests() == [none, none]
  coordinator.hear_success([shaft_edit()])
  expect not coordinator.hear_reply(1, :swept) and not coordinator.hear_reply(1, :swept)
  expect coordinator.requests() == [:sweep, none]
  expect coordinator.hear_reply(0, :swept)
  shares: List<List<Edit>> = [[], [shaft_edit()]]
  expect coordinator.requests() == shares.map(share => some(Request.prepare(Frozen.of(share))))
}

test "a commit takes a yes from every vault, and neither a repeat nor a late reply is one" {
  var coordinator = voting()
  expect not coordinator.hear_reply(0, :yes) and not coordinator.hear_reply(0, :yes)
  expect not coordinator.hear_reply(1, :swept)
  expect coordinator.hear_reply(1, :yes)
  expect coordinator.phase == :decided(:commit([shaft_edit()]))

  _ = coordinator.hear_reply(0, :done)
  _ = coordinator.hear_reply(1, :yes)
  expect coordinator.requests() == [none, :commit]
  coordinator.restart()
  expect coordinator.requests() == [:commit, :commit]
}

test "one no aborts the change" {
  var coordinator = voting()
  _ = coordinator.hear_reply(0, :yes)
  expect coordinator.hear_reply(1, :no)
  expect coordinator.phase == :decided(:abort(:voted_no(1)))
  expect coordinator.requests() == [:abort, :abort]
}

test "a coordinator that crashes before it decides aborts, and late votes don't change that" {
  var coordinator = voting()
  coordinator.restart()
  for vault in 0..2 { _ = coordinator.hear_reply(vault, :yes) }
  expect coordinator.phase == :decided(:abort(:coordinator_crashed))
}

test "the deadline aborts an undecided change, and the last vote comes too late" {
  var coordinator = voting()
  _ = coordinator.hear_reply(0, :yes)
  coordinator.pass_deadline()
  expect not coordinator.hear_reply(1, each(:yes, :no))
  expect coordinator.phase == :decided(:abort(:deadline_passed))
  expect coordinator.requests() == [:abort, :abort]
}

test "the deadline leaves a decision as it was" {
  var coordinator = voting()
  _ = coordinator.hear_reply(0, :yes)
  expect coordinator.hear_reply(1, each(:yes, :no))
  decided = copy coordinator.phase
  coordinator.pass_deadline()
  expect coordinator.phase == decided
}
