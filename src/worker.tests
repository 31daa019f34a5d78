import ./parser

const plan_text = """
  vault gears
    part sun r3 steel
  vault shafts
    part input r1 solid
  change gearbox on gears
    try hollow on shafts
      edit input hollow
      work 100
    or splined on shafts
      edit input splined
      reject too costly
  """

fn root() -> Attempt { Attempt.root() }
fn hollow() -> Attempt { Attempt.root().child(1, 1) }
fn splined() -> Attempt { Attempt.root().child(2, 1) }

fn worker_on(id: Size) -> Worker {
  Worker.new(Frozen.of(parser.parse(plan_text)), id, Patience { tries: 2 })
}

// Empties `out`, and returns the messages that were in it.
fn sent(edit out: Outbox) -> List<Message> {
  out.drain().filter_map(effect => if effect is :send(packet) { packet.message } else { none })
}

test "an attempt runs once however often it's asked for, and hands up its edits" {
  var shafts = worker_on(1), out = Outbox.new(0)
  for _ in 0..2 {
    shafts.run(hollow(), edit out)
    expect sent(edit out) == [:status(hollow(), :running)]
  }

  shafts.resume(hollow(), edit out)
  shafts.run(hollow(), edit out)
  success: Message = :status(hollow(), :succeeded(shafts.vault.tentative))
  expect sent(edit out) == [success, success] and shafts.vault.tentative.size == 1
}

test "a rejected attempt undoes its edits" {
  var shafts = worker_on(1), out = Outbox.new(0)
  shafts.run(splined(), edit out)
  expect sent(edit out) == [:status(splined(), :failed(:rejected("too costly")))]
  expect shafts.vault.visible("input").design == "solid"
}

test "an attempt that a crash ended is reported lost, and isn't run again" {
  var shafts = worker_on(1), out = Outbox.new(0)
  shafts.run(hollow(), edit out)
  _ = out.drain()
  shafts.crash()
  shafts.run(hollow(), edit out)
  expect sent(edit out) == [:status(hollow(), :failed(:lost))] and shafts.vault.tentative.is_empty()
}

test "a success that a crash erased is reported lost too" {
  var shafts = worker_on(1), out = Outbox.new(0)
  shafts.run(hollow(), edit out)
  shafts.resume(hollow(), edit out)
  _ = out.drain()
  shafts.crash()
  shafts.run(hollow(), edit out)
  expect sent(edit out) == [:status(hollow(), :failed(:lost))]
}

test "a fault is retried, and then the next alternative is called, and then the parent fails" {
  var gears = worker_on(0), out = Outbox.new(0)
  gears.run(root(), edit out)
  expect sent(edit out) == [:run(hollow()), :status(root(), :running)]
  for _ in 0..4 { gears.probe(hollow(), edit out) }
  expect sent(edit out) == List.filled(4, Message.run(hollow()))

  second = root().child(1, 2)
  gears.probe(hollow(), edit out)
  expect sent(edit out) == [:run(second)]
  gears.hear(hollow(), :succeeded([]), edit out)  // This is too late to count.
  gears.hear(second, :failed(:lost), edit out)
  expect sent(edit out) == [:run(splined())]
  gears.hear(splined(), :failed(:rejected("too costly")), edit out)
  expect sent(edit out) == [:status(root(), :failed(:out_of_alternatives))]
}

test "a timer can't move a parent past the child that it's waiting for" {
  var gears = worker_on(0), out = Outbox.new(0)
  gears.run(root(), edit out)
  _ = out.drain()
  gears.resume(root(), edit out)
  expect out.effects.is_empty()
}

test "an orphan is stopped, and a late request can't start another" {
  var shafts = worker_on(1), out = Outbox.new(0)
  shafts.run(hollow(), edit out)
  shafts.undo_branch(root(), edit out)
  expect out.effects.has(:note(:orphan_stopped(hollow()))) and shafts.vault.tentative.is_empty()

  _ = out.drain()
  shafts.resume(hollow(), edit out)
  shafts.run(splined(), edit out)
  expect sent(edit out) == [:status(splined(), :failed(:refused))]
}
