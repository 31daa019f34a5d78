import ./coordinator { AbortReason }
import ./known_failures { KnownFailures }
import ./parser
import ./protocol { Effect, Message }

// What the change's own vault has got to.
type Round = working | sweeping | voting

fn Node.hear_from(edit self, from: Size, take message: Message, edit out: Outbox) {
  @receive(Packet { from, to: 0, failures: KnownFailures.new().bulletin, message }, edit out)
}

// The node that coordinates a change on two vaults.
fn home_in(round: Round) -> Node {
  plan = parser.parse("vault office\nvault gears\nchange quiet on office\n  work 100")
  var node = Node.new(Frozen.of(plan), 0, Patience {}), out = Outbox.new(0)
  if round is not :working {
    node.hear_from(0, :status(Attempt.root(), :succeeded([])), edit out)
  }

  if round is :voting {
    for vault in 0..2 { node.hear_from(vault, :reply(:swept), edit out) }
  }

  node
}

// The abort is noted once and sent to both vaults, and a reminder is set unless one is already due.
fn expect_announcement(effects: [Effect], reason: AbortReason, sets_reminder: Bool) {
  expect effects.filter(effect => effect is :note(:decided(_))) == [:note(:decided(:abort(reason)))]

  sent = effects.filter_map(effect => {
    if effect is :send(packet) { (packet.to, packet.message) } else { none }
  })

  expect sent == [(0, :request(:abort)), (1, :request(:abort))]
  reminders = effects.count(effect => effect is :set_timer(_, :remind))
  expect reminders == if sets_reminder { 1 } else { 0 }
}

test "a change that fails is announced as aborted" {
  var node = home_in(:working), out = Outbox.new(0)
  node.hear_from(0, :status(Attempt.root(), :failed(:out_of_alternatives)), edit out)
  expect_announcement(out.effects, :change_failed, sets_reminder: true)
}

test "a no is announced as an abort, with the reminder that's already due" {
  var node = home_in(:voting), out = Outbox.new(0)
  node.hear_from(1, :reply(:no), edit out)
  expect_announcement(out.effects, :voted_no(1), sets_reminder: false)
}

test "an abort at the deadline is announced, even if no vault has voted" {
  round = each(Round.all)
  var node = home_in(round), out = Outbox.new(0)
  node.pass_deadline(edit out)
  expect_announcement(out.effects, :deadline_passed, sets_reminder: round is :working)
}

test "an abort at a restart is announced once, before the deadline or after it" {
  is_past_deadline = each(false, true)
  var node = home_in(each(Round.all)), out = Outbox.new(0)
  node.crash(edit out)
  node.restart(is_past_deadline, edit out)
  reason: AbortReason = if is_past_deadline { :deadline_passed } else { :coordinator_crashed }
  expect_announcement(out.effects, reason, sets_reminder: true)
}
