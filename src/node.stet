// One server. It knows only its own state and the packets that reach it, and it has no clock: each
// method takes one thing that happened, and adds to `out` what the node wants done.
import ./attempts { Attempt }
import ./coordinator { Coordinator, Cue }
import ./outbox { Outbox }
import ./patience { Patience }
import ./plan { Millis, Plan }
import ./proofs/history { History }
import ./protocol { Packet, Status, Timer }
import ./worker { Worker }

pub type Node {
  pub readonly worker: Worker,
  pub readonly coordinator: Coordinator?,  // Only the change's own vault has one.
  resend_interval: Millis,
}
  claim every method {
    identical(@worker.plan, old @worker.plan) and @id() == (old self).id()
  }

  // A decision stands.
  claim every method {
    if old @coordinator?.phase is some(:decided(_)) {
      @coordinator?.phase == old @coordinator?.phase
    }
  }

pub spec fn Node.id(self) -> Size { @worker.vault.id }

// All that this node holds is true of the run's history. So what its coordinator calls the
// surviving edits were handed up to the top of the change, and that succeeded.
pub spec fn Node.agrees_with(self, history: History) -> Bool {
  @worker.agrees_with(history)
    and if @coordinator?.phase
        is some(:sweeping(edits) | :voting(edits, _) | :decided(:commit(edits))) {
          history.vouches_for(Attempt.root(), edits)
        }
}

// The history has gone from `before` to `now` by this node's doing alone, and it still agrees.
pub spec fn Node.has_led(self, before: History, now: History) -> Bool {
  before.leads_to(now, @id()) and @agrees_with(now)
}

pub spec fn Node.is_undecided(self) -> Bool {
  @coordinator?.phase is some(:working | :sweeping(_) | :voting(_, _))
}

// Its vault has the outcome, or has voted yes and waits for it. If it coordinates, it has decided.
pub spec fn Node.has_stopped(self) -> Bool {
  @worker.vault.stage is :prepared(_) | :committed(_) | :aborted and not @is_undecided()
}

// If it had stopped, it still has, and has done no work since.
spec fn Node.stays_stopped(self, earlier: Node, before: History, now: History) -> Bool {
  if earlier.has_stopped() { @has_stopped() and identical(now, before) }
}

// It has stopped with no more work, and if the change was undecided, the deadline has aborted it.
spec fn Node.has_met_deadline(self, earlier: Node, before: History, now: History) -> Bool {
  @has_stopped()
    and identical(now, before)
    and if earlier.is_undecided() {
      @coordinator?.phase is some(:decided(:abort(:deadline_passed)))
    }
}

pub fn Node.new(plan: Frozen<Plan>, id: Size, patience: Patience) -> Node {
  claim identical(result.worker.plan, plan) and result.id() == id
  claim every home: Size { result.agrees_with(History.new(home)) }

  Node {
    worker: Worker.new(plan, id, patience),
    coordinator: if id == plan.home() { Coordinator.new(plan.vaults.size) } else { none },
    resend_interval: patience.resend_interval(),
  }
}

pub fn Node.begin_change(edit self, edit out: Outbox) {
  require @coordinator is not none
  proved require @agrees_with(out.history), out.history.hosts.get(Attempt.root()) == @id()

  claim @has_led(old out.history, out.history)
  claim @stays_stopped(old self, old out.history, out.history)

  @worker.run(Attempt.root(), edit out)
}

pub fn Node.receive(edit self, packet: Packet, edit out: Outbox) {
  proved require @agrees_with(out.history), out.history.backs_packet(packet), packet.to == @id()

  claim @has_led(old out.history, out.history)
  claim @stays_stopped(old self, old out.history, out.history)

  // This comes first, so that the message never meets a failed branch's work.
  @worker.learn(packet.from, packet.failures, edit out)

  match packet.message {
    :run(attempt) => @worker.run(attempt, edit out)
    :status(attempt, status) if attempt == Attempt.root() => @end_work(status, edit out)
    :status(child, status) => @worker.hear(child, status, edit out)
    :save(id, edits) => {
      receipt = @worker.store(id.attempt, edits, edit out)
      @worker.send(packet.from, :receipt(id, receipt), edit out)
    }
    :receipt(id, receipt) => @worker.hear_receipt(id, packet.from, receipt, edit out)
    :request(request) => {
      reply = @worker.answer(request, edit out)
      @worker.send(packet.from, :reply(reply), edit out)
    }
    :reply(reply) => @coordinate(:reply(packet.from, reply), edit out)
  }

  // This step spares the prover a long search for why the surviving edits are still backed.
  spec before = old out.history
  proof before.keeps_what_was_handed_up(out.history, @id())
}

pub fn Node.wake(edit self, timer: Timer, edit out: Outbox) {
  proved require @agrees_with(out.history)

  claim @has_led(old out.history, out.history)
  claim @stays_stopped(old self, old out.history, out.history)

  match timer {
    :resume(attempt) => @worker.resume(attempt, edit out)
    :probe(child) => @worker.probe(child, edit out)
    :ask_to_save(id) => @worker.ask_to_save(id, edit out)
    :remind => @remind(edit out)
  }
}

// The node loses its memory. Its timers go too, which is up to the caller.
pub fn Node.crash(edit self, edit out: Outbox) {
  proved require @agrees_with(out.history)

  claim @has_led(old out.history, out.history) and @worker.has_forgotten_its_work()
  claim @stays_stopped(old self, old out.history, out.history)

  @worker.crash()
  out.note(:crashed)
}

pub fn Node.restart(edit self, is_past_deadline: Bool, edit out: Outbox) {
  proved require @agrees_with(out.history)

  claim @has_led(old out.history, out.history)
  claim if is_past_deadline { @has_met_deadline(old self, old out.history, out.history) }

  out.note(:restarted)
  if is_past_deadline { return @give_up(:restart(is_past_deadline), edit out) }

  change_goes_on = @worker.is_running(Attempt.root())
  @worker.restart(edit out)
  if @coordinator is not none and not change_goes_on {
    @coordinate(:restart(is_past_deadline), edit out)
  }
}

// The deadline comes while the node is up.
pub fn Node.pass_deadline(edit self, edit out: Outbox) {
  proved require @agrees_with(out.history)

  claim @has_led(old out.history, out.history)
  claim @has_met_deadline(old self, old out.history, out.history)

  @give_up(:deadline, edit out)
}

// Aborts as much as the deadline lets this node abort by itself. That leaves nothing to go back to
// a save, and a vault that has already given up doesn't do so again.
fn Node.give_up(edit self, cue: Cue, edit out: Outbox) {
  proved require @agrees_with(out.history), cue is :deadline | :restart(true)

  claim @agrees_with(out.history) and @has_met_deadline(old self, old out.history, out.history)

  // It aborts unless it has voted yes. It never goes back on a yes while others may commit.
  claim if old @worker.vault.stage is :open | :swept { @worker.vault.stage is :aborted }
  claim if old @worker.vault.stage is :prepared(_) | :committed(_)
      and @coordinator?.phase is not some(:decided(:abort(_))) {
    identical(@worker, old @worker)
  }

  // A coordinator that hasn't committed by now has aborted, or is about to.
  knows_of_abort = @coordinator?.has_committed() == false
  gives_up = @worker.vault.gives_up_at_deadline(knows_of_abort)

  // The trace shows the vault giving up, then the decision, and then the vault's own abort.
  if gives_up { out.note(:gave_up_at_deadline) }
  if @coordinator is not none { @coordinate(cue, edit out) }
  if gives_up { _ = @worker.answer(:abort, edit out) }
}

// Begins the commit, or the abort, once the top of the change has ended.
fn Node.end_work(edit self, status: Status, edit out: Outbox) {
  proved require @agrees_with(out.history),
    @worker.can_back(:status(Attempt.root(), status), out.history)

  claim @has_led(old out.history, out.history)
  claim @stays_stopped(old self, old out.history, out.history)

  match status {
    :running => {}
    :succeeded(surviving) => @coordinate(:change_succeeded(surviving), edit out)
    :failed(_) => @coordinate(:change_failed, edit out)
  }
}

// Moves the coordinator on. This is the one place where a decision is noted and a round begins, so
// every vault is told of every decision, whether or not it could find that out by its own clock.
fn Node.coordinate(edit self, cue: Cue, edit out: Outbox) {
  proved require @agrees_with(out.history)
  proved require if cue is :change_succeeded(surviving) {
    out.history.vouches_for(Attempt.root(), surviving)
  }

  claim @agrees_with(out.history) and identical(out.history, old out.history)
  claim identical(@worker, old @worker) and @stays_stopped(old self, old out.history, out.history)
  claim if cue is :deadline | :restart(true) and (old self).is_undecided() {
    @coordinator?.phase is some(:decided(:abort(:deadline_passed)))
  }

  edit coordinator = @coordinator else panic("only the change's own vault coordinates")
  had_decided = coordinator.has_decided()

  // One reminder is kept going from the sweep on, unless a crash erases its timer.
  is_reminder_due = coordinator.phase is :sweeping(_) | :voting(_, _) and cue is not :restart(_)

  if not coordinator.follow(cue) { return }
  if not had_decided and coordinator.phase is :decided(decision) { out.note(:decided(decision)) }
  if is_reminder_due { _ = @send_requests(edit out) } else { @remind(edit out) }
}

// Keeps asking, through every round, until each vault has the outcome.
fn Node.remind(self, edit out: Outbox) {
  proved require @agrees_with(out.history)

  claim identical(out.history, old out.history)

  if @send_requests(edit out) { out.set_timer(@resend_interval, :remind) }
}

// Returns false if no vault has anything left to answer.
fn Node.send_requests(self, edit out: Outbox) -> Bool {
  proved require @agrees_with(out.history)

  claim identical(out.history, old out.history)

  coordinator = @coordinator else panic("only a coordinator sends requests")
  var has_sent = false
  for vault in 0..coordinator.answered.size {
    request = coordinator.request_for(vault) else continue
    @worker.send(vault, :request(request), edit out)
    has_sent = true
  }

  has_sent
}
