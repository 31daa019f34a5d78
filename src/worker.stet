// What a vault does with subtransactions. In this order, it takes an attempt's steps (`run`), calls
// and retries children (`call_first`), undoes failed branches (`learn`), answers the coordinator
// (`answer`) and crashes (`crash`).
//
// Its parts have the rules for saving and for going back, and the terms that the claims use.
part saving, going_back, proofs/worker_facts

import ./attempts { Attempt, Edit, Share, Try, undos_add_up, without_branches }
import ./known_failures { Bulletin }
import ./outbox { Outbox }
import ./patience { Patience, probes_per_timeout }
import ./plan { Plan }
import ./proofs/failure_news { is_orphan, work_has_heard }
import ./proofs/history { History, is_child, is_share_in_any_order }
import ./protocol { Failure, Message, Packet, Receipt, SaveId, Status }
import ./vault { Reply, Request, Vault, is_installed }

pub type Worker {
  pub readonly plan: Frozen<Plan>,
  patience: Patience,
  pub readonly vault: Vault,

  // This is on disk. Otherwise a repeated `run` could start an attempt again after a crash, and
  // the second run would be handed the results of the first one's children.
  started: Set<Attempt> = Set(),

  // These are in memory. An attempt that has started is in one or the other, until a crash. But a
  // running one that has saved keeps on disk what it takes to go back: its save point, its counts
  // and the names of its children.
  running: Map<Attempt, Progress> = Map(),
  finished: Map<Attempt, Status> = Map(),
}
  // Nothing runs for a branch that's known to have failed, and nothing at all once swept.
  claim every attempt, _ in @running { not @vault.failures.covers(attempt) }
  claim @vault.stage is :open or @running.is_empty()

  // The permanent revisions are the plan's, with nothing on top but the committed edits.
  claim @vault.id < @plan.vaults.size
  claim if @vault.stage is :committed(edits) {
    is_installed(@plan.vaults[@vault.id].parts, edits, @vault.permanent)
  } else {
    identical(@vault.permanent, @plan.vaults[@vault.id].parts)
  }
  claim every method { identical(@plan, old @plan) and @vault.id == old @vault.id }

// A running attempt. Its edits are its own and those that its children have handed up, in order.
data Progress {
  next_step: Size = 0,
  edits: List<Edit> = [],
  call: Call? = none,
  saving: Saving? = none,
  last_save: SavePoint? = none,
  is_interrupted: Bool = false,  // Its vault has crashed, and it has yet to go back to its save.

  // Going back leaves these as they are, so that no name is used twice.
  saves_begun: Int = 0,
  call_counts: Map<Size, Int> = Map(),  // How often it has called each task.
}

// The child that an attempt is waiting for, and the alternatives that are left if it fails.
data Call { child: Attempt, tries: Int, fallbacks: List<Size>, unanswered: Size = 0 }

pub fn Worker.new(plan: Frozen<Plan>, id: Size, patience: Patience) -> Worker {
  claim identical(result.plan, plan) and result.vault.id == id
  claim every home: Size { result.agrees_with(History.new(home)) }

  Worker { plan, patience, vault: Vault.new(id, plan.vaults[id].parts) }
}

// Starts an attempt if it's new, and otherwise tells its parent how it's doing.
pub fn Worker.run(edit self, attempt: Attempt, edit out: Outbox) {
  proved require @agrees_with(out.history), @can_back(:run(attempt), out.history)

  claim @has_led(old out.history, out.history)
  claim @is_idle_if_closed(old self, old out.history, out.history)

  status: Status = if @finished.get(attempt) is some(ending) {
    ending
  } else if @running.has(attempt) {
    :running
  } else if @started.has(attempt) {
    :failed(:lost)
  } else if @vault.failures.covers(attempt) or @vault.stage is not :open {
    :failed(:refused)
  } else {
    @started.add(attempt)
    @running[attempt] = Progress {}
    out.note(:started(attempt))
    @resume(attempt, edit out)
    if not @running.has(attempt) { return }
    :running
  }

  @report(attempt, status, edit out)
}

// Takes an attempt's steps until it has to wait or it ends. It may have been stopped meanwhile,
// and no timer can move it past a child or a save that it's waiting for.
pub fn Worker.resume(edit self, attempt: Attempt, edit out: Outbox) {
  proved require @agrees_with(out.history)

  claim @has_led(old out.history, out.history)
  claim @is_idle_if_closed(old self, old out.history, out.history)

  if not @running.has(attempt) or @running[attempt].is_waiting() { return }
  plan = copy @plan
  for step in plan.task_of(attempt).steps[@running[attempt].next_step..] {
    invariant @has_led(old out.history, out.history)
    invariant @is_at_work(attempt)

    @running[attempt].next_step += 1
    match step {
      :revise(part, design) => @revise(attempt, part, design, edit out)
      :work(length) => return out.set_timer(length, :resume(attempt))
      :save => if not @begin_save(attempt, edit out) { return }
      :reject(reason) => return @abandon(attempt, :rejected(reason), edit out)
      :call(alternatives) => return @call_first(attempt, alternatives, edit out)
    }
  }

  @succeed(attempt, edit out)
}

fn Worker.revise(edit self, attempt: Attempt, part: Str, design: Str, edit out: Outbox) {
  proved require @agrees_with(out.history), @is_at_work(attempt)

  // Unless it's an orphan's, an edit is never made on top of a failed branch's, wherever and
  // however that branch failed. The news has always reached this vault first.
  claim if not is_orphan(old out.history, attempt) {
    every made in old @vault.tentative {
      every branch: Attempt {
        if (old out.history).has_failed(branch) { not made.author.is_within(branch) }
      }
    }
  }

  claim @has_led(old out.history, out.history)
  claim @is_at_work(attempt) and @running[attempt].next_step == (old @running)[attempt].next_step

  prove every branch: Attempt {
    if not is_orphan(out.history, attempt) and out.history.has_failed(branch) {
      @vault.failures.covers(branch)
    }
  } by {
    // This is the reason: news of a failure is never late for work that's no orphan.
    work_has_heard(out.history, attempt, branch)
  }

  made = @vault.revise(attempt, part, design)
  @running[attempt].edits.push(made)
  out.note(:revised(made))
}

fn Worker.succeed(edit self, attempt: Attempt, edit out: Outbox) {
  proved require @agrees_with(out.history), @running.has(attempt), @running[attempt].call is none

  claim @has_led(old out.history, out.history)

  progress = @running.swap_remove(attempt) else panic("the attempt is running")
  out.note(:succeeded(attempt))
  @finish(attempt, :succeeded(progress.edits), edit out)
}

fn Worker.abandon(edit self, attempt: Attempt, failure: Failure, edit out: Outbox) {
  proved require @agrees_with(out.history), @running.has(attempt), @running[attempt].call is none

  claim @has_led(old out.history, out.history)

  @running.swap_remove(attempt)
  out.note(:failed(attempt, failure))
  @undo_branch(attempt, edit out)
  @finish(attempt, :failed(failure), edit out)
}

fn Worker.finish(edit self, attempt: Attempt, take status: Status, edit out: Outbox) {
  proved require @agrees_with(out.history)
  proved require @can_back(:status(attempt, status), out.history)

  claim @agrees_with(out.history) and identical(out.history, old out.history)

  @report(attempt, status, edit out)
  @finished[attempt] = status
}

// The top of the change has no parent, so it reports to its own vault, where the coordinator is.
fn Worker.report(self, attempt: Attempt, status: Status, edit out: Outbox) {
  proved require @agrees_with(out.history), @can_back(:status(attempt, status), out.history)

  claim identical(out.history, old out.history)

  to = if attempt.parent() is some(parent) { @plan.task_of(parent).vault } else { @plan.home() }
  @send(to, :status(attempt, status), edit out)
}

fn Worker.call_first(edit self, parent: Attempt, alternatives: [Size], edit out: Outbox) {
  proved require @agrees_with(out.history), @is_at_work(parent)

  claim @has_led(old out.history, out.history)

  task = alternatives.first() else return @abandon(parent, :out_of_alternatives, edit out)
  @call(parent, task, 1, alternatives[1..], edit out)
}

// `tries` includes this one. It's less than the child's number if the parent has gone back.
fn Worker.call(
  edit self,
  parent: Attempt,
  task: Size,
  tries: Int,
  fallbacks: [Size],
  edit out: Outbox,
) {
  proved require @agrees_with(out.history), @is_at_work(parent)

  claim @has_led(old out.history, out.history)

  number = (@running[parent].call_counts.get(task) else 0) + 1
  child = parent.child(task, number)
  out.note_call(parent, child, @plan.task_of(child).vault)
  @running[parent].call_counts[task] = number
  @running[parent].call = Call { child, tries, fallbacks }
  @probe(child, edit out)
}

// Sends a child's `run`, for the first time or again, unless its vault has been silent too long.
pub fn Worker.probe(edit self, child: Attempt, edit out: Outbox) {
  proved require @agrees_with(out.history)

  claim @has_led(old out.history, out.history)
  claim @is_idle_if_closed(old self, old out.history, out.history)

  parent = @waiting_for(child) else return
  edit call = @running[parent].call else panic("the parent is waiting")
  if call.unanswered == probes_per_timeout { return @cancel_call(parent, :silent, edit out) }

  call.unanswered += 1
  @send(@plan.task_of(child).vault, :run(child), edit out)
  out.set_timer(@patience.resend_interval(), :probe(child))
}

// A child's status counts only while its parent is waiting for that very attempt. So a success
// that arrives after the parent has canceled it hands nothing up.
pub fn Worker.hear(edit self, child: Attempt, status: Status, edit out: Outbox) {
  proved require @agrees_with(out.history), @can_back(:status(child, status), out.history)

  claim @has_led(old out.history, out.history)
  claim @is_idle_if_closed(old self, old out.history, out.history)

  parent = @waiting_for(child) else return
  match status {
    :running => if edit @running[parent].call is some(call) { call.unanswered = 0 }
    :succeeded(edits) => {
      out.note(:adopted(child))
      @running[parent].call = none
      @running[parent].edits.extend(edits)
      if edit @running[parent].last_save is some(point) { point.adopted_since.push(child) }

      // These steps spare the prover a long search.
      prove @running[parent].agrees_with(out.history, @plan, parent)
      prove every attempt, progress in @running {
        progress.agrees_with(out.history, @plan, attempt)
      }

      prove every attempt, ending in @finished { @can_back(:status(attempt, ending), out.history) }
      prove @has_news_of_all_but(out.history, none)
      @resume(parent, edit out)
    }
    :failed(failure) => @cancel_call(parent, failure, edit out)
  }
}

// Cancels the parent's child. A fault is worth another try, but a design that failed would only
// fail again, so then the next alternative is called.
fn Worker.cancel_call(edit self, parent: Attempt, failure: Failure, edit out: Outbox) {
  proved require @agrees_with(out.history)

  claim @has_led(old out.history, out.history)

  call = @running[parent].call.take() else panic("the parent is waiting")
  out.note(:canceled(call.child, failure))
  @undo_branch(call.child, edit out)
  prove @has_news_of_all_but(out.history, none)

  if failure is :lost | :erased(_) | :silent and call.tries < @patience.tries {
    @call(parent, call.child.last_try().task, call.tries + 1, call.fallbacks, edit out)
  } else {
    @call_first(parent, call.fallbacks, edit out)
  }
}

// The child's parent, if it's running here and waiting for this child.
fn Worker.waiting_for(self, child: Attempt) -> Attempt? {
  parent = try child.parent()
  progress = try @running.get(parent)
  if progress.call is some(call) and call.child == child { parent } else { none }
}

// Undoes each branch in a sender's bulletin, in order.
pub fn Worker.learn(edit self, sender: Size, bulletin: Bulletin, edit out: Outbox) {
  proved require @agrees_with(out.history), out.history.confirms(bulletin)

  claim @agrees_with(out.history) and identical(out.history, old out.history)
  claim @vault.stage == old @vault.stage and @vault.failures.has_all(bulletin)

  unheard = @vault.failures.unheard(sender, bulletin)
  if unheard.is_empty() { return }
  for branch in unheard { @undo_branch(branch, edit out) }
  @vault.mark_heard(sender, bulletin)
}

// Stops whatever is running for a failed branch, and undoes the branch's edits.
pub fn Worker.undo_branch(edit self, branch: Attempt, edit out: Outbox) {
  proved require @is_truthful(out.history), out.history.has_failed(branch)

  claim @is_truthful(out.history) and identical(out.history, old out.history)
  claim @vault.stage == old @vault.stage
  claim every known: Attempt {
    @vault.failures.has(known) == (known == branch or (old @vault.failures).has(known))
  }

  // Only a branch that has really failed is undone, and all the other edits stay as they were.
  claim @vault.tentative == (old @vault.tentative).filter(made => not made.author.is_within(branch))
  claim every attempt: Attempt {
    identical(
      @running.get(attempt),
      if attempt.is_within(branch) { none } else { (old @running).get(attempt) },
    )
  }

  if @vault.failures.has(branch) { return }
  @record_orphans(branch, edit out)
  spec before = self
  @running.retain((attempt, _) => not attempt.is_within(branch))
  undone = @vault.undo_branch(branch)

  // These steps spare the prover a long search.
  proof before.still_backs_results(self, out.history)
  prove every attempt, progress in @running { progress.agrees_with(out.history, @plan, attempt) }
  prove @is_truthful(out.history)
  for made in undone.reversed() {
    invariant identical(out.history, old out.history)

    out.note(:undone(made))
  }
}

// Whatever runs for this branch is about to be stopped. That's remembered, so that it can be told
// from work that a crash erased.
fn Worker.record_orphans(edit self, branch: Attempt, edit out: Outbox) {
  proved require @is_truthful(out.history)

  claim @is_truthful(out.history) and identical(out.history, old out.history)
  claim identical(self, Worker { ..old self, finished: @finished })

  for attempt, progress in @running {
    invariant identical(out.history, old out.history)
    invariant every done, status in @finished { @can_back(:status(done, status), out.history) }

    if not attempt.is_within(branch) or progress.is_interrupted { continue }
    if attempt == Attempt.root() { continue }  // The deadline may stop it, but it has no parent.
    out.note(:orphan_stopped(attempt))
    @finished[attempt] = :failed(:refused)
  }
}

// The coordinator speaks only once the top of the change has ended, so whatever still runs is an
// orphan. A vault that gives up at the deadline asks itself to abort.
pub fn Worker.answer(edit self, request: Request, edit out: Outbox) -> Reply {
  proved require @agrees_with(out.history)
  proved require @can_back(:request(request), out.history)

  claim @agrees_with(out.history) and identical(out.history, old out.history)

  // The vote that goes out is the vault's own. A first yes is for just the edits that it holds, and
  // every yes has edits on disk behind it.
  claim if request is :prepare(needed) and old @vault.stage is :swept {
    (result == :yes) == (old @vault.tentative == needed.value)
  }

  claim if result == :yes { @vault.stage is :prepared(_) | :committed(_) }
  claim if request is :abort { @vault.stage is :aborted }
  claim if old @vault.stage is not :open | :swept { @vault.stage is not :open | :swept }

  @record_orphans(Attempt.root(), edit out)
  @running.clear()

  before = copy @vault.stage
  reply = @vault.answer(request)
  if @vault.stage != before {
    out.note(match request {
      :sweep => :swept
      :prepare(_) => if reply is :yes { :voted_yes } else { :voted_no }
      :commit => :committed
      :abort => :aborted
    })
  }

  reply
}

pub fn Worker.crash(edit self) {
  claim @has_forgotten_its_work()
  claim identical(@started, old @started) and @vault.stage == old @vault.stage
  claim every history: History {
    if (old self).agrees_with(history) { @agrees_with(history) }
  }

  @running.retain((_, progress) => progress.last_save is not none)
  for _, edit progress in @running { progress.is_interrupted = true }
  @finished.clear()
  @vault.crash(has_save_points: not @running.is_empty())
}

// After a crash, a success mustn't be remembered, since its edits may be gone. Its parent has to
// try it again.
pub spec fn Worker.has_forgotten_its_work(self) -> Bool {
  (every _, progress in @running { progress.is_interrupted and progress.last_save is not none })
    and @finished.is_empty()
    and every made in @vault.tentative { @vault.saved.has(made) }
}

pub fn Worker.send(self, to: Size, take message: Message, edit out: Outbox) {
  proved require out.history.backs_packet(@packet_for(to, message))

  claim identical(out.history, old out.history)

  out.send(@packet_for(to, message))
}

pub fn Worker.packet_for(self, to: Size, take message: Message) -> Packet {
  Packet { from: @vault.id, to, failures: @vault.failures.bulletin, message }
}

pub fn Worker.is_running(self, attempt: Attempt) -> Bool { @running.has(attempt) }

fn Progress.is_waiting(self) -> Bool { @call is not none or @saving is not none or @is_interrupted }

// It's running here, and waits for neither a child nor a save.
spec fn Worker.is_at_work(self, attempt: Attempt) -> Bool {
  @running.get(attempt) is some(progress) and progress.call is none and progress.saving is none
}
