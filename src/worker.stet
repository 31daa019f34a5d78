// The rules by which a vault runs subtransactions, retries their children and stops orphans.
import ./attempts { Attempt, Edit }
import ./outbox { Outbox }
import ./plan { Millis, Plan }
import ./protocol { Failure, Message, Packet, Status }
import ./vault { Reply, Request, Vault }

// A parent asks after its child this many times, with no answer, before it gives up.
const probes_per_timeout = 5

pub type Tries = u32 where it >= 1
pub type Timeout = Millis where it >= 1

// How long a parent waits on a silent vault, and how often it tries a task that a fault has ended.
pub data Patience { timeout: Timeout = 200, tries: Tries = 3 }

pub fn Patience.resend_interval(self) -> Millis { @timeout.ceil_div(probes_per_timeout) }

// A running attempt. Its edits are its own and those that its children have handed up, in order.
data Progress { next_step: Size = 0, edits: List<Edit> = [], call: Call? = none }

// The child that an attempt is waiting for, and the alternatives that are left if it fails.
data Call { child: Attempt, fallbacks: List<Size>, unanswered: Size = 0 }

pub type Worker {
  plan: Frozen<Plan>,
  patience: Patience,
  pub readonly vault: Vault,

  // This is on disk. Otherwise a repeated `run` could start an attempt again after a crash, and
  // the second run would be handed the results of the first one's children.
  started: Set<Attempt> = Set(),

  // These are in memory.
  running: Map<Attempt, Progress> = Map(),
  finished: Map<Attempt, Status> = Map(),
}
  // Nothing runs for a branch that's known to have failed, and nothing at all once swept.
  claim every attempt, _ in @running {
    every branch in @vault.canceled { not attempt.is_within(branch) }
  }
  claim @vault.stage is :open or @running.is_empty()

pub fn Worker.new(plan: Frozen<Plan>, id: Size, patience: Patience) -> Worker {
  Worker { plan, patience, vault: Vault.new(id, plan.vaults[id].parts) }
}

pub fn Worker.send(self, to: Size, take message: Message, edit out: Outbox) {
  out.send(Packet { from: @vault.id, to, canceled: @vault.canceled, message })
}

// Stops whatever is running for a failed branch, and undoes the branch's edits.
pub fn Worker.cancel(edit self, branch: Attempt, edit out: Outbox) {
  if @vault.canceled.has(branch) { return }
  for attempt, _ in @running {
    if attempt.is_within(branch) { out.note(:orphan_stopped(attempt)) }
  }

  @running.retain((attempt, _) => not attempt.is_within(branch))
  for made in @vault.cancel(branch).reversed() { out.note(:undone(made)) }
}

// The coordinator speaks only once the top of the change has ended, so whatever still runs is an
// orphan.
pub fn Worker.answer(edit self, request: Request, edit out: Outbox) -> Reply {
  for attempt, _ in @running { out.note(:orphan_stopped(attempt)) }
  @running.clear()

  before = copy @vault.stage
  reply = @vault.answer(request)
  if @vault.stage != before {
    out.note(match request {
      :sweep => :swept
      :prepare(_) => if reply is :yes { :voted_yes } else { :voted_no }
      :commit => :committed
      :abort => :aborted
    })
  }

  reply
}

pub fn Worker.crash(edit self) {
  // A success mustn't be remembered, since its edits are gone. Its parent has to try it again.
  claim @running.is_empty() and @finished.is_empty() and @vault.tentative.is_empty()
  claim identical(@started, old @started)

  @running.clear()
  @finished.clear()
  @vault.crash()
}

// Starts an attempt if it's new, and otherwise tells its parent how it's doing.
pub fn Worker.run(edit self, attempt: Attempt, edit out: Outbox) {
  status: Status = if @finished.get(attempt) is some(ending) {
    ending
  } else if @running.has(attempt) {
    :running
  } else if @vault.is_canceled(attempt) or @vault.stage is not :open {
    :failed(:refused)
  } else if @started.has(attempt) {
    :failed(:lost)
  } else {
    @started.add(attempt)
    @running[attempt] = Progress {}
    out.note(:started(attempt))
    @resume(attempt, edit out)
    if not @running.has(attempt) { return }
    :running
  }

  @report(attempt, status, edit out)
}

// Takes an attempt's steps until it has to wait or it ends. It may have been stopped meanwhile.
pub fn Worker.resume(edit self, attempt: Attempt, edit out: Outbox) {
  if not @running.has(attempt) { return }
  plan = copy @plan
  for step in plan.task_of(attempt).steps[@running[attempt].next_step..] {
    @running[attempt].next_step += 1
    match step {
      :revise(part, design) => {
        made = @vault.revise(attempt, part, design)
        @running[attempt].edits.push(made)
        out.note(:revised(made))
      }
      :work(length) => return out.set_timer(length, :resume(attempt))
      :reject(reason) => return @abandon(attempt, :rejected(reason), edit out)
      :call(alternatives) => return @call_first(attempt, alternatives, edit out)
    }
  }

  out.note(:succeeded(attempt))
  @finish(attempt, :succeeded(@running[attempt].edits), edit out)
}

// A child's status counts only while its parent is waiting for that very attempt. So a success
// that arrives after the parent has given up hands nothing up.
pub fn Worker.hear(edit self, child: Attempt, status: Status, edit out: Outbox) {
  parent = @waiting_for(child) else return
  match status {
    :running => if edit @running[parent].call is some(call) { call.unanswered = 0 }
    :succeeded(edits) => {
      out.note(:adopted(child))
      @running[parent].call = none
      @running[parent].edits.extend(edits)
      @resume(parent, edit out)
    }
    :failed(failure) => @give_up(parent, failure, edit out)
  }
}

// Sends a child's `run`, for the first time or again, unless its vault has been silent too long.
pub fn Worker.probe(edit self, child: Attempt, edit out: Outbox) {
  parent = @waiting_for(child) else return
  edit call = @running[parent].call else panic("the parent is waiting")
  if call.unanswered == probes_per_timeout { return @give_up(parent, :silent, edit out) }

  call.unanswered += 1
  @send(@plan.task_of(child).vault, :run(child), edit out)
  out.set_timer(@patience.resend_interval(), :probe(child))
}

// The child's parent, if it's running here and waiting for this child.
fn Worker.waiting_for(self, child: Attempt) -> Attempt? {
  parent = try child.parent()
  progress = try @running.get(parent)
  if progress.call is some(call) and call.child == child { parent } else { none }
}

fn Worker.call_first(edit self, parent: Attempt, alternatives: [Size], edit out: Outbox) {
  task = alternatives.first() else return @abandon(parent, :out_of_alternatives, edit out)
  @call(parent, Call { child: parent.child(task, 1), fallbacks: alternatives[1..] }, edit out)
}

fn Worker.call(edit self, parent: Attempt, call: Call, edit out: Outbox) {
  @running[parent].call = call
  @probe(call.child, edit out)
}

// Cancels the parent's child. A fault is worth another try, but a design that failed would only
// fail again, so then the next alternative is called.
fn Worker.give_up(edit self, parent: Attempt, failure: Failure, edit out: Outbox) {
  call = @running[parent].call.take() else panic("the parent is waiting")
  out.note(:gave_up(call.child, failure))
  @cancel(call.child, edit out)

  last = call.child.last_try()
  if failure is :lost | :silent and last.number < @patience.tries {
    child = parent.child(last.task, last.number + 1)
    @call(parent, Call { child, fallbacks: call.fallbacks }, edit out)
  } else {
    @call_first(parent, call.fallbacks, edit out)
  }
}

fn Worker.abandon(edit self, attempt: Attempt, failure: Failure, edit out: Outbox) {
  out.note(:failed(attempt, failure))
  @finish(attempt, :failed(failure), edit out)
}

fn Worker.finish(edit self, attempt: Attempt, take status: Status, edit out: Outbox) {
  @running.swap_remove(attempt)
  if status is :failed(_) { @cancel(attempt, edit out) }
  @report(attempt, status, edit out)
  @finished[attempt] = status
}

// The top of the change has no parent, so it reports to its own vault, where the coordinator is.
fn Worker.report(self, attempt: Attempt, status: Status, edit out: Outbox) {
  to = if attempt.parent() is some(parent) { @plan.task_of(parent).vault } else { @plan.home() }
  @send(to, :status(attempt, status), edit out)
}
