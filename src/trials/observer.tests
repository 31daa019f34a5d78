// Watches a run from outside the nodes, and checks what they do against the plan's outages and the
// packets that really reached them. The model believes a run's faults only because this checks
// them.
import ../attempts { Attempt }
import ../network { Conditions }
import ../plan { Plan }
import ../protocol { Effect, Failure, Packet, Status, Timer }
import ../simulation { Scheduled }

data PendingTimer { due: Int, vault: Size, timer: Timer }
data Sent { time: Int, packet: Packet }

// When a parent last had news of its child, or else called it, and how often it has asked since.
data Silence { since: Int, questions: Int = 0 }

type Fate = running | succeeded | failed(Failure)

pub type Observer {
  plan: Plan,
  conditions: Conditions,
  timeout: Int,
  down: Set<Size> = Set(),
  fates: Map<Attempt, Fate> = Map(),  // What has become of each attempt that started.
  silences: Map<Attempt, Silence> = Map(),
  timers: List<PendingTimer> = [],  // Those that no crash has erased.
  in_flight: List<Sent> = [],       // The packets that may still arrive.
}

pub fn Observer.new(plan: Plan, conditions: Conditions, timeout: Int) -> Observer {
  Observer { plan, conditions, timeout: timeout.round_up(5) }
}

pub fn Observer.see(edit self, turn: Scheduled, effects: [Effect]) {
  @check_downtime(turn, effects)
  @check_network(turn, effects)
  if turn.happening is :arrival(packet) and not @down.has(turn.vault) {
    match packet.message {
      :run(child) => expect effects.any(effect => is_status_of(effect, child))
      :status(child, _) => if @silences.has(child) {
        @silences[child] = Silence { since: turn.time }
      }
      else => {}
    }
  }

  for effect in effects {
    match effect {
      :note(:started(attempt) | :went_back(attempt)) => @fates[attempt] = :running
      :note(:succeeded(attempt)) => @fates[attempt] = :succeeded
      :note(:failed(attempt, failure)) => @fates[attempt] = :failed(failure)
      :note(:orphan_stopped(attempt)) => @fates[attempt] = :failed(:refused)
      :note(:canceled(child, failure)) => @check_cause(child, failure, turn)
      :note(:crashed) => {
        @down.add(turn.vault)
        for attempt in @fates.keys() {
          if @plan.task_of(attempt).vault == turn.vault { @fates[attempt] = :failed(:lost) }
        }
      }
      :note(:restarted) => _ = @down.swap_remove(turn.vault)
      :send(packet) => match packet.message {
        :run(child) => @count_question(child, turn.time)
        :status(attempt, status) => @check_report(attempt, status)
        else => {}
      }
      else => {}
    }
  }
}

fn is_status_of(effect: Effect, child: Attempt) -> Bool {
  effect is :send(packet) and packet.message is :status(attempt, _) and attempt == child
}

// A vault reports just what has become of an attempt. One that never started was refused.
fn Observer.check_report(self, attempt: Attempt, status: Status) {
  reported: Fate = match status {
    :running => :running
    :succeeded(_) => :succeeded
    :failed(failure) => :failed(failure)
  }

  expect reported == (@fates.get(attempt) else Fate.failed(:refused))
}

// A parent asks at most five times without an answer.
fn Observer.count_question(edit self, child: Attempt, now: Int) {
  edit silence = @silences.get_or_insert(child, Silence { since: now })
  silence.questions += 1
  expect silence.questions <= 5
}

fn Observer.check_cause(self, child: Attempt, failure: Failure, turn: Scheduled) {
  if failure is :undone { return }  // ledger.tests checks these.
  if failure is not :silent {
    expect turn.happening is :arrival(packet) and packet.message == :status(child, :failed(failure))
    return
  }

  // The parent kept asking for the whole timeout, and canceled within one more question's time.
  silence = @silences[child]
  expect silence.questions == 5
  expect @timeout <= turn.time - silence.since <= @timeout + @timeout / 5

  // And something kept the answers from it.
  there = @plan.task_of(child).vault
  had_outage = @plan.outages.any(outage => {
    (outage.vault == there or outage.vault == turn.vault)
      and outage.start <= turn.time
      and outage.end() >= turn.time - @timeout
  })

  expect there != turn.vault
  expect had_outage or @conditions.loss > 0 or 2 * Int(@conditions.max_delay) >= @timeout
}

// A vault does nothing while it's down, and its timers from before a crash never ring.
fn Observer.check_downtime(edit self, turn: Scheduled, effects: [Effect]) {
  crashes = @plan.outages.filter(outage => outage.kind is :crash and outage.vault == turn.vault)
  if crashes.any(crash => crash.start < turn.time < crash.end()) { expect effects.is_empty() }

  // An attempt that goes back may set the very timer that a crash erased, so only an alarm that
  // does something uses one up.
  @timers.retain(pending => pending.due >= turn.time)
  if turn.happening is :alarm(timer, _) and not effects.is_empty() {
    at = @timers.find(PendingTimer { due: turn.time, vault: turn.vault, timer })
    _ = @timers.swap_remove(at else panic("an erased timer rang"))
  }

  for effect in effects {
    match effect {
      :set_timer(delay, timer) =>
        @timers.push(PendingTimer { due: turn.time + delay, vault: turn.vault, timer })
      :note(:crashed) => {
        expect crashes.any(crash => crash.start == turn.time)
        @timers.retain(pending => pending.vault != turn.vault)
      }
      :note(:restarted) => expect crashes.any(crash => crash.end() == turn.time)
      else => {}
    }
  }
}

// A packet between vaults arrives within the delay, and never from or at one that's isolated.
fn Observer.check_network(edit self, turn: Scheduled, effects: [Effect]) {
  is_isolated = @plan.outages.any(outage => {
    outage.kind is :isolate
      and outage.vault == turn.vault
      and outage.start <= turn.time < outage.end()
  })

  oldest = turn.time - @conditions.max_delay
  @in_flight.retain(sent => sent.time >= oldest)
  if turn.happening is :arrival(packet) and packet.from != turn.vault {
    expect not is_isolated
    expect @in_flight.any(sent => sent.time < turn.time and sent.packet == packet)
  }

  if is_isolated { return }
  for effect in effects {
    if effect is :send(packet) { @in_flight.push(Sent { time: turn.time, packet }) }
  }
}
