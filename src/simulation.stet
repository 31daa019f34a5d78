// Runs a plan's nodes on the simulated network, in simulated time, until nothing is left to happen.
import ./attempts { Attempt }
import ./coordinator { Decision }
import ./network { Conditions, Network }
import ./node { Node }
import ./outbox { Outbox, events_in }
import ./patience { Patience }
import ./plan { Plan }
import ./proofs/history { History, may_be_permanent, what_reaches_the_top_may_be_permanent }
import ./protocol { Effect, Event, Packet, Timer }
import ./vault { Vault, is_installed }
import ./worker { Worker }

// When the vaults give up on the whole change. A node has no clock, so it's only told that it's
// time.
pub type Deadline = Int where 1 <= it <= 4294967295

pub data Outcome { decision: Decision, vaults: List<Vault>, log: List<Entry> }
pub data Entry { time: Int, vault: Size, event: Event }

spec fn events_of(log: [Entry]) -> [Event] { log.map(entry => entry.event) }

// An edit becomes permanent only if its subtransaction and every ancestor succeeded. A vault's disk
// ends with the plan's revisions and only such edits on top, and only such edits are reported.
spec fn Outcome.keeps_only_successes(self, plan: Plan) -> Bool {
  events = events_of(@log)
  @vaults.size == plan.vaults.size
    and (every id, vault in @vaults {
      if vault.stage is :committed(edits) {
        is_installed(plan.vaults[id].parts, edits, vault.permanent)
          and every made in edits { may_be_permanent(made, events) }
      } else {
        identical(vault.permanent, plan.vaults[id].parts)
      }
    })
    and if @decision is :commit(edits) {
      every made in edits { may_be_permanent(made, events) }
    }
}

pub type Happening =
  | begin  // The change begins, on its own vault.
  | arrival(Packet)
  | alarm(Timer, boot: Size)  // It rings only if the node hasn't crashed since it was set.
  | crash
  | restart
  | deadline

// Whether this could happen to the vault, at any time from now on. A timer may ring at any time.
spec fn Happening.is_possible(self, vault: Size, history: History) -> Bool {
  match self {
    :begin => history.hosts.get(Attempt.root()) == vault
    :arrival(packet) => packet.to == vault and history.backs_packet(packet)
    :alarm(_, _) | :crash | :restart | :deadline => true
  }
}

// Things that are due at the same time happen in the order that they were scheduled.
pub data Scheduled { time: Int, order: Size, vault: Size, happening: Happening }

fn is_earlier(a: Scheduled, b: Scheduled) -> Bool { (a.time, a.order) < (b.time, b.order) }

// Crashes may overlap, and then the machine is down until the last of them ends.
type Machine {
  node: Node,
  boot: Size = 0,
  crashes_in_progress: Size = 0,
  is_past_deadline: Bool = false,  // Its clock keeps running while it's down.
}
  claim if @is_past_deadline and @crashes_in_progress == 0 { @node.has_stopped() }

type Simulation {
  machines: List<Machine>,
  network: Network,
  out: Outbox,
  now: Int = 0,
  agenda: Heap<Scheduled> = Heap(),
  scheduled_count: Size = 0,
  log: List<Entry> = [],
}
  claim every id, machine in @machines {
    machine.node.id() == id and machine.node.agrees_with(@out.history)
  }

  // No crash loses an edit once its save is complete. `Worker.complete_save` says that it's written
  // by then.
  claim every machine in @machines { machine.node.worker.keeps_saved_edits(@out.history) }
  claim every due in @agenda.items() { due.happening.is_possible(due.vault, @out.history) }

spec fn Simulation.runs(self, plan: Plan) -> Bool {
  @machines.size == plan.vaults.size
    and every machine in @machines { identical(machine.node.worker.plan, plan) }
}

pub fn run(
  plan: Plan,
  conditions: Conditions,
  patience: Patience,
  deadline: Deadline? = none,
) -> Outcome {
  claim result.keeps_only_successes(plan)

  // Only these two put edits on disk, and their claims say which.
  claim never uses Vault.save except [Worker.store, Worker.complete_save]

  // Every edit and every undo goes through these three, whose claims say what a failed branch or
  // going back restores.
  claim never uses Vault.revise except [Worker.revise]
  claim never uses Vault.undo_branch except [Worker.undo_branch]
  claim never uses Vault.retract except [Worker.go_back]

  run_watched(plan, conditions, patience, deadline, (_, _) => {})
}

// Shows `watch` each thing that happens to a node, with what the node does about it.
pub fn run_watched(
  plan: Plan,
  conditions: Conditions,
  patience: Patience,
  deadline: Deadline?,
  watch: fn(Scheduled, [Effect]),
) -> Outcome {
  claim result.keeps_only_successes(plan)

  shared_plan = Frozen.of(plan)
  var simulation = Simulation {
    machines: List.filled_by(plan.vaults.size, id => Machine {
      node: Node.new(shared_plan, id, patience),
    }),
    network: Network.new(conditions, plan.outages),
    out: Outbox.new(plan.home()),
  }

  simulation.schedule(0, plan.home(), :begin)
  if deadline is some(time) {
    for vault in 0..plan.vaults.size { simulation.schedule(time, vault, :deadline) }
  }

  for outage in plan.outages.filter(outage => outage.kind is :crash) {
    simulation.schedule(outage.start, outage.vault, :crash)
    simulation.schedule(outage.end(), outage.vault, :restart)
  }

  while simulation.agenda.pop(is_earlier) is some(next) {
    invariant simulation.runs(plan) and simulation.out.effects.is_empty()
    invariant events_of(simulation.log) == simulation.out.drained

    effects = simulation.take_turn(next)
    watch(next, effects)
    simulation.carry_out(next.vault, effects)
  }

  some(:decided(decision)) = simulation.machines[plan.home()].node.coordinator?.phase else {
    panic("a coordinator keeps a timer until it has decided")
  }

  spec history = simulation.out.history
  spec events = events_of(simulation.log)
  prove every machine in simulation.machines {
    if machine.node.worker.vault.stage is :committed(edits) {
      every made in edits { may_be_permanent(made, events) }
    }
  } by {
    if machine.node.worker.vault.stage is :committed(edits) {
      what_reaches_the_top_may_be_permanent(history, events, edits)
    }
  }

  prove if decision is :commit(edits) {
    every made in edits { may_be_permanent(made, events) }
  } by {
    if decision is :commit(edits) {
      what_reaches_the_top_may_be_permanent(history, events, edits)
    }
  }

  vaults = simulation.machines.map(machine => machine.node.worker.vault)
  Outcome { decision, vaults, log: simulation.log }
}

// Returns what the node wants done.
fn Simulation.take_turn(edit self, turn: Scheduled) -> List<Effect> {
  proved require turn.happening.is_possible(turn.vault, @out.history)

  claim every plan: Plan {
    if (old self).runs(plan) { @runs(plan) }
  }

  claim @out.effects.is_empty() and @out.drained == old @out.drained + events_in(result)
  claim @out.history.backs_all(result)

  @now = turn.time
  spec before = @out.history
  spec machines = @machines
  @machines[turn.vault].undergo(turn.happening, edit @out)
  proof before.keeps_what_was_handed_up(@out.history, turn.vault)
  prove every id in 0..@machines.size { @machines[id].node.agrees_with(@out.history) } by {
    if id != turn.vault {
      machines[id].node.worker.still_agrees(before, @out.history, turn.vault)
    }
  }

  @out.drain()
}

fn Machine.undergo(edit self, happening: Happening, edit out: Outbox) {
  proved require @node.agrees_with(out.history), happening.is_possible(@node.id(), out.history)

  claim @node.has_led(old out.history, out.history) and out.drained == old out.drained
  claim identical(@node.worker.plan, old @node.worker.plan) and @node.id() == (old @node).id()

  // No packet reaches a machine that's down, and no timer from before a crash rings.
  claim if happening is :arrival(_) and old @crashes_in_progress > 0 {
    identical(self, old self) and identical(out, old out)
  }

  claim if happening is :alarm(_, boot) and boot < old @boot {
    identical(self, old self) and identical(out, old out)
  }

  // It's down until it has had as many restarts as crashes.
  claim @crashes_in_progress - old @crashes_in_progress == match happening {
    :crash => 1
    :restart => -1
    else => 0
  }

  claim if happening is :crash { @boot > old @boot } else { @boot == old @boot }
  claim if happening is :crash and old @crashes_in_progress == 0 {
    @node.worker.has_forgotten_its_work()
  }

  // No work starts or goes on after the deadline, even on a machine that was down when it came.
  claim @is_past_deadline == (old @is_past_deadline or happening is :deadline)
  claim if @is_past_deadline and @crashes_in_progress == 0 {
    identical(out.history, old out.history)
  }

  // A change that's undecided at the deadline never commits. It stays undecided only while its
  // vault is down, and no decision is ever changed.
  claim if @is_past_deadline and (old @node).is_undecided() {
    @node.coordinator?.phase is some(:decided(:abort(:deadline_passed)))
      or (@node.is_undecided() and @crashes_in_progress > 0)
  }

  claim if old @node.coordinator?.phase is some(:decided(_)) {
    @node.coordinator?.phase == old @node.coordinator?.phase
  }

  is_up = @crashes_in_progress == 0
  match happening {
    :begin => @node.begin_change(edit out)
    :arrival(packet) => if is_up { @node.receive(packet, edit out) }
    :alarm(timer, boot) => if boot == @boot { @node.wake(timer, edit out) }
    :crash => {
      if is_up { @node.crash(edit out) }
      @boot += 1
      @crashes_in_progress += 1
    }
    :restart => {
      @crashes_in_progress -= 1
      if @crashes_in_progress == 0 { @node.restart(@is_past_deadline, edit out) }
    }
    :deadline => {
      @is_past_deadline = true
      if is_up { @node.pass_deadline(edit out) }
    }
  }
}

fn Simulation.carry_out(edit self, vault: Size, take effects: List<Effect>) {
  proved require @out.history.backs_all(effects)

  claim events_of(@log) == events_of(old @log) + events_in(effects)

  for effect in take effects {
    match take effect {
      :send(packet) => for time in @network.arrivals(vault, packet.to, @now) {
        @schedule(time, packet.to, :arrival(packet))
      }
      :set_timer(delay, timer) =>
        @schedule(@now + delay, vault, :alarm(timer, @machines[vault].boot))
      :note(event) => @log.push(Entry { time: @now, vault, event })
    }
  }
}

fn Simulation.schedule(edit self, time: Int, vault: Size, take happening: Happening) {
  proved require happening.is_possible(vault, @out.history)

  @agenda.push(Scheduled { time, order: @scheduled_count, vault, happening }, is_earlier)
  @scheduled_count += 1
}
