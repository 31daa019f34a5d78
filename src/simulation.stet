// Runs a plan's nodes on the simulated network, in simulated time, until nothing is left to happen.
import ./coordinator { Decision }
import ./network { Conditions, Network }
import ./node { Node }
import ./outbox { Outbox }
import ./plan { Plan }
import ./protocol { Effect, Event, Packet, Timer }
import ./vault { Vault }
import ./worker { Patience }

pub data Outcome { decision: Decision, vaults: List<Vault>, log: List<Entry> }
pub data Entry { time: Int, vault: Size, event: Event }

pub type Happening =
  | begin  // The change begins, on its own vault.
  | arrival(Packet)
  | alarm(Timer, boot: Size)  // It rings only if the node hasn't crashed since it was set.
  | crash
  | restart

// Things that are due at the same time happen in the order that they were scheduled.
pub data Scheduled { time: Int, order: Size, vault: Size, happening: Happening }

fn is_earlier(a: Scheduled, b: Scheduled) -> Bool { (a.time, a.order) < (b.time, b.order) }

// Crashes may overlap, and then the machine is down until the last of them ends.
data Machine { node: Node, boot: Size = 0, crashes_in_progress: Size = 0 }

type Simulation {
  machines: List<Machine>,
  network: Network,
  out: Outbox = Outbox.new(),
  now: Int = 0,
  agenda: Heap<Scheduled> = Heap(),
  scheduled_count: Size = 0,
  log: List<Entry> = [],
}

pub fn run(plan: Plan, conditions: Conditions, patience: Patience) -> Outcome {
  run_watched(plan, conditions, patience, (_, _) => {})
}

// Shows `watch` each thing that happens to a node, with what the node does about it.
pub fn run_watched(
  plan: Plan,
  conditions: Conditions,
  patience: Patience,
  watch: fn(Scheduled, [Effect]),
) -> Outcome {
  shared_plan = Frozen.of(plan)
  var simulation = Simulation {
    machines: List.filled_by(plan.vaults.size, id => Machine {
      node: Node.new(shared_plan, id, patience),
    }),
    network: Network.new(conditions, plan.outages),
  }

  simulation.schedule(0, plan.home(), :begin)
  for outage in plan.outages.filter(outage => outage.kind is :crash) {
    simulation.schedule(outage.start, outage.vault, :crash)
    simulation.schedule(outage.end(), outage.vault, :restart)
  }

  while simulation.agenda.pop(is_earlier) is some(next) {
    simulation.now = next.time
    simulation.machines[next.vault].undergo(next.happening, edit simulation.out)
    effects = simulation.out.drain()
    watch(next, effects)
    simulation.carry_out(next.vault, effects)
  }

  some(:decided(decision)) = simulation.machines[plan.home()].node.coordinator?.phase else {
    panic("a coordinator keeps a timer until it has decided")
  }

  vaults = simulation.machines.map(machine => machine.node.worker.vault)
  Outcome { decision, vaults, log: simulation.log }
}

fn Machine.undergo(edit self, happening: Happening, edit out: Outbox) {
  // No packet reaches a machine that's down, and no timer from before a crash rings.
  claim if happening is :arrival(_) and old @crashes_in_progress > 0 { identical(out, old out) }
  claim if happening is :alarm(_, boot) and boot < old @boot { identical(out, old out) }
  claim if happening is :crash { @boot > old @boot } else { @boot == old @boot }

  is_up = @crashes_in_progress == 0
  match happening {
    :begin => @node.begin_change(edit out)
    :arrival(packet) => if is_up { @node.receive(packet, edit out) }
    :alarm(timer, boot) => if boot == @boot { @node.wake(timer, edit out) }
    :crash => {
      if is_up { @node.crash(edit out) }
      @boot += 1
      @crashes_in_progress += 1
    }
    :restart => {
      @crashes_in_progress -= 1
      if @crashes_in_progress == 0 { @node.restart(edit out) }
    }
  }
}

fn Simulation.carry_out(edit self, vault: Size, take effects: List<Effect>) {
  for effect in take effects {
    match take effect {
      :send(packet) => for time in @network.arrivals(vault, packet.to, @now) {
        @schedule(time, packet.to, :arrival(packet))
      }
      :set_timer(delay, timer) =>
        @schedule(@now + delay, vault, :alarm(timer, @machines[vault].boot))
      :note(event) => @log.push(Entry { time: @now, vault, event })
    }
  }
}

fn Simulation.schedule(edit self, time: Int, vault: Size, take happening: Happening) {
  @agenda.push(Scheduled { time, order: @scheduled_count, vault, happening }, is_earlier)
  @scheduled_count += 1
}
