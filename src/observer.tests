// Watches a run from outside the nodes, and checks what they do against the plan's outages.
import ./plan { Plan }
import ./protocol { Effect, Timer }
import ./simulation { Scheduled }

data PendingTimer { due: Int, vault: Size, timer: Timer }

pub type Observer {
  plan: Plan,
  timers: List<PendingTimer> = [],  // Those that no crash has erased.
}

pub fn Observer.new(plan: Plan) -> Observer { Observer { plan } }

pub fn Observer.see(edit self, turn: Scheduled, effects: [Effect]) {
  @check_downtime(turn, effects)
}

// A vault does nothing while it's down, and its timers from before a crash never ring.
fn Observer.check_downtime(edit self, turn: Scheduled, effects: [Effect]) {
  crashes = @plan.outages.filter(outage => outage.kind is :crash and outage.vault == turn.vault)
  if crashes.any(crash => crash.start < turn.time < crash.end()) { expect effects.is_empty() }

  if turn.happening is :alarm(timer, _) {
    match @timers.find(PendingTimer { due: turn.time, vault: turn.vault, timer }) {
      some(at) => _ = @timers.swap_remove(at)
      none => expect effects.is_empty()
    }
  }

  for effect in effects {
    match effect {
      :set_timer(delay, timer) =>
        @timers.push(PendingTimer { due: turn.time + delay, vault: turn.vault, timer })
      :note(:crashed) => {
        expect crashes.any(crash => crash.start == turn.time)
        @timers.retain(pending => pending.vault != turn.vault)
      }
      :note(:restarted) => expect crashes.any(crash => crash.end() == turn.time)
      else => {}
    }
  }
}
