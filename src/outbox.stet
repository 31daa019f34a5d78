// Collects what a node wants done, until the simulation carries it out.
import ./plan { Millis }
import ./protocol { Effect, Event, Packet, Timer }

pub type Outbox { pub readonly effects: List<Effect> }

pub fn Outbox.new() -> Outbox { Outbox { effects: [] } }

pub fn Outbox.note(edit self, take event: Event) { @effects.push(:note(event)) }

pub fn Outbox.send(edit self, take packet: Packet) { @effects.push(:send(packet)) }

pub fn Outbox.set_timer(edit self, delay: Millis, take timer: Timer) {
  @effects.push(:set_timer(delay, timer))
}

// Empties the outbox, and returns what was in it.
pub fn Outbox.drain(edit self) -> List<Effect> { replace(edit @effects, []) }
