// Collects what a node wants done, until the simulation carries it out.
//
// All the nodes of a run share one outbox, so for proofs it also keeps the run's history. A node
// can note only what that history allows, and send only what it backs.
import ./attempts { Attempt, Edit }
import ./plan { Millis }
import ./proofs/failure_news
import ./proofs/history { History }
import ./protocol { Effect, Event, Packet, SaveId, Timer }

pub type Outbox {
  pub readonly effects: List<Effect>,
  pub readonly history: ProofOnly<History>,
  pub readonly drained: ProofOnly<List<Event>>,  // The events that have left the outbox.
}
  claim @history.is_sound() and failure_news.has_spread(@history)
  claim @history.matches(@drained + events_in(@effects))
  claim @history.backs_all(@effects)
  claim every method except [drain] { @drained == old @drained }

pub spec fn events_in(effects: [Effect]) -> [Event] {
  last = effects.last() else return []
  earlier = events_in(effects[..effects.size - 1])
  if last is :note(event) { earlier + [event] } else { earlier }
}

// For a change that's about to begin on the vault `home`.
pub fn Outbox.new(home: Size) -> Outbox {
  claim result.effects.is_empty() and result.drained.is_empty()
  claim identical(result.history, History.new(home))

  Outbox { effects: [], history: proof_only(History.new(home)), drained: proof_only([]) }
}

pub fn Outbox.note(edit self, take event: Event) {
  proved require @history.allows(event)

  claim identical(@history, (old @history).after(event))

  proof failure_news.spreads_with_an_event(@history, event)
  @history = proof_only(@history.after(event))
  @effects.push(:note(event))
}

// A call is no event in the log, so this does nothing when it runs.
pub fn Outbox.note_call(edit self, parent: Attempt, child: Attempt, host: Size) {
  proved require @history.allows_call(parent, child)

  claim identical(@history, (old @history).after_call(parent, child, host))

  proof failure_news.spreads_with_a_call(@history, parent, child, host)
  @history = proof_only(@history.after_call(parent, child, host))
}

// Nor is the beginning of a save.
pub fn Outbox.note_asking(edit self, id: SaveId, edits: [Edit]) {
  proved require @history.started.has(id.attempt), not @history.saves.has(id)

  claim identical(@history, (old @history).after_asking(id, edits))

  @history = proof_only(@history.after_asking(id, edits))
}

// Nor is a write to a vault's disk.
pub fn Outbox.note_writing(edit self, edits: [Edit]) {
  claim identical(@history, (old @history).after_writing(edits))

  @history = proof_only(@history.after_writing(edits))
}

pub fn Outbox.send(edit self, take packet: Packet) {
  proved require @history.backs_packet(packet)

  claim identical(@history, old @history)

  @effects.push(:send(packet))
}

pub fn Outbox.set_timer(edit self, delay: Millis, take timer: Timer) {
  claim identical(@history, old @history)

  @effects.push(:set_timer(delay, timer))
}

// Empties the outbox, and returns what was in it.
pub fn Outbox.drain(edit self) -> List<Effect> {
  claim identical(result, old @effects) and @effects.is_empty()
  claim @drained == old @drained + events_in(result) and identical(@history, old @history)

  @drained = proof_only(@drained + events_in(@effects))
  replace(edit @effects, [])
}
