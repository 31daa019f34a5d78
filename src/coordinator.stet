// The rules by which the change's own vault commits it. There are three rounds, and each waits for
// every vault: the sweep for orphans, the vote, and the announcement of the decision.
import ./attempts { Edit, Share }
import ./vault { Reply, Request }

pub type Decision = commit(List<Edit>) | abort(AbortReason)
pub type AbortReason = change_failed | coordinator_crashed | voted_no(vault: Size) | deadline_passed

// Only a decision is on disk.
pub type Phase =
  | working
  | sweeping(surviving: List<Edit>)
  | voting(surviving: List<Edit>, shares: List<Share>)  // Each vault is asked about its share.
  | decided(Decision)

// Each thing that can move the coordinator on.
pub type Cue =
  | change_succeeded(surviving: [Edit])
  | change_failed
  | reply(vault: Size, Reply)
  | deadline
  | restart(is_past_deadline: Bool)

pub type Coordinator {
  pub readonly phase: Phase = :working,
  pub readonly answered: List<Bool>,  // Whether each vault has answered in this round.
}
  claim has_right_shares(@phase, @answered.size)

// In the vote, each vault's share is just its own surviving edits, in order.
spec fn has_right_shares(phase: Phase, vault_count: Size) -> Bool {
  if phase is :voting(surviving, shares) {
    shares.size == vault_count and every vault, share in shares {
      share.value == surviving.filter(made => made.vault == vault)
    }
  } else {
    true
  }
}

pub fn Coordinator.new(vault_count: Size) -> Coordinator {
  Coordinator { answered: List.filled(vault_count, false) }
}

// Returns true if the cue began a new round, whose requests then have to be sent.
pub fn Coordinator.follow(edit self, cue: Cue) -> Bool {
  match cue {
    :change_succeeded(surviving) if @phase is :working => @hear_success(surviving)
    :change_failed if @phase is :working => @hear_failure()
    :reply(vault, reply) => return @hear_reply(vault, reply)
    :deadline if not @has_decided() => @pass_deadline()
    :restart(is_past_deadline) => {
      if is_past_deadline { @pass_deadline() }
      @restart()
    }
    :change_succeeded(_) | :change_failed | :deadline => return false
  }

  true
}

// The top of the change has succeeded, and these edits were handed up to it.
pub fn Coordinator.hear_success(edit self, surviving: [Edit]) {
  require @phase is :working

  @begin(:sweeping(surviving))
}

pub fn Coordinator.hear_failure(edit self) {
  require @phase is :working

  @begin(:decided(:abort(:change_failed)))
}

pub fn Coordinator.has_decided(self) -> Bool { @phase is :decided(_) }

pub fn Coordinator.has_committed(self) -> Bool { @phase is :decided(:commit(_)) }

// An undecided change aborts at the deadline, however many votes are in. A decision stands.
pub fn Coordinator.pass_deadline(edit self) {
  claim if old @phase is :decided(_) {
    identical(self, old self)
  } else {
    @phase is :decided(:abort(:deadline_passed))
  }

  if not @has_decided() { @begin(:decided(:abort(:deadline_passed))) }
}

// What to send to a vault, again and again until it answers.
pub fn Coordinator.request_for(self, vault: Size) -> Request? {
  require vault < @answered.size

  if @answered[vault] { return none }
  match @phase {
    :working => none
    :sweeping(_) => :sweep
    :voting(_, shares) => :prepare(shares[vault])
    :decided(:commit(_)) => :commit
    :decided(:abort(_)) => :abort
  }
}

// Returns true if the reply began a new round. A reply to an earlier round is ignored.
pub fn Coordinator.hear_reply(edit self, vault: Size, reply: Reply) -> Bool {
  require vault < @answered.size

  claim if old @phase is :decided(_) { @phase == old @phase }

  match @phase {
    :sweeping(surviving) if reply is :swept => {
      @answered[vault] = true
      if @answered.has(false) { return false }
      @begin(:voting(surviving, shares_of(surviving, @answered.size)))
    }
    :voting(surviving, _) if reply is :yes => {
      @answered[vault] = true
      if @answered.has(false) { return false }
      @begin(:decided(:commit(surviving)))
    }
    :voting(_, _) if reply is :no => @begin(:decided(:abort(:voted_no(vault))))
    :decided(_) if reply is :done => {
      @answered[vault] = true
      return false
    }
    else => return false
  }

  true
}

// After a crash, a decision stands and is announced again. With none on disk, no vault can have
// been told to commit, so it's safe to abort.
pub fn Coordinator.restart(edit self) {
  claim if old @phase is :decided(_) { @phase == old @phase } else { @phase is :decided(:abort(_)) }

  @begin(if @phase is :decided(_) { @phase } else { :decided(:abort(:coordinator_crashed)) })
}

fn Coordinator.begin(edit self, take phase: Phase) {
  proved require has_right_shares(phase, @answered.size)

  @phase = phase
  @answered = List.filled(@answered.size, false)
}

fn shares_of(surviving: [Edit], vault_count: Size) -> List<Share> {
  List.filled_by(vault_count, vault => Frozen.of(surviving.filter(made => made.vault == vault)))
}
