// A proof that the vaults agree. It's no part of the command.
//
// A Cluster joins the real coordinator to any number of real vaults. Its methods are the things
// that can happen, in any order. A message that was ever sent may be delivered at any later time,
// any number of times or never, which covers every delay, loss and repeat.
//
// It holds for any list of surviving edits. The claim on `simulation.run` says which those can be.
import ../attempts { Attempt, Edit, Revision }
import ../coordinator { Coordinator, Phase }
import ../vault { Reply, Request, Stage, Vault }

data SentRequest { to: Size, request: Request }
data SentReply { from: Size, reply: Reply }

pub type Cluster {
  coordinator: Coordinator,
  vaults: List<Vault>,
  requests: List<SentRequest> = [],
  replies: List<SentReply> = [],
}
  claim @coordinator.answered.size == @vaults.size
  claim every id in 0..@vaults.size {
    keeps_step(@coordinator.phase, @coordinator.answered[id], id, @vaults[id].stage)
  }
  claim every sent in @requests {
    sent.to < @vaults.size and is_justified(sent, @coordinator.phase)
  }
  claim every sent in @replies {
    sent.from < @vaults.size and is_true(sent.reply, @coordinator.phase, @vaults[sent.from].stage)
  }

  // No vault is asked to vote while any vault still takes work.
  claim every sent in @requests {
    if sent.request is :prepare(_) {
      every vault in @vaults { vault.stage is not :open }
    }
  }

// Where a vault can be in each of the coordinator's phases.
spec fn keeps_step(phase: Phase, has_answered: Bool, id: Size, stage: Stage) -> Bool {
  match phase {
    :working => stage is :open | :aborted
    :sweeping(_) => stage is :swept | :aborted or (stage is :open and not has_answered)
    :voting(surviving, _) => match stage {
      :prepared(edits) => is_share_in_order(edits, surviving, id)
      :swept | :aborted => not has_answered
      :open | :committed(_) => false
    }
    :decided(:commit(surviving)) => match stage {
      :prepared(edits) => is_share_in_order(edits, surviving, id) and not has_answered
      :committed(edits) => is_share_in_order(edits, surviving, id)
      :open | :swept | :aborted => false
    }
    :decided(:abort(_)) => stage is not :committed(_)
  }
}

// A commit installs each part's last edit, so here their order matters.
spec fn is_share_in_order(edits: [Edit], surviving: [Edit], id: Size) -> Bool {
  edits == surviving.filter(made => made.vault == id)
}

spec fn is_justified(sent: SentRequest, phase: Phase) -> Bool {
  match sent.request {
    :sweep => phase is not :working
    :prepare(needed) => phase is :decided(_)
      or (phase is :voting(surviving, _) and is_share_in_order(needed, surviving, sent.to))
    :commit => phase is :decided(:commit(_))
    :abort => phase is :decided(:abort(_))
  }
}

spec fn is_true(reply: Reply, phase: Phase, stage: Stage) -> Bool {
  match reply {
    :swept => stage is not :open
    :yes => phase is :decided(_) or stage is :prepared(_)
    :no => true
    :done => phase is :decided(_) and stage is :committed(_) | :aborted
  }
}

// If one vault has committed, then every vault has its whole share of the surviving edits on disk,
// and none has aborted.
pub proof fn lands_everywhere_or_nowhere(cluster: Cluster, one: Size, other: Size) {
  require one < cluster.vaults.size, other < cluster.vaults.size
  require cluster.vaults[one].stage is :committed(_)

  claim cluster.coordinator.phase is :decided(:commit(surviving))
    and cluster.vaults[other].stage is :prepared(edits) | :committed(edits)
    and edits == surviving.filter(made => made.vault == other)
}

pub fn Cluster.new(parts: [Map<Text, Revision>]) -> Cluster {
  var vaults = List<Vault>()
  for id, own in parts { vaults.push(Vault.new(id, own)) }

  Cluster { coordinator: Coordinator.new(parts.size), vaults }
}

pub fn Cluster.revise(edit self, id: Size, author: Attempt, part: Str, design: Str) {
  require id < @vaults.size, @vaults[id].stage is :open
  require @vaults[id].permanent.has(part), not @vaults[id].failures.covers(author)

  _ = @vaults[id].revise(author, part, design)
}

pub fn Cluster.undo_branch(edit self, id: Size, branch: Attempt) {
  require id < @vaults.size

  _ = @vaults[id].undo_branch(branch)
}

pub fn Cluster.save(edit self, id: Size, edits: [Edit]) {
  require id < @vaults.size

  _ = @vaults[id].save(edits)
}

pub fn Cluster.retract(edit self, id: Size, author: Attempt) {
  require id < @vaults.size

  _ = @vaults[id].retract(author)
}

pub fn Cluster.crash_vault(edit self, id: Size, has_save_points: Bool) {
  require id < @vaults.size

  @vaults[id].crash(has_save_points)
}

pub fn Cluster.restart_coordinator(edit self) { @coordinator.restart() }

// A vault that's down meets the deadline late, so this allows each to meet it at any time.
pub fn Cluster.pass_deadline_at_vault(edit self, id: Size, is_home: Bool) {
  require id < @vaults.size

  knows_of_abort = is_home and @coordinator.phase is :decided(:abort(_))
  if @vaults[id].gives_up_at_deadline(knows_of_abort) { _ = @vaults[id].answer(:abort) }
}

pub fn Cluster.pass_deadline_at_coordinator(edit self) { @coordinator.pass_deadline() }

pub fn Cluster.end_in_success(edit self, surviving: [Edit]) {
  require @coordinator.phase is :working

  @coordinator.hear_success(surviving)
}

pub fn Cluster.end_in_failure(edit self) {
  require @coordinator.phase is :working

  @coordinator.hear_failure()
}

pub fn Cluster.send_request(edit self, to: Size) {
  require to < @vaults.size

  if @coordinator.request_for(to) is some(request) { @requests.push(SentRequest { to, request }) }
}

pub fn Cluster.deliver_request(edit self, index: Size) {
  require index < @requests.size

  sent = @requests[index]

  // A vault is never asked for something that it can't do, such as to abort after a commit.
  prove @vaults[sent.to].expects(sent.request)
  @replies.push(SentReply { from: sent.to, reply: @vaults[sent.to].answer(sent.request) })
}

pub fn Cluster.deliver_reply(edit self, index: Size) {
  require index < @replies.size

  _ = @coordinator.hear_reply(@replies[index].from, @replies[index].reply)
}
