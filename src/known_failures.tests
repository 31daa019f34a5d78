type Party = Int where 0 <= it <= 2
type Branch = Int where 1 <= it <= 6

type Step =
  | add(Party, Branch)
  | crash(Party)
  | send(Party)
  | deliver(to: Party, age: u8)  // Any packet that was ever sent may arrive, any number of times.

data Sent { from: Size, bulletin: Bulletin, branches: List<Attempt> }

fn Bulletin.branches(self) -> List<Attempt> { KnownFailures.new().unheard(0, self) }

test "a vault learns the same failures, in the same order, as if it read every packet whole" (
  steps: List<Step>,
) {
  var vaults = List.filled(3, KnownFailures.new()), model = List.filled(3, List<Attempt>())
  var packets = List<Sent>()
  for step in steps {
    match step {
      :add(id, task) => {
        branch = Attempt.root().child(task, 1)
        model[id].push_unique(branch)
        vaults[id].add(branch)
      }
      :crash(id) => {
        model[id].clear()
        vaults[id].forget()
      }
      :send(from) =>
        packets.push(Sent { from, bulletin: vaults[from].bulletin, branches: model[from] })
      :deliver(id, age) => {
        if packets.is_empty() { continue }
        packet = packets[packets.size - 1 - age % packets.size]
        for branch in packet.branches { model[id].push_unique(branch) }

        edit vault = vaults[id]
        for branch in vault.unheard(packet.from, packet.bulletin) { vault.add(branch) }
        vault.mark_heard(packet.from, packet.bulletin)
        expect vault.unheard(packet.from, packet.bulletin).is_empty()
      }
    }

    expect vaults.map(vault => vault.bulletin.branches()) == model
  }
}

test "only the end of a bulletin is read, unless either vault has forgotten what it knew" {
  branches = List.filled_by(3, task => Attempt.root().child(task, 1))
  var sender = KnownFailures.new(), receiver = KnownFailures.new()
  sender.add(branches[0])
  receiver.add(branches[0])
  receiver.mark_heard(0, sender.bulletin)
  sender.add(branches[1])
  sender.add(branches[2])
  expect receiver.unheard(0, sender.bulletin) == branches[1..]

  if each(true, false) {
    receiver.forget()
  } else {
    sender.forget()
    for branch in branches { sender.add(branch) }
  }

  expect receiver.unheard(0, sender.bulletin) == branches
}
