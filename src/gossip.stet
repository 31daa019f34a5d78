// How news of failed branches travels. Every packet carries all that its sender knows of, and yet
// costs only as much as the part that's new to its receiver.
import ./attempts { Attempt }

// The failed branches that a vault knew of at some moment, in the order that it learned of them.
// Each bulletin shares the one before it. So copying one takes no time, and neither does comparing
// it with a copy, or with one whose edition or size is different.
pub type Bulletin {
  edition: Int = 0,  // A vault begins a new one whenever it forgets what it knew.
  size: Size = 0,
  latest: Frozen<Item>? = none,
}

type Item { branch: Attempt, earlier: Bulletin }

pub spec fn Bulletin.has(self, branch: Attempt) -> Bool {
  opaque

  @latest is some(item) and (item.branch == branch or item.earlier.has(branch))
}

pub spec fn Bulletin.includes(self, other: Bulletin) -> Bool {
  every branch: Attempt {
    if other.has(branch) { @has(branch) }
  }
}

// The bulletins that were heard from one sender, by size. They're all of one edition, so that
// together they take no more memory than the longest.
data Heard { edition: Int, bulletins: Map<Size, Bulletin> = Map() }

// What one vault tells the others, and what it needn't read again.
pub type Gossip { pub readonly bulletin: Bulletin = Bulletin {}, heard: Map<Size, Heard> = Map() }
  claim every _, sender in @heard {
    every _, known in sender.bulletins { @bulletin.includes(known) }
  }

pub fn Gossip.new() -> Gossip {
  claim every branch: Attempt { not result.bulletin.has(branch) }

  Gossip {}
}

pub fn Gossip.add(edit self, branch: Attempt) {
  claim every known: Attempt {
    @bulletin.has(known) == (known == branch or (old @bulletin).has(known))
  }

  latest = Frozen.of(Item { branch, earlier: @bulletin })
  @bulletin = Bulletin { edition: @bulletin.edition, size: @bulletin.size + 1, latest }
}

pub fn Gossip.forget(edit self) {
  claim every branch: Attempt { not @bulletin.has(branch) }

  self = Gossip { bulletin: Bulletin { edition: @bulletin.edition + 1 } }
}

// The branches at the end of a sender's bulletin, in order, since the last one that was heard.
pub fn Gossip.unheard(self, sender: Size, bulletin: Bulletin) -> List<Attempt> {
  // It makes nothing up, and leaves out only what this vault already knows.
  claim every branch in result { bulletin.has(branch) }
  claim every branch: Attempt {
    if bulletin.has(branch) { result.has(branch) or @bulletin.has(branch) }
  }

  var branches = List<Attempt>(), rest = bulletin
  while rest.latest is some(item) and not @has_heard(sender, rest) {
    invariant every branch: Attempt {
      bulletin.has(branch) == (branches.has(branch) or rest.has(branch))
    }

    branches.push(item.branch)
    rest = item.earlier
  }

  branches.reverse()
  branches
}

fn Gossip.has_heard(self, sender: Size, bulletin: Bulletin) -> Bool {
  claim if result { @bulletin.includes(bulletin) }

  @heard.get(sender) is some(heard)
    and heard.bulletins.get(bulletin.size) is some(known)
    and known == bulletin
}

pub fn Gossip.mark_heard(edit self, sender: Size, bulletin: Bulletin) {
  proved require @bulletin.includes(bulletin)

  claim identical(@bulletin, old @bulletin)

  edit heard = @heard.get_or_insert(sender, Heard { edition: bulletin.edition })
  if heard.edition != bulletin.edition { heard = Heard { edition: bulletin.edition } }
  heard.bulletins[bulletin.size] = bulletin
}
