// The failed branches that one vault knows of. A branch has failed if it failed by itself, or if
// its parent canceled it.
//
// Every packet carries all that its sender knows of, as a bulletin, and yet costs only as much as
// the part that's new to its receiver. proofs/failure_news.stet shows that this news is never late.
import ./attempts { Attempt }

pub type KnownFailures {
  // For speed, the same branches are kept twice: to look up, and to put in packets.
  branches: Set<Attempt> = Set(),
  pub readonly bulletin: Bulletin = Bulletin {},

  heard: Map<Size, Heard> = Map(),  // What it needn't read again, from each sender.
}
  // It tells the others of just the failures that it knows of.
  claim every branch: Attempt { @bulletin.has(branch) == @branches.has(branch) }
  claim every _, sender in @heard {
    every _, known in sender.bulletins { @has_all(known) }
  }

// The failed branches that a vault knew of at some moment, in the order that it learned of them.
// Each bulletin shares the one before it. So copying one takes no time, and neither does comparing
// it with a copy, or with one whose edition or size is different.
pub type Bulletin {
  edition: Int = 0,  // A vault begins a new one whenever it forgets what it knew.
  size: Size = 0,
  latest: Frozen<Item>? = none,
}

type Item { branch: Attempt, earlier: Bulletin }

pub spec fn Bulletin.has(self, branch: Attempt) -> Bool {
  opaque

  @latest is some(item) and (item.branch == branch or item.earlier.has(branch))
}

// The bulletins that were heard from one sender, by size. They're all of one edition, so that
// together they take no more memory than the longest.
data Heard { edition: Int, bulletins: Map<Size, Bulletin> = Map() }

pub fn KnownFailures.new() -> KnownFailures {
  claim every branch: Attempt { not result.has(branch) }

  KnownFailures {}
}

// Whether this very branch is known to have failed.
pub fn KnownFailures.has(self, branch: Attempt) -> Bool { @branches.has(branch) }

pub spec fn KnownFailures.has_all(self, bulletin: Bulletin) -> Bool {
  every branch: Attempt {
    if bulletin.has(branch) { @has(branch) }
  }
}

// Whether this attempt, or any of its ancestors, is known to have failed.
pub fn KnownFailures.covers(self, attempt: Attempt) -> Bool {
  claim result == any branch: Attempt { @has(branch) and attempt.is_within(branch) }

  // It goes through the failed branches or the attempt's ancestors, whichever are fewer.
  if @branches.size <= attempt.path.size {
    return @branches.any(branch => attempt.is_within(branch))
  }

  for depth in 0..attempt.path.size {
    if @branches.has(Attempt { path: Frozen.of(copy attempt.path[..depth + 1]) }) { return true }
  }

  false
}

pub fn KnownFailures.add(edit self, branch: Attempt) {
  claim every known: Attempt { @has(known) == (known == branch or (old self).has(known)) }

  if not @branches.add(branch) { return }
  latest = Frozen.of(Item { branch, earlier: @bulletin })
  @bulletin = Bulletin { edition: @bulletin.edition, size: @bulletin.size + 1, latest }
}

pub fn KnownFailures.forget(edit self) {
  claim every branch: Attempt { not @has(branch) }

  @branches.clear()  // This keeps its room, since the vault will soon hear of them all again.
  @bulletin = Bulletin { edition: @bulletin.edition + 1 }
  @heard = Map()
}

// The branches at the end of a sender's bulletin, in order, since the last one that was heard.
pub fn KnownFailures.unheard(self, sender: Size, bulletin: Bulletin) -> List<Attempt> {
  // It makes nothing up, and leaves out only what this vault already knows.
  claim every branch in result { bulletin.has(branch) }
  claim every branch: Attempt {
    if bulletin.has(branch) { result.has(branch) or @has(branch) }
  }

  var branches = List<Attempt>(), rest = bulletin
  while rest.latest is some(item) and not @has_heard(sender, rest) {
    invariant every branch: Attempt {
      bulletin.has(branch) == (branches.has(branch) or rest.has(branch))
    }

    branches.push(item.branch)
    rest = item.earlier
  }

  branches.reverse()
  branches
}

fn KnownFailures.has_heard(self, sender: Size, bulletin: Bulletin) -> Bool {
  claim if result { @has_all(bulletin) }

  @heard.get(sender) is some(heard)
    and heard.bulletins.get(bulletin.size) is some(known)
    and known == bulletin
}

pub fn KnownFailures.mark_heard(edit self, sender: Size, bulletin: Bulletin) {
  proved require @has_all(bulletin)

  claim identical(@bulletin, old @bulletin)

  edit heard = @heard.get_or_insert(sender, Heard { edition: bulletin.edition })
  if heard.edition != bulletin.edition { heard = Heard { edition: bulletin.edition } }
  heard.bulletins[bulletin.size] = bulletin
}
