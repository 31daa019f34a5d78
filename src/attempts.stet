// The names of subtransactions, and the edits that they make.

// One try at a task of the plan. Each parent numbers its tries at a task from 1.
pub data Try { task: Size, number: Int }

// One run of a subtransaction, named by the tries that lead to it from the top of the change. Any
// vault can tell from two names whether one descends from the other, without asking anybody.
// Every edit and packet holds names, so copies of one share its path.
pub data Attempt { path: Frozen<List<Try>> } where path.size > 0

// The change itself, which is the plan's first task and is tried once.
pub fn Attempt.root() -> Attempt { Attempt { path: Frozen.of([Try { task: 0, number: 1 }]) } }

pub fn Attempt.child(self, task: Size, number: Int) -> Attempt {
  Attempt { path: Frozen.of(@path.value + [Try { task, number }]) }
}

pub fn Attempt.parent(self) -> Attempt? {
  if @path.size == 1 { none } else { Attempt { path: Frozen.of(copy @path[..@path.size - 1]) } }
}

pub fn Attempt.last_try(self) -> Try { @path[@path.size - 1] }

pub fn Attempt.highest_task(self) -> Size {
  claim every step in @path { step.task <= result }

  (@path.max_by(step => step.task) else panic("a path is never empty")).task
}

// Whether this is `branch` itself, or one of its descendants.
pub fn Attempt.is_within(self, branch: Attempt) -> Bool {
  claim result
    == (branch.path.size <= @path.size
      and every depth in 0..branch.path.size { @path[depth] == branch.path[depth] })

  branch.path.size <= @path.size and @path[..branch.path.size] == branch.path.value
}

pub data Revision { number: Int, design: Text }

// A new revision of a part, and the attempt that made it.
pub data Edit { author: Attempt, vault: Size, part: Text, revision: Revision }

// The edits that one vault is asked to save or to vote on. A request is sent again and again while
// the vault is away, so all of its copies refer to one list.
pub type Share = Frozen<List<Edit>>

pub spec fn Edit.is_by_any(self, branches: [Attempt]) -> Bool {
  any branch in branches { @author.is_within(branch) }
}

// What's left of these edits once these branches have been undone.
pub spec fn without_branches(edits: [Edit], branches: [Attempt]) -> [Edit] {
  edits.filter(made => not made.is_by_any(branches))
}

pub proof fn undos_add_up(edits: [Edit], branches: [Attempt], at: Size) {
  require at < branches.size

  claim without_branches(edits, branches[..at + 1])
    == without_branches(edits, branches[..at])
      .filter(made => not made.author.is_within(branches[at]))

  if edits.last() is some(last) { undos_add_up(edits[..edits.size - 1], branches, at) }
}

test "an attempt is within itself and its ancestors, and no others" {
  first = Attempt.root().child(1, 1)
  leaf = first.child(2, 1)
  expect leaf.is_within(leaf) and leaf.is_within(first) and leaf.is_within(Attempt.root())
  expect not first.is_within(leaf)
  expect not leaf.is_within(Attempt.root().child(1, 2))
  expect not leaf.is_within(Attempt.root().child(2, 1))
}
