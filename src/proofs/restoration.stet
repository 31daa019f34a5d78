// Proofs that a failed branch, or what going back undoes, leaves no trace in a vault. They're no
// part of the command.
// That a vault is told of the failure in time is the claim on `Worker.revise`.
import ../attempts { Attempt, Edit, undos_add_up, without_branches }
import ../vault { Vault }

// Whatever a branch and its descendants edit, undoing it shows each part as it was before.
pub fn undoing_restores(before: Vault, branch: Attempt, work: [Edit], part: Str) -> Bool {
  require before.stage is :open, before.permanent.has(part)
  require every made in before.tentative { not made.author.is_within(branch) }
  require every made in work {
    made.author.is_within(branch)
      and before.permanent.has(made.part)
      and not before.failures.covers(made.author)
  }

  claim result

  var after = copy before
  for made in work {
    invariant after.tentative.filter(each => not each.author.is_within(branch)) == before.tentative

    _ = after.revise(made.author, made.part, made.revision.design)
  }

  _ = after.undo_branch(branch)
  after.visible(part) == before.visible(part)
}

spec fn stays(made: Edit, before: Vault, attempt: Attempt, children: [Attempt]) -> Bool {
  (made.author != attempt or before.saved.has(made)) and not made.is_by_any(children)
}

// An attempt has just saved. Whatever it and its later children edit, and whichever of those
// children's edits are saved, going back leaves just the edits that were there at the save. If the
// vault crashed meanwhile, that's less the unsaved ones.
pub fn going_back_restores(
  before: Vault,
  attempt: Attempt,
  children: [Attempt],
  work: [Edit],
  saved_later: [Edit],
  crashes: Bool,
) -> Bool {
  require before.stage is :open
  proved require every made in before.tentative { stays(made, before, attempt, children) }
  proved require every made in work {
    (made.author == attempt or made.is_by_any(children))
      and before.permanent.has(made.part)
      and not before.failures.covers(made.author)
  }

  proved require every made in saved_later { made.is_by_any(children) }

  claim result

  var after = copy before
  for made in work {
    invariant identical(after.saved, before.saved)
    invariant after.tentative.filter(each => stays(each, before, attempt, children))
      == before.tentative

    _ = after.revise(made.author, made.part, made.revision.design)
  }

  _ = after.save(saved_later)
  spec worked = after.tentative
  proof only_what_stays_is_left(worked, after.saved, before, attempt, children, crashes)
  if crashes { after.crash(has_save_points: true) }
  prove after.tentative == worked.filter(made => not crashes or after.saved.has(made))
  _ = after.retract(attempt)
  spec retracted = after.tentative
  for at, child in children {
    invariant after.tentative == without_branches(retracted, children[..at])

    proof undos_add_up(retracted, children, at)
    _ = after.undo_branch(child)
  }

  after.tentative == before.tentative.filter(made => not crashes or before.saved.has(made))
}

proof fn only_what_stays_is_left(
  worked: [Edit],
  saved: Set<Edit>,
  before: Vault,
  attempt: Attempt,
  children: [Attempt],
  crashes: Bool,
) {
  require every made in worked {
    made.is_by_any(children) or saved.has(made) == before.saved.has(made)
  }

  claim without_branches(
    worked
      .filter(made => not crashes or saved.has(made))
      .filter(made => made.author != attempt or saved.has(made)),
    children,
  )
    == worked
      .filter(made => stays(made, before, attempt, children))
      .filter(made => not crashes or before.saved.has(made))

  if not worked.is_empty() {
    only_what_stays_is_left(worked[..worked.size - 1], saved, before, attempt, children, crashes)
  }
}
