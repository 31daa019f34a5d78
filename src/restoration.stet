// A proof that a failed branch leaves no trace in a vault. It's no part of the command.
// That a vault is told of the failure in time is the claim on `Worker.revise`.
import ./attempts { Attempt, Edit }
import ./vault { Vault }

// Whatever a branch and its descendants edit, canceling it shows each part as it was before.
pub fn cancel_restores(before: Vault, branch: Attempt, work: [Edit], part: Str) -> Bool {
  require before.stage is :open, before.permanent.has(part)
  require every made in before.tentative { not made.author.is_within(branch) }
  require every made in work {
    made.author.is_within(branch)
      and before.permanent.has(made.part)
      and not before.is_canceled(made.author)
  }

  claim result

  var after = copy before
  for made in work {
    invariant after.tentative.filter(each => not each.author.is_within(branch)) == before.tentative

    _ = after.revise(made.author, made.part, made.revision.design)
  }

  _ = after.cancel(branch)
  after.visible(part) == before.visible(part)
}
