// One vault's parts, with the tentative edits that lie on top of them.
//
// An edit never overwrites anything. It's added to a list, and work sees a part's latest edit. So
// removing a branch's edits is all that it takes to restore what its parent saw.
import ./attempts { Attempt, Edit, Revision }

pub type Vault {
  pub readonly id: Size,
  pub readonly permanent: Map<Text, Revision>,
  pub readonly tentative: List<Edit> = [],
  pub readonly canceled: Set<Attempt> = Set(),  // The branches that are known to have failed.
}
  // No edit outlives the news that its author, or any ancestor of its author, has failed.
  claim every made in @tentative {
    every branch in @canceled { not made.author.is_within(branch) }
  }

pub fn Vault.new(id: Size, take parts: Map<Text, Revision>) -> Vault {
  Vault { id, permanent: parts }
}

pub fn Vault.is_canceled(self, attempt: Attempt) -> Bool {
  @canceled.any(branch => attempt.is_within(branch))
}

// The revision of a part that running work sees.
pub fn Vault.visible(self, part: Str) -> Revision {
  require @permanent.has(part)

  latest = @tentative.last_where(made => made.part == part) else return @permanent[part]
  latest.revision
}

// Makes the next revision of a part, tentatively.
pub fn Vault.revise(edit self, author: Attempt, part: Str, design: Str) -> Edit {
  require @permanent.has(part), not @is_canceled(author)

  claim result.author == author and result.part == part and result.revision.design == design
  claim result.revision.number == (old self).visible(part).number + 1
  claim identical(self, Vault { ..old self, tentative: old @tentative + [result] })

  revision = Revision { number: @visible(part).number + 1, design }
  made = Edit { author, vault: @id, part, revision }
  @tentative.push(made)
  made
}

// Undoes the edits of a failed branch and its descendants, and returns them.
pub fn Vault.cancel(edit self, branch: Attempt) -> List<Edit> {
  claim @tentative == (old @tentative).filter(made => not made.author.is_within(branch))
  claim @canceled.has(branch) and identical(@permanent, old @permanent)

  undone = @tentative.filter(made => made.author.is_within(branch))
  @tentative.retain(made => not made.author.is_within(branch))
  @canceled.add(branch)
  undone
}
