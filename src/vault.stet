// One vault's parts, with the tentative edits that lie on top of them.
//
// An edit never overwrites anything. It's added to a list, and work sees a part's latest edit. So
// removing a branch's edits is all that it takes to restore what its parent saw.
import ./attempts { Attempt, Edit, Revision, Share }
import ./edit_index { EditIndex }
import ./known_failures { Bulletin, KnownFailures }

// How far a vault has come in committing the change.
pub type Stage =
  | open                  // It takes work.
  | swept                 // Its orphans are gone, and it takes no more work.
  | prepared(List<Edit>)  // It voted yes, and can commit these edits whatever happens.
  | committed(List<Edit>)
  | aborted

// What the coordinator asks. A request may arrive late, or more than once.
pub type Request =
  | sweep
  | prepare(needed: Share)  // The surviving edits that this vault should be holding.
  | commit
  | abort

pub type Reply = swept | yes | no | done

pub type Vault {
  // These are on disk.
  pub readonly id: Size,
  pub readonly permanent: Map<Text, Revision>,
  pub readonly stage: Stage = :open,
  pub readonly saved: Set<Edit> = Set(),  // The tentative edits that outlast a crash.

  // These are in memory. `crash` says what's left of them.
  pub readonly tentative: List<Edit> = [],
  pub readonly failures: KnownFailures = KnownFailures.new(),
  index: EditIndex = EditIndex.new(),
}
  claim @index.describes(@tentative)

  // No edit outlives the news that its author, or any ancestor of its author, has failed.
  claim every made in @tentative { not @failures.covers(made.author) }

  // A part's revisions rise, so no edit is held twice, and a new one is never taken for a saved
  // one.
  claim are_rising(@tentative)

  // Whatever undoes an edit takes it off the disk too.
  claim every made in @saved { @tentative.has(made) }

  // Once it has voted or aborted, it holds no tentative edit, saved or not.
  claim @stage is :open | :swept or @tentative.is_empty()

spec fn are_rising(edits: [Edit]) -> Bool {
  every later in 0..edits.size {
    every earlier in 0..later {
      if edits[earlier].part == edits[later].part {
        edits[earlier].revision.number < edits[later].revision.number
      }
    }
  }
}

pub fn Vault.new(id: Size, take parts: Map<Text, Revision>) -> Vault {
  Vault { id, permanent: parts }
}

// The revision of a part that running work sees.
pub fn Vault.visible(self, part: Str) -> Revision {
  require @permanent.has(part)

  claim result == last_revision(@tentative, part, @permanent.get(part))

  latest = @index.find_latest(@tentative, part) else return @permanent[part]
  @tentative[latest].revision
}

// Makes the next revision of a part, tentatively.
pub fn Vault.revise(edit self, author: Attempt, part: Str, design: Str) -> Edit {
  require @stage is :open, @permanent.has(part)
  proved require not @failures.covers(author)

  claim result.author == author and result.part == part and result.revision.design == design
  claim not @saved.has(result)
  claim result.revision.number == (old self).visible(part).number + 1
  claim identical(self, Vault { ..old self, tentative: old @tentative + [result], index: @index })

  revision = Revision { number: @visible(part).number + 1, design }
  made = Edit { author, vault: @id, part, revision }
  @index.push(edit @tentative, made)
  made
}

// Puts these edits on disk, and no others. If any of them is gone, it saves none and returns false.
pub fn Vault.save(edit self, edits: [Edit]) -> Bool {
  claim result == every made in edits { @tentative.has(made) }
  claim every made: Edit {
    @saved.has(made) == ((old @saved).has(made) or (result and edits.has(made)))
  }

  claim identical(self, Vault { ..old self, saved: @saved })

  if not holds_all(@tentative, edits) { return false }
  @saved.extend(edits)
  true
}

// A save is for recent edits, so looking from the end keeps a long run of saves quick.
fn holds_all(held: [Edit], wanted: [Edit]) -> Bool {
  claim result == every made in wanted { held.has(made) }

  var missing = Set.of(wanted)
  for at, made in reverse held {
    invariant every each: Edit {
      missing.has(each) == (wanted.has(each) and not held[at..].has(each))
    }

    if missing.is_empty() { break }
    missing.swap_remove(made)
  }

  missing.is_empty()
}

// Undoes the edits of a failed branch and its descendants, saved or not, and returns them.
pub fn Vault.undo_branch(edit self, branch: Attempt) -> List<Edit> {
  claim @tentative == (old @tentative).filter(made => not made.author.is_within(branch))
  claim every made: Edit {
    @saved.has(made) == ((old @saved).has(made) and not made.author.is_within(branch))
  }

  claim @failures.has(branch) and @stage == old @stage and identical(@permanent, old @permanent)

  // News of a failure in an orphan may come long after the orphan's edits have gone.
  from = if @failures.covers(branch) {
    @tentative.size
  } else {
    @index.count_before(@tentative, branch)
  }

  undone = @index.remove(edit @tentative, from, made => made.author.is_within(branch))
  for made in undone { @saved.swap_remove(made) }
  @failures.add(branch)
  undone
}

// It has undone every branch in this bulletin.
pub fn Vault.mark_heard(edit self, sender: Size, bulletin: Bulletin) {
  proved require @failures.has_all(bulletin)

  claim identical(self, Vault { ..old self, failures: @failures })
  claim every branch: Attempt { @failures.has(branch) == (old @failures).has(branch) }

  @failures.mark_heard(sender, bulletin)
}

// Undoes the edits that this attempt itself has made since its last save, and returns them.
pub fn Vault.retract(edit self, author: Attempt) -> List<Edit> {
  claim @tentative == (old @tentative).filter(made => made.author != author or @saved.has(made))
  claim identical(self, Vault { ..old self, tentative: @tentative, index: @index })

  @index.remove(edit @tentative, 0, made => made.author == author and not @saved.has(made))
}

// While anything is saved here, the known failures are on disk too. An attempt that goes back
// has to pass that news on, and no late orphan may start on top of the saved edits.
pub fn Vault.crash(edit self, has_save_points: Bool = false) {
  // It keeps every saved edit, in order, and no other.
  claim @tentative == (old @tentative).filter(made => @saved.has(made))
  claim identical(@saved, old @saved)
  claim @stage == old @stage and identical(@permanent, old @permanent)

  _ = @index.remove(edit @tentative, 0, made => not @saved.has(made))
  if @saved.is_empty() and not has_save_points { @failures.forget() }
}

// Whether the deadline makes this vault abort without being asked to. Once it has voted yes, the
// others may have committed, so it has to know that the decision was to abort.
pub fn Vault.gives_up_at_deadline(self, knows_of_abort: Bool) -> Bool {
  match @stage {
    :open | :swept => true
    :prepared(_) => knows_of_abort
    :committed(_) | :aborted => false
  }
}

// Whether a coordinator that follows the rules could have sent this request by now.
pub fn Vault.expects(self, request: Request) -> Bool {
  match request {
    :sweep => true
    :prepare(_) => @stage is not :open
    :commit => @stage is :prepared(_) | :committed(_)
    :abort => @stage is not :committed(_)
  }
}

// The vault's side of the commit. It must already know of all the failures that the coordinator
// does.
pub fn Vault.answer(edit self, request: Request) -> Reply {
  require @expects(request)

  // A vault votes yes exactly when it holds the needed edits and no others.
  claim if request is :prepare(needed) and old @stage is :swept {
    if old @tentative == needed.value {
      result == :yes and @stage == :prepared(needed)
    } else {
      result == :no and @stage == :aborted
    }
  }

  // So one that has lost a needed edit votes no.
  claim if request is :prepare(needed) and old @stage is :swept {
    every made in needed { (old @tentative).has(made) or result == :no }
  }

  // Only a commit changes a permanent revision, and it installs just what was prepared.
  claim if request is :commit and old @stage is :prepared(edits) {
    @stage == :committed(edits) and is_installed(old @permanent, edits, @permanent)
  } else {
    identical(@permanent, old @permanent)
  }

  match request {
    :sweep => {
      if @stage is :open { @stage = :swept }
      :swept
    }
    :prepare(needed) => {
      if @stage is :swept {
        is_intact = @tentative == needed.value
        @drop_tentative()
        @stage = if is_intact { :prepared(needed) } else { :aborted }
      }

      if @stage is :aborted { :no } else { :yes }
    }
    :commit => {
      if @stage is :prepared(edits) {
        install(edit @permanent, edits)
        @stage = :committed(edits)
      }

      :done
    }
    :abort => {
      @drop_tentative()
      @stage = :aborted
      :done
    }
  }
}

fn Vault.drop_tentative(edit self) {
  @saved.clear()
  @tentative.clear()
  @index = EditIndex.new()
}

fn install(edit parts: Map<Text, Revision>, edits: [Edit]) {
  claim is_installed(old parts, edits, parts)

  for made in edits { parts[made.part] = made.revision }
}

// Each part has the revision of its last edit, or else the one that it had before.
pub spec fn is_installed(
  before: Map<Text, Revision>,
  edits: [Edit],
  after: Map<Text, Revision>,
) -> Bool {
  every part: Text {
    after.get(part) == last_revision(edits, part, before.get(part))
  }
}

pub spec fn last_revision(edits: [Edit], part: Text, before: Revision?) -> Revision? {
  last = edits.last() else return before
  if last.part == part {
    last.revision
  } else {
    last_revision(edits[..edits.size - 1], part, before)
  }
}
