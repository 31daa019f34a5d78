// What has become of every attempt, on all the vaults together. No node knows this, and it takes
// no memory: it's only for proofs. Its `require` lines are the rules that a node has to keep.
import ../attempts { Attempt, Edit, Try }
import ../known_failures { Bulletin }
import ../protocol { Effect, Event, Message, Packet, SaveId }

pub spec data History {
  hosts: SpecMap<Attempt, Size>,  // Each attempt that was called, and on which vault.

  // What an attempt's own vault did with it.
  started: SpecSet<Attempt> = SpecSet(),
  succeeded: SpecSet<Attempt> = SpecSet(),
  failed_itself: SpecSet<Attempt> = SpecSet(),
  calls: SpecMap<Attempt, SpecSet<Try>> = SpecMap(),
  awaited: SpecMap<Attempt, Attempt> = SpecMap(),  // The child that it's waiting for.
  edits: SpecSet<Edit> = SpecSet(),

  // The canceled branches that an attempt has been told of, by its parent or by a child that it
  // adopted, and those that it canceled itself.
  told: SpecMap<Attempt, SpecSet<Attempt>> = SpecMap(),

  // What its parent did with it. A parent may cancel a child that has succeeded. If it goes back
  // to a save, it may cancel one that it had adopted, which then no longer counts as adopted.
  adopted: SpecSet<Attempt> = SpecSet(),
  canceled: SpecSet<Attempt> = SpecSet(),

  saves: SpecMap<SaveId, List<Edit>> = SpecMap(),  // The new edits that each save is for.
  written: SpecSet<Edit> = SpecSet(),  // The edits that their vault has ever put on disk.
}

// What's true of every history in which the rules were kept.
pub spec fn History.is_sound(self) -> Bool {
  @hosts.has(Attempt.root())
    and (every attempt: Attempt { @is_sound_at(attempt) })
    and @calls_are_listed()
    and (every id: SaveId {
      if @saves.has(id) { @started.has(id.attempt) }
    })
    and (@started.has(Attempt.root()) or not @told.has(Attempt.root()))
}

// No attempt both succeeds and fails, or is both adopted and canceled. A parent waits only for a
// child whose fate it hasn't settled.
spec fn History.is_sound_at(self, attempt: Attempt) -> Bool {
  (if @started.has(attempt) { @hosts.has(attempt) })
    and (if @calls.has(attempt) { @started.has(attempt) })
    and (if @succeeded.has(attempt) or @failed_itself.has(attempt) {
      @started.has(attempt) and not @awaited.has(attempt)
    })
    and not (@succeeded.has(attempt) and @failed_itself.has(attempt))
    and (if @adopted.has(attempt) { @succeeded.has(attempt) and not @canceled.has(attempt) })
    and (if @canceled.has(attempt) { @hosts.has(attempt) and attempt.path.size > 1 })
    and if @awaited.get(attempt) is some(child) {
      is_child(child, attempt)
        and @started.has(attempt)
        and @is_unsettled(child)
        and (@started.has(child) or identical(@news_of(child), @news_of(attempt)))
    }
}

pub spec fn History.is_unsettled(self, attempt: Attempt) -> Bool {
  @hosts.has(attempt) and not @adopted.has(attempt) and not @canceled.has(attempt)
}

// So a child that isn't among its parent's calls is new.
spec fn History.calls_are_listed(self) -> Bool {
  every child: Attempt {
    every parent: Attempt {
      if @hosts.has(child) and is_child(child, parent) { @calls_of(parent).has(child.last_try()) }
    }
  }
}

pub spec fn History.calls_of(self, parent: Attempt) -> SpecSet<Try> {
  @calls.get(parent) else SpecSet<Try>()
}

pub spec fn is_child(child: Attempt, parent: Attempt) -> Bool {
  child.path.size == parent.path.size + 1 and child.is_within(parent)
}

pub spec fn History.new(home: Size) -> History {
  claim result.is_sound()

  History { hosts: SpecMap<Attempt, Size>().with_entry(Attempt.root(), home) }
}

pub spec fn History.is_under_way(self, attempt: Attempt) -> Bool {
  @started.has(attempt) and not @succeeded.has(attempt) and not @failed_itself.has(attempt)
}

// A vault can't tell these two apart, and needn't: it undoes the branch either way.
pub spec fn History.has_failed(self, branch: Attempt) -> Bool {
  @failed_itself.has(branch) or @canceled.has(branch)
}

// It's under way, and isn't waiting for a child.
pub spec fn History.is_at_work(self, attempt: Attempt) -> Bool {
  @is_under_way(attempt) and not @awaited.has(attempt)
}

pub spec fn History.allows_call(self, parent: Attempt, child: Attempt) -> Bool {
  @is_at_work(parent) and is_child(child, parent) and not @calls_of(parent).has(child.last_try())
}

pub spec fn History.after_call(self, parent: Attempt, child: Attempt, host: Size) -> History {
  require @is_sound(), @allows_call(parent, child)

  claim result.is_sound() and not @hosts.has(child)

  History {
    ..self,
    hosts: @hosts.with_entry(child, host),
    calls: @calls.with_entry(parent, @calls_of(parent).with_key(child.last_try())),
    awaited: @awaited.with_entry(parent, child),
    told: @told.with_entry(child, @news_of(parent)),
  }
}

pub spec fn History.after_asking(self, id: SaveId, edits: [Edit]) -> History {
  require @is_sound(), @started.has(id.attempt), not @saves.has(id)

  claim result.is_sound()

  History { ..self, saves: @saves.with_entry(id, edits) }
}

pub spec fn History.after_writing(self, edits: [Edit]) -> History {
  require @is_sound()

  claim result.is_sound()

  History { ..self, written: with_all(@written, edits) }
}

spec fn with_all(known: SpecSet<Edit>, edits: [Edit]) -> SpecSet<Edit> {
  claim every made: Edit { result.has(made) == (known.has(made) or edits.has(made)) }

  last = edits.last() else return known
  with_all(known, edits[..edits.size - 1]).with_key(last)
}

// `share` has those of the edits that are on this vault, and no others. That's all that a save
// needs, since it puts a set of edits on disk.
pub spec fn is_share_in_any_order(share: [Edit], edits: [Edit], vault: Size) -> Bool {
  (every made in share { made.vault == vault and edits.has(made) }) and every made in edits {
    if made.vault == vault { share.has(made) }
  }
}

pub spec fn History.is_awaited(self, child: Attempt) -> Bool {
  child.parent() is some(parent) and @awaited.get(parent) == child
}

// A parent cancels the child that it's waiting for, or any earlier one once it waits for none.
pub spec fn History.may_cancel(self, parent: Attempt, child: Attempt) -> Bool {
  @awaited.get(parent) == child
    or (@is_at_work(parent) and is_child(child, parent) and @hosts.has(child))
}

pub spec fn History.allows(self, event: Event) -> Bool {
  match event {
    :started(attempt) => @hosts.has(attempt) and not @started.has(attempt)
    :revised(made) => @is_at_work(made.author)
    :succeeded(attempt) | :failed(attempt, _) => @is_at_work(attempt)
    :adopted(child) => @is_awaited(child) and @succeeded.has(child)
    :went_back(attempt) => @is_under_way(attempt)
    :canceled(child, :undone) => child.parent() is some(parent) and @may_cancel(parent, child)
    :canceled(child, _) => @is_awaited(child)
    else => true
  }
}

pub spec fn History.after(self, event: Event) -> History {
  require @is_sound(), @allows(event)

  claim result.is_sound()

  match event {
    :started(attempt) => History { ..self, started: @started.with_key(attempt) }
    :revised(made) => History { ..self, edits: @edits.with_key(made) }
    :succeeded(attempt) => History { ..self, succeeded: @succeeded.with_key(attempt) }
    :failed(attempt, _) => History { ..self, failed_itself: @failed_itself.with_key(attempt) }
    :adopted(child) => @after_adopting(child.parent() else never, child)
    :went_back(attempt) if @awaited.get(attempt) is some(child) => @after_canceling(attempt, child)
    :canceled(child, _) => @after_canceling(child.parent() else never, child)
    else => self
  }
}

pub spec fn History.after_adopting(self, parent: Attempt, child: Attempt) -> History {
  History {
    ..self,
    adopted: @adopted.with_key(child),
    awaited: @awaited.without(parent),
    told: @told.with_entry(parent, @news_of(child)),
  }
}

pub spec fn History.after_canceling(self, parent: Attempt, child: Attempt) -> History {
  History {
    ..self,
    adopted: @adopted.without(child),
    canceled: @canceled.with_key(child),
    awaited: @awaited.without(parent),
    told: @told.with_entry(parent, @news_of(parent).with_key(child)),
  }
}

pub spec fn History.news_of(self, attempt: Attempt) -> SpecSet<Attempt> {
  @told.get(attempt) else SpecSet<Attempt>()
}

// The edit was really made, and each attempt from its author up to this one has handed it up.
pub spec fn History.has_reached(self, made: Edit, attempt: Attempt) -> Bool {
  @edits.has(made) and made.author.is_within(attempt) and every branch: Attempt {
    if made.author.is_within(branch) and branch.path.size > attempt.path.size {
      @adopted.has(branch)
    }
  }
}

// The attempt succeeded, and may hand up these edits.
pub spec fn History.vouches_for(self, attempt: Attempt, edits: [Edit]) -> Bool {
  @succeeded.has(attempt) and every made in edits { @has_reached(made, attempt) }
}

// The edit's author, or an ancestor, has failed.
pub spec fn History.has_doomed(self, made: Edit) -> Bool {
  any branch: Attempt { @has_failed(branch) and made.author.is_within(branch) }
}

// These branches have all really failed.
pub spec fn History.confirms(self, known: Bulletin) -> Bool {
  every branch: Attempt {
    if known.has(branch) { @has_failed(branch) }
  }
}

// These branches include all that the attempt has been told of.
pub spec fn History.keeps_up(self, known: Bulletin, attempt: Attempt) -> Bool {
  every branch: Attempt {
    if @news_of(attempt).has(branch) { known.has(branch) }
  }
}

// Whether a message to this vault tells the truth, and the failures that come with it are all
// that the work it leads to has to know.
pub spec fn History.backs(self, message: Message, to: Size, known: Bulletin) -> Bool {
  match message {
    :run(attempt) =>
      @hosts.get(attempt) == to and (@started.has(attempt) or @keeps_up(known, attempt))
    :status(attempt, :succeeded(edits)) =>
      @vouches_for(attempt, edits) and @keeps_up(known, attempt)
    :save(id, share) => @saves.get(id) is some(edits) and is_share_in_any_order(share, edits, to)
    :request(:prepare(needed)) => @vouches_for(Attempt.root(), needed)
    else => true
  }
}

// A vault confirms a save only once it has written its whole share.
pub spec fn History.backs_sender(self, message: Message, from: Size) -> Bool {
  if message is :receipt(id, :saved) {
    @saves.get(id) is some(edits) and every made in edits {
      if made.vault == from { @written.has(made) }
    }
  } else {
    true
  }
}

pub spec fn History.backs_packet(self, packet: Packet) -> Bool {
  @confirms(packet.failures)
    and @backs(packet.message, packet.to, packet.failures)
    and @backs_sender(packet.message, packet.from)
}

pub spec fn History.backs_all(self, effects: [Effect]) -> Bool {
  every effect in effects {
    if effect is :send(packet) { @backs_packet(packet) }
  }
}

// One vault's work turns this history into `later`. It takes nothing back, except an adoption by
// an attempt that hadn't succeeded, and it can't act for another vault's attempts.
pub spec fn History.leads_to(self, later: History, vault: Size) -> Bool {
  (every made: Edit {
    (if @edits.has(made) { later.edits.has(made) })
      and if @written.has(made) or made.vault != vault {
        later.written.has(made) == @written.has(made)
      }
  })
    and (every id: SaveId {
      if @saves.has(id) or later.hosts.get(id.attempt) != vault {
        later.saves.get(id) == @saves.get(id)
      }
    })
    and every attempt: Attempt { @leads_to_at(later, vault, attempt) }
}

spec fn History.leads_to_at(self, later: History, vault: Size, attempt: Attempt) -> Bool {
  is_elsewhere = later.hosts.get(attempt) != vault
  (if @hosts.has(attempt) { later.hosts.get(attempt) == @hosts.get(attempt) })
    and (if @started.has(attempt) { later.started.has(attempt) })
    and (if @succeeded.has(attempt) { later.succeeded.has(attempt) })
    and (if @adopted.has(attempt) and not later.adopted.has(attempt) {
      attempt.parent() is some(parent)
        and later.hosts.get(parent) == vault
        and not @succeeded.has(parent)
    })
    and (if @has_failed(attempt) { later.has_failed(attempt) })
    and (if is_elsewhere {
      later.started.has(attempt) == @started.has(attempt)
        and later.succeeded.has(attempt) == @succeeded.has(attempt)
        and later.failed_itself.has(attempt) == @failed_itself.has(attempt)
        and identical(later.calls_of(attempt), @calls_of(attempt))
        and later.awaited.get(attempt) == @awaited.get(attempt)
    })
    and if @hosts.has(attempt)
        and (is_elsewhere or @succeeded.has(attempt) or not later.started.has(attempt)) {
          identical(later.news_of(attempt), @news_of(attempt))
        }
}

// An attempt can lose a handed-up edit only by going back itself, since all those between it and
// the author have succeeded.
pub proof fn History.keeps_what_was_handed_up(self, later: History, vault: Size) {
  require @is_sound(), @leads_to(later, vault)

  claim every attempt: Attempt {
    every made: Edit {
      if @has_reached(made, attempt)
          and (@succeeded.has(attempt) or later.hosts.get(attempt) != vault) {
        later.has_reached(made, attempt)
      }
    }
  }
}

// So canceling a child takes edits from no attempt but its parent, and only that child's.
pub proof fn History.cancel_takes_only_its_edits(self, parent: Attempt, child: Attempt) {
  require @is_sound(), @is_under_way(parent), is_child(child, parent)

  claim every attempt: Attempt {
    every made: Edit {
      if @has_reached(made, attempt) and (attempt != parent or not made.author.is_within(child)) {
        @after_canceling(parent, child).has_reached(made, attempt)
      }
    }
  }
}

// The history has no success that these events lack, and misses none of their failures.
pub spec fn History.matches(self, events: [Event]) -> Bool {
  (every made: Edit {
    if @edits.has(made) { events.has(:revised(made)) }
  })
    and (every attempt: Attempt {
      if @succeeded.has(attempt) { events.has(:succeeded(attempt)) }
    })
    and every event in events {
      match event {
        :failed(attempt, _) => @failed_itself.has(attempt)
        :canceled(child, _) => @canceled.has(child)
        else => true
      }
    }
}

// The spec's main rule, in terms of a run's events. The edit's subtransaction and every ancestor
// succeeded, and none of them failed or was canceled by its parent, whether before or after.
pub spec fn may_be_permanent(made: Edit, events: [Event]) -> Bool {
  events.has(:revised(made))
    and (every branch: Attempt {
      if made.author.is_within(branch) { events.has(:succeeded(branch)) }
    })
    and every event in events {
      if event is :failed(branch, _) | :canceled(branch, _) { not made.author.is_within(branch) }
    }
}

pub proof fn what_reaches_the_top_may_be_permanent(
  history: History,
  events: [Event],
  edits: [Edit],
) {
  require history.is_sound(), history.matches(events), history.vouches_for(Attempt.root(), edits)

  claim every made in edits { may_be_permanent(made, events) }
}
