// What has become of every attempt, on all the vaults together. No node knows this, and it takes
// no memory: it's only for proofs. Its `require` lines are the rules that a node has to keep.
import ./attempts { Attempt, Edit, Try }
import ./protocol { Event }

pub spec type History {
  pub readonly hosts: SpecMap<Attempt, Size>,  // Each attempt that was called, and on which vault.

  // What an attempt's own vault did with it.
  pub readonly started: SpecSet<Attempt> = SpecSet(),
  pub readonly succeeded: SpecSet<Attempt> = SpecSet(),
  pub readonly failed: SpecSet<Attempt> = SpecSet(),
  pub readonly latest_call: SpecMap<Attempt, Try> = SpecMap(),
  pub readonly awaited: SpecMap<Attempt, Attempt> = SpecMap(),  // The child that it's waiting for.
  pub readonly edits: SpecSet<Edit> = SpecSet(),

  // What its parent did with it. A parent may cancel a child that has succeeded.
  pub readonly adopted: SpecSet<Attempt> = SpecSet(),
  pub readonly canceled: SpecSet<Attempt> = SpecSet(),
}
  claim @hosts.has(Attempt.root())
  claim every attempt: Attempt {
    if @started.has(attempt) { @hosts.has(attempt) }
  }
  claim every attempt: Attempt {
    if @succeeded.has(attempt) or @failed.has(attempt) or @latest_call.has(attempt) {
      @started.has(attempt)
    }
  }

  // No attempt both succeeds and fails, and no child is both adopted and canceled.
  claim every attempt: Attempt {
    if @succeeded.has(attempt) { not @failed.has(attempt) and not @awaited.has(attempt) }
  }
  claim every child: Attempt {
    if @adopted.has(child) { @succeeded.has(child) and not @canceled.has(child) }
  }
  claim every child: Attempt {
    if @canceled.has(child) { @hosts.has(child) and child.path.size > 1 }
  }

  // A parent waits only for a child whose fate it hasn't settled, and never calls one twice.
  claim every parent, child in @awaited {
    is_child(child, parent)
      and @started.has(parent)
      and @hosts.has(child)
      and not @adopted.has(child)
      and not @canceled.has(child)
  }
  claim every child: Attempt {
    every parent: Attempt {
      if @hosts.has(child) and is_child(child, parent) {
        @latest_call.get(parent) is some(latest) and not is_later(child.last_try(), latest)
      }
    }
  }

pub spec fn is_child(child: Attempt, parent: Attempt) -> Bool {
  child.path.size == parent.path.size + 1 and child.is_within(parent)
}

pub spec fn is_later(a: Try, b: Try) -> Bool {
  a.task > b.task or (a.task == b.task and a.number > b.number)
}

pub spec fn History.new(home: Size) -> History {
  History { hosts: SpecMap<Attempt, Size>().with_entry(Attempt.root(), home) }
}

pub spec fn History.is_under_way(self, attempt: Attempt) -> Bool {
  @started.has(attempt) and not @succeeded.has(attempt) and not @failed.has(attempt)
}

// It's under way, and isn't waiting for a child.
pub spec fn History.is_at_work(self, attempt: Attempt) -> Bool {
  @is_under_way(attempt) and not @awaited.has(attempt)
}

pub spec fn History.allows_call(self, parent: Attempt, child: Attempt) -> Bool {
  @is_at_work(parent)
    and is_child(child, parent)
    and if @latest_call.get(parent) is some(latest) {
      is_later(child.last_try(), latest)
    } else {
      true
    }
}

pub spec fn History.after_call(self, parent: Attempt, child: Attempt, host: Size) -> History {
  require @allows_call(parent, child)

  History {
    ..self,
    hosts: @hosts.with_entry(child, host),
    latest_call: @latest_call.with_entry(parent, child.last_try()),
    awaited: @awaited.with_entry(parent, child),
  }
}

pub spec fn History.is_awaited(self, child: Attempt) -> Bool {
  child.parent() is some(parent) and @awaited.get(parent) == child
}

pub spec fn History.allows(self, event: Event) -> Bool {
  match event {
    :started(attempt) => @hosts.has(attempt) and not @started.has(attempt)
    :revised(made) => @is_at_work(made.author)
    :succeeded(attempt) | :failed(attempt, _) => @is_at_work(attempt)
    :adopted(child) => @is_awaited(child) and @succeeded.has(child)
    :gave_up(child, _) => @is_awaited(child)
    else => true
  }
}

pub spec fn History.after(self, event: Event) -> History {
  require @allows(event)

  match event {
    :started(attempt) => History { ..self, started: @started.with_key(attempt) }
    :revised(made) => History { ..self, edits: @edits.with_key(made) }
    :succeeded(attempt) => History { ..self, succeeded: @succeeded.with_key(attempt) }
    :failed(attempt, _) => History { ..self, failed: @failed.with_key(attempt) }
    :adopted(child) => History {
      ..self,
      adopted: @adopted.with_key(child),
      awaited: @awaited.without(child.parent() else never),
    }
    :gave_up(child, _) => History {
      ..self,
      canceled: @canceled.with_key(child),
      awaited: @awaited.without(child.parent() else never),
    }
    else => self
  }
}

// The edit was really made, and each attempt from its author up to this one has handed it up.
pub spec fn History.has_reached(self, made: Edit, attempt: Attempt) -> Bool {
  @edits.has(made) and made.author.is_within(attempt) and every branch: Attempt {
    if made.author.is_within(branch) and branch.path.size > attempt.path.size {
      @adopted.has(branch)
    }
  }
}

// The attempt succeeded, and may hand up these edits.
pub spec fn History.vouches_for(self, attempt: Attempt, edits: [Edit]) -> Bool {
  @succeeded.has(attempt) and every made in edits { @has_reached(made, attempt) }
}

// The history has no success that these events lack, and misses none of their failures.
pub spec fn History.matches(self, events: [Event]) -> Bool {
  (every made: Edit {
    if @edits.has(made) { events.has(:revised(made)) }
  })
    and (every attempt: Attempt {
      if @succeeded.has(attempt) { events.has(:succeeded(attempt)) }
    })
    and every event in events {
      match event {
        :failed(attempt, _) => @failed.has(attempt)
        :gave_up(child, _) => @canceled.has(child)
        else => true
      }
    }
}

// The spec's main rule, in terms of a run's events. The edit's subtransaction and every ancestor
// succeeded, and none of them failed or was canceled by its parent, whether before or after.
pub spec fn may_be_permanent(made: Edit, events: [Event]) -> Bool {
  events.has(:revised(made))
    and (every branch: Attempt {
      if made.author.is_within(branch) { events.has(:succeeded(branch)) }
    })
    and every event in events {
      if event is :failed(branch, _) | :gave_up(branch, _) { not made.author.is_within(branch) }
    }
}

pub proof fn what_reaches_the_top_may_be_permanent(
  history: History,
  events: [Event],
  edits: [Edit],
) {
  require history.matches(events), history.vouches_for(Attempt.root(), edits)

  claim every made in edits { may_be_permanent(made, events) }
}
