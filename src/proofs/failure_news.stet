// A proof that news of a failure reaches all later work. It's no part of the command.
//
// A parent waits for one child at a time. So, orphans aside, the unsettled attempts form one chain
// down from the top of the change, and only the last of them can be at work. News goes down that
// chain with each call, and comes back up with each success.
import ../attempts { Attempt }
import ../protocol { Event }
import ./history { History, is_child }

// It or an ancestor has been canceled, whether or not its own vault knows that.
pub spec fn is_orphan(history: History, attempt: Attempt) -> Bool {
  any branch: Attempt { history.canceled.has(branch) and attempt.is_within(branch) }
}

spec fn is_live(history: History, attempt: Attempt) -> Bool {
  history.is_unsettled(attempt) and not is_orphan(history, attempt)
}

// `lower` is the child that `upper` is waiting for, or a descendant of it.
spec fn waits_on(history: History, upper: Attempt, lower: Attempt) -> Bool {
  history.awaited.get(upper) is some(child) and lower.is_within(child)
}

spec fn is_one_chain(history: History) -> Bool {
  every a: Attempt {
    every b: Attempt {
      if is_live(history, a) and is_live(history, b) {
        a == b or waits_on(history, a, b) or waits_on(history, b, a)
      }
    }
  }
}

// It has been told of this branch, or of one that the branch is within.
spec fn has_heard(history: History, attempt: Attempt, branch: Attempt) -> Bool {
  any known: Attempt {
    history.news_of(attempt).has(known) and branch.is_within(known)
  }
}

// A live attempt has heard of every canceled branch, except below the child that it's waiting for.
spec fn is_informed(history: History) -> Bool {
  every attempt: Attempt {
    every branch: Attempt {
      if is_live(history, attempt) and history.canceled.has(branch) {
        has_heard(history, attempt, branch) or waits_on(history, attempt, branch)
      }
    }
  }
}

pub spec fn has_spread(history: History) -> Bool {
  opaque

  is_one_chain(history) and is_informed(history)
}

pub proof fn spreads_with_a_call(history: History, parent: Attempt, child: Attempt, host: Size) {
  require history.is_sound(), has_spread(history), history.allows_call(parent, child)

  claim has_spread(history.after_call(parent, child, host))

  unfold has_spread(history)
  next = history.after_call(parent, child, host)
  prove if is_live(next, child) { is_live(history, parent) }
  prove every a: Attempt {
    if is_live(next, a) { a == child or is_live(history, a) }
  }

  prove is_one_chain(next)
  prove is_informed(next)
}

proof fn spreads_with_an_adoption(history: History, parent: Attempt, child: Attempt) {
  require history.is_sound(), has_spread(history)
  require history.awaited.get(parent) == child, history.succeeded.has(child)

  claim has_spread(history.after_adopting(parent, child))

  next = history.after_adopting(parent, child)
  prove if is_live(history, parent) { is_live(history, child) }
  prove every a: Attempt {
    if is_live(next, a) { a != child and is_live(history, a) }
  }

  prove is_informed(next)
}

proof fn spreads_with_a_cancel(history: History, parent: Attempt, child: Attempt) {
  require history.is_sound(), has_spread(history), history.may_cancel(parent, child)

  claim has_spread(history.after_canceling(parent, child))

  next = history.after_canceling(parent, child)
  prove every a: Attempt {
    if is_live(next, a) { not a.is_within(child) and is_live(history, a) }
  }

  prove is_informed(next)
}

pub proof fn spreads_with_an_event(history: History, event: Event) {
  require history.is_sound(), has_spread(history), history.allows(event)

  claim has_spread(history.after(event))

  if event is :adopted(child) {
    spreads_with_an_adoption(history, child.parent() else never, child)
  }

  if event is :went_back(attempt) and history.awaited.get(attempt) is some(child) {
    spreads_with_a_cancel(history, attempt, child)
  }

  // This covers the children that are undone when their parent goes back, too.
  if event is :canceled(child, _) {
    spreads_with_a_cancel(history, child.parent() else never, child)
  }
}

// So an attempt that's at work, and is no orphan, has heard of every branch that has failed
// anywhere.
pub proof fn work_has_heard(history: History, attempt: Attempt, branch: Attempt) {
  require history.is_sound(), has_spread(history)
  require history.is_at_work(attempt), not is_orphan(history, attempt), history.has_failed(branch)

  claim any known: Attempt {
    history.news_of(attempt).has(known) and branch.is_within(known)
  }

  // A failed branch that was still live would be the end of the chain, where this attempt is.
  prove is_orphan(history, branch)
}
