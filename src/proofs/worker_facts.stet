// What ties a worker to the run's history. The claims on its rules are written in these terms.
part of worker

// All that this worker holds is true of the run's history, and its vault knows of every canceled
// branch that its attempts have been told of.
pub spec fn Worker.agrees_with(self, history: History) -> Bool {
  @is_truthful(history) and @has_news_of_all_but(history, none)
}

// There's an exception only while an attempt goes back. In the history, that cancels the awaited
// child at once, but its vault hears of that one last.
spec fn Worker.has_news_of_all_but(self, history: History, awaited: Attempt?) -> Bool {
  every attempt, _ in @running {
    every branch: Attempt {
      if history.news_of(attempt).has(branch) { @vault.failures.has(branch) or awaited == branch }
    }
  }
}

spec fn Worker.is_truthful(self, history: History) -> Bool {
  @keeps_saved_edits(history)
    and (every branch: Attempt {
      if @vault.failures.has(branch) { history.has_failed(branch) }
    })
    and (every attempt: Attempt {
      if history.started.has(attempt) and history.hosts.get(attempt) == @vault.id {
        @started.has(attempt)
      }
    })
    and (every attempt, progress in @running {
      history.hosts.get(attempt) == @vault.id and progress.agrees_with(history, @plan, attempt)
    })
    and (every attempt, status in @finished { @can_back(:status(attempt, status), history) })
    and if @vault.stage is :prepared(edits) | :committed(edits) {
      history.vouches_for(Attempt.root(), edits)
    }
}

// Whatever crashes come, an edit that this vault has written stays on its disk, until its branch
// fails or the vault votes or aborts.
pub spec fn Worker.keeps_saved_edits(self, history: History) -> Bool {
  every made: Edit {
    if history.written.has(made) and made.vault == @vault.id and @vault.stage is :open | :swept {
      @vault.saved.has(made) or history.has_doomed(made)
    }
  }
}

// The message is true, and this vault knows all the failures that go with it.
pub spec fn Worker.can_back(self, message: Message, history: History) -> Bool {
  history.backs(message, @vault.id, @vault.failures.bulletin)
}

spec fn Progress.agrees_with(self, history: History, plan: Plan, attempt: Attempt) -> Bool {
  history.is_under_way(attempt)
    and (every made in @edits { history.has_reached(made, attempt) })
    and (every called: Try {
      if history.calls_of(attempt).has(called) {
        called.number <= (@call_counts.get(called.task) else 0)
      }
    })
    and (if @last_save is some(point) { point.agrees_with(history, attempt, @edits) })
    and @saves_agree_with(history, attempt)
    and if @call is some(call) {
      history.awaited.get(attempt) == call.child
        and history.hosts.get(call.child) == plan.tasks.get(call.child.last_try().task)?.vault
        and @saving is none
    } else {
      not history.awaited.has(attempt)
    }
}

// Every edit that it covers has been written to disk. The children that going back would cancel
// made none of the edits that it would keep, and all the others but the attempt's own.
spec fn SavePoint.agrees_with(self, history: History, attempt: Attempt, edits: [Edit]) -> Bool {
  @edit_count <= edits.size
    and (every at in 0..@edit_count { history.written.has(edits[at]) })
    and (every child in @adopted_since {
      is_child(child, attempt)
        and history.hosts.has(child)
        and every at in 0..@edit_count { not edits[at].author.is_within(child) }
    })
    and every at in @edit_count..edits.size {
      edits[at].author == attempt or edits[at].is_by_any(@adopted_since)
    }
}

// A vault leaves a save's list only once it has written its share.
spec fn Progress.saves_agree_with(self, history: History, attempt: Attempt) -> Bool {
  (every id: SaveId {
    if history.saves.has(id) and id.attempt == attempt { id.number <= @saves_begun }
  })
    and if @saving is some(saving) {
      history.saves.get(SaveId { attempt, number: saving.number }) is some(edits)
        and @saved_count() <= @edits.size
        and edits == @edits[@saved_count()..]
        and (every vault, share in saving.unconfirmed {
          is_share_in_any_order(share, edits, vault)
        })
        and every made in edits {
          history.written.has(made)
            or saving.unconfirmed.has(made.vault)
            or history.hosts.get(attempt) == made.vault
        }
    }
}

// The history has gone from `before` to `now` by this worker's doing alone, and it still agrees.
pub spec fn Worker.has_led(self, before: History, now: History) -> Bool {
  before.leads_to(now, @vault.id) and @agrees_with(now)
}

// If its vault was closed to work, nothing has started, edited, saved, called a child or ended.
spec fn Worker.is_idle_if_closed(self, earlier: Worker, before: History, now: History) -> Bool {
  earlier.vault.stage is :open or (@vault.stage == earlier.vault.stage and identical(now, before))
}

// No other vault's work makes a worker wrong.
pub proof fn Worker.still_agrees(self, before: History, now: History, other: Size) {
  require before.is_sound(), @agrees_with(before), before.leads_to(now, other), other != @vault.id

  claim @agrees_with(now)

  before.keeps_what_was_handed_up(now, other)
}

// Learning of more failures takes nothing from what a vault can say of its finished attempts.
proof fn Worker.still_backs_results(self, later: Worker, history: History) {
  require every attempt, status in @finished { @can_back(:status(attempt, status), history) }
  require identical(later.finished, @finished),
    every branch: Attempt {
      if @vault.failures.has(branch) { later.vault.failures.has(branch) }
    }

  claim every attempt, status in later.finished {
    later.can_back(:status(attempt, status), history)
  }
}
