// The rules by which a subtransaction goes back to its last save. It does so when its vault
// restarts after a crash, or when a later save finds an edit erased.
part of worker

// Takes each interrupted attempt back to its last save. An ancestor goes first, since it cancels
// the descendants that it was waiting for.
pub fn Worker.restart(edit self, edit out: Outbox) {
  proved require @agrees_with(out.history)

  claim @has_led(old out.history, out.history)
  claim @is_idle_if_closed(old self, old out.history, out.history)

  for attempt in @running.keys().sorted_by(attempt => attempt.path.size) {
    invariant @has_led(old out.history, out.history)

    if not @running.has(attempt) { continue }
    @go_back(attempt, edit out)
    @resume(attempt, edit out)
  }
}

// Undoes all that the attempt has done since its last save. The other vaults hear of the canceled
// children as they do of any failed branch.
fn Worker.go_back(edit self, attempt: Attempt, edit out: Outbox) {
  proved require @agrees_with(out.history), @running.has(attempt)

  claim @has_led(old out.history, out.history)

  // It's back at the step after its save, and has just the edits to hand up that it had then.
  claim (old @running)[attempt].last_save is some(point)
    and @running.get(attempt) is some(progress)
    and progress.next_step == point.next_step
    and progress.edits == (old @running)[attempt].edits[..point.edit_count]

  // Each edit that was handed up to it since then is a canceled child's, so it can't be permanent.
  claim every child in (old @running)[attempt].children_since_save() {
    out.history.canceled.has(child)
  }

  claim (old @running)[attempt].last_save is some(point)
    and every at in point.edit_count..(old @running)[attempt].edits.size {
      made = (old @running)[attempt].edits[at]
      made.author == attempt or made.is_by_any(point.adopted_since)
    }

  // Its vault loses its own unsaved edits and all of its later children's, and no others.
  claim @vault.tentative == without_branches(
    (old @vault.tentative).filter(made => made.author != attempt or (old @vault.saved).has(made)),
    (old @running)[attempt].children_since_save(),
  )

  children = @running[attempt].rewind()
  out.note(:went_back(attempt))
  spec noted = out.history

  // These steps make the proof many times quicker.
  prove every child: Attempt {
    noted.adopted.has(child) == (old out.history).adopted.has(child)
  }

  prove @running[attempt].agrees_with(noted, @plan, attempt)
  prove every other, progress in @running { progress.agrees_with(noted, @plan, other) }
  prove every other, status in @finished { @can_back(:status(other, status), noted) }
  prove @is_truthful(noted)
  for made in @vault.retract(attempt).reversed() {
    invariant identical(out.history, noted)

    out.note(:undone(made))
  }

  @cancel_children(attempt, children, edit out)
}

// Returns the children that were called since the save and haven't failed, in the order called.
fn Progress.rewind(edit self) -> List<Attempt> {
  claim result == (old self).children_since_save()
  claim if old @call is some(call) { result.last() == call.child }

  edit point = @last_save else panic("the attempt has saved")
  @next_step = point.next_step
  @edits.truncate(point.edit_count)
  @saving = none
  @is_interrupted = false
  var children = replace(edit point.adopted_since, [])
  if @call.take() is some(call) { children.push(call.child) }
  children
}

// The children that it has called since its last save, and hasn't seen fail.
spec fn Progress.children_since_save(self) -> [Attempt] {
  point = @last_save else return []
  if @call is some(call) { point.adopted_since + [call.child] } else { point.adopted_since }
}

fn Worker.cancel_children(edit self, parent: Attempt, children: [Attempt], edit out: Outbox) {
  proved require @is_truthful(out.history), @is_at_work(parent)
  proved require @has_news_of_all_but(out.history, children.last())
  proved require every child in children {
    is_child(child, parent)
      and out.history.hosts.has(child)
      and every made in @running[parent].edits { not made.author.is_within(child) }
  }

  claim @has_led(old out.history, out.history)
  claim identical(@running.get(parent), (old @running).get(parent))
  claim @vault.tentative == without_branches(old @vault.tentative, children)
  claim every child in children { out.history.canceled.has(child) }

  for at, child in children {
    invariant @is_truthful(out.history) and (old out.history).leads_to(out.history, @vault.id)
    invariant identical(@running.get(parent), (old @running).get(parent))
    invariant @vault.tentative == without_branches(old @vault.tentative, children[..at])
    invariant @has_news_of_all_but(
      out.history,
      if at < children.size { children.last() } else { none },
    )

    proof undos_add_up(old @vault.tentative, children, at)
    @cancel_child(parent, child, edit out)
  }
}

fn Worker.cancel_child(edit self, parent: Attempt, child: Attempt, edit out: Outbox) {
  proved require @is_truthful(out.history), @is_at_work(parent)
  proved require is_child(child, parent), out.history.hosts.has(child)
  proved require every made in @running[parent].edits { not made.author.is_within(child) }

  claim @is_truthful(out.history)
  claim identical(out.history, (old out.history).after_canceling(parent, child))
  claim @vault.tentative == (old @vault.tentative).filter(made => not made.author.is_within(child))
  claim identical(@running.get(parent), (old @running).get(parent))
  claim every attempt, _ in @running { (old @running).has(attempt) }
  claim every known: Attempt {
    @vault.failures.has(known) == (known == child or (old @vault.failures).has(known))
  }

  // These steps make the proof many times quicker.
  prove child.parent() == parent
  proof out.history.cancel_takes_only_its_edits(parent, child)
  out.note(:canceled(child, :undone))
  prove identical(out.history, (old out.history).after_canceling(parent, child))
  prove every attempt, progress in @running { progress.agrees_with(out.history, @plan, attempt) }
  prove every attempt, status in @finished { @can_back(:status(attempt, status), out.history) }
  @undo_branch(child, edit out)
}
