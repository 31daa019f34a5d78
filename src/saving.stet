// The rules by which a subtransaction saves its edits, on whichever vaults hold them, and goes back
// to its last save.
part of worker

// A save that's under way, and what each vault that hasn't confirmed it is asked to save.
data Saving { number: Int, unconfirmed: Map<Size, Share> }

// An attempt's last complete save. It covers the first `edit_count` edits, which `vaults` hold.
data SavePoint {
  next_step: Size,
  edit_count: Size,
  vaults: List<Size>,
  adopted_since: List<Attempt> = [],
}

fn Progress.saved_count(self) -> Size { @last_save?.edit_count else 0 }

// The children that it has called since its last save, and hasn't seen fail.
spec fn Progress.children_since_save(self) -> [Attempt] {
  point = @last_save else return []
  if @call is some(call) { point.adopted_since + [call.child] } else { point.adopted_since }
}

// Each vault that holds any of the attempt's edits, with those that came after the last save.
fn Progress.shares(self) -> Map<Size, Share> {
  proved require @saved_count() <= @edits.size

  claim every vault, share in result { is_share(share, @edits[@saved_count()..], vault) }
  claim every made in @edits[@saved_count()..] { result.has(made.vault) }

  var shares = Map<Size, Share>()
  if @last_save is some(point) {
    for vault in point.vaults {
      invariant every _, share in shares { share.is_empty() }

      shares[vault] = Frozen.of([])
    }
  }

  unsaved = @edits[@saved_count()..]
  for at, made in unsaved {
    invariant every vault, share in shares { is_share(share, unsaved[..at], vault) }
    invariant every done in unsaved[..at] { shares.has(done.vault) }

    shares.get_or_insert_by(made.vault, () => Frozen.of([])).edit_value(share => share.push(made))
  }

  shares
}

// Returns true if the save needed no other vault, and so is complete.
fn Worker.begin_save(edit self, attempt: Attempt, edit out: Outbox) -> Bool {
  proved require @agrees_with(out.history), @is_at_work(attempt)

  claim @has_led(old out.history, out.history)
  claim if result { @is_at_work(attempt) }

  edit progress = @running[attempt]
  var unconfirmed = progress.shares()
  unconfirmed.swap_remove(@vault.id)
  if unconfirmed.is_empty() {
    @complete_save(attempt, edit out)
    return true
  }

  progress.saves_begun += 1
  id = SaveId { attempt, number: progress.saves_begun }
  out.note_asking(id, progress.edits[progress.saved_count()..])
  progress.saving = Saving { number: id.number, unconfirmed }
  @ask_to_save(id, edit out)
  false
}

// Asks the vaults that haven't confirmed a save, again and again for as long as it takes.
pub fn Worker.ask_to_save(self, id: SaveId, edit out: Outbox) {
  proved require @agrees_with(out.history)

  claim identical(out.history, old out.history)

  some(saving) = @running.get(id.attempt)?.saving else return
  if saving.number != id.number { return }
  for vault in saving.unconfirmed.keys().sorted() {
    @send(vault, :save(id, saving.unconfirmed[vault]), edit out)
  }

  out.set_timer(@patience.resend_interval(), :ask_to_save(id))
}

// This vault's side of a save on another. An orphan's edits may be gone without any crash.
pub fn Worker.store(edit self, attempt: Attempt, edits: [Edit], edit out: Outbox) -> Receipt {
  proved require @agrees_with(out.history), every made in edits { made.vault == @vault.id }

  // It confirms just what's on its disk, and saves no other edits.
  claim every made: Edit {
    @vault.saved.has(made)
      == ((old @vault.saved).has(made) or (result == :saved and edits.has(made)))
  }

  claim @has_led(old out.history, out.history)
  claim @is_idle_if_closed(old self, old out.history, out.history)
  claim if result == :saved {
    every made in edits { out.history.written.has(made) }
  }

  if @vault.failures.covers(attempt) or @vault.stage is not :open { return :refused }
  if not @vault.save(edits) { return :erased }
  out.note_writing(edits)
  :saved
}

// A receipt counts only while its attempt is waiting for that very save.
pub fn Worker.hear_receipt(edit self, id: SaveId, from: Size, receipt: Receipt, edit out: Outbox) {
  proved require @agrees_with(out.history), out.history.backs_sender(:receipt(id, receipt), from)

  claim @has_led(old out.history, out.history)
  claim @is_idle_if_closed(old self, old out.history, out.history)

  edit progress = @running.get(id.attempt) else return
  edit saving = progress.saving else return
  if saving.number != id.number { return }
  match receipt {
    :saved => {
      saving.unconfirmed.swap_remove(from)
      if not saving.unconfirmed.is_empty() { return }
      @complete_save(id.attempt, edit out)
      @resume(id.attempt, edit out)
    }
    :erased if progress.last_save is none => @abandon(id.attempt, :erased(from), edit out)
    :erased => {
      @go_back(id.attempt, edit out)
      @resume(id.attempt, edit out)
    }
    :refused => {}  // It waits until its own vault hears that it's an orphan.
  }
}

// The attempt's own vault confirms last, and puts its share on disk along with the save point.
fn Worker.complete_save(edit self, attempt: Attempt, edit out: Outbox) {
  proved require @agrees_with(out.history), @running.has(attempt), @running[attempt].call is none
  proved require every made in @running[attempt].edits {
    made.vault == @vault.id or out.history.written.has(made)
  }

  claim @has_led(old out.history, out.history) and @is_at_work(attempt)

  // Each edit of the attempt, its own or handed up, has been written by the vault that holds it.
  claim every made in (old @running)[attempt].edits { out.history.written.has(made) }

  edit progress = @running[attempt]
  shares = progress.shares()
  if shares.get(@vault.id) is some(own) {
    if not @vault.save(own) { panic("no attempt runs on past a crash of its own vault") }
    out.note_writing(own)
  }

  progress.saving = none
  progress.last_save = SavePoint {
    next_step: progress.next_step,
    edit_count: progress.edits.size,
    vaults: shares.keys(),
  }

  out.note(:saved(attempt))
}

// Takes each interrupted attempt back to its last save. An ancestor goes first, since it cancels
// the descendants that it was waiting for.
pub fn Worker.restart(edit self, edit out: Outbox) {
  proved require @agrees_with(out.history)

  claim @has_led(old out.history, out.history)
  claim @is_idle_if_closed(old self, old out.history, out.history)

  for attempt in @running.keys().sorted_by(attempt => attempt.path.size) {
    invariant @has_led(old out.history, out.history)

    if not @running.has(attempt) { continue }
    @go_back(attempt, edit out)
    @resume(attempt, edit out)
  }
}

// Undoes all that the attempt has done since its last save. The other vaults hear of the canceled
// children as they do of any failed branch.
fn Worker.go_back(edit self, attempt: Attempt, edit out: Outbox) {
  proved require @agrees_with(out.history), @running.has(attempt)

  claim @has_led(old out.history, out.history)

  // It's back at the step after its save, and has just the edits to hand up that it had then.
  claim (old @running)[attempt].last_save is some(point)
    and @running.get(attempt) is some(progress)
    and progress.next_step == point.next_step
    and progress.edits == (old @running)[attempt].edits[..point.edit_count]

  // Each edit that was handed up to it since then is a canceled child's, so it can't be permanent.
  claim every child in (old @running)[attempt].children_since_save() {
    out.history.canceled.has(child)
  }

  claim (old @running)[attempt].last_save is some(point)
    and every at in point.edit_count..(old @running)[attempt].edits.size {
      made = (old @running)[attempt].edits[at]
      made.author == attempt or made.is_by_any(point.adopted_since)
    }

  // Its vault loses its own unsaved edits and all of its later children's, and no others.
  claim @vault.tentative == without_branches(
    (old @vault.tentative).filter(made => made.author != attempt or (old @vault.saved).has(made)),
    (old @running)[attempt].children_since_save(),
  )

  children = @running[attempt].rewind()
  out.note(:went_back(attempt))
  spec noted = out.history

  // These steps make the proof many times quicker.
  prove every child: Attempt {
    noted.adopted.has(child) == (old out.history).adopted.has(child)
  }

  prove @running[attempt].agrees_with(noted, @plan, attempt)
  prove every other, progress in @running { progress.agrees_with(noted, @plan, other) }
  prove every other, status in @finished { @can_back(:status(other, status), noted) }
  prove @is_truthful(noted)
  for made in @vault.retract(attempt).reversed() {
    invariant identical(out.history, noted)

    out.note(:undone(made))
  }

  @cancel_children(attempt, children, edit out)
}

fn Worker.cancel_children(edit self, parent: Attempt, children: [Attempt], edit out: Outbox) {
  proved require @is_truthful(out.history), @is_at_work(parent)
  proved require @has_news_of_all_but(out.history, children.last())
  proved require every child in children {
    is_child(child, parent)
      and out.history.hosts.has(child)
      and every made in @running[parent].edits { not made.author.is_within(child) }
  }

  claim @has_led(old out.history, out.history)
  claim identical(@running.get(parent), (old @running).get(parent))
  claim @vault.tentative == without_branches(old @vault.tentative, children)
  claim every child in children { out.history.canceled.has(child) }

  for at, child in children {
    invariant @is_truthful(out.history) and (old out.history).leads_to(out.history, @vault.id)
    invariant identical(@running.get(parent), (old @running).get(parent))
    invariant @vault.tentative == without_branches(old @vault.tentative, children[..at])
    invariant @has_news_of_all_but(
      out.history,
      if at < children.size { children.last() } else { none },
    )

    proof undos_add_up(old @vault.tentative, children, at)
    @cancel_child(parent, child, edit out)
  }
}

fn Worker.cancel_child(edit self, parent: Attempt, child: Attempt, edit out: Outbox) {
  proved require @is_truthful(out.history), @is_at_work(parent)
  proved require is_child(child, parent), out.history.hosts.has(child)
  proved require every made in @running[parent].edits { not made.author.is_within(child) }

  claim @is_truthful(out.history)
  claim identical(out.history, (old out.history).after_canceling(parent, child))
  claim @vault.tentative == (old @vault.tentative).filter(made => not made.author.is_within(child))
  claim identical(@running.get(parent), (old @running).get(parent))
  claim every attempt, _ in @running { (old @running).has(attempt) }
  claim every known: Attempt {
    @vault.failures.has(known) == (known == child or (old @vault.failures).has(known))
  }

  // These steps make the proof many times quicker.
  prove child.parent() == parent
  proof out.history.cancel_takes_only_its_edits(parent, child)
  out.note(:canceled(child, :undone))
  prove identical(out.history, (old out.history).after_canceling(parent, child))
  prove every attempt, progress in @running { progress.agrees_with(out.history, @plan, attempt) }
  prove every attempt, status in @finished { @can_back(:status(attempt, status), out.history) }
  @undo_branch(child, edit out)
}

// Returns the children that were called since the save and haven't failed, in the order called.
fn Progress.rewind(edit self) -> List<Attempt> {
  claim result == (old self).children_since_save()
  claim if old @call is some(call) { result.last() == call.child }

  edit point = @last_save else panic("the attempt has saved")
  @next_step = point.next_step
  @edits.truncate(point.edit_count)
  @saving = none
  @is_interrupted = false
  var children = replace(edit point.adopted_since, [])
  if @call.take() is some(call) { children.push(call.child) }
  children
}
