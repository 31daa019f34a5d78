// The rules by which a subtransaction saves its edits, on whichever vaults hold them.
part of worker

// A save that's under way, and what each vault that hasn't confirmed it is asked to save.
data Saving { number: Int, unconfirmed: Map<Size, Share> }

// An attempt's last complete save. It covers the first `edit_count` edits, which `vaults` hold.
data SavePoint {
  next_step: Size,
  edit_count: Size,
  vaults: List<Size>,
  adopted_since: List<Attempt> = [],
}

// Returns true if the save needed no other vault, and so is complete.
fn Worker.begin_save(edit self, attempt: Attempt, edit out: Outbox) -> Bool {
  proved require @agrees_with(out.history), @is_at_work(attempt)

  claim @has_led(old out.history, out.history)
  claim if result { @is_at_work(attempt) }

  edit progress = @running[attempt]
  var unconfirmed = progress.shares()
  unconfirmed.swap_remove(@vault.id)
  if unconfirmed.is_empty() {
    @complete_save(attempt, edit out)
    return true
  }

  progress.saves_begun += 1
  id = SaveId { attempt, number: progress.saves_begun }
  out.note_asking(id, progress.edits[progress.saved_count()..])
  progress.saving = Saving { number: id.number, unconfirmed }
  @ask_to_save(id, edit out)
  false
}

// Asks the vaults that haven't confirmed a save, again and again for as long as it takes.
pub fn Worker.ask_to_save(self, id: SaveId, edit out: Outbox) {
  proved require @agrees_with(out.history)

  claim identical(out.history, old out.history)

  some(saving) = @running.get(id.attempt)?.saving else return
  if saving.number != id.number { return }
  for vault in saving.unconfirmed.keys().sorted() {
    @send(vault, :save(id, saving.unconfirmed[vault]), edit out)
  }

  out.set_timer(@patience.resend_interval(), :ask_to_save(id))
}

// This vault's side of a save on another. An orphan's edits may be gone without any crash.
pub fn Worker.store(edit self, attempt: Attempt, edits: [Edit], edit out: Outbox) -> Receipt {
  proved require @agrees_with(out.history), every made in edits { made.vault == @vault.id }

  // It confirms just what's on its disk, and saves no other edits.
  claim every made: Edit {
    @vault.saved.has(made)
      == ((old @vault.saved).has(made) or (result == :saved and edits.has(made)))
  }

  claim @has_led(old out.history, out.history)
  claim @is_idle_if_closed(old self, old out.history, out.history)
  claim if result == :saved {
    every made in edits { out.history.written.has(made) }
  }

  if @vault.failures.covers(attempt) or @vault.stage is not :open { return :refused }
  if not @vault.save(edits) { return :erased }
  out.note_writing(edits)
  :saved
}

// A receipt counts only while its attempt is waiting for that very save.
pub fn Worker.hear_receipt(edit self, id: SaveId, from: Size, receipt: Receipt, edit out: Outbox) {
  proved require @agrees_with(out.history), out.history.backs_sender(:receipt(id, receipt), from)

  claim @has_led(old out.history, out.history)
  claim @is_idle_if_closed(old self, old out.history, out.history)

  edit progress = @running.get(id.attempt) else return
  edit saving = progress.saving else return
  if saving.number != id.number { return }
  match receipt {
    :saved => {
      saving.unconfirmed.swap_remove(from)
      if not saving.unconfirmed.is_empty() { return }
      @complete_save(id.attempt, edit out)
      @resume(id.attempt, edit out)
    }
    :erased if progress.last_save is none => @abandon(id.attempt, :erased(from), edit out)
    :erased => {
      @go_back(id.attempt, edit out)
      @resume(id.attempt, edit out)
    }
    :refused => {}  // It waits until its own vault hears that it's an orphan.
  }
}

// The attempt's own vault confirms last, and puts its share on disk along with the save point.
fn Worker.complete_save(edit self, attempt: Attempt, edit out: Outbox) {
  proved require @agrees_with(out.history), @running.has(attempt), @running[attempt].call is none
  proved require every made in @running[attempt].edits {
    made.vault == @vault.id or out.history.written.has(made)
  }

  claim @has_led(old out.history, out.history) and @is_at_work(attempt)

  // Each edit of the attempt, its own or handed up, has been written by the vault that holds it.
  claim every made in (old @running)[attempt].edits { out.history.written.has(made) }

  edit progress = @running[attempt]
  shares = progress.shares()
  if shares.get(@vault.id) is some(own) {
    if not @vault.save(own) { panic("no attempt runs on past a crash of its own vault") }
    out.note_writing(own)
  }

  progress.saving = none
  progress.last_save = SavePoint {
    next_step: progress.next_step,
    edit_count: progress.edits.size,
    vaults: shares.keys(),
  }

  out.note(:saved(attempt))
}

// Each vault that holds any of the attempt's edits, with those that came after the last save.
fn Progress.shares(self) -> Map<Size, Share> {
  proved require @saved_count() <= @edits.size

  claim every vault, share in result {
    is_share_in_any_order(share, @edits[@saved_count()..], vault)
  }

  claim every made in @edits[@saved_count()..] { result.has(made.vault) }

  var shares = Map<Size, Share>()
  if @last_save is some(point) {
    for vault in point.vaults {
      invariant every _, share in shares { share.is_empty() }

      shares[vault] = Frozen.of([])
    }
  }

  unsaved = @edits[@saved_count()..]
  for at, made in unsaved {
    invariant every vault, share in shares { is_share_in_any_order(share, unsaved[..at], vault) }
    invariant every done in unsaved[..at] { shares.has(done.vault) }

    shares.get_or_insert_by(made.vault, () => Frozen.of([])).edit_value(share => share.push(made))
  }

  shares
}

fn Progress.saved_count(self) -> Size { @last_save?.edit_count else 0 }
