// Watches a run's saves from outside the nodes. It works out from the events and packets what each
// attempt has to save and what's on disk, and checks when an attempt saves, fails and goes back.
// The model believes a run's setbacks only because this checks them.
import ../attempts { Attempt, Edit }
import ../plan { Plan }
import ../protocol { Effect, Event, Packet, SaveId }
import ../simulation { Scheduled }

// How many saves an attempt had completed, and how many children it had called, when it went back.
pub data Setback { saves: Int, calls: Int }

data Work {
  edits: List<Edit> = [],
  saved_edits: List<Edit> = [],
  saves: Int = 0,
  calls: Int = 0,
  children: List<Attempt> = [],  // Those called since its last save, that it hasn't seen fail.
  pending: PendingSave? = none,
}

data PendingSave { id: SaveId, confirmed: Set<Size> = Set(), loser: Size? = none }

pub type Ledger {
  plan: Plan,
  work: Map<Attempt, Work> = Map(),
  running: Set<Attempt> = Set(),
  interrupted: Set<Attempt> = Set(),  // These have to go back when their vault restarts.
  called: Set<Attempt> = Set(),
  asked: Set<SaveId> = Set(),
  failed: Set<Attempt> = Set(),
  to_cancel: List<Attempt> = [],
  down: Set<Size> = Set(),
  held: Set<Edit> = Set(),
  on_disk: Set<Edit> = Set(),
  erased: Set<Edit> = Set(),

  pub readonly setbacks: Map<Attempt, List<Setback>> = Map(),
  pub readonly on_disk_at_crashes: List<Set<Edit>> = [],
}

pub fn Ledger.new(plan: Plan) -> Ledger { Ledger { plan } }

pub fn Ledger.see(edit self, turn: Scheduled, effects: [Effect]) {
  if turn.happening is :arrival(packet) and not @down.has(turn.vault) {
    @see_arrival(packet, effects)
  }

  for effect in effects {
    match effect {
      :note(event) => @see_event(event, turn.vault)
      :send(packet) => @see_sent(packet)
      :set_timer(_, _) => {}
    }
  }

  // Nothing that was due has been put off.
  expect @to_cancel.is_empty()
  expect @interrupted.all(attempt => @down.has(@host_of(attempt)))
  for attempt in @running {
    pending = @work[attempt].pending else continue
    expect pending.loser is none and not @is_confirmed(attempt)
  }
}

fn Ledger.host_of(self, attempt: Attempt) -> Size { @plan.task_of(attempt).vault }

// The change itself counts as failed once it has been decided.
fn Ledger.is_orphan(self, attempt: Attempt) -> Bool {
  @failed.any(branch => attempt.is_within(branch))
}

fn Ledger.is_confirmed(self, attempt: Attempt) -> Bool {
  work = @work[attempt]
  work.edits.all(made => {
    made.vault == @host_of(attempt)
      or (work.pending is some(pending) and pending.confirmed.has(made.vault))
  })
}

fn Ledger.see_arrival(edit self, packet: Packet, effects: [Effect]) {
  if packet.message is :receipt(id, receipt) and edit @work[id.attempt].pending is some(pending) {
    if pending.id == id and receipt is :saved { pending.confirmed.add(packet.from) }
    if pending.id == id and receipt is :erased { pending.loser = packet.from }
  }

  :save(id, edits) = packet.message else return
  some(:send(answer)) = effects.last() else panic("a vault answers every save")
  :receipt(answered, receipt) = answer.message else panic("it answers with a receipt")
  expect answered == id and answer.to == packet.from
  match receipt {
    :saved => {
      expect edits.all(made => @held.has(made))
      @on_disk.extend(edits)
    }
    // A request may be so late that its sender has gone back, and undone these edits itself.
    :erased => expect edits.any(made => {
      not @held.has(made)
        and (@erased.has(made)
          or @is_orphan(id.attempt)
          or (@is_orphan(made.author) and @work[id.attempt].pending?.id != id))
    })
    :refused => expect @is_orphan(id.attempt)
  }
}

fn Ledger.see_sent(edit self, packet: Packet) {
  if packet.message is :run(child) and @called.add(child) {
    edit work = @work[parent_of(child)]
    work.calls += 1
    work.children.push(child)
  }

  :save(id, edits) = packet.message else return
  edit work = @work[id.attempt]
  if @asked.add(id) { work.pending = PendingSave { id } }
  expect work.pending?.id == id

  // It asks only a vault that holds one of its edits, and to save no others.
  expect work.edits.any(made => made.vault == packet.to)
  expect edits.all(made => work.edits.has(made) and made.vault == packet.to)
}

fn parent_of(child: Attempt) -> Attempt { child.parent() else panic("it has a parent") }

fn Ledger.see_event(edit self, event: Event, vault: Size) {
  match event {
    :started(attempt) => {
      @work[attempt] = Work {}
      @running.add(attempt)
    }
    :revised(made) => {
      expect @work[made.author].pending is none and @held.add(made)
      @work[made.author].edits.push(made)
    }
    :adopted(child) => {
      handed_up = copy @work[child].edits
      @work[parent_of(child)].edits.extend(handed_up)
    }
    :saved(attempt) => @see_save(attempt, vault)
    :went_back(attempt) => @see_setback(attempt, vault)
    :canceled(child, failure) => {
      if failure is :undone { expect @to_cancel.remove(0) == child }
      @work[parent_of(child)].children.retain(each => each != child)
      @failed.add(child)
      if failure is :undone {
        covered = @interrupted.filter(each => each.is_within(child) and @host_of(each) == vault)
        @interrupted.retain(each => not covered.has(each))
      }
    }
    :failed(attempt, failure) => {
      work = @work[attempt]
      loser = if failure is :erased(holder) { some(holder) } else { none }
      expect work.pending?.loser == loser and (loser is none or work.saves == 0)
      @running.swap_remove(attempt)
      @failed.add(attempt)
    }
    :succeeded(attempt) => expect @work[attempt].pending is none and @running.swap_remove(attempt)
    :orphan_stopped(attempt) => expect @running.swap_remove(attempt)
    :undone(made) => {
      @held.swap_remove(made)
      @on_disk.swap_remove(made)
    }
    :crashed => @see_crash(vault)
    :restarted => _ = @down.swap_remove(vault)
    :swept | :decided(_) => _ = @failed.add(Attempt.root())
    :gave_up_at_deadline => {
      @failed.add(Attempt.root())
      if vault == @plan.home() { @running.swap_remove(Attempt.root()) }
      stopped = @interrupted.filter(each => @host_of(each) == vault)
      @interrupted.retain(each => not stopped.has(each))
    }
    :voted_yes | :voted_no | :committed | :aborted => {
      @held.retain(made => made.vault != vault)
      @on_disk.retain(made => made.vault != vault)
    }
  }
}

fn Ledger.see_save(edit self, attempt: Attempt, vault: Size) {
  expect vault == @host_of(attempt) and @running.has(attempt) and @is_confirmed(attempt)
  is_orphan = @is_orphan(attempt)
  edit work = @work[attempt]
  @on_disk.extend(work.edits.filter(made => made.vault == vault))
  expect is_orphan or work.edits.all(made => @held.has(made) and @on_disk.has(made))
  work = Work {
    edits: work.edits,
    saved_edits: work.edits,
    saves: work.saves + 1,
    calls: work.calls,
  }
}

fn Ledger.see_setback(edit self, attempt: Attempt, vault: Size) {
  expect vault == @host_of(attempt)
  is_orphan = @is_orphan(attempt)
  edit work = @work[attempt]
  expect work.saves > 0 and (@interrupted.swap_remove(attempt) or work.pending?.loser is not none)

  // No crash has lost an edit that it saved.
  expect is_orphan or work.saved_edits.all(made => @held.has(made))

  @setbacks.get_or_insert(attempt, []).push(Setback { saves: work.saves, calls: work.calls })
  @to_cancel = replace(edit work.children, [])
  work.edits = work.saved_edits
  work.pending = none
  @running.add(attempt)
}

fn Ledger.see_crash(edit self, vault: Size) {
  @down.add(vault)
  @on_disk_at_crashes.push(@on_disk)
  for made in @held.keys() {
    if made.vault != vault or @on_disk.has(made) { continue }
    @held.swap_remove(made)
    @erased.add(made)
  }

  for attempt in @running.keys() {
    if @host_of(attempt) != vault { continue }
    @running.swap_remove(attempt)
    if @work[attempt].saves > 0 { @interrupted.add(attempt) }
  }
}
