// Compares each trial with the model, and checks the order and the timing of its events.
import ../attempts { Attempt, Edit }
import ../protocol { Failure }
import ./generator { parts_per_vault, vault_count }
import ./model { EditName, Model, Version }
import ./trial { Trial, run_trial }

fn Trial.label(self, attempt: Attempt) -> Text {
  attempt.path.map(step => "/{@plan.tasks[step.task].name}#{step.number}").join("")
}

fn Trial.name_of(self, made: Edit) -> EditName { (@label(made.author), made.revision.design) }

fn Trial.faults(self) -> Map<Text, Failure> {
  var faults = Map<Text, Failure>()
  for entry in @outcome.log {
    if entry.event is :canceled(child, failure)
        and failure is :lost | :erased(_) | :silent | :refused {
      faults[@label(child)] = failure
    }
  }

  faults
}

fn Trial.model(self) -> Model {
  undone = @outcome.log.filter_map(entry => {
    :canceled(child, :undone) = entry.event else return none
    @label(child)
  })

  setbacks = Map.of_pairs(@ledger.setbacks.map((attempt, all) => (@label(attempt), copy all)))
  Model { tries: @patience.tries, faults: @faults(), undone: Set.of(undone), setbacks }
}

// A crash doesn't count between the change's first save and its end.
fn Trial.home_crashed_undecided(self) -> Bool {
  var can_go_back = false
  for entry in @outcome.log {
    match entry.event {
      :saved(top) if top == Attempt.root() => can_go_back = true
      :succeeded(top) | :failed(top, _) if top == Attempt.root() => can_go_back = false
      :crashed if entry.vault == @top.vault and not can_go_back => return true
      :decided(_) => return false
      else => {}
    }
  }

  false
}

fn Trial.first_save_found_a_loss(self) -> Bool {
  @outcome.log.any(entry => entry.event is :failed(top, :erased(_)) and top == Attempt.root())
}

// The edits that were on disk at each crash, in order.
fn Trial.survivors(self) -> List<Set<EditName>> {
  @ledger.on_disk_at_crashes.map(edits => Set.of(edits.map(made => @name_of(made))))
}

// The vaults that crashed between making one of these edits, for the last time, and saving it or
// voting.
fn Trial.vaults_that_lost(self, needed: [EditName]) -> Set<Size> {
  var at_risk = Map<EditName, Size>(), lost = Map<EditName, Size>(), survivors = @survivors()
  for entry in @outcome.log {
    match entry.event {
      :revised(made) => if needed.has(@name_of(made)) {
        at_risk[@name_of(made)] = entry.vault
        lost.swap_remove(@name_of(made))
      }
      :crashed => {
        saved = survivors.remove(0)
        for name, vault in at_risk {
          if vault == entry.vault and not saved.has(name) { lost[name] = vault }
        }
      }
      :voted_yes => {
        expect not lost.values().has(entry.vault)
        at_risk.retain((_, vault) => vault != entry.vault)
      }
      else => {}
    }
  }

  Set.of(lost.values())
}

fn Trial.check_against_model(self) {
  home_crashed = @home_crashed_undecided()
  var model = @model()
  succeeded = model.succeeds(@top, "/{@top.name}#1", is_orphan: home_crashed)
    and not @first_save_found_a_loss()
  losers = @vaults_that_lost(model.draft.edits)
  commits = succeeded and not home_crashed and losers.is_empty()

  match @outcome.decision {
    :commit(edits) => {
      expect commits
      expect edits.map(made => @name_of(made)) == model.draft.edits
    }
    :abort(:coordinator_crashed) => expect home_crashed
    :abort(:change_failed) => expect not succeeded and not home_crashed
    :abort(:voted_no(vault)) => expect succeeded and not home_crashed and losers.has(vault)
    :abort(:deadline_passed) => panic("a trial has no deadline")
  }

  original = Version { number: 0, design: "original" }
  for vault in @outcome.vaults {
    expect if commits { vault.stage is :committed(_) } else { vault.stage is :aborted }
    expect vault.permanent.size == parts_per_vault
    for part, revision in vault.permanent {
      expected = if commits { model.draft.parts.get(part) else original } else { original }
      expect Version { number: revision.number, design: revision.design } == expected
    }
  }

  @check_what_work_sees(model)
  @check_durations()
}

// Whenever a vault makes an edit, even an orphan's, it holds just the edits that the model has
// there, less those that a crash erased. When it votes, it holds no failed branch's.
fn Trial.check_what_work_sees(self, model: Model) {
  var held = List.filled(vault_count, List<Edit>())
  var unerased = List.filled(vault_count, Set<EditName>())
  var times_back = Map<Attempt, Int>(), survivors = @survivors()
  for entry in @outcome.log {
    edit tentative = held[entry.vault]
    edit intact = unerased[entry.vault]
    match entry.event {
      :revised(made) => {
        earlier = model.earlier[(@name_of(made), times_back.get(made.author) else 0)]
        expect tentative.map(each => @name_of(each)) == earlier.filter(name => intact.has(name))
        latest = tentative.last_where(each => each.part == made.part)
        expect made.revision.number == (latest?.revision.number else 0) + 1
        tentative.push(made)
        intact.add(@name_of(made))
      }
      :undone(made) => {
        expect tentative.has(made)
        tentative.retain(each => each != made)
      }
      :went_back(attempt) => times_back.increment(attempt)
      :crashed => {
        saved = survivors.remove(0)
        tentative.retain(made => saved.has(@name_of(made)))
        intact.retain(name => saved.has(name))
      }
      :aborted => {
        tentative.clear()
        intact.clear()
      }
      :voted_yes | :voted_no => {
        expected = model.draft.edits.filter(name => intact.has(name))
        expect tentative.map(each => @name_of(each)) == expected
        tentative.clear()
      }
      else => {}
    }
  }
}

// Once any vault has voted, nothing runs anywhere. And no attempt ever starts twice.
fn Trial.check_orphans(self) {
  var running = Map<Attempt, Size>(), started = Set<Attempt>(), has_voted = false
  for entry in @outcome.log {
    match entry.event {
      :started(attempt) => {
        expect started.add(attempt)
        running[attempt] = entry.vault
      }
      :went_back(attempt) => running[attempt] = entry.vault
      :revised(made) => expect running.has(made.author)
      :succeeded(attempt) | :failed(attempt, _) | :orphan_stopped(attempt) =>
        expect running.swap_remove(attempt) == entry.vault
      :crashed => running.retain((_, vault) => vault != entry.vault)
      :voted_yes | :voted_no => has_voted = true
      else => {}
    }

    expect running.is_empty() or not has_voted
  }

  expect running.is_empty()
}

// An attempt that succeeds has spent all of its `work`, and nothing more unless it had children. If
// it went back, that counts from then, for the steps after its save.
fn Trial.check_durations(self) {
  var starts = Map<Attempt, Int>()
  for entry in @outcome.log {
    if entry.event is :started(attempt) | :went_back(attempt) { starts[attempt] = entry.time }
    :succeeded(attempt) = entry.event else continue
    skipped_saves = @ledger.setbacks.get(attempt)?.last()?.saves else 0
    stretches = @plan.task_of(attempt).steps.split_where(step => step is :save)
    steps = stretches[skipped_saves..].flat_map(stretch => copy stretch)
    work = steps.sum(step => if step is :work(length) { Int(length) } else { 0 })
    spent = entry.time - starts[attempt]

    // A save may wait for the vault of any earlier child.
    saves_again = skipped_saves < stretches.size - 1
    may_wait = stretches[if saves_again { 0 } else { skipped_saves }..].any(
      stretch => stretch.any(step => step is :call(_))
    )
    expect if may_wait { spent >= work } else { spent == work }
  }
}

fn Trial.edits_after_crashes(self) -> Int {
  var crashed = Set<Size>(), count = 0
  for entry in @outcome.log {
    if entry.event is :crashed { crashed.add(entry.vault) }
    if entry.event is :revised(_) and crashed.has(entry.vault) { count += 1 }
  }

  count
}

test "with no faults, only the plan's own rejections fail" (seed: u64) {
  trial = run_trial(seed, has_faults: false, has_saves: each(false, true))
  expect trial.faults().is_empty() and trial.ledger.setbacks.is_empty()
  expect not trial.outcome.log.any(entry => entry.event is :orphan_stopped(_))
  trial.check_against_model()
}

test "whatever fails, a run agrees with the model and leaves no orphan" (seed: u64) {
  trial = run_trial(seed, has_faults: true, has_saves: each(false, true))
  trial.check_against_model()
  trial.check_orphans()
}

test "the trials reach every ending and fault, and commits that follow orphans" {
  set_time_limit(120s)
  var endings = Map<Text, Int>(), faults = Map<Failure, Int>(), edits_after_crashes = 0
  for seed in 0..3000 {
    trial = run_trial(seed, has_faults: true, has_saves: false)
    trial.check_against_model()
    trial.check_orphans()

    for _, fault in trial.faults() { faults.increment(fault) }
    edits_after_crashes += trial.edits_after_crashes()
    had_orphans = trial.outcome.log.any(entry => entry.event is :orphan_stopped(_))
    endings.increment(match trial.outcome.decision {
      :commit(_) => if had_orphans { "commit after orphans" } else { "commit" }
      :abort(:change_failed) => "failed"
      :abort(:coordinator_crashed) => "crashed"
      :abort(:voted_no(_)) => "voted no"
      :abort(:deadline_passed) => panic("a trial has no deadline")
    })
  }

  expect endings.size == 5 and endings.all((_, count) => count >= 20)
  expect faults[:lost] >= 100 and faults[:silent] >= 100
  expect edits_after_crashes >= 100
}

test "the trials with saves reach every way to go back, and commits that follow" {
  set_time_limit(120s)
  var seen = Map<Text, Int>()
  for seed in 0..3000 {
    trial = run_trial(seed, has_faults: true, has_saves: true)
    trial.check_against_model()
    trial.check_orphans()

    log = trial.outcome.log
    if trial.outcome.decision is :abort(:voted_no(_)) { seen.increment("voted no") }
    is_commit = trial.outcome.decision is :commit(_)
    for at, entry in log {
      kind = match entry.event {
        :went_back(_) if log[at - 1].event is not :restarted => "back after a loss"
        :went_back(attempt) => if attempt == Attempt.root() { "top back" } else { "child back" }
        :canceled(_, :undone) => "undone"
        :canceled(_, :erased(_)) => "first save lost"
        else => continue
      }

      seen.increment(kind)
      if is_commit { seen.increment("{kind}, then a commit") }
    }
  }

  expect seen.size == 11 and seen.all((_, count) => count >= 20)
}
