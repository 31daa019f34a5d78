// Runs random change trees through random faults, and compares each run with a model that has one
// machine, no messages, and a snapshot for each branch. The model is told which attempts a fault
// ended, which observer.tests checks, and works out the rest from the words of the spec.
import random
import ./attempts { Attempt, Edit }
import ./network { Conditions }
import ./observer { Observer }
import ./parser
import ./plan { Plan }
import ./protocol { Failure }
import ./simulation { Outcome }
import ./worker { Patience }

const vault_count = 3
const parts_per_vault = 2

data Job { name: Text, vault: Int, actions: List<Action> }
type Action = redesign(part: Text, design: Text) | pause(Int) | refuse | choose(List<Job>)

// Every job and every design gets a name of its own.
type Generator { rng: random.Rng, names: Int = 0 }

fn Generator.name(edit self) -> Text {
  @names += 1
  "n{@names}"
}

fn Generator.job(edit self, depth: Int) -> Job {
  vault = @rng.below(vault_count)
  var actions = List<Action>()
  for _ in 0..@rng.between(1, 4) {
    actions.push(match @rng.below(if depth < 3 { 6 } else { 3 }) {
      0 | 1 => :redesign("p{vault}-{@rng.below(parts_per_vault)}", @name())
      2 => :pause(@rng.below(150))
      else => :choose(List.filled_by(@rng.between(1, 3), _ => @job(depth + 1)))
    })
  }

  if @rng.below(if depth == 0 { 20 } else { 5 }) == 0 { actions.push(:refuse) }
  Job { name: @name(), vault, actions }
}

fn Job.text(self, keyword: Str, indent: Str) -> Text {
  var text = "{indent}{keyword} {@name} on v{@vault}\n"
  for action in @actions {
    match action {
      :redesign(part, design) => text += "{indent} edit {part} {design}\n"
      :pause(length) => text += "{indent} work {length}\n"
      :refuse => text += "{indent} reject no good\n"
      :choose(jobs) => for at, job in jobs {
        text += job.text(if at == 0 { "try" } else { "or" }, "{indent} ")
      }
    }
  }

  text
}

data Trial { top: Job, plan: Plan, tries: Int, outcome: Outcome }

fn run_trial(seed: i128, has_faults: Bool) -> Trial {
  var generator = Generator { rng: random.new(seed) }, text = ""
  for vault in 0..vault_count {
    text += "vault v{vault}\n"
    for part in 0..parts_per_vault { text += " part p{vault}-{part} r0 original\n" }
  }

  top = generator.job(0)
  text += top.text("change", "")

  edit rng = generator.rng
  var conditions = Conditions { seed: rng.next() }
  if has_faults {
    for _ in 0..rng.below(5) {
      kind = if rng.chance(0.6) { "crash" } else { "isolate" }

      // It takes a short crash, in the midst of the work, for a child to be reported lost.
      start = rng.below([300, 1200][rng.below(2)])
      length = rng.below([20, 400][rng.below(2)])
      text += "{kind} v{rng.below(vault_count)} at {start} for {length}\n"
    }

    conditions.max_delay = u32([1, 10, 60, 250][rng.below(4)])
    conditions.loss = [0, 10, 40][rng.below(3)]
    conditions.duplicates = [0, 50][rng.below(2)]
  }

  // Half of the trials keep the default. With no faults, a timeout has to outlast a round trip.
  shortest = if has_faults { 1 } else { 2 * Int(conditions.max_delay) + 1 }
  timeout = if rng.chance(0.5) { 200 } else { rng.between(shortest, [30, 600][rng.below(2)]) }

  plan = parser.parse(text)
  patience = Patience { timeout: u32(timeout), tries: u32(rng.between(1, 3)) }
  var observer = Observer.new(plan, conditions, timeout)
  outcome = simulation.run_watched(plan, conditions, patience, (turn, effects) => {
    observer.see(turn, effects)
  })

  Trial { top, plan, tries: patience.tries, outcome }
}

fn Trial.label(self, attempt: Attempt) -> Text {
  attempt.path.map(step => "/{@plan.tasks[step.task].name}#{step.number}").join("")
}

fn Trial.name_of(self, made: Edit) -> EditName { (@label(made.author), made.revision.design) }

data Version { number: Int, design: Text }
type EditName = (Text, Text)  // Its author and its design.
data Draft { parts: Map<Text, Version> = Map(), edits: List<EditName> = [] }

type Model {
  tries: Int,
  faults: Map<Text, Failure>,
  draft: Draft = Draft {},
  earlier: Map<EditName, List<EditName>> = Map(),  // What each edit is made on, even if it fails.
}

fn Model.succeeds(edit self, job: Job, label: Str, is_orphan: Bool) -> Bool {
  for action in job.actions {
    match action {
      :redesign(part, design) => {
        number = (@draft.parts.get(part)?.number else 0) + 1
        @draft.parts[part] = Version { number, design }
        @earlier[(label, design)] = @draft.edits
        @draft.edits.push((label, design))
      }
      :pause(_) => {}
      :refuse => return false
      :choose(jobs) => if not jobs.any(child => @tries_succeed(child, label, is_orphan)) {
        return false
      }
    }
  }

  true
}

fn Model.tries_succeed(edit self, job: Job, parent: Str, is_orphan: Bool) -> Bool {
  for number in 1..=@tries {
    label = "{parent}/{job.name}#{number}"
    fault: Failure? = copy @faults.get(label)
    expect fault != :refused or is_orphan

    snapshot = copy @draft
    if @succeeds(job, label, is_orphan or fault is not none) and fault is none { return true }
    @draft = snapshot
    if fault is none or fault == :refused { return false }
  }

  false
}

fn Trial.faults(self) -> Map<Text, Failure> {
  var faults = Map<Text, Failure>()
  for entry in @outcome.log {
    if entry.event is :gave_up(child, failure) and failure is :lost | :silent | :refused {
      faults[@label(child)] = failure
    }
  }

  faults
}

fn Trial.home_crashed_undecided(self) -> Bool {
  first = @outcome.log.first_where(entry => {
    entry.vault == @top.vault and entry.event is :crashed | :decided(_)
  })

  first?.event == :crashed
}

// The vaults that crashed between making one of these edits and voting.
fn Trial.vaults_that_lost(self, needed: [EditName]) -> Set<Size> {
  var at_risk = Set<Size>(), losers = Set<Size>()
  for entry in @outcome.log {
    match entry.event {
      :revised(made) => if needed.has(@name_of(made)) { at_risk.add(entry.vault) }
      :crashed => if at_risk.has(entry.vault) { losers.add(entry.vault) }
      :voted_yes => {
        expect not losers.has(entry.vault)
        at_risk.swap_remove(entry.vault)
      }
      else => {}
    }
  }

  losers
}

fn Trial.check_against_model(self) {
  home_crashed = @home_crashed_undecided()
  var model = Model { tries: @tries, faults: @faults() }
  succeeded = model.succeeds(@top, "/{@top.name}#1", is_orphan: home_crashed)
  losers = @vaults_that_lost(model.draft.edits)
  commits = succeeded and not home_crashed and losers.is_empty()

  match @outcome.decision {
    :commit(edits) => {
      expect commits
      expect edits.map(made => @name_of(made)) == model.draft.edits
    }
    :abort(:coordinator_crashed) => expect home_crashed
    :abort(:change_failed) => expect not succeeded and not home_crashed
    :abort(:voted_no(vault)) => expect succeeded and not home_crashed and losers.has(vault)
  }

  original = Version { number: 0, design: "original" }
  for vault in @outcome.vaults {
    expect if commits { vault.stage is :committed(_) } else { vault.stage is :aborted }
    expect vault.permanent.size == parts_per_vault
    for part, revision in vault.permanent {
      expected = if commits { model.draft.parts.get(part) else original } else { original }
      expect Version { number: revision.number, design: revision.design } == expected
    }
  }

  @check_what_work_sees(model)
  @check_durations()
}

// Whenever a vault makes an edit, even an orphan's, it holds just the edits that the model has
// there, less those that a crash erased. When it votes, it holds no failed branch's.
fn Trial.check_what_work_sees(self, model: Model) {
  var held = List.filled(vault_count, List<Edit>())
  var since_crash = List.filled(vault_count, Set<EditName>())
  for entry in @outcome.log {
    edit tentative = held[entry.vault]
    edit intact = since_crash[entry.vault]
    match entry.event {
      :revised(made) => {
        expected = model.earlier[@name_of(made)].filter(name => intact.has(name))
        expect tentative.map(each => @name_of(each)) == expected
        expect made.revision.number == tentative.count(each => each.part == made.part) + 1
        tentative.push(made)
        intact.add(@name_of(made))
      }
      :undone(made) => {
        expect tentative.has(made)
        tentative.retain(each => each != made)
      }
      :crashed | :aborted => {
        tentative.clear()
        intact.clear()
      }
      :voted_yes | :voted_no => {
        expected = model.draft.edits.filter(name => intact.has(name))
        expect tentative.map(each => @name_of(each)) == expected
        tentative.clear()
      }
      else => {}
    }
  }
}

// Once any vault has voted, nothing runs anywhere. And no attempt ever starts twice.
fn Trial.check_orphans(self) {
  var running = Map<Attempt, Size>(), started = Set<Attempt>(), has_voted = false
  for entry in @outcome.log {
    match entry.event {
      :started(attempt) => {
        expect started.add(attempt)
        running[attempt] = entry.vault
      }
      :revised(made) => expect running.has(made.author)
      :succeeded(attempt) | :failed(attempt, _) | :orphan_stopped(attempt) =>
        expect running.swap_remove(attempt) == entry.vault
      :crashed => running.retain((_, vault) => vault != entry.vault)
      :voted_yes | :voted_no => has_voted = true
      else => {}
    }

    expect running.is_empty() or not has_voted
  }

  expect running.is_empty()
}

// An attempt that succeeds has spent all of its `work`, and nothing more unless it had children.
fn Trial.check_durations(self) {
  var starts = Map<Attempt, Int>()
  for entry in @outcome.log {
    if entry.event is :started(attempt) { starts[attempt] = entry.time }
    :succeeded(attempt) = entry.event else continue
    steps = @plan.task_of(attempt).steps
    work = steps.sum(step => if step is :work(length) { Int(length) } else { 0 })
    spent = entry.time - starts[attempt]
    expect if steps.any(step => step is :call(_)) { spent >= work } else { spent == work }
  }
}

fn Trial.edits_after_crashes(self) -> Int {
  var crashed = Set<Size>(), count = 0
  for entry in @outcome.log {
    if entry.event is :crashed { crashed.add(entry.vault) }
    if entry.event is :revised(_) and crashed.has(entry.vault) { count += 1 }
  }

  count
}

test "with no faults, only the plan's own rejections fail" (seed: u64) {
  trial = run_trial(seed, has_faults: false)
  expect trial.faults().is_empty()
  expect not trial.outcome.log.any(entry => entry.event is :orphan_stopped(_))
  trial.check_against_model()
}

test "whatever fails, a run agrees with the model and leaves no orphan" (seed: u64) {
  trial = run_trial(seed, has_faults: true)
  trial.check_against_model()
  trial.check_orphans()
}

test "the trials reach every ending and fault, and commits that follow orphans" {
  set_time_limit(120s)
  var endings = Map<Text, Int>(), faults = Map<Failure, Int>(), edits_after_crashes = 0
  for seed in 0..3000 {
    trial = run_trial(seed, has_faults: true)
    trial.check_against_model()
    trial.check_orphans()

    for _, fault in trial.faults() { faults.increment(fault) }
    edits_after_crashes += trial.edits_after_crashes()
    had_orphans = trial.outcome.log.any(entry => entry.event is :orphan_stopped(_))
    endings.increment(match trial.outcome.decision {
      :commit(_) => if had_orphans { "commit after orphans" } else { "commit" }
      :abort(:change_failed) => "failed"
      :abort(:coordinator_crashed) => "crashed"
      :abort(:voted_no(_)) => "voted no"
    })
  }

  expect endings.size == 5 and endings.all((_, count) => count >= 20)
  expect faults[:lost] >= 100 and faults[:silent] >= 100
  expect edits_after_crashes >= 100
}
