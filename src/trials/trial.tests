// A trial runs one random change tree through random faults, with the observer and the ledger
// watching. checks.tests and with_deadline.tests judge what comes of it.
import random
import ../network { Conditions }
import ../parser
import ../patience { Patience }
import ../plan { Plan }
import ../simulation { Deadline, Outcome }
import ./generator { Generator, Job, parts_per_vault, vault_count }
import ./ledger { Ledger }
import ./observer { Observer }

pub data Trial {
  top: Job,
  plan: Plan,
  conditions: Conditions,
  patience: Patience,
  outcome: Outcome,
  ledger: Ledger,
}

pub fn run_trial(seed: i128, has_faults: Bool, has_saves: Bool) -> Trial {
  var generator = Generator { rng: random.new(seed), has_saves }, text = ""
  for vault in 0..vault_count {
    text += "vault v{vault}\n"
    for part in 0..parts_per_vault { text += " part p{vault}-{part} r0 original\n" }
  }

  top = generator.job(0)
  text += top.text("change", "")

  edit rng = generator.rng
  var conditions = Conditions { seed: rng.next() }
  if has_faults {
    for _ in 0..rng.below(5) {
      kind = if rng.chance(0.6) { "crash" } else { "isolate" }

      // It takes a short crash, in the midst of the work, for a child to be reported lost.
      start = rng.below([300, 1200][rng.below(2)])
      length = rng.below([20, 400][rng.below(2)])
      text += "{kind} v{rng.below(vault_count)} at {start} for {length}\n"
    }

    conditions.max_delay = u32([1, 10, 60, 250][rng.below(4)])
    conditions.loss = [0, 10, 40][rng.below(3)]
    conditions.duplicates = [0, 50][rng.below(2)]
  }

  // Half of the trials keep the default. With no faults, a timeout has to outlast a round trip.
  shortest = if has_faults { 1 } else { 2 * Int(conditions.max_delay) + 1 }
  timeout = if rng.chance(0.5) { 200 } else { rng.between(shortest, [30, 600][rng.below(2)]) }

  patience = Patience { timeout: u32(timeout), tries: u32(rng.between(1, 3)) }
  if has_faults and has_saves {
    for _ in 0..rng.below(4) { text += aimed_crash(text, conditions, patience, edit rng) }
  }

  plan = parser.parse(text)
  (outcome, ledger) = run_under_watch(plan, conditions, patience)
  Trial { top, plan, conditions, patience, outcome, ledger }
}

pub fn run_under_watch(
  plan: Plan,
  conditions: Conditions,
  patience: Patience,
  deadline: Deadline? = none,
) -> (Outcome, Ledger) {
  var observer = Observer.new(plan, conditions, patience.timeout), ledger = Ledger.new(plan)
  outcome = simulation.run_watched(plan, conditions, patience, deadline, (turn, effects) => {
    observer.see(turn, effects)
    ledger.see(turn, effects)
  })

  (outcome, ledger)
}

// A crash at a random time seldom falls between an edit and its save. So this rehearses the run,
// and returns a line that crashes a vault soon after it has handed an unsaved edit up to another.
fn aimed_crash(
  text: Str,
  conditions: Conditions,
  patience: Patience,
  edit rng: random.Rng,
) -> Text {
  plan = parser.parse(text)
  lines = simulation.run(plan, conditions, patience).log.filter_map(entry => {
    :adopted(child) = entry.event else return none
    task = plan.task_of(child)
    ends_unsaved = task.steps.last() is some(:revise(_, _))
    if task.vault == entry.vault or not ends_unsaved { return none }
    "crash v{task.vault} at {entry.time + rng.below(40)} for {rng.below(60)}\n"
  })

  rng.choice(lines) else ""
}
