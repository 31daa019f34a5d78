// Runs the random trials again, with a deadline. Up to the deadline, a run has to be
// the one that had none. What comes after is worked out from how things stood in that one.
import random
import ../attempts { Attempt }
import ../coordinator { Decision }
import ../plan { Outage }
import ../protocol { Event }
import ../report
import ../simulation { Deadline, Entry, Outcome }
import ./trial { Trial, run_trial, run_under_watch }

// How things stood on one vault when the deadline came.
data Standing {
  is_down: Bool = false,
  has_voted_yes: Bool = false,
  has_outcome: Bool = false,
  running: Set<Attempt> = Set(),
}

fn standing_of(vault: Size, before: [Entry]) -> Standing {
  var standing = Standing {}
  for entry in before.filter(entry => entry.vault == vault) {
    match entry.event {
      :started(attempt) | :went_back(attempt) => _ = standing.running.add(attempt)
      :succeeded(attempt) | :failed(attempt, _) | :orphan_stopped(attempt) =>
        _ = standing.running.swap_remove(attempt)
      :crashed => {
        standing.is_down = true
        standing.running.clear()
      }
      :restarted => standing.is_down = false
      :voted_yes => standing.has_voted_yes = true
      :voted_no | :committed | :aborted => standing.has_outcome = true
      else => {}
    }
  }

  standing
}

fn is_outage(entry: Entry) -> Bool { entry.event is :crashed | :restarted }

// Returns a word on each vault's part in the run, and on the change's.
fn check_deadline(trial: Trial, deadline: Deadline) -> List<Text> {
  (outcome, _) = run_under_watch(trial.plan, trial.conditions, trial.patience, deadline)
  before = trial.outcome.log.filter(entry => entry.time < deadline)
  expect outcome.log.starts_with(before)
  expect outcome.log.filter(is_outage) == trial.outcome.log.filter(is_outage)
  after = outcome.log[before.size..]
  expect after.all(entry => entry.time >= deadline)

  was_decided = before.any(entry => entry.event is :decided(_))
  decision: Decision = if was_decided { trial.outcome.decision } else { :abort(:deadline_passed) }
  expect outcome.decision == decision
  check_disks(trial, outcome)

  standings = List.filled_by(trial.plan.vaults.size, vault => standing_of(vault, before))
  if standings.all(standing => standing.has_outcome) {
    expect outcome.log == trial.outcome.log
    expect report.summary(trial.plan, outcome) == report.summary(trial.plan, trial.outcome)
    return ["came after the end"]
  }

  var seen: List<Text> = [if was_decided { "came after the decision" } else { "decided it" }]
  var first = List<Entry>()
  for vault, standing in standings {
    is_home = vault == trial.plan.home()
    own = after.filter(entry => entry.vault == vault)
    deeds = own.filter(entry => not is_outage(entry))
    if standing.has_outcome {
      expect deeds.is_empty()
    } else if standing.has_voted_yes and not is_home {
      ending: Event = if decision is :commit(_) { :committed } else { :aborted }
      expect deeds.map(entry => entry.event) == [ending]
      seen.push(if ending is :committed { "waited, and committed" } else { "waited, and aborted" })
    } else {
      check_giving_up(deeds, standing, decides: is_home and not was_decided)
      if standing.is_down {
        expect own[0].event is :restarted and own[1..].starts_with(deeds)
        expect deeds.all(entry => entry.time == own[0].time)
      } else {
        first.extend(deeds)
      }

      seen.push(way_of_giving_up(standing, is_home))
    }
  }

  // The vaults that are up give up before anything else happens, in the plan's order.
  expect after.starts_with(first) and first.all(entry => entry.time == deadline)
  seen
}

fn check_giving_up(deeds: [Entry], standing: Standing, decides: Bool) {
  orphans = deeds.filter_map(entry => {
    if entry.event is :orphan_stopped(orphan) { orphan } else { none }
  })

  running = standing.running.filter(attempt => attempt != Attempt.root())
  expect orphans.size == running.size and Set.of(orphans) == running

  var expected: List<Event> = [:gave_up_at_deadline]
  if decides { expected.push(:decided(:abort(:deadline_passed))) }
  for orphan in orphans { expected.push(:orphan_stopped(orphan)) }
  expected.push(:aborted)
  expect deeds.map(entry => entry.event) == expected
}

// The change lands on every vault or on none, and leaves nothing tentative.
fn check_disks(trial: Trial, outcome: Outcome) {
  for id, vault in outcome.vaults {
    expect vault.tentative.is_empty() and vault.saved.is_empty()
    if outcome.decision is :commit(_) {
      expect vault.stage is :committed(_) and vault.permanent == trial.outcome.vaults[id].permanent
    } else {
      expect vault.stage is :aborted and vault.permanent == trial.plan.vaults[id].parts
    }
  }
}

fn way_of_giving_up(standing: Standing, is_home: Bool) -> Text {
  who = if standing.has_voted_yes { "a home that voted" } else if is_home { "home" } else { "away" }
  "{who} gave up {if standing.is_down { "at its restart" } else { "on time" }}"
}

// A deadline at a random time seldom meets a tie or the vote. So these fall in the millisecond of
// an event or in the next: any event, an outage, a part of the commit, and the last outcome.
fn aimed_deadlines(log: [Entry], seed: i128) -> List<Deadline> {
  var rng = random.new(seed)
  targets = [
    rng.choice(log),
    rng.choice(log.filter(is_outage)),
    rng.choice(log.filter(entry => entry.event is :voted_yes | :decided(_))),
    log.last_where(entry => entry.event is :voted_no | :committed | :aborted),
  ]

  targets.filter_map(target => Deadline.of((try target).time + rng.below(2)))
}

// The same trial, with the change's own vault down from just after its yes.
fn with_crash_in_vote(trial: Trial) -> Trial {
  home = trial.plan.home()
  vote = trial.outcome.log.first_where(entry => entry.vault == home and entry.event is :voted_yes)
    else return trial
  var plan = copy trial.plan
  plan.outages.push(Outage { kind: :crash, vault: home, start: u32(vote.time + 1), length: 300 })
  (outcome, ledger) = run_under_watch(plan, trial.conditions, trial.patience)
  Trial { ..trial, plan, outcome, ledger }
}

test "any deadline ends a run as the rules say" (seed: u64, time: u16) {
  trial = run_trial(seed, has_faults: each(false, true), has_saves: each(false, true))
  _ = check_deadline(trial, Int(time) % 2000 + 1)
}

test "the aimed deadlines reach every way for a vault to give up or wait" {
  set_time_limit(120s)
  var seen = Map<Text, Int>()
  for seed in 0..1000 {
    var trial = run_trial(seed, has_faults: true, has_saves: seed % 2 == 0)
    if seed % 3 == 0 { trial = with_crash_in_vote(trial) }
    for deadline in aimed_deadlines(trial.outcome.log, seed) {
      for kind in check_deadline(trial, deadline) { seen.increment(kind) }
    }
  }

  expect seen.size == 11 and seen.all((_, count) => count >= 20)
}
