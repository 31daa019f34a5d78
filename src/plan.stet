// A change tree, the vaults that it runs on, and the outages that it has to get through.
import ./attempts { Attempt, Revision }

// Simulated time, in milliseconds.
pub type Millis = u32

pub data Plan {
  vaults: List<VaultPlan> = [],
  tasks: List<Task> = [],  // The first is the change itself.
  outages: List<Outage> = [],
}

pub data VaultPlan { name: Text, parts: Map<Text, Revision> = Map() }

// What a subtransaction does. It runs on one vault, and takes its steps in order.
pub data Task { name: Text, vault: Size, steps: List<Step> = [] }

pub type Step =
  | revise(part: Text, design: Text)
  | work(Millis)
  | save
  | reject(reason: Text)
  | call(alternatives: List<Size>)  // Runs these tasks in turn, until one succeeds.

pub data Outage { kind: OutageKind, vault: Size, start: Millis, length: Millis }

pub fn Outage.end(self) -> Int { Int(@start) + @length }

// A crash loses the vault's memory. An isolated vault keeps running, but off the network.
pub type OutageKind = crash | isolate

pub fn Plan.task_of(self, attempt: Attempt) -> read Task { @tasks[attempt.last_try().task] }

// The vault that runs the top of the change, and coordinates its commit.
pub fn Plan.home(self) -> Size { @tasks[0].vault }

// Each task calls its children in rising order. The parser claims this, though no proof needs it:
// `EditIndex.count_before` is right for any order, but quick only for this one.
pub spec fn Plan.is_ordered(self) -> Bool {
  every task in @tasks {
    every at, step in task.steps {
      if step is :call(alternatives) { is_rising(alternatives, task.steps, at + 1) }
    }
  }
}

// These tasks rise, and come before all that the steps from `from` on call.
spec fn is_rising(tasks: [Size], steps: [Step], from: Int) -> Bool {
  every at, task in tasks {
    (every earlier in 0..at { tasks[earlier] < task }) and calls_only_after(task, steps, from)
  }
}

spec fn calls_only_after(task: Int, steps: [Step], from: Int) -> Bool {
  every at, step in steps {
    if at >= from and step is :call(alternatives) {
      every later in alternatives { later > task }
    }
  }
}
