// A model of a change that has one machine, no messages, and a snapshot for each branch and save.
// It is told which attempts a fault ended or set back, which observer.tests and ledger.tests check,
// and works out the rest from the words of the spec.
import ../protocol { Failure }
import ./generator { Job }
import ./ledger { Setback }

pub data Version { number: Int, design: Text }
pub type EditName = (Text, Text)  // Its author and its design.
pub data Draft { parts: Map<Text, Version> = Map(), edits: List<EditName> = [] }

pub data Model {
  tries: Int,
  faults: Map<Text, Failure>,
  undone: Set<Text>,
  setbacks: Map<Text, List<Setback>>,
  draft: Draft = Draft {},

  // What each edit is made on, even if it fails, by how often its author has gone back.
  earlier: Map<(EditName, Int), List<EditName>> = Map(),
}

// One attempt's way through its job.
data Course {
  label: Text,
  is_orphan: Bool,
  setbacks: List<Setback>,
  times_back: Int = 0,
  saves: Int = 0,
  after_save: Size = 0,
  saved_draft: Draft = Draft {},
  calls: List<Text> = [],
}

// The setback that comes before its next save or its end, if any.
fn Course.coming_setback(self) -> Setback? {
  setback = try @setbacks.get(@times_back)
  if setback.saves == @saves { setback } else { none }
}

pub fn Model.succeeds(edit self, job: Job, label: Str, is_orphan: Bool) -> Bool {
  var course = Course { label, is_orphan, setbacks: @setbacks.get(label) else [] }
  loop {
    got_through = @gets_through(job, edit course)
    setback = course.coming_setback() else {
      expect course.times_back == course.setbacks.size
      return got_through
    }

    expect course.calls.size == setback.calls
    @draft = course.saved_draft
    course.times_back += 1
  }
}

// Takes the job's actions from its last save, until it ends or is set back.
fn Model.gets_through(edit self, job: Job, edit course: Course) -> Bool {
  for at in course.after_save..job.actions.size {
    match job.actions[at] {
      :revise(part, design) => {
        number = (@draft.parts.get(part)?.number else 0) + 1
        @draft.parts[part] = Version { number, design }
        @earlier[((course.label, design), course.times_back)] = @draft.edits
        @draft.edits.push((course.label, design))
      }
      :work(_) => {}
      :save => {
        if course.coming_setback() is not none { return false }
        course.saves += 1
        course.after_save = at + 1
        course.saved_draft = @draft
      }
      :reject => return false
      :call(jobs) => if not jobs.any(child => @tries_succeed(child, edit course)) { return false }
    }
  }

  true
}

fn Model.tries_succeed(edit self, job: Job, edit parent: Course) -> Bool {
  for _ in 0..@tries {
    if parent.coming_setback()?.calls == parent.calls.size { return false }
    parent.calls.push(job.name)
    label = "{parent.label}/{job.name}#{parent.calls.count(name => name == job.name)}"
    fault: Failure? = copy @faults.get(label)
    expect fault != :refused or parent.is_orphan

    snapshot = copy @draft
    is_orphan = parent.is_orphan or fault is not none or @undone.has(label)
    if @succeeds(job, label, is_orphan) and fault is none { return true }
    @draft = snapshot
    if fault is none or fault == :refused { return false }
  }

  false
}
