// Finds a part's latest edit, and takes out a branch's edits, without going through all the work
// that came before. Each method is given the list of edits that the index describes.
import ./attempts { Attempt, Edit }

data Entry {
  previous: Size?,  // Where the last edit of the same part before this one is.
  ceiling: Size,    // The highest task that this edit, or any earlier one, was made under.
}

pub type EditIndex { entries: List<Entry>, latest: Map<Text, Size> }

pub spec fn EditIndex.describes(self, edits: [Edit]) -> Bool {
  opaque

  @entries.size == edits.size
    and (every part: Text { is_latest(@latest.get(part), edits, part, edits.size) })
    and (every at, entry in @entries { is_latest(entry.previous, edits, edits[at].part, at) })
    and every at, entry in @entries {
      every earlier in 0..at + 1 {
        every step in edits[earlier].author.path { step.task <= entry.ceiling }
      }
    }
}

// `found` is where the part's last edit is, among the first `count`.
spec fn is_latest(found: Size?, edits: [Edit], part: Text, count: Int) -> Bool {
  count <= edits.size
    and (if found is some(at) { at < count and edits[at].part == part })
    and every later in 0..count {
      if edits[later].part == part { found is some(at) and later <= at }
    }
}

pub fn EditIndex.new() -> EditIndex {
  claim result.describes([])

  EditIndex { entries: [], latest: Map() }
}

pub fn EditIndex.find_latest(self, edits: [Edit], part: Str) -> Size? {
  proved require @describes(edits)

  claim result == edits.find_last_where(made => made.part == part)

  @latest.get(part)
}

// How many of the first edits are sure not to be this branch's. A failure is quick only if that's
// all that were made before the branch began, so tasks have to run in rising order.
//
// `Plan.is_ordered` claims that of siblings. It holds for their descendants too, because the parser
// numbers tasks in the order of their lines, but that part is only tested.
pub fn EditIndex.count_before(self, edits: [Edit], branch: Attempt) -> Size {
  proved require @describes(edits)

  claim result <= edits.size and every at in 0..result { not edits[at].author.is_within(branch) }

  task = branch.last_try().task
  last = @entries.find_last_where(entry => entry.ceiling < task) else return 0
  last + 1
}

pub fn EditIndex.push(edit self, edit edits: List<Edit>, take made: Edit) {
  proved require @describes(edits)

  claim edits == old edits + [made] and @describes(edits)

  ceiling = max(@entries.last()?.ceiling else 0, made.author.highest_task())
  @entries.push(Entry { previous: @latest.get(made.part), ceiling })
  @latest[made.part] = edits.size
  edits.push(made)
}

// Takes out the edits that match, none of which comes before `from`, and returns them.
pub fn EditIndex.remove(
  edit self,
  edit edits: List<Edit>,
  from: Size,
  matches: fn(Edit) -> Bool,
) -> List<Edit> {
  proved require @describes(edits), from <= edits.size
  proved require every at in 0..from { not matches(edits[at]) }

  claim edits == (old edits).filter(made => not matches(made)) and @describes(edits)
  claim result == (old edits).filter(made => matches(made))

  offset = edits[from..].find_where(made => matches(made)) else return []
  first = from + offset
  later = @split_off(edit edits, first)
  var removed = List<Edit>()
  for at, made in take later {
    invariant edits == (old edits)[..first + at].filter(each => not matches(each))
    invariant removed == (old edits)[..first + at].filter(each => matches(each))
    invariant @describes(edits)

    if matches(made) { removed.push(made) } else { @push(edit edits, made) }
  }

  removed
}

fn EditIndex.split_off(edit self, edit edits: List<Edit>, count: Size) -> List<Edit> {
  proved require @describes(edits), count <= edits.size

  claim edits == (old edits)[..count] and result == (old edits)[count..] and @describes(edits)

  for at in reverse count..edits.size {
    invariant every part: Text { is_latest(@latest.get(part), edits, part, at) }

    match @entries[at].previous {
      some(previous) => @latest[edits[at].part] = previous
      none => _ = @latest.swap_remove(edits[at].part)
    }
  }

  @entries.truncate(count)
  edits.split_off(count)
}
