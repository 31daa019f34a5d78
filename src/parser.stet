// Reads a plan from its text. README.md describes the format.
import unicode
import ./attempts { Revision }
import ./plan { Millis, Outage, OutageKind, Plan, Step, Task, VaultPlan }

pub type ParseError = bad_line(number: Int, problem: Text) | no_change

type Problem { message: Text }

// A line that the lines indented below it belong to.
data Block { owner: Owner, indent: Size, body_indent: Size? = none }
type Owner = vault(Size) | task(Size)

type Parser {
  plan: Plan = Plan {},
  blocks: List<Block> = [],
  child_names: Set<(Size, Text)> = Set(),  // Each child's parent, and its name as it's printed.
}
  claim @plan.is_ordered()
  claim every task in @plan.tasks {
    every step in task.steps {
      if step is :call(alternatives) {
        every child in alternatives { child < @plan.tasks.size }
      }
    }
  }

pub fn parse(text: Str) -> Plan {
  claim if succeeds { result.is_ordered() }

  var parser = Parser {}
  for index, line in text.lines() {
    if line.is_blank() or line.trim_start().starts_with("#") { continue }
    parser.read_line(line) catch e { fail ParseError.bad_line(index + 1, e.message) }
  }

  if parser.plan.tasks.is_empty() { fail ParseError.no_change }
  parser.plan
}

fn Parser.read_line(edit self, line: Str) {
  indent = line.size - line.trim_start().size
  if line.bytes[..indent].any(byte => byte != ' ') {
    fail Problem { message: "indent with spaces only" }
  }

  words = line.words().list()
  if words.has("#") {
    fail Problem {
      message: "a comment needs a line of its own, so a lone `#` can't be on this one",
    }
  }

  opened = match @owner_at(indent) {
    none => @read_declaration(words)
    some(:vault(vault)) => {
      @read_part(vault, words)
      none
    }
    some(:task(task)) => @read_step(task, words)
  }

  if opened is some(owner) { @blocks.push(Block { owner, indent }) }
}

// Closes the blocks that end before a line with this indent, and returns the one that it's in.
fn Parser.owner_at(edit self, indent: Size) -> Owner? {
  while @blocks.last() is some(block) and block.indent >= indent { _ = @blocks.pop() }

  misaligned = Problem { message: "this line's indent doesn't match the lines above it" }
  if @blocks.is_empty() {
    if indent > 0 { fail misaligned }
    return none
  }

  edit block = @blocks[@blocks.size - 1]
  if block.body_indent is some(expected) and expected != indent { fail misaligned }
  block.body_indent = indent
  block.owner
}

// Returns the block that the line opens, if any.
fn Parser.read_declaration(edit self, words: [Str]) -> Owner? {
  match words {
    ["vault", name] => {
      if @plan.vaults.any(vault => vault.name == name) {
        fail Problem { message: "there's already a vault named {name}" }
      }

      @plan.vaults.push(VaultPlan { name })
      :vault(@plan.vaults.size - 1)
    }
    ["change", name, "on", vault] => {
      if not @plan.tasks.is_empty() { fail Problem { message: "a plan has only one change" } }
      :task(@add_task(name, vault))
    }
    [word, vault, "at", start, "for", length] if OutageKind.from_name(word) is some(kind) => {
      @plan.outages.push(Outage {
        kind,
        vault: @find_vault(vault),
        start: read_millis(start),
        length: read_millis(length),
      })

      none
    }
    else => fail Problem {
      message: "expected `vault NAME`, `change NAME on VAULT`, `crash VAULT at MS for MS` or "
        + "`isolate VAULT at MS for MS`",
    }
  }
}

fn Parser.read_part(edit self, vault: Size, words: [Str]) {
  ["part", name, revision, _, ..] = words
    else fail Problem { message: "expected `part NAME REVISION DESIGN`" }

  if @holder_of(name) is some(holder) {
    fail Problem { message: "{holder} already has a part named {name}" }
  }

  number = read_number(revision.trim_prefix("r")) else fail Problem {
    message: "expected a revision from r0 to r4294967295, but found {revision}",
  }

  @plan.vaults[vault].parts[name] = Revision { number, design: words[3..].join(" ") }
}

// Returns the block that the line opens, if any.
fn Parser.read_step(edit self, task: Size, words: [Str]) -> Owner? {
  step: Step = match words {
    ["edit", part, _, ..] => {
      @check_part(task, part)
      :revise(part, words[2..].join(" "))
    }
    ["work", length] => :work(read_millis(length))
    ["save"] => :save
    ["save", ..] => fail Problem { message: "expected nothing after `save`" }
    ["reject", _, ..] => :reject(words[1..].join(" "))
    ["try", name, "on", vault] => {
      child = @add_child(task, name, vault)
      @plan.tasks[task].steps.push(:call([child]))
      return :task(child)
    }
    ["or", name, "on", vault] => {
      child = @add_child(task, name, vault)
      if edit @plan.tasks[task].steps.last() is some(:call(alternatives)) {
        alternatives.push(child)
        return :task(child)
      }

      fail Problem { message: "`or` has to follow a `try` or another `or`" }
    }
    else => fail Problem {
      message: "expected `edit PART DESIGN`, `work MS`, `save`, `reject REASON`, "
        + "`try NAME on VAULT` or `or NAME on VAULT`",
    }
  }

  @plan.tasks[task].steps.push(step)
  none
}

// A label joins the names down to an attempt with `/`, and numbers a retry with `#`. These rules
// keep any two attempts from having the same one.
fn Parser.add_child(edit self, parent: Size, name: Str, vault: Str) -> Size {
  if name.has('#') or name.has('/') {
    fail Problem { message: "a child's name can't hold `#` or `/`, but found {name}" }
  }

  // A report's tables print all control characters alike, and leave out direction marks.
  printed = unicode.format_table([[name]], [])
  if not @child_names.add((parent, printed)) {
    fail Problem { message: "{@plan.tasks[parent].name} already has a child named {name}" }
  }

  @add_task(name, vault)
}

fn Parser.add_task(edit self, name: Str, vault: Str) -> Size {
  @plan.tasks.push(Task { name, vault: @find_vault(vault) })
  @plan.tasks.size - 1
}

fn Parser.find_vault(self, name: Str) -> Size {
  @plan.vaults.find_where(vault => vault.name == name)
    else fail Problem { message: "no vault named {name} is declared above" }
}

fn Parser.holder_of(self, part: Str) -> Text? {
  @plan.vaults.first_where(vault => vault.parts.has(part))?.name
}

// A task can edit only the parts in the vault that it runs on.
fn Parser.check_part(self, task: Size, part: Str) {
  if @plan.vaults[@plan.tasks[task].vault].parts.has(part) { return }
  holder = @holder_of(part) else fail Problem { message: "no part named {part} is declared above" }
  fail Problem { message: "{part} is in {holder}, so edit it under `try NAME on {holder}`" }
}

fn read_number(word: Str) -> u32? { u32.of(try word.to_u64()) }

fn read_millis(word: Str) -> Millis {
  read_number(word)
    else fail Problem { message: "expected milliseconds from 0 to 4294967295, but found {word}" }
}
