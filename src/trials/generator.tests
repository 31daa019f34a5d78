// Draws random change trees, and writes them out as the lines of a plan.
import random

pub const vault_count = 3
pub const parts_per_vault = 2

pub data Job { name: Text, vault: Int, actions: List<Action> }

pub type Action = revise(part: Text, design: Text) | work(Int) | save | reject | call(List<Job>)

// Every job and every design gets a name of its own.
pub data Generator { rng: random.Rng, has_saves: Bool, names: Int = 0 }

fn Generator.name(edit self) -> Text {
  @names += 1
  "n{@names}"
}

pub fn Generator.job(edit self, depth: Int) -> Job {
  vault = @rng.below(vault_count)
  var actions = List<Action>()
  if @has_saves and @rng.chance(0.4) { actions.push(:save) }
  for _ in 0..@rng.between(1, 4) {
    actions.push(match @rng.below(if depth < 3 { 6 } else { 3 }) {
      0 | 1 => :revise("p{vault}-{@rng.below(parts_per_vault)}", @name())
      2 => :work(@rng.below(150))
      else => :call(List.filled_by(@rng.between(1, 3), _ => @job(depth + 1)))
    })

    if @has_saves and @rng.chance(0.5) {
      // A crash needs time to erase a child's edit before it's saved.
      if actions.last() is some(:call(_)) { actions.push(:work(@rng.below(400))) }
      actions.push(:save)
    }
  }

  if @rng.below(if depth == 0 { 20 } else { 5 }) == 0 { actions.push(:reject) }
  Job { name: @name(), vault, actions }
}

pub fn Job.text(self, keyword: Str, indent: Str) -> Text {
  var text = "{indent}{keyword} {@name} on v{@vault}\n"
  for action in @actions {
    match action {
      :revise(part, design) => text += "{indent} edit {part} {design}\n"
      :work(length) => text += "{indent} work {length}\n"
      :save => text += "{indent} save\n"
      :reject => text += "{indent} reject no good\n"
      :call(jobs) => for at, job in jobs {
        text += job.text(if at == 0 { "try" } else { "or" }, "{indent} ")
      }
    }
  }

  text
}
