// Reads a plan, simulates its change, and prints what survived.
import cli
import io
import system
import ./network { Conditions, Delay, LossPercent, Percent }
import ./parser
import ./patience { Patience, Timeout, Tries }
import ./report
import ./simulation { Deadline }

// Simulates a tree of nested transactions across vaults, and prints the surviving edits and the
// part revisions. Exits with 0 if the change commits, and with 1 if it aborts.
data Options {
  file: cli.File?,          // the plan, or else standard input
  seed: u64 = 1,            // decides the fate of each packet
  delay: Delay = 10,        // a packet takes from 1 to this many milliseconds
  loss: LossPercent = 0,    // the percentage of packets that are lost
  duplicates: Percent = 0,  // the percentage of packets that are sent twice
  timeout: Timeout = 200,   // how many milliseconds a parent waits on a silent vault
  tries: Tries = 3,         // how often to try a subtransaction that crashes or goes silent
  deadline: Deadline?,      // the vaults give up this many milliseconds after the start
  trace: Bool,              // first print what each vault did, in order
}

Options is cli.Cli { file as "PLAN", deadline as "--deadline MS" }

table Exit    | code: u8 {
  committed   | 0
  aborted     | 1
  bad_input   | 2
  output_lost | 3
}

fn read_input(file: cli.File?) -> List<u8> {
  reader = io.reader_or_stdin(file?.path())
  reader.read_all()
}

fn complain(exit: Exit, message: Str) -> u8 {
  io.report(exit.code, "changetree: {system.unquoted_line(message)}")
}

fn main() -> u8 {
  options = cli.read<Options>("changetree") catch e { return cli.report(e) }
  input = read_input(options.file) catch e { return complain(:bad_input, "{e}") }
  text = input.utf8() else return complain(:bad_input, "the plan isn't UTF-8")
  plan = parser.parse(text.trim_prefix("\u{feff}")) catch e {
    return complain(:bad_input, match e {
      :bad_line(number, problem) => "line {number}: {problem}"
      :no_change => "the plan has no line `change NAME on VAULT`"
    })
  }

  conditions = Conditions {
    seed: options.seed,
    max_delay: options.delay,
    loss: options.loss,
    duplicates: options.duplicates,
  }

  patience = Patience { timeout: options.timeout, tries: options.tries }
  outcome = simulation.run(plan, conditions, patience, options.deadline)
  io.with_stdout(add => {
    if options.trace { add(report.timeline(plan, outcome) + "\n") }
    add(report.summary(plan, outcome))
  }) catch e {
    return complain(:output_lost, "the output is incomplete: {e.text()}")
  }

  if outcome.decision is :commit(_) { Exit.committed.code } else { Exit.aborted.code }
}
