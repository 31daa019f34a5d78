// What the examples in several test files share. `run_tool` is in main.tests, since it needs main.
import ./network { Conditions }
import ./parser
import ./patience { Patience, Tries }
import ./report
import ./simulation

// A plan begins with some of these. The first has no parts.
pub const bare_office = "vault office\n"
pub const office = "vault office\n  part assembly r12 gearbox\n"
pub const gears = "vault gears\n  part pinion r3 spur\n"
pub const housings = "vault housings\n  part case r7 cast iron\n"
pub const three_vaults = office + gears + housings

// What `--trace --delay 1` prints for a change on these three vaults, with single spaces.
pub fn printed(change: Str, tries: Tries = 3) -> List<Text> {
  plan = parser.parse(three_vaults + change)
  outcome = simulation.run(plan, Conditions { max_delay: 1 }, Patience { tries })
  text = report.timeline(plan, outcome) + report.summary(plan, outcome)
  text.lines().map(line => line.words().list().join(" "))
}
