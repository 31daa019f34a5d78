// What the examples in several test files share. `run_tool` is in main.tests, since it needs main.

// A plan begins with some of these. The first has no parts.
pub const bare_office = "vault office\n"
pub const office = "vault office\n  part assembly r12 gearbox\n"
pub const gears = "vault gears\n  part pinion r3 spur\n"
pub const housings = "vault housings\n  part case r7 cast iron\n"
