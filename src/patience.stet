// The user's settings for how a parent waits on its children.
import ./plan { Millis }

// A parent asks after its child this many times, with no answer, before it cancels it.
pub const probes_per_timeout = 5

pub type Tries = u32 where it >= 1
pub type Timeout = Millis where it >= 1

// How long a parent waits on a silent vault, and how often it tries a task that a fault has ended.
pub data Patience { timeout: Timeout = 200, tries: Tries = 3 }

pub fn Patience.resend_interval(self) -> Millis { @timeout.ceil_div(probes_per_timeout) }
