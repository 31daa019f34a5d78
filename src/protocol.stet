// What nodes say to each other, and what a node asks of the world around it.
import ./attempts { Attempt, Edit, Share }
import ./coordinator { Decision }
import ./known_failures { Bulletin }
import ./plan { Millis }
import ./vault { Reply, Request }

pub data Packet {
  from: Size,
  to: Size,
  // Every failed branch that the sender knows of. So news of a failure reaches a vault no later
  // than any work that comes after it, and that work never sees the failed branch's edits.
  failures: Bulletin,
  message: Message,
}

pub type Message =
  | run(Attempt)  // Starts the attempt. A repeat only asks how it's doing.
  | status(Attempt, Status)
  | save(SaveId, Share)  // The edits that the receiver has yet to save, which may be none.
  | receipt(SaveId, Receipt)
  | request(Request)
  | reply(Reply)

pub type Status = running | succeeded(List<Edit>) | failed(Failure)

// An attempt numbers its saves as they begin, so a late receipt can't count for a later save.
pub data SaveId { attempt: Attempt, number: Int }

pub type Receipt =
  | saved
  | erased   // An edit is gone. If the save is still awaited, a crash has erased it.
  | refused  // The attempt is an orphan.

pub type Failure =
  | rejected(reason: Text)
  | out_of_alternatives
  | lost  // Its vault crashed.
  | erased(vault: Size)  // Its first save found that this vault had lost an edit.
  | silent  // Its vault stopped answering, so it may still be running.
  | refused  // It was canceled, or its vault was closed to work, before it could report.
  | undone  // Its parent went back to a save from before the call.

pub type Timer = resume(Attempt) | probe(child: Attempt) | ask_to_save(SaveId) | remind

pub type Effect = send(Packet) | set_timer(delay: Millis, Timer) | note(Event)

// These are only for the person who's watching. No rule depends on one.
pub type Event =
  | started(Attempt)
  | revised(Edit)
  | saved(Attempt)  // Its save is complete.
  | went_back(Attempt)
  | succeeded(Attempt)
  | failed(Attempt, Failure)
  | adopted(child: Attempt)            // Its parent took over its edits.
  | canceled(child: Attempt, Failure)  // Its parent canceled it.
  | orphan_stopped(Attempt)
  | undone(Edit)
  | swept
  | voted_yes
  | voted_no
  | decided(Decision)
  | gave_up_at_deadline  // The vault aborts without being asked to.
  | committed
  | aborted
  | crashed
  | restarted
