// What one of a batch's reports tells the batch.
//
// The report's arguments have its row of the plan, and its file 3 is the connection to the server
// that the batch made for it. It prints News to its standard output.
import bytes { Bytes }
import ./batch_outcome { Outcome, Save }

pub type News =
  | has_command(Bool)  // Its command is about to start, or has gone.
  | saving(Save)       // It's about to save its result.
  | ended(Outcome)     // This comes last, unless it's killed.

pub News is Bytes
