// What a report and its command's helper tell each other.
//
// The helper's standard streams are the command's. Its file 3 is a Link to the report, and its
// file 4 is the write end of the command's input.
import bytes { Bytes }
import ./user_command { UserCommand }

// What the report tells its helper, beginning with `run`. If their link ends, the command is
// killed.
pub type Order = run(UserCommand) | end_input | stop

pub Order is Bytes

// The helper only exits with 0 if its command has ended cleanly. If that fails, it first says why.
pub data Failure { reason: Text }

pub Failure is Bytes
