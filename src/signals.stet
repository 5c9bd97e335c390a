// The signals that stop this program.
import sockets
import tasks
import unix
import ./command

pub const stopping: [unix.SignalKind] = [:int, :term, :hup]

// After a signal, the work needs long enough to stop the programs that it started.
pub const time_to_stop = command.grace * 3

// The program is about to end by a signal, which isn't worth a message.
pub data Interrupted {}

// A signal cancels `work`, and ends the program once that has cleaned up. Keep any write to a pipe
// outside this, since a cancel doesn't interrupt one, and a signal that isn't caught does.
pub fn with_cleanup<R: Owned, E>(work: fn() -> R fails E) -> R {
  (result, received) = sockets.until_signal(stopping, time_to_stop, () => {
    some(work()) catch e {
      if tasks.is_canceled() { none } else { fail e }
    }
  })

  if received is some(signal) {
    Signals.exit_with_signal(signal)
    fail Interrupted {}
  }

  result else panic("only a signal cancels it")
}
