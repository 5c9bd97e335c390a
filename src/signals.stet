// The signals that stop this program.
import sockets
import tasks
import unix
import ./user_command
import ./proc

pub const stopping: [unix.SignalKind] = [:term, :int, :hup]

// After a signal, how long work may take if it has no report's command to wait for.
pub const time_to_stop = user_command.grace * 3

// The program is about to end by a signal, which isn't worth a message.
pub data Interrupted {}

// A signal cancels `work`, and ends the program once that has cleaned up. Keep any write to a pipe
// outside this, since a cancel doesn't interrupt one, and a signal that isn't caught does.
pub fn with_cleanup<R: Owned, E>(limit: Duration, work: fn() -> R fails E) -> R {
  (result, received) = until_stopped(limit, () => {
    some(work()) catch e {
      if tasks.is_canceled() { none } else { fail e }
    }
  })

  if received is some(signal) {
    Signals.exit_with_signal(signal)
    fail Interrupted {}
  }

  result else panic("only a signal cancels it")
}

// Like `sockets.until_signal`. If there's no limit, a second Ctrl-C doesn't end the program either.
pub fn until_stopped<R: Owned, E>(
  limit: Duration,
  work: fn() -> R fails E,
) -> (R, unix.SignalKind?) {
  if limit != forever or is_ignored(:int) { return sockets.until_signal(stopping, limit, work) }

  // Unlike until_signal, a queue lets SIGINT come twice. It would catch one that's ignored, too.
  var interrupt: unix.SignalKind? = none
  (result, received) = sockets.until_signal([:term, :hup], forever, () => {
    sockets.receive_signals([:int], queue => {
      done = tasks.cancel_when_with(edit interrupt, work, (edit first) => first = queue.next())
      interrupt = interrupt else queue.next(wait: 0s)
      done
    })
  })

  (result, received else interrupt)
}

// Whether this process was started with the signal ignored, as SIGINT is after a script's &.
pub fn is_ignored(signal: unix.SignalKind) -> Bool {
  proc.lists_signal(proc.status_of(Process.pid()), "SigIgn", signal)
}
