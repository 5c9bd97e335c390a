// What SIGINT, SIGTERM and SIGHUP do. No other module catches them, and each process chooses here:
// - The server catches them for as long as it runs, and then exits normally.
// - A lone report only catches them while it has something to clean up. At other times they end it
//   directly, even if it's stuck on its output.
// - A batch catches them while it runs its reports, and then ends by any that came.
// - A batch's report catches them throughout, so that it can say how it ended.
// - A command's helper ignores them, and waits for its report's order.
import sockets
import tasks
import unix
import ./proc
import ./user_command

const stopping: [unix.SignalKind] = [:term, :int, :hup]
const time_to_stop = user_command.grace * 3

// How long work may go on, once a signal has canceled it.
pub type Patience =
  | brief    // The signal ends the program after `time_to_stop`, or at a second Ctrl-C.
  | endless  // Neither ends it, since a busy machine may take any time to stop a report's command.

// The program is about to end by a signal, which isn't worth a message.
pub data Interrupted {}

// Runs `work`, which a signal cancels. Returns its result, and the signal if one came.
pub fn until_stopped<R: Owned, E>(
  patience: Patience,
  work: fn() -> R fails E,
) -> (R, unix.SignalKind?) {
  match patience {
    :brief => sockets.until_signal(stopping, time_to_stop, work)
    :endless => until_stopped_endlessly(work)
  }
}

// until_signal ends the program at a second SIGINT, whatever its limit. So that signal goes to a
// queue, unless it's ignored, since a queue would catch it even then.
fn until_stopped_endlessly<R: Owned, E>(work: fn() -> R fails E) -> (R, unix.SignalKind?) {
  if is_ignored(:int) { return sockets.until_signal(stopping, forever, work) }

  var interrupt: unix.SignalKind? = none
  (result, received) = sockets.until_signal([:term, :hup], forever, () => {
    sockets.receive_signals([:int], queue => {
      done = tasks.cancel_when_with(edit interrupt, work, (edit first) => first = queue.next())
      interrupt = interrupt else queue.next(wait: 0s)
      done
    })
  })

  (result, received else interrupt)
}

// A signal cancels `work`, and ends the program once that has cleaned up. Keep any write to a pipe
// outside this, since a cancel doesn't interrupt one, and a signal that isn't caught does.
pub fn with_cleanup<R: Owned, E>(patience: Patience, work: fn() -> R fails E) -> R {
  (result, received) = until_stopped(patience, () => {
    some(work()) catch e {
      if tasks.is_canceled() { none } else { fail e }
    }
  })

  if received is some(signal) {
    Signals.exit_with_signal(signal)
    fail Interrupted {}
  }

  result else panic("only a signal cancels it")
}

// Runs the program's last step, which no signal cancels. If one was `received` earlier, or comes
// meanwhile, the step has `time_to_stop`, and the program ends by that signal.
pub fn finish_with<E>(received: unix.SignalKind?, last_step: fn() fails E) {
  (_, latest) = until_stopped(:brief, () => {
    // Stet only starts that time when a signal arrives, so an earlier one has to come again.
    if received is some(signal) { _ = ProcessControl.signal(Process.pid(), signal) }
    tasks.uncanceled(forever, last_step)
  })

  if (received else latest) is some(signal) { Signals.exit_with_signal(signal) }
}

pub fn while_ignored<R: Owned, E>(work: fn() -> R fails E) -> R {
  sockets.ignore_signals(stopping, work)
}

// The signal that a batch stops its reports with. They ignore whichever ones it does, so SIGTERM
// may not do. Ask before any signal comes, since a canceled task can't read /proc.
pub fn for_stopping_reports() -> unix.SignalKind {
  best_first: [unix.SignalKind] = [:term, :int, :hup]
  best_first.first_where(signal => not is_ignored(signal)) else :term
}

// Whether this process was started with the signal ignored, as SIGINT is after a script's &.
fn is_ignored(signal: unix.SignalKind) -> Bool {
  proc.lists_signal(proc.status_of(Process.pid()), "SigIgn", signal)
}
