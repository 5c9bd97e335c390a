// How a report starts its command's helper, and gives it orders. This runs in the report's process.
import children { Children }
import error
import exec
import net
import sockets
import tasks
import ./helper_protocol { Failure, Order }
import ./link { Link }
import ./user_command { UserCommand }

pub type HelperHandle { link: Link }

// The set has just the helper's process, whose output is the command's.
pub fn start(
  command: UserCommand,
  read_end: net.Conn,
  write_end: net.Conn,
) -> (HelperHandle, Children<Int>) {
  :ok(near_end, far_end) = Sockets.pair() else fail error.other("couldn't make a socket")
  options = exec.Start {
    input: :conn(read_end.id()),
    output: :pipe,
    error: :inherit,
    extra_fds: [far_end.id(), write_end.id()],
    input_permit: exec.any_input(),
    group: :new_group,
    parent_death_signal: :hup,  // It ignores this, which comes in place of SIGKILL.
  }

  started = exec.start("/proc/self/exe --keep-command", options)
  if started is :failed(cause) {
    fail error.other("couldn't start a helper for the report's command: {cause}")
  }

  // Only an order stops it, and a busy machine may take any time over that.
  stop = exec.StopOptions { signal: :cont, grace: forever }
  var process = Children<Int>.new(max_queued_bytes: 0)
  if not process.add(user_command.key, started, stop: stop) { panic("the set is new") }
  handle = HelperHandle { link: Link.new(near_end) }
  handle.order(:run(copy command))
  (handle, process)
}

fn HelperHandle.order(self, order: Order) {
  // If the helper has gone, its exit says why.
  tasks.uncanceled(forever, () => @link.send(order)) catch _ {}
}

// Call this after the last row, and close the write end too.
pub fn HelperHandle.end_input(self) { @order(:end_input) }

// Returns once the command has gone, with all that it started.
pub fn HelperHandle.stop(self, edit process: Children<Int>) {
  @order(:stop)
  process.stop_all()
}

// Given how the helper exited, returns why its command failed, or none if that succeeded.
pub fn HelperHandle.failure_of(edit self, exit: exec.RunResult) -> Text? {
  own_failure = try user_command.failure_of(exit)
  told = tasks.uncanceled(forever, () => @link.next<Failure>()) catch _ { none }
  told?.reason else "had a helper that {own_failure}"
}
