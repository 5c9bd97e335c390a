// A second process, which runs a report's command and stops it. It outlives a report that's killed,
// so that even then, the command never takes the rows so far for all of them.
//
// Its standard streams are the command's. File 3 is a connection to the report, and file 4 is the
// write end of the command's input.
import bytes { Bytes }
import children { Children }
import error
import exec
import net
import sockets
import tasks
import ./cleanup_time
import ./link { Link }
import ./user_command { UserCommand }
import ./protocol
import ./signals
import ./stages { Stopper }

// What the report tells its helper. If their connection ends, the command is killed.
type Order = run(UserCommand) | end_input | stop

Order is Bytes

// The helper only exits with 0 if its command has ended cleanly. If that fails, it first says why.
data Failure { reason: Text }

Failure is Bytes

// The report's end of that connection.
pub type Helper { link: Link }

// The set has just the helper's process, whose output is the command's.
pub fn start(
  command: UserCommand,
  read_end: net.Conn,
  write_end: net.Conn,
) -> (Helper, Children<Int>) {
  :ok(near_end, far_end) = Sockets.pair() else fail error.other("couldn't make a socket")
  options = exec.Start {
    input: :conn(read_end.id()),
    output: :pipe,
    error: :inherit,
    extra_fds: [far_end.id(), write_end.id()],
    input_permit: exec.any_input(),
    group: :new_group,
    parent_death_signal: :hup,  // It ignores this, which comes in place of SIGKILL.
  }

  started = exec.start("/proc/self/exe --keep-command", options)
  if started is :failed(cause) {
    fail error.other("couldn't start a helper for the report's command: {cause}")
  }

  // Only an order stops it, and a busy machine may take any time over that.
  stop = exec.StopOptions { signal: :cont, grace: forever }
  var process = Children<Int>.new(max_queued_bytes: 0)
  if not process.add(user_command.key, started, stop: stop) { panic("the set is new") }
  helper = Helper { link: Link.new(near_end) }
  helper.order(:run(copy command))
  (helper, process)
}

fn Helper.order(self, order: Order) {
  // If the helper has gone, its exit says why.
  tasks.uncanceled(forever, () => @link.send(order)) catch _ {}
}

// Call this after the last row, and close the write end too.
pub fn Helper.end_input(self) { @order(:end_input) }

// Returns once the command has gone, with all that it started.
pub fn Helper.stop(self, edit process: Children<Int>) {
  @order(:stop)
  process.stop_all()
}

// Given how the helper exited, returns why its command failed, or none if that succeeded.
pub fn Helper.failure_of(edit self, exit: exec.RunResult) -> Text? {
  own_failure = try user_command.failure_of(exit)
  told = tasks.uncanceled(forever, () => @link.next<Failure>()) catch _ { none }
  told?.reason else "had a helper that {own_failure}"
}

// Whether this process was started to be a helper.
pub fn is_this_process() -> Bool { Env.args() is [argument] and argument == "--keep-command" }

// This is the whole of the helper's process. It returns its exit code.
pub fn run() -> u8 {
  claim if result == 0 { user_command.has_seen_clean_exit() }

  // It only fails if the report has gone, and then there's nobody to tell.
  has_succeeded = sockets.ignore_signals(signals.stopping, () => run_command()) catch _ { false }
  if has_succeeded { 0 } else { 1 }
}

fn run_command() -> Bool {
  claim if succeeds and result { user_command.has_seen_clean_exit() }

  :ok(connection) = Exec.inherited("3") else fail protocol.BadMessage {}
  var link = Link.new(connection)
  some(:run(command)) = link.next<Order>() else fail protocol.BadMessage {}
  options = exec.Start { input: :inherit, output: :inherit, error: :inherit }
  var running = RunningCommand { process: command.start(options), stopper: Stopper.new() }
  exit = running.obey(edit link) else return false
  reason = user_command.failure_of(exit) else return true
  link.send(Failure { reason })
  false
}

type RunningCommand { process: Children<Int>, stopper: Stopper }

// Returns how the command exited, or none if it had to be killed.
fn RunningCommand.obey(edit self, edit link: Link) -> exec.RunResult? {
  claim if result is some(exit) and user_command.ended_cleanly(exit) {
    user_command.has_seen_clean_exit()
  }

  write_end = Exec.inherited("4")
  var is_stopping = false
  loop {
    (order, is_time_up) = tasks.cancel_when_with(
      edit @process,
      () => next_order(edit link, is_stopping),
      (edit process) => process.wait(),
    )

    if @process.next() is some(:exited(_, exit)) { return exit }
    child = @process.child(user_command.key) else panic("it hasn't exited")
    match order {
      some(:end_input) => if write_end is :ok(pipe) { Net.close(pipe) }
      some(:stop) => {
        @stopper.terminate(child)
        is_stopping = true
      }
      some(:run(_)) => panic("a helper runs one command")
      none => if not (is_time_up and @stopper.end_stuck_stages()) {
        @stopper.kill(child)
        @process.stop_all()
        return none
      }
    }
  }
}

// Returns the order, and whether a stopped command's time is up. With neither, the report has gone.
fn next_order(edit link: Link, is_stopping: Bool) -> (Order?, Bool) {
  if not is_stopping {
    return (link.next<Order>() catch _ { none }, false)
  }

  tasks.race(() => link.next<Order>() catch _ { none }, cleanup_time.wait)
}
