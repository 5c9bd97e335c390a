// The helper's process, which runs a report's command and stops it. It outlives a report that's
// killed, so that even then, the command never takes the rows so far for all of them.
import children { Children }
import exec
import net
import tasks
import ./cleanup_time
import ./helper_protocol { Failure, Order }
import ./link { Link }
import ./protocol
import ./signals
import ./stages { Stopper }
import ./user_command

// Whether this process was started to be a helper.
pub fn is_this_process() -> Bool { Env.args() is [argument] and argument == "--keep-command" }

// This is the whole of the helper's process. It returns its exit code.
pub fn run() -> u8 {
  claim if result == 0 { user_command.has_seen_clean_exit() }

  // It only fails if the report has gone, and then there's nobody to tell.
  has_succeeded = signals.while_ignored(() => run_command()) catch _ { false }
  if has_succeeded { 0 } else { 1 }
}

fn run_command() -> Bool {
  claim if succeeds and result { user_command.has_seen_clean_exit() }

  :ok(connection) = Exec.inherited("3") else fail protocol.BadMessage {}
  var link = Link.new(connection)
  some(:run(command)) = link.next<Order>() else fail protocol.BadMessage {}
  options = exec.Start { input: :inherit, output: :inherit, error: :inherit }
  var running = RunningCommand { process: command.start(options), stopper: Stopper.new() }
  exit = running.obey(edit link) else return false
  reason = user_command.failure_of(exit) else return true
  link.send(Failure { reason })
  false
}

type RunningCommand { process: Children<Int>, stopper: Stopper }

// Returns how the command exited, or none if it had to be killed.
fn RunningCommand.obey(edit self, edit link: Link) -> exec.RunResult? {
  claim if result is some(exit) and user_command.ended_cleanly(exit) {
    user_command.has_seen_clean_exit()
  }

  write_end = Exec.inherited("4")
  var is_stopping = false
  loop {
    event = tasks.cancel_when_with(
      edit @process,
      () => next_event(edit link, is_stopping),
      (edit process) => process.wait(),
    )

    if @process.next() is some(:exited(_, exit)) { return exit }
    match event {
      :order(:end_input) => if write_end is :ok(pipe) { Net.close(pipe) }
      :order(:stop) => {
        @stopper.terminate(@child())
        is_stopping = true
      }
      :order(:run(_)) => panic("a helper runs one command")
      :time_up => if not @stopper.end_stuck_stages() { break }
      :report_gone => break
    }
  }

  @stopper.kill(@child())
  @process.stop_all()
  none
}

fn RunningCommand.child(self) -> exec.ChildId {
  @process.child(user_command.key) else panic("it hasn't exited")
}

// `time_up` means that a stopped command has had its time to clean up.
type Event = order(Order) | time_up | report_gone

// If this is canceled, the command has exited, and its answer doesn't matter.
fn next_event(edit link: Link, is_stopping: Bool) -> Event {
  if not is_stopping { return next_from_report(edit link) }

  (event, is_time_up) = tasks.race(() => next_from_report(edit link), cleanup_time.wait)
  if is_time_up and event is not :order(_) { :time_up } else { event }
}

fn next_from_report(edit link: Link) -> Event {
  order = link.next<Order>() catch _ { none }
  :order(order else return :report_gone)
}
