// One run of a report's own command. It reads the rows from a pipe, and what it prints is copied to
// a draft of the result.
import children { Children }
import error
import exec
import io
import net
import system
import tasks
import ./helper_handle { HelperHandle }
import ./retry { FailedTry }
import ./user_command { UserCommand }

// Whether the command was given all of its rows, or has to start over.
pub type Ending = complete | start_over

type Run { process: Children<Int>, state: RunState = :running }
type RunState = running | exited(exec.RunResult) | lost_output(io.Error)

// A run whose command has gone. `ending` is none if the run was over before `supply` was.
data Finished { helper: HelperHandle, state: RunState, ending: Ending? }

// Starts the command, and calls `supply` to write its input. Returns :complete only if the command
// read all of that and succeeded. If the command ends early, `supply` is interrupted.
// `has_command` is given true before the command starts, and false once it has gone.
pub fn run<E>(
  command: UserCommand,
  draft: io.File,
  has_command: fn(Bool),
  supply: fn(net.Conn) -> Ending fails E,
) -> Ending {
  claim if succeeds and result is :complete { user_command.has_seen_clean_exit() }

  // The read end stays open here too, to see afterward whether the command left any rows unread.
  :ok(read_end, write_end) = Exec.pipe() else fail error.other("couldn't make a pipe")
  has_command(true)
  var finished = run_until_gone(command, read_end, write_end, draft, supply) catch e {
    has_command(false)
    fail e
  }

  has_command(false)
  match finished.ending {
    some(:start_over) => :start_over
    some(:complete) if finished.state.is_success() and is_drained(read_end) => :complete
    some(:complete) | none => finished.state.explain(edit finished.helper)
  }
}

// The command has gone by the time that this returns or fails.
fn run_until_gone<E>(
  command: UserCommand,
  read_end: net.Conn,
  write_end: net.Conn,
  draft: io.File,
  supply: fn(net.Conn) -> Ending fails E,
) -> Finished {
  claim if succeeds and result.state.is_success() { user_command.has_seen_clean_exit() }

  var (helper, process) = helper_handle.start(command, read_end, write_end)
  var running = Run { process }

  // The input is only closed after the last row. A command that's being stopped mustn't see it
  // end, or it would take the rows so far for all of them.
  ending = tasks.cancel_when_with(
    edit running,
    () => {
      supplied = supply(write_end)
      if supplied is :complete {
        helper.end_input()
        Net.close(write_end)
        _ = tasks.sleep(forever)  // The command's exit cancels this.
      }

      some(supplied)
    },
    (edit watched) => watched.copy_output(draft),
  ) catch e {
    if running.state is :running {
      helper.stop(edit running.process)
      fail e
    }

    none
  }

  helper.stop(edit running.process)
  Finished { helper, state: running.state, ending }
}

// Returns when the command has exited, its output can't be kept or the task is canceled.
fn Run.copy_output(edit self, draft: io.File) {
  while @state is :running and not tasks.is_canceled() {
    @process.wait()
    while @state is :running and @process.next() is some(event) {
      match event {
        :output(_, output) => draft.add(output) catch e {
          if not tasks.is_canceled() { @state = :lost_output(e) }
          return
        }
        :exited(_, result) => @state = :exited(result)
        :error(_, _) | :writable(_) => panic("only the command's output is piped")
      }
    }
  }
}

fn is_drained(read_end: net.Conn) -> Bool {
  var unread = List<u8>()
  Net.read_some(read_end, edit unread, 1) is :closed
}

fn RunState.is_success(self) -> Bool {
  self is :exited(result) and user_command.failure_of(result) is none
}

// Fails with the reason that this run has no result.
fn RunState.explain(self, edit helper: HelperHandle) -> never {
  match self {
    :running => fail error.other("the report was interrupted")
    :lost_output(cause) => fail error.other("the result couldn't be kept: {cause}")
    :exited(result) => {
      reason = helper.failure_of(result) else "exited before it had read every row"
      fail FailedTry { cause: error.other("the report's command {system.unquoted_line(reason)}") }
    }
  }
}
