// A program and its arguments, which the user gave as the export or as a report's command.
import bytes { Bytes }
import children { Children }
import exec

// How long a program has to clean up, between SIGTERM and SIGKILL.
pub const grace = 2s

// A program may be a script or a pipeline, so stopping it has to stop all that it started. When it
// exits by itself, those get a moment to follow.
const group: exec.ProcessGroup = :tree(grace)

// The key of the one child in the set that `start` returns.
pub const key = 0

pub data UserCommand { program: Text, arguments: List<Text> }

pub UserCommand is Bytes

// Returns a set with just this program in it. A failure to start shows up as its exit.
pub fn UserCommand.start(self, options: exec.Start) -> Children<Int> {
  started = exec.start(exec.any_program(@program, @arguments), exec.Start { ..options, group })
  var process = Children<Int>.new(max_queued_bytes: 0)
  if not process.add(key, started, stop: exec.StopOptions { grace }) { panic("the set is new") }
  process
}

// It exited with 0 by itself, and left no process behind that may have had more to print.
pub spec fn ended_cleanly(run: exec.RunResult) -> Bool { run.status is :exited(0) and run.complete }

pub spec fn has_seen_clean_exit() -> Bool {
  any Children<Int>.next(_) returned event {
    event is some(:exited(_, exit)) and ended_cleanly(exit)
  }
}

// Returns why a program's output can't be trusted, or none if it succeeded.
pub fn failure_of(run: exec.RunResult) -> Text? {
  claim (result is none) == ended_cleanly(run)

  match run.status {
    :exited(0) if run.complete => none
    :exited(0) => "left a process running"
    :exited(code) => "exited with code {code}"
    :killed(signal) => "was killed by signal {signal}"
    :not_runnable => "isn't a program"
    :failed(cause) => "couldn't be run: {cause}"
    :needs_terminal => "tried to use the terminal"
    :timed_out | :too_large | :canceled => "was stopped"
  }
}
