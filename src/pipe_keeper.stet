// A second process that holds a pipe's write end open, for a moment longer than this one lives.
//
// When a report is killed, the system closes its pipes before its command is killed in turn.
// Without a keeper, the command could take that for the end of its rows.
import error
import exec
import net
import tasks
import ./command

pub type PipeKeeper { process: exec.Child }

pub fn PipeKeeper.start(write_end: net.Conn) -> PipeKeeper {
  options = exec.Start {
    output: :conn(write_end.id()),
    input_permit: exec.any_input(),
    group: :tree(0s),
    // If this process dies, the keeper gets a signal that does nothing, and is only killed later.
    parent_death_signal: :cont,
    ends_group: :after(command.grace),
  }

  match exec.start("/proc/self/exe --keep-pipe", options) {
    :started(process) => PipeKeeper { process }
    :not_runnable => panic("this program can be run")
    :failed(cause) => fail error.other("couldn't start a helper for the report's command: {cause}")
  }
}

// The pipe ends once the keeper has died, however long that takes on a busy machine.
pub fn PipeKeeper.let_go(self) {
  if Exec.signal(@process, :kill, group: true) is :failed(cause) {
    fail error.other("couldn't stop the helper for the report's command: {cause}")
  }
}

// Whether this process was started to be a keeper.
pub fn is_this_process() -> Bool { Env.args() is [argument] and argument == "--keep-pipe" }

pub fn hold_until_killed() { _ = tasks.sleep(forever) }
