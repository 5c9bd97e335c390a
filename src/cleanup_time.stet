// Counts the time that a stopped command has had to clean up. On an idle machine that goes by the
// clock. On a busy one, it passes more slowly while the command has to share the processors.
//
// This is for the helper's process, which has no other command.
import tasks
import unix
import ./proc
import ./user_command

// The time is counted in steps, so that if the whole machine pauses, that only uses up one.
const steps = 20
const step = user_command.grace / steps

// However busy the machine is, a command mustn't go on for ever.
const max_slowdown = 10

// Returns true once the command has had its whole time, or false if the task is canceled first.
pub fn wait() -> Bool {
  for _ in 0..steps {
    if tasks.sleep(step) is not :woke { return false }
    extra = extra_time(proc.runnable_threads(), Process.cpu_count())
    if extra > 0s and is_command_busy() and tasks.sleep(extra) is not :woke { return false }
  }

  true
}

// How much longer a thread takes to get a step's worth of a processor, when that many want one.
fn extra_time(threads: Int, processors: Int) -> Duration {
  step * threads.clamp(processors, processors * max_slowdown) / processors - step
}

fn is_command_busy() -> Bool {
  var unvisited = proc.children_of(Process.pid()).flat_map(proc.children_of)
  while unvisited.pop() is some(process) {
    if proc.is_busy(process) { return true }
    unvisited.append(proc.children_of(process))
  }

  false
}
