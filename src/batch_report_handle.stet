// How a batch starts one of its reports, and follows its News. This runs in the batch's process.
import exec { any_argument }
import net
import ./batch_outcome { Outcome, Save, interrupted, settle }
import ./batch_report_protocol { News }
import ./plan { PlannedReport }
import ./protocol
import ./retry { Retries }
import ./user_command

pub fn start(
  socket: Path,
  planned: PlannedReport,
  out: Str,
  retries: Retries,
  connection: net.Conn,
) -> exec.StartResult {
  names = any_argument(zero_or_one(planned.columns))
  shell_command = any_argument(zero_or_one(planned.shell_command))
  exec.start(
    "/proc/self/exe batch-report --socket={any_argument(socket)} --out={any_argument(out)} --name={any_argument(planned.name)} --retries={retries} --columns={names} --shell-command={shell_command}",
    exec.Start {
      extra_fds: [connection.id()],
      input_permit: exec.any_input(),
      output: :pipe,
      error: :inherit,
    },
  )
}

fn zero_or_one(value: Str?) -> List<Text> { [copy (value else return [])] }

// What the batch has heard from one report's process.
pub type Heard {
  unread: List<u8> = [],
  pub readonly has_command: Bool = false,
  begun: Save? = none,
  outcome: Outcome? = none,
}

pub fn Heard.new() -> Heard { Heard {} }

pub fn Heard.add(edit self, printed: [u8]) {
  @unread.extend(printed)
  while (protocol.take_message<News>(edit @unread) catch _ { none }) is some(news) {
    match take news {
      :has_command(is_running) => @has_command = is_running
      :saving(save) => @begun = save
      :ended(outcome) => @outcome = outcome
    }
  }
}

// Works out how the report ended, once its process has.
pub fn Heard.outcome_of(self, run: exec.RunResult, out: Path) -> Outcome {
  if @outcome is some(outcome) { return outcome }

  // The batch killed it, or SIGHUP, SIGINT or SIGTERM came before it was listening for them.
  if run.status is :timed_out | :canceled | :killed(1 | 2 | 15) {
    return settle(interrupted, @begun, out)
  }

  settle(
    :failed("the report {user_command.failure_of(run) else "didn't say how it ended"}"),
    @begun,
    out,
  )
}
