// One of a batch's reports. Like a lone report, it has a process to itself, so it can't hold up the
// others or use up their files. The batch starts it with its connection as file 3, and reads its
// Outcome from its output.
import bytes { Bytes }
import error
import exec { any_argument }
import io
import net
import tasks
import ./client { Client }
import ./columns { ColumnList }
import ./command { UserCommand }
import ./outbox { Tally }
import ./plan { PlannedReport }
import ./protocol
import ./report

pub type Outcome = saved(Tally) | failed(reason: Text)

Outcome is Bytes

pub const interrupted = Outcome.failed("interrupted")

pub fn start(
  socket: Path,
  planned: PlannedReport,
  out: Str,
  connection: net.Conn,
) -> exec.StartResult {
  names = any_argument(zero_or_one(planned.columns))
  shell_command = any_argument(zero_or_one(planned.shell_command))
  exec.start(
    "/proc/self/exe batch-report --socket={any_argument(socket)} --out={any_argument(out)} --columns={names} --shell-command={shell_command}",
    exec.Start {
      extra_fds: [connection.id()],
      input_permit: exec.any_input(),
      output: :pipe,
      error: :inherit,
    },
  )
}

fn zero_or_one(value: Str?) -> List<Text> { [copy (value else return [])] }

pub fn run(names: ColumnList?, shell_command: Str?, out: Path) {
  outcome = Outcome.saved(save_result(names, shell_command, out)) catch e { failure("{e}") }

  as_cleanup(() => io.write_stdout(protocol.encode(outcome)))
}

// The reason is what a lone report would print after its name, unless a signal caused the failure.
pub fn failure(cause: LogLine) -> Outcome {
  if tasks.is_canceled() { interrupted } else { :failed("{cause}") }
}

fn save_result(names: ColumnList?, shell_command: Str?, out: Path) -> Tally {
  :ok(connection) = Exec.inherited("3") else fail error.other("the report has no connection")
  var client = Client.new(connection)

  // The rest of the batch waits for this, so it comes before opening a file, which may be a pipe.
  client.send(:ready(columns.wanted_by(names)))

  filter = shell_command.map(line => UserCommand { program: "/bin/sh", arguments: ["-c", line] })
  report.run_in_batch(edit client, filter, out)
}

// Works out how a report ended, from all that its process printed.
pub fn outcome_of(take printed: List<u8>, run: exec.RunResult) -> Outcome {
  if (protocol.take_message<Outcome>(edit printed) catch _ { none }) is some(outcome) {
    return outcome
  }

  // The batch stopped it, or SIGHUP, SIGINT or SIGTERM came before it was listening for them.
  if run.status is :canceled | :killed(1 | 2 | 15) { return interrupted }
  :failed("the report {command.failure_of(run) else "didn't say how it ended"}")
}
