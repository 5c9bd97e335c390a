// One of a batch's reports. Like a lone report, it has a process to itself, so it can't hold up the
// others or use up their files. The batch starts it with its connection as file 3, and reads
// News from its output.
import bytes { Bytes }
import error
import exec { any_argument }
import file_details
import io
import net
import tasks
import ./client { Client }
import ./columns { ColumnList }
import ./user_command { UserCommand }
import ./outbox { Tally }
import ./plan { PlannedReport }
import ./protocol
import ./report
import ./retry { Retries }

pub type Outcome = saved(Tally) | failed(reason: Text)

// What the process tells the batch.
type News = has_command(Bool) | saving(Save) | ended(Outcome)

News is Bytes

// A whole result that's about to be saved.
data Save { tally: Tally, size: Int, replaces: FileId? }
data FileId { device: Int, inode: Int }

pub const interrupted = Outcome.failed("interrupted")

pub fn start(
  socket: Path,
  planned: PlannedReport,
  out: Str,
  retries: Retries,
  connection: net.Conn,
) -> exec.StartResult {
  names = any_argument(zero_or_one(planned.columns))
  shell_command = any_argument(zero_or_one(planned.shell_command))
  exec.start(
    "/proc/self/exe batch-report --socket={any_argument(socket)} --out={any_argument(out)} --name={any_argument(planned.name)} --retries={retries} --columns={names} --shell-command={shell_command}",
    exec.Start {
      extra_fds: [connection.id()],
      input_permit: exec.any_input(),
      output: :pipe,
      error: :inherit,
    },
  )
}

fn zero_or_one(value: Str?) -> List<Text> { [copy (value else return [])] }

pub fn run(name: Str, names: ColumnList?, shell_command: Str?, out: Path, retries: Retries) {
  var begun: Save? = none
  outcome = {
    client = ask_for_rows(names)
    command = shell_command.map(line => UserCommand { program: "/bin/sh", arguments: ["-c", line] })
    report.run_in_batch(client, command, out, name, retries, tell_of_command, (tally, size) => {
      save = Save { tally, size, replaces: file_at(out)?.id }
      begun = save
      io.write_stdout(protocol.encode(News.saving(save)))
    })

    Outcome.saved(begun?.tally else panic("a result has been saved"))
  } catch e {
    settle(failure("{e}"), begun, out)
  }

  tell(:ended(outcome))
}

fn tell(news: News) {
  tasks.uncanceled(forever, () => io.write_stdout(protocol.encode(news)))
}

// This only fails if the batch has gone, which kills the report.
fn tell_of_command(is_running: Bool) {
  tell(:has_command(is_running)) catch _ {}
}

// The rest of the batch waits for this, so it comes before opening a file, which may be a pipe.
fn ask_for_rows(names: ColumnList?) -> Client {
  :ok(connection) = Exec.inherited("3") else fail error.other("the report has no connection")
  client = Client.new(connection)
  client.send(:ready(columns.wanted_by(names)))
  client
}

// The reason is what a lone report would print after its name, unless a signal caused the failure.
pub fn failure(cause: LogLine) -> Outcome {
  if tasks.is_canceled() { interrupted } else { :failed("{cause}") }
}

// What the batch has heard from one report's process.
pub type Heard {
  unread: List<u8> = [],
  pub readonly has_command: Bool = false,
  begun: Save? = none,
  outcome: Outcome? = none,
}

pub fn Heard.new() -> Heard { Heard {} }

pub fn Heard.add(edit self, printed: [u8]) {
  @unread.extend(printed)
  while (protocol.take_message<News>(edit @unread) catch _ { none }) is some(news) {
    match take news {
      :has_command(is_running) => @has_command = is_running
      :saving(save) => @begun = save
      :ended(outcome) => @outcome = outcome
    }
  }
}

// Works out how the report ended, once its process has.
pub fn Heard.outcome_of(self, run: exec.RunResult, out: Path) -> Outcome {
  if @outcome is some(outcome) { return outcome }

  // The batch killed it, or SIGHUP, SIGINT or SIGTERM came before it was listening for them.
  if run.status is :timed_out | :canceled | :killed(1 | 2 | 15) {
    return settle(interrupted, @begun, out)
  }

  settle(
    :failed("the report {user_command.failure_of(run) else "didn't say how it ended"}"),
    @begun,
    out,
  )
}

// A save can fail or be killed after it has replaced the file. That report is ok after all.
fn settle(take failed: Outcome, begun: Save?, out: Path) -> Outcome {
  save = begun else return failed
  found = tasks.uncanceled(forever, () => file_at(out)) catch e {
    Log.line("sharescan: couldn't check that a failed save left its file alone: {e}")
    return failed
  }

  if not (found is some(file) and file.id != save.replaces and file.size == save.size) {
    return failed
  }

  tasks.uncanceled(forever, () => io.sync_parent(out)) catch e {
    Log.line("sharescan: a result was saved, but may not survive a power cut: {e}")
  }

  :saved(save.tally)
}

data FoundFile { id: FileId, size: Int }

fn file_at(path: Path) -> FoundFile? {
  found = try file_details.metadata(path, follow: true)
  FoundFile { id: FileId { device: found.device, inode: found.inode }, size: found.size }
}
