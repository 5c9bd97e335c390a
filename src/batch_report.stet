// The process of one of a batch's reports. Like a lone report, it has a process to itself, so it
// can't hold up the others or use up their files.
import error
import exec
import io
import tasks
import ./batch_outcome { Outcome, Save }
import ./batch_report_protocol { News }
import ./client { Client }
import ./columns { ColumnList }
import ./protocol
import ./report
import ./retry { Retries }
import ./user_command { UserCommand }

pub fn run(name: Str, names: ColumnList?, shell_command: Str?, out: Path, retries: Retries) {
  var begun: Save? = none
  outcome = {
    client = ask_for_rows(names)
    command = shell_command.map(line => UserCommand { program: "/bin/sh", arguments: ["-c", line] })
    report.run_in_batch(client, command, out, name, retries, tell_of_command, (tally, size) => {
      save = Save.new(tally, size, out)
      begun = save
      io.write_stdout(protocol.encode(News.saving(save)))
    })

    Outcome.saved(begun?.tally else panic("a result has been saved"))
  } catch e {
    batch_outcome.settle(batch_outcome.failure("{e}"), begun, out)
  }

  tell(:ended(outcome))
}

fn tell(news: News) {
  tasks.uncanceled(forever, () => io.write_stdout(protocol.encode(news)))
}

// This only fails if the batch has gone, which kills the report.
fn tell_of_command(is_running: Bool) {
  tell(:has_command(is_running)) catch _ {}
}

// The rest of the batch waits for this, so it comes before opening a file, which may be a pipe.
fn ask_for_rows(names: ColumnList?) -> Client {
  :ok(connection) = Exec.inherited("3") else fail error.other("the report has no connection")
  client = Client.new(connection)
  client.send(:ready(columns.wanted_by(names)))
  client
}
