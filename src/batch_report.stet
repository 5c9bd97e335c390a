// The process of one of a batch's reports. Like a lone report, it has a process to itself, so it
// can't hold up the others or use up their files.
import error
import exec
import io
import tasks
import ./batch_outcome { Outcome, Save }
import ./batch_report_protocol { News }
import ./client { Client }
import ./columns { ColumnList }
import ./feed { Feed }
import ./outbox { Delivery }
import ./protocol
import ./report
import ./retry { FailedTry, Retries }
import ./user_command { UserCommand }

pub data Job {
  name: Text,
  columns: ColumnList?,
  command: UserCommand?,
  out: Path,
  retries: Retries,
}

pub fn run(job: Job) {
  var begun: Save? = none
  outcome = {
    save_result(job, edit begun)
    Outcome.saved(begun?.tally else panic("a result has been saved"))
  } catch e {
    batch_outcome.settle(batch_outcome.failure("{e}"), begun, job.out)
  }

  tell(:ended(outcome))
}

// `begun` is set just before the save.
fn save_result(job: Job, edit begun: Save?) {
  // It neither copies a draft out nor succeeds, until the server has said that it's complete.
  claim before io.File.read_with { Client.next<Delivery> returned :complete }
  claim if succeeds { Client.next<Delivery> returned :complete }

  var client = ask_for_rows(job.columns)
  if report.is_stream(job.out) {
    return io.save_or_print(job.out, add => make_draft(job, edit client, edit begun).read_with(add))
  }

  report.check_savable(job.out)
  report.publish(make_draft(job, edit client, edit begun), job.out)
}

// The rest of the batch waits for this, so it comes before opening a file, which may be a pipe.
fn ask_for_rows(names: ColumnList?) -> Client {
  :ok(connection) = Exec.inherited("3") else fail error.other("the report has no connection")
  client = Client.new(connection)
  client.send(:ready(columns.wanted_by(names)))
  client
}

// Once there's a whole draft, this tells the batch that it's about to be saved.
fn make_draft(job: Job, edit client: Client, edit begun: Save?) -> io.File {
  var rows = Feed.new(keeps_rows: job.retries > 0 and job.command is not none)
  draft = try_until_done(job, edit client, edit rows)
  client.close()  // Its place is free for others, however long the save takes.

  tally = rows.tally else panic("a batch's report is sent its tally")
  save = Save.new(tally, draft.size(), job.out)
  begun = save
  io.write_stdout(protocol.encode(News.saving(save)))
  draft
}

// Every try uses the same feed, since a new pass could have other rows than the rest of the batch
// got. If the pass fails, it fails for them all, and the server gives them the next one together.
fn try_until_done(job: Job, edit client: Client, edit rows: Feed) -> io.File {
  proved require not rows.is_complete()
  claim before io.File.read_with { Client.next<Delivery> returned :complete }
  claim if succeeds { Client.next<Delivery> returned :complete }
  claim report.produce_result.calls.size <= job.retries + 1
  claim before report.produce_result { report.produce_result never returned _ }
  claim if succeeds { last report.produce_result returned _ }
  claim before report.produce_result {
    report.produce_result.calls.size == Feed.wait_to_retry.calls.size
  }

  var retries_left: Int = job.retries
  loop {
    invariant if rows.is_complete() { Client.next<Delivery> returned :complete }

    {
      return report.produce_result(edit client, edit rows, job.command, tell_of_command)
    } catch FailedTry(failed) {
      retry.announce(failed, retries_left, job.name)
    }

    retries_left -= 1
    rows.wait_to_retry(edit client)
  }
}

fn tell(news: News) {
  tasks.uncanceled(forever, () => io.write_stdout(protocol.encode(news)))
}

// This only fails if the batch has gone, which kills the report.
fn tell_of_command(is_running: Bool) {
  tell(:has_command(is_running)) catch _ {}
}
