// One report: it collects its rows from the server, and publishes a result only if it got them all.
import error
import file_changes
import io
import net
import system
import ./client { Client }
import ./command { UserCommand }
import ./consumer { Ending }
import ./outbox { Delivery, Tally }
import ./retry { FailedTry, Retries }
import ./scan { Request }

// The result is what `filter` prints when it's given the rows, or without one, the rows themselves.
// It's saved in `out`, or printed if that's none.
pub fn run(socket: Path, request: Request, filter: UserCommand?, out: Path?, retries: Retries) {
  // It neither copies a draft out nor succeeds, until the server has said that it's complete.
  claim before io.File.read_with { Client.next<Delivery> returned :complete }
  claim if succeeds { Client.next<Delivery> returned :complete }

  publish(out, () => {
    var retries_left: Int = retries
    loop {
      return try_alone(socket, request, filter).file catch FailedTry(failed) {
        retry.announce(failed, retries_left)
        retries_left -= 1
        retry.wait()
        continue
      }
    }
  })
}

// To the server, each try of a lone report is a new report.
fn try_alone(socket: Path, request: Request, filter: UserCommand?) -> Draft {
  var client = Client.call(socket, :report(request))
  produce_result(edit client, filter)
}

// The same, for a client that has already asked for its rows. `before_save` is given their tally,
// and the size of the result.
pub fn run_in_batch(
  edit client: Client,
  filter: UserCommand?,
  out: Path,
  before_save: fn(Tally, Int) fails io.Error,
) {
  claim before io.File.read_with { Client.next<Delivery> returned :complete }
  claim if succeeds { Client.next<Delivery> returned :complete }

  publish(out, () => {
    draft = produce_result(edit client, filter) catch FailedTry(failed) { fail failed.cause }
    Net.close(client.connection)  // Its place is free for others, however long the save takes.
    before_save(draft.tally else panic("a batch's report is sent its tally"), draft.file.size())
    take draft.file
  })
}

fn publish<E>(out: Path?, produce: fn() -> io.File fails E) {
  // A pipe is opened first, and only once, so that its reader sees it end whatever happens.
  if out is some(path) and io.stat(path) is some(found) and found.kind is not :file {
    return io.save_or_print(out, add => produce().read_with(add))
  }

  // A save keeps to the folder and the permissions that it began with, so it comes after the wait.
  check_writable(out)
  draft = produce()
  io.save_or_print(out, add => draft.read_with(add))
}

data Abandoned {}

// Begins a save and abandons it, which leaves the file as it was.
fn check_writable(out: Path?) {
  io.save_or_print(out, _ => fail Abandoned {}) catch Abandoned(_) {}
}

data Draft { file: io.File, tally: Tally? }

// Each attempt writes a draft of its own. That file has no name, so nobody can mistake it for a
// result, and it's gone however this process ends.
fn produce_result(edit client: Client, filter: UserCommand?) -> Draft {
  claim if succeeds { Client.next<Delivery> returned :complete }
  claim if succeeds and filter is not none { consumer.has_seen_clean_exit() }

  var tally: Tally? = none
  loop {
    draft = file_changes.create_unnamed(io.temp_folder())
    ending = match filter {
      some(program) => consumer.run(
        program,
        draft,
        input => relay(edit client, edit tally, rows => input.add(rows)),
      )
      none => relay(edit client, edit tally, rows => draft.add(rows))
    }

    if ending is :complete { return Draft { file: draft, tally } }
    Log.line("sharescan: the export has changed, so this report is starting over")
  }
}

// Passes one attempt's CSV to `add`. Rows from the pass that it joined go as they arrive. Those
// from the next wait until the server has checked them, since a changed export could repeat a row.
fn relay<E>(edit client: Client, edit tally: Tally?, add: fn([u8]) fails E) -> Ending {
  // An attempt is only complete if the server says so, and never goes on past a start-over.
  claim if succeeds and result is :complete {
    last Client.next<Delivery> returned :complete
      and every Client.next<Delivery>(_) returned delivery {
        delivery is :csv(_) | :unchecked_csv(_) | :tally(_) | :complete
      }
  }

  unchecked = file_changes.create_unnamed(io.temp_folder())
  loop {
    match client.next<Delivery>() {
      :csv(text) => add(text)
      :unchecked_csv(text) => unchecked.add(text)
      :tally(sent) => tally = sent
      :start_over => return :start_over
      :complete => {
        unchecked.read_with(add)
        return :complete
      }
      :failed(reason) => fail error.other(system.unquoted_line(reason))
      :pass_failed(reason) => fail FailedTry { cause: error.other(system.unquoted_line(reason)) }
    }
  }
}
