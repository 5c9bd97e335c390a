// One report: it collects its rows from the server, and publishes a result only if it got them all.
import file_changes
import io
import ./client { Client }
import ./user_command { UserCommand }
import ./command_run
import ./feed { Feed }
import ./outbox { Delivery, Tally }
import ./retry { FailedTry, Retries }
import ./scan { Request }
import ./signals

// The result is what `command` prints when it's given the rows, or without one, the rows
// themselves. It's saved in `out`, or printed if that's none.
pub fn run(socket: Path, request: Request, command: UserCommand?, out: Path?, retries: Retries) {
  // It neither copies a draft out nor succeeds, until the server has said that it's complete.
  claim before io.File.read_with { Client.next<Delivery> returned :complete }
  claim if succeeds { Client.next<Delivery> returned :complete }

  patience: signals.Patience = if command is none { :brief } else { :endless }
  publish(out, is_alone: true, () => {
    signals.with_cleanup(patience, () => try_alone(socket, request, command, retries))
  })
}

// To the server, each try of a lone report is a new report.
fn try_alone(socket: Path, request: Request, command: UserCommand?, retries: Retries) -> io.File {
  claim produce_result.calls.size <= retries + 1
  claim before produce_result { produce_result never returned _ }
  claim if succeeds { last produce_result returned _ }

  var retries_left: Int = retries
  loop {
    {
      var client = Client.call(socket, :report(copy request))
      var rows = Feed.new(keeps_rows: false)
      return produce_result(edit client, edit rows, command, _ => {})
    } catch FailedTry(failed) {
      retry.announce(failed, retries_left, name: none)
    }

    retries_left -= 1
    retry.wait()
  }
}

// The same, for a client that has already asked for its rows. `before_save` is given their tally,
// and the size of the result. `has_command` is as for `command_run.run`.
pub fn run_in_batch(
  take client: Client,
  command: UserCommand?,
  out: Path,
  name: Str,
  retries: Retries,
  has_command: fn(Bool),
  before_save: fn(Tally, Int) fails io.Error,
) {
  claim before io.File.read_with { Client.next<Delivery> returned :complete }
  claim if succeeds { Client.next<Delivery> returned :complete }

  publish(out, is_alone: false, () => {
    var rows = Feed.new(keeps_rows: retries > 0 and command is not none)
    draft = try_in_batch(edit client, edit rows, command, name, retries, has_command)
    client.close()  // Its place is free for others, however long the save takes.
    before_save(rows.tally else panic("a batch's report is sent its tally"), draft.size())
    draft
  })
}

// Every try uses the same feed, since a new pass could have other rows than the rest of the batch
// got. If the pass fails, it fails for them all, and the server gives them the next one together.
fn try_in_batch(
  edit client: Client,
  edit rows: Feed,
  command: UserCommand?,
  name: Str,
  retries: Retries,
  has_command: fn(Bool),
) -> io.File {
  proved require not rows.is_complete()
  claim before io.File.read_with { Client.next<Delivery> returned :complete }
  claim if succeeds { Client.next<Delivery> returned :complete }
  claim produce_result.calls.size <= retries + 1
  claim before produce_result { produce_result never returned _ }
  claim if succeeds { last produce_result returned _ }
  claim before produce_result { produce_result.calls.size == Feed.wait_to_retry.calls.size }

  var retries_left: Int = retries
  loop {
    invariant if rows.is_complete() { Client.next<Delivery> returned :complete }

    return produce_result(edit client, edit rows, command, has_command) catch FailedTry(failed) {
      retry.announce(failed, retries_left, name)
      retries_left -= 1
      rows.wait_to_retry(edit client)
      continue
    }
  }
}

fn publish<E>(out: Path?, is_alone: Bool, produce: fn() -> io.File fails E) {
  // A pipe is opened first, and only once, so that its reader sees it end whatever happens.
  if is_stream(out) {
    return io.save_or_print(out, add => produce().read_with(add))
  }

  // A save keeps to the folder and the permissions that it began with, so it comes after the wait.
  // One is begun and abandoned first, which shows that it can be done and leaves the file as it
  // was.
  save(out, is_alone, _ => fail Abandoned {}) catch Abandoned(_) {}
  draft = produce()
  save(out, is_alone, add => draft.read_with(add))
}

data Abandoned {}

fn is_stream(out: Path?) -> Bool {
  out is some(path) and io.stat(path) is some(found) and found.kind is not :file
}

// A signal has to end a lone report at once if it's writing to a stream, but mustn't leave the
// hidden file of a save behind. A batch's report catches signals throughout, to say how it ended.
fn save<E>(out: Path?, is_alone: Bool, fill: fn(fn([u8]) fails io.Error) fails E | io.Error) {
  if is_alone and out is not none and not is_stream(out) {
    signals.with_cleanup(:brief, () => io.save_or_print(out, fill))
  } else {
    io.save_or_print(out, fill)
  }
}

// Each attempt writes a draft of its own. That file has no name, so nobody can mistake it for a
// result, and it's gone however this process ends.
fn produce_result(
  edit client: Client,
  edit rows: Feed,
  command: UserCommand?,
  has_command: fn(Bool),
) -> io.File {
  claim if succeeds { rows.is_complete() }
  claim if rows.is_complete() {
    (old rows).is_complete() or Client.next<Delivery> returned :complete
  }

  claim before io.File.read_with {
    (old rows).is_complete() or Client.next<Delivery> returned :complete
  }

  claim if succeeds and command is not none { user_command.has_seen_clean_exit() }

  loop {
    invariant if rows.is_complete() {
      (old rows).is_complete() or Client.next<Delivery> returned :complete
    }

    rows.drop_spoiled_rows()
    draft = file_changes.create_unnamed(io.temp_folder())
    ending = match command {
      some(given) => command_run.run(
        given,
        draft,
        has_command,
        input => rows.relay(edit client, text => input.add(text)),
      )
      none => rows.relay(edit client, text => draft.add(text))
    }

    if ending is :complete { return draft }
    Log.line("sharescan: the export has changed, so this report is starting over")
  }
}
