// What a lone report and a batch's report both do: make a draft of the result, and publish it.
import file_changes
import io
import ./client { Client }
import ./command_run
import ./feed { Feed }
import ./outbox { Delivery }
import ./user_command { UserCommand }

// A stream, such as a pipe, is opened before the report waits for its rows, and only once, so that
// its reader sees it end whatever happens.
pub fn is_stream(out: Path?) -> Bool {
  out is some(path) and io.stat(path) is some(found) and found.kind is not :file
}

// A save keeps to the folder and the permissions that it began with, so it comes after the wait.
// This begins one and abandons it, which shows that it can be done and leaves the file as it was.
pub fn check_savable(out: Path?) {
  io.save_or_print(out, _ => fail Abandoned {}) catch Abandoned(_) {}
}

data Abandoned {}

// Saves the draft in `out`, or prints it if that's none.
pub fn publish(draft: io.File, out: Path?) { io.save_or_print(out, add => draft.read_with(add)) }

// The result is what the command prints when it's given the rows, or without one, the rows
// themselves. `has_command` is as for `command_run.run`.
//
// Each attempt writes a draft of its own. That file has no name, so nobody can mistake it for a
// result, and it's gone however this process ends.
pub fn produce_result(
  edit client: Client,
  edit rows: Feed,
  command: UserCommand?,
  has_command: fn(Bool),
) -> io.File {
  claim if succeeds { rows.is_complete() }
  claim if rows.is_complete() {
    (old rows).is_complete() or Client.next<Delivery> returned :complete
  }

  claim before io.File.read_with {
    (old rows).is_complete() or Client.next<Delivery> returned :complete
  }

  claim if succeeds and command is not none { user_command.has_seen_clean_exit() }

  loop {
    invariant if rows.is_complete() {
      (old rows).is_complete() or Client.next<Delivery> returned :complete
    }

    rows.drop_spoiled_rows()
    draft = file_changes.create_unnamed(io.temp_folder())
    ending = match command {
      some(given) => command_run.run(
        given,
        draft,
        has_command,
        input => rows.relay(edit client, text => input.add(text)),
      )
      none => rows.relay(edit client, text => draft.add(text))
    }

    if ending is :complete { return draft }
    Log.line("sharescan: the export has changed, so this report is starting over")
  }
}
