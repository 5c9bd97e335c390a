// One report: it collects its rows from the server, and publishes a result only if it got them all.
import error
import file_changes
import io
import system
import ./client { Client }
import ./scan { Delivery, Request }

// How an attempt at the report ended, if it didn't fail.
type Ending = complete | start_over

// Saves the result in `out`, or prints it if that's none.
pub fn run(socket: Path, request: Request, out: Path?) {
  // The save begins first, so that a path that can't be written is refused before the long wait.
  io.save_or_print(out, add => produce_result(socket, request).read_with(add))
}

// Each attempt writes a draft of its own. That file has no name, so nobody can mistake it for a
// result, and it's gone however this process ends.
fn produce_result(socket: Path, request: Request) -> io.File {
  var client = Client.call(socket, :report(request))
  loop {
    draft = file_changes.create_unnamed(io.temp_folder())
    if relay(edit client, rows => draft.add(rows)) is :complete { return draft }
    Log.line("sharescan: the export has changed, so this report is starting over")
  }
}

// Passes one attempt's CSV to `add`, as it arrives.
fn relay<E>(edit client: Client, add: fn([u8]) fails E) -> Ending {
  loop {
    match client.next<Delivery>() {
      :csv(text) => add(text)
      :start_over => return :start_over
      :complete => return :complete
      :failed(reason) => fail error.other(system.unquoted_line(reason))
    }
  }
}
