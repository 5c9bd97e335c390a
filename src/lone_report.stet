// The process of a report that isn't in a batch. It collects its rows from the server, and
// publishes a result only if it got them all.
import io
import ./client { Client }
import ./feed { Feed }
import ./outbox { Delivery }
import ./report
import ./retry { FailedTry, Retries }
import ./scan { Request }
import ./signals { Patience }
import ./user_command { UserCommand }

// The result is saved in `out`, or printed if that's none.
pub fn run(socket: Path, request: Request, command: UserCommand?, out: Path?, retries: Retries) {
  // It neither copies a draft out nor succeeds, until the server has said that it's complete.
  claim before io.File.read_with { Client.next<Delivery> returned :complete }
  claim if succeeds { Client.next<Delivery> returned :complete }

  if report.is_stream(out) {
    return io.save_or_print(
      out,
      add => make_draft(socket, request, command, retries).read_with(add),
    )
  }

  save_tidily(out, () => report.check_savable(out))
  draft = make_draft(socket, request, command, retries)
  save_tidily(out, () => report.publish(draft, out))
}

// A signal mustn't leave the hidden file of a save behind, but has to end a write to a stream at
// once. `out` may have become one while the report waited.
fn save_tidily(out: Path?, save: fn() fails io.Error) {
  if out is none or report.is_stream(out) { save() } else { signals.with_cleanup(:brief, save) }
}

fn make_draft(socket: Path, request: Request, command: UserCommand?, retries: Retries) -> io.File {
  claim if succeeds { Client.next<Delivery> returned :complete }

  patience: Patience = if command is none { :brief } else { :endless }
  signals.with_cleanup(patience, () => try_until_done(socket, request, command, retries))
}

// To the server, each try of a lone report is a new report.
fn try_until_done(
  socket: Path,
  request: Request,
  command: UserCommand?,
  retries: Retries,
) -> io.File {
  claim report.produce_result.calls.size <= retries + 1
  claim before report.produce_result { report.produce_result never returned _ }
  claim if succeeds { last report.produce_result returned _ }

  var retries_left: Int = retries
  loop {
    {
      var client = Client.call(socket, :report(copy request))
      var rows = Feed.new(keeps_rows: false)
      return report.produce_result(edit client, edit rows, command, _ => {})
    } catch FailedTry(failed) {
      retry.announce(failed, retries_left, name: none)
    }

    retries_left -= 1
    retry.wait()
  }
}
