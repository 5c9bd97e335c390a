// Runs a plan's reports together, and says how each one ended.
import children { Children }
import clock
import csv
import error
import file_changes
import tasks
import ./batch_report { Outcome }
import ./client { Client }
import ./lobby { Admission, Batch }
import ./plan { PlannedReport }
import ./protocol { Call }

// How long a batch that the server has no files for waits, before it asks again.
const retry_delay = 100ms

// Returns the outcomes in the plan's order. It only fails before any report has begun.
pub fn run(socket: Path, folder: Path, reports: [PlannedReport]) -> List<Outcome> {
  _ = file_changes.create_unnamed(folder)
  client.check_reachable(socket)

  seats = wait_for_seats(socket, reports) catch e {
    return List.filled(reports.size, Outcome.failed(batch_report.reason_for("{e}")))
  }

  var processes = Children<Int>.new(max_queued_bytes: 0)
  for position, seat in take seats {
    planned = reports[position]
    started =
      batch_report.start(socket, planned, "{folder.display()}/{planned.name}", seat.connection)
    if not processes.add(position, started) { panic("each report has its own position") }
  }

  var printed = List.filled(reports.size, List<u8>())
  var outcomes = List.filled(reports.size, Outcome.failed("interrupted"))
  while not processes.is_empty() {
    processes.wait()
    while processes.next() is some(event) {
      match event {
        :output(position, output) => printed[position].extend(output)
        :exited(position, result) =>
          outcomes[position] = batch_report.outcome_of(printed[position], result)
        :error(_, _) | :writable(_) => panic("only a report's output is piped")
      }
    }
  }

  outcomes
}

// Returns a connection for each report.
fn wait_for_seats(socket: Path, reports: [PlannedReport]) -> List<Client> {
  loop {
    if ask_for_seats(socket, reports) is some(seats) { return seats }
    if tasks.sleep(retry_delay) is not :woke { fail error.other("interrupted") }
  }
}

// If the server has no room for them all, this closes those that it had, and returns none.
fn ask_for_seats(socket: Path, reports: [PlannedReport]) -> List<Client>? {
  batch = Batch {
    key: clock.random_id(Int.max_value()),
    size: reports.size,
    is_ordered: reports.any(report => report.is_ordered),
  }

  var seats = List<Client>()
  while seats.size < batch.size {
    call: Call = if seats.is_empty() { :open_batch(batch) } else { :join_batch(batch.key) }
    var seat = Client.call(socket, call)
    match seat.next<Admission>() {
      :seated => seats.push(seat)
      :no_room => return none
      :too_many(limit) =>
        fail error.other("the batch has too many reports: the server can take on {limit} at most")
    }
  }

  seats
}

pub fn table_of(reports: [PlannedReport], outcomes: [Outcome]) -> Text {
  var writer = csv.Writer.for_programs(',', line_ending: :lf)
  writer.write_row(["name", "status", "rows", "version", "reason"])
  for position, report in reports {
    writer.write_row(match outcomes[position] {
      :saved(tally) => [report.name, "ok", "{tally.rows}", tally.version else "", ""]
      :failed(reason) => [report.name, "failed", "", "", reason]
    })
  }

  writer.take_text()
}
