// The batch's process, which runs a plan's reports together and says how each one ended.
import children { Children }
import clock
import csv
import error
import exec
import file_changes
import tasks
import unix
import ./batch_outcome { Outcome }
import ./batch_report_handle { Heard }
import ./client { Client }
import ./destination
import ./lobby { Admission, Batch }
import ./open_files
import ./plan { PlannedReport }
import ./protocol { Call }
import ./retry { Retries }
import ./signals

// How long a batch that the server has no files for waits, before it asks again.
const no_room_delay = 100ms

// How long a batch that's plainly too large waits to be told the server's exact limit.
const refusal_delay = 500ms

// A stopped report may take any time over its command. Without one, it's killed after this long,
// since it may be stuck, as on a pipe that nobody reads.
const stuck_time = 4s
const kill_options = exec.StopOptions { grace: 0s, after_kill: 1s }

// Each report's process is under its position in the plan.
type RunningBatch {
  processes: Children<Int>,
  heard: List<Heard>,
  outcomes: List<Outcome>,
  is_stopping: Bool = false,
}

// Returns the outcomes in the plan's order, even if the task is canceled. It only fails before any
// report has begun.
pub fn run(
  socket: Path,
  folder: Path,
  reports: [PlannedReport],
  retries: Retries,
) -> List<Outcome> {
  stop_signal = signals.for_stopping_reports()

  {
    _ = file_changes.create_unnamed(folder)  // This shows that it can be written.
    client.check_reachable(socket)
  } catch e {
    if not tasks.is_canceled() { fail e }
  }

  refusals = destination.refusals(socket, folder, reports.map(report => copy report.name))
  seats = wait_for_seats(socket, reports, retries) catch e {
    return List.filled(reports.size, batch_outcome.failure("{e}"))
  }

  var running = RunningBatch {
    processes: Children<Int>.new(max_queued_bytes: 0),
    heard: List.filled(reports.size, Heard.new()),
    outcomes: List.filled(reports.size, batch_outcome.interrupted),
  }

  for position, seat in take seats {
    if not tasks.yield_now() { break }
    planned = reports[position]
    if refusals.get(planned.name) is some(cause) {
      // Its seat is closed, so the server counts it as dropped, and the rest don't wait for it.
      running.outcomes[position] = batch_outcome.failure("{cause}")
      continue
    }

    out = "{folder.display()}/{planned.name}"
    started = batch_report_handle.start(socket, planned, out, retries, seat.link.connection)
    if not running.processes.add(position, started, stop: kill_options) { panic("it's a new key") }
  }

  running.collect_outcomes(folder, reports)

  // After a signal some are still running, and each has yet to say whether it saved its result.
  running.stop(stop_signal, folder, reports)
  tasks.uncanceled(forever, () => running.collect_outcomes(folder, reports))
  take running.outcomes
}

// Children.stop would start the time limit of a report that has a command, too.
fn RunningBatch.stop(edit self, signal: unix.SignalKind, folder: Path, reports: [PlannedReport]) {
  for position in 0..reports.size {
    child = @processes.child(position) else continue
    _ = Exec.signal(child, signal, group: false)
    _ = Exec.signal(child, :cont, group: false)
  }

  // None is given a limit until the batch has heard of every command that had started by now.
  while tasks.limit_waits(0s, () => @hear(folder, reports)) {}
  @is_stopping = true
  for position in 0..reports.size { @set_limit(position) }
}

fn RunningBatch.set_limit(edit self, position: Int) {
  @processes.set_time_limit(
    position,
    if @heard[position].has_command { forever } else { stuck_time },
  )
}

// Returns when every process has exited, or the task is canceled.
fn RunningBatch.collect_outcomes(edit self, folder: Path, reports: [PlannedReport]) {
  while not @processes.is_empty() and not tasks.is_canceled() { _ = @hear(folder, reports) }
}

// Waits for the processes to print or exit, and returns whether any did.
fn RunningBatch.hear(edit self, folder: Path, reports: [PlannedReport]) -> Bool {
  @processes.wait()
  var has_heard = false
  while @processes.next() is some(event) {
    has_heard = true
    match event {
      :output(position, output) => {
        @heard[position].add(output)
        if @is_stopping { @set_limit(position) }
      }
      :exited(position, result) => {
        out: Path = "{folder}/{reports[position].name}"
        @outcomes[position] = @heard[position].outcome_of(result, out)
      }
      :error(_, _) | :writable(_) => panic("only a report's output is piped")
    }
  }

  has_heard
}

// Returns a connection for each report.
fn wait_for_seats(socket: Path, reports: [PlannedReport], retries: Retries) -> List<Client> {
  loop {
    if ask_for_seats(socket, reports, retries) is some(seats) { return seats }
    if tasks.sleep(no_room_delay) is not :woke { fail error.other("interrupted") }
  }
}

// If the server has no room for them all, this closes those that it had, and returns none.
fn ask_for_seats(socket: Path, reports: [PlannedReport], retries: Retries) -> List<Client>? {
  batch = Batch {
    key: clock.random_id(Int.max_value()),
    size: reports.size,
    is_ordered: reports.any(report => report.is_ordered),
    retries,
  }

  var seats = List<Client>()
  while seats.size < batch.size {
    call: Call = if seats.is_empty() { :open_batch(batch) } else { :join_batch(batch.key) }
    var seat = Client.call(socket, call)
    admission = if seats.is_empty() {
      first_admission(edit seat, batch)
    } else {
      seat.next<Admission>()
    }

    match admission {
      :seated => seats.push(seat)
      :no_room => return none
      :too_many(limit) =>
        fail error.other("the batch has too many reports: the server can take on {limit} at most")
    }
  }

  seats
}

// A full server answers nobody, perhaps for hours. A batch that could never fit doesn't wait.
fn first_admission(edit seat: Client, batch: Batch) -> Admission {
  ceiling = open_files.ceiling_for(seat.server_process())
  if batch.size <= ceiling { return seat.next<Admission>() }
  tasks.limit_waits(refusal_delay, () => seat.next<Admission>()) catch _ { :too_many(ceiling) }
}

pub fn table_of(reports: [PlannedReport], outcomes: [Outcome]) -> Text {
  var writer = csv.Writer.for_programs(',', line_ending: :lf)
  writer.write_row(["name", "status", "rows", "version", "reason"])
  for position, report in reports {
    writer.write_row(match outcomes[position] {
      :saved(tally) => [report.name, "ok", "{tally.rows}", tally.version else "", ""]
      :failed(reason) => [report.name, "failed", "", "", reason]
    })
  }

  writer.take_text()
}
