// Runs the export whenever the scan needs a pass, and gives the scan what it prints.
import children { Children }
import exec
import system
import tasks
import ./command { UserCommand }
import ./export_format { Batch, Parser }
import ./scan { Scan }

// A pass only starts once the last one's processes are gone.
type State = idle | gathering(until: MonotonicTime) | running(Parser) | stopping

pub type Exporter {
  command: UserCommand,
  gather: Duration,
  process: Children<Int>,
  state: State = :idle,
}
  // The scan is only told that it has had the last row if the export has just ended cleanly.
  claim every pub method {
    before Scan.end_pass(_) {
      last Children<Int>.next(_) returned some(:exited(_, run)) and command.ended_cleanly(run)
    }
  }

// Each pass is put off for `gather`, so that reports that are launched together all get to share
// it.
pub fn Exporter.new(export: UserCommand, gather: Duration) -> Exporter {
  Exporter { command: export, gather, process: Children<Int>.new(max_queued_bytes: 0) }
}

// Waits for the export to print, to end or to be due. Canceling it loses nothing.
pub fn Exporter.wait(edit self) {
  if @state is :gathering(until) {
    _ = tasks.sleep(until - Clock.monotonic())
  } else {
    @process.wait()
  }
}

// Passes on what `wait` found.
pub fn Exporter.feed(edit self, edit scan: Scan) {
  while @process.next() is some(event) {
    match take event {
      :output(_, output) => @read_output(output, edit scan)
      :exited(_, result) => @finish(result, edit scan)
      :error(_, _) | :writable(_) => panic("only the export's output is piped")
    }
  }
}

// Starts or stops the export, if that's what the scan needs.
pub fn Exporter.follow(edit self, edit scan: Scan) {
  if scan.is_pass_unneeded() {
    Log.line("pass {scan.passes_run} stopped: nobody needs the rest")
    scan.stop_pass()
    @stop()
  }

  if @state is :idle and scan.needs_new_pass() { @state = :gathering(Clock.monotonic() + @gather) }
  if @state is :gathering(until) {
    if not scan.needs_new_pass() {
      @state = :idle
    } else if Clock.monotonic() >= until {
      @start(edit scan)
    }
  }
}

pub fn Exporter.shut_down(edit self) { @process.stop_all() }

fn Exporter.start(edit self, edit scan: Scan) {
  scan.start_pass()
  Log.line("pass {scan.passes_run} started")
  @process = @command.start(exec.Start { output: :pipe, error: :inherit })
  @state = :running(Parser.new())
}

fn Exporter.stop(edit self) {
  @process.stop(command.key)
  @state = :stopping
}

fn Exporter.read_output(edit self, take output: List<u8>, edit scan: Scan) {
  if edit @state is :running(parser) {
    batch = parser.add(output) catch e {
      fail_pass(edit scan, "{e}")
      @stop()
      return
    }

    add_batch(edit scan, batch)
  }
}

fn Exporter.finish(edit self, result: exec.RunResult, edit scan: Scan) {
  var state = replace(edit @state, :idle)
  if edit state is :running(parser) {
    // The output ends in the same way if the export dies, so only its status says that it's whole.
    if command.failure_of(result) is some(failure) {
      fail_pass(edit scan, "the export {failure}")
      return
    }

    batch = parser.end() catch e {
      fail_pass(edit scan, "{e}")
      return
    }

    add_batch(edit scan, batch)
    scan.end_pass()
    Log.line("pass {scan.passes_run} ended")
  }
}

fn add_batch(edit scan: Scan, batch: Batch) {
  if batch.heading is some(heading) { scan.add_heading(heading) }
  if not batch.rows.is_empty() { scan.add_rows(batch.rows) }
}

fn fail_pass(edit scan: Scan, reason: Str) {
  Log.line("pass {scan.passes_run} failed: {system.unquoted_line(reason)}")
  scan.fail_pass(reason)
}
