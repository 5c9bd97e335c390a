// Runs the export whenever the scan needs a pass, and gives the scan what it prints.
import children { Children }
import exec
import system
import tasks
import ./export_format { Parsed, Parser }
import ./scan { Scan }
import ./user_command { UserCommand }

const last_look = 20ms

// A pass only starts once the last one's processes are gone.
type State = idle | gathering(until: MonotonicTime) | running(Parser) | stopping

pub type Exporter {
  command: UserCommand,
  gather: Duration,
  stall: Duration,
  process: Children<Int>,
  state: State = :idle,
  deadline: MonotonicTime,  // A running export has to print or exit by then.
  is_overdue: Bool = false,
}
  // The scan is only told that it has had the last row if the export has just ended cleanly.
  claim every pub method {
    before Scan.end_pass(_) {
      last Children<Int>.next(_) returned some(:exited(_, run)) and user_command.ended_cleanly(run)
    }
  }
  // Nor is it told so once the export has been told to stop, however that then exits.
  claim every pub method {
    before Scan.end_pass(_) {
      old @state is :running(_) and Children<Int>.stop never called
    }
  }
  // `state` doesn't lose track of an export. One that no longer counts as running has exited, or
  // has been told to stop, and no other is started until it has exited.
  claim every pub method {
    if old @state is :running(_) and @state is not :running(_) {
      has_seen_exit() or (@state is :stopping and Children<Int>.stop(_, user_command.key) called)
    }
  }
  claim every pub method {
    if old @state is :stopping and @state is not :stopping { has_seen_exit() }
  }
  claim every pub method { UserCommand.start.calls.size <= 1 }
  claim every pub method {
    if UserCommand.start called {
      old @state is :idle | :gathering(_) and @state is :running(_)
    }
  }

spec fn has_seen_exit() -> Bool { Children<Int>.next returned some(:exited(_, _)) }

// Each pass is put off for `gather`, so that reports that are launched together all get to share
// it. A pass fails if the export goes for `stall` without printing or exiting.
pub fn Exporter.new(export: UserCommand, gather: Duration, stall: Duration) -> Exporter {
  process = Children<Int>.new(max_queued_bytes: 0)
  Exporter { command: export, gather, stall, process, deadline: Clock.monotonic() }
}

// Waits for the export to print, to end, to stall or to be due. Canceling it loses nothing.
pub fn Exporter.wait(edit self) {
  match @state {
    :gathering(until) => _ = tasks.sleep(until - Clock.monotonic())
    :running(_) => {
      tasks.limit_waits(@deadline - Clock.monotonic(), () => @process.wait())
      @is_overdue = Clock.monotonic() >= @deadline

      // A server that was busy or suspended may have yet to notice what the export has printed.
      if @is_overdue { tasks.uncanceled(last_look, () => @process.wait()) }
    }
    :idle | :stopping => @process.wait()
  }
}

fn Exporter.has_stalled(self) -> Bool { @state is :running(_) and @is_overdue }

// The export is running, and hasn't been told to stop, just when the scan has a pass.
pub spec fn Exporter.agrees_with(self, scan: Scan) -> Bool {
  (@state is :running(_)) == scan.has_pass()
}

// No export is running or due for nobody, and no report is waiting for one that will never come.
pub spec fn Exporter.is_doing_what_is_needed(self, scan: Scan) -> Bool {
  match @state {
    :idle => not scan.has_reports()
    :gathering(_) => scan.has_reports()
    :running(_) => scan.is_pass_wanted()
    :stopping => not scan.is_pass_wanted()
  }
}

// Passes on what `wait` found.
pub fn Exporter.feed(edit self, edit scan: Scan) {
  proved require @agrees_with(scan)
  claim @agrees_with(scan) and scan.ids == old scan.ids
  claim not @has_stalled()

  while @process.next() is some(event) {
    invariant if @state is :running(_) {
      old @state is :running(_) and Children<Int>.stop never called
    }

    match take event {
      :output(_, output) => @read_output(output, edit scan)
      :exited(_, result) => @finish(result, edit scan)
      :error(_, _) | :writable(_) => panic("only the export's output is piped")
    }
  }

  if @has_stalled() {
    fail_pass(edit scan, "the export stalled: it printed nothing for {@stall}")
    @stop()
  }
}

// Starts or stops the export, if that's what the scan needs.
pub fn Exporter.follow(edit self, edit scan: Scan) {
  proved require @agrees_with(scan)
  claim @agrees_with(scan) and @is_doing_what_is_needed(scan)

  // A pass is never stopped while somebody wants it.
  claim if (old scan).is_pass_wanted() { Children<Int>.stop never called and scan.is_pass_wanted() }

  // The export is only started for somebody.
  claim if not (old scan).has_reports() { UserCommand.start never called }
  claim if @state is :running(_) and old @state is not :running(_) { UserCommand.start called }

  if scan.is_pass_unneeded() {
    Log.line("pass {scan.passes_run} stopped: nobody needs the rest")
    scan.stop_pass()
    @stop()
  }

  if @state is :idle and scan.needs_new_pass() { @state = :gathering(Clock.monotonic() + @gather) }
  if @state is :gathering(until) {
    if not scan.needs_new_pass() {
      @state = :idle
    } else if Clock.monotonic() >= until {
      @start(edit scan)
    }
  }
}

pub fn Exporter.shut_down(edit self) { @process.stop_all() }

fn Exporter.start(edit self, edit scan: Scan) {
  scan.start_pass()  // allow(slow-guard): it looks at the reports once for each pass
  Log.line("pass {scan.passes_run} started")
  @process = @command.start(exec.Start { output: :pipe, error: :inherit })
  @state = :running(Parser.new())
  @renew_deadline()
}

fn Exporter.renew_deadline(edit self) {
  @deadline = Clock.monotonic() + @stall
  @is_overdue = false
}

fn Exporter.stop(edit self) {
  @process.stop(user_command.key)
  @state = :stopping
}

fn Exporter.read_output(edit self, take output: List<u8>, edit scan: Scan) {
  @renew_deadline()
  if edit @state is :running(parser) {
    parsed = parser.add(output) catch e {
      fail_pass(edit scan, "{e}")
      @stop()
      return
    }

    add_parsed(edit scan, parsed)
  }
}

fn Exporter.finish(edit self, result: exec.RunResult, edit scan: Scan) {
  var state = replace(edit @state, :idle)
  if edit state is :running(parser) {
    // The output ends in the same way if the export dies, so only its status says that it's whole.
    if user_command.failure_of(result) is some(failure) {
      fail_pass(edit scan, "the export {failure}")
      return
    }

    parsed = parser.end() catch e {
      fail_pass(edit scan, "{e}")
      return
    }

    add_parsed(edit scan, parsed)
    scan.end_pass()
    Log.line("pass {scan.passes_run} ended")
  }
}

fn add_parsed(edit scan: Scan, parsed: Parsed) {
  if parsed.heading is some(heading) { scan.add_heading(heading) }
  if not parsed.rows.is_empty() { scan.add_rows(parsed.rows) }
}

fn fail_pass(edit scan: Scan, reason: Str) {
  Log.line("pass {scan.passes_run} failed: {system.unquoted_line(reason)}")
  scan.fail_pass(reason, Clock.monotonic())
}
