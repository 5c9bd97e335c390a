import exec { FakeExec, FakeStreams, Script, Scripts }
import system { FakeLog }
import tasks
import ./outbox { Delivery }
import ./scan { Request }

with Exec, Scripts = FakeExec.new(), Net = FakeStreams.new(), Log = FakeLog.new()

fn new_exporter() -> Exporter {
  Exporter.new(UserCommand { program: "export", arguments: [] }, gather: 0s, stall: 1h)
}

// Runs the export for one report, and returns what that's sent.
fn deliveries_from(script: Script) -> List<Delivery> {
  Exec.register("export", script)
  var scan = Scan.new()
  var exporter = new_exporter()
  scan.add_report(1, Request {})
  exporter.follow(edit scan)
  while exporter.state is not :idle {
    exporter.wait()
    exporter.feed(edit scan)
    exporter.follow(edit scan)
  }

  scan.take_deliveries().map(sent => sent.1)
}

fn Exporter.run_for(edit self, time: Duration, edit scan: Scan) {
  end = Clock.monotonic() + time
  while Clock.monotonic() < end {
    @follow(edit scan)
    tasks.limit_waits(end - Clock.monotonic(), () => @wait())
    @feed(edit scan)
  }
}

test "an unfinished last line is a row only if the export succeeded" {
  expect deliveries_from(Script { steps: [:stdout("id\n1")] })
    == [:csv("id\n"), :csv("1\n"), :complete]
}

test "an export that dies fails its reports" {
  expect deliveries_from(Script { steps: [:stdout("id\n1")], code: 3 })
    == [:csv("id\n"), :pass_failed("the export exited with code 3")]
}

test "an export that can't start, or prints nothing, fails its reports" {
  is_runnable = each(false, true)
  expect deliveries_from(Script { runnable: is_runnable }) == [
    :pass_failed(
      if is_runnable { "the export printed no header" } else { "the export isn't a program" }
    ),
  ]
}

test "an export that prints a bad row is stopped, even if it ignores SIGTERM" {
  script = Script { steps: [:stdout("a,b\n1\n"), :sleep(24h)], ignores_signals: true }
  expect deliveries_from(script) is [:pass_failed(reason)]
    and reason.starts_with("line 2 of the export")
  expect Exec.signals.has(:term) and Exec.signals.has(:kill)
}

test "an unneeded export that ignores SIGTERM is killed, before the next one starts" {
  output = each("", "id\n1\n")
  Exec.register("export", Script { steps: [:stdout(output), :sleep(24h)], ignores_signals: true })
  var scan = Scan.new()
  var exporter = new_exporter()
  scan.add_report(1, Request {})
  exporter.run_for(1m, edit scan)
  expect Exec.calls.size == 1 and Exec.signals.is_empty()

  scan.remove_report(1)
  exporter.follow(edit scan)
  scan.add_report(2, Request {})
  exporter.run_for(1.9s, edit scan)
  expect Exec.calls.size == 1 and Exec.signals.has(:term) and not Exec.signals.has(:kill)

  exporter.run_for(1s, edit scan)
  expect Exec.calls.size == 2 and Exec.signals.has(:kill)
}

test "an export hasn't stalled if it printed while the server was busy" {
  Exec.register("export", Script { steps: [:sleep(30m), :stdout("id\n"), :sleep(24h)] })
  var scan = Scan.new()
  var exporter = new_exporter()
  scan.add_report(1, Request {})
  exporter.run_for(1m, edit scan)
  _ = tasks.sleep(1h)
  exporter.feed(edit scan)
  exporter.run_for(1m, edit scan)
  expect scan.take_deliveries() == [(1, :csv("id\n"))]
}
