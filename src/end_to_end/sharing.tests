// How lone reports share passes, and when the export runs.
import exec { Script }
import server/scenarios { CommandResult, read_file, write_file }
import ./fake_exports { export_script }
import ./helpers { outcome, start_report, success, summary_has, with_server }

with scenarios

test "the export doesn't run until somebody needs it" {
  with_server(process => {
    scenarios.wait(1m)
    expect summary_has("passes run: 0") and Exec.calls.is_empty()

    process.signal(:term)
    expect process.wait_for_exit(1s) == 0 and process.stdout().ends_with("passes saved: 0\n")
  })
}

test "reports share a pass, a late one wraps around, and an ordered one waits" {
  with_server(_ => {
    everything = start_report("")
    titles = start_report("--ordered --columns title -o titles.csv")
    scenarios.wait(15s)
    late = start_report("--columns grade,id")
    ordered = start_report("--ordered --columns id")

    expect outcome(everything) == success("id,title,grade\n1,Art,A\n2,\"Law, Tax\",A\n3,Math,A\n")
    expect outcome(titles) == success("")
    expect read_file("titles.csv") == "title\nArt\n\"Law, Tax\"\nMath\n"
    expect outcome(late) == success("grade,id\nA,2\nA,3\nA,1\n")
    expect outcome(ordered) == success("id\n1\n2\n3\n")
    expect Exec.calls.size == 2 and summary_has("passes saved: 2")
  })
}

test "reports that arrive while others are gathering share their pass" {
  with_server("--gather 1m", _ => {
    Exec.register("export", Script { steps: [:stdout("id\n1\n")] })
    first = start_report("--ordered")
    scenarios.wait(50s)
    expect outcome(start_report("--ordered")) == success("id\n1\n")
    expect outcome(first) == success("id\n1\n") and Exec.calls.size == 1

    // A report that leaves while it's waiting costs no pass.
    impatient = start_report("")
    scenarios.wait(50s)
    impatient.signal(:int)
    scenarios.wait(5m)
    expect Exec.calls.size == 1
  })
}

test "the export stops as soon as a late report has caught up" {
  with_server(_ => {
    _ = start_report("")
    scenarios.wait(15s)
    expect outcome(start_report("-c id")) == success("id\n2\n3\n1\n")
    scenarios.wait(1m)
    expect Exec.signals.has(:term) and summary_has("rows exported: 4")
  })
}

test "a report that straddles a new version starts over" {
  with_server(_ => {
    first = start_report("-c id,grade")
    scenarios.wait(15s)
    Exec.register("export", export_script("2", grade: "B"))
    expect outcome(start_report("-c id,grade")) == CommandResult {
      stdout: "id,grade\n1,B\n2,B\n3,B\n",
      stderr: "sharescan: the export has changed, so this report is starting over\n",
    }

    expect outcome(first) == success("id,grade\n1,A\n2,A\n3,A\n")
  })
}

test "the export stops when its last report is killed or interrupted" {
  with_server(_ => {
    write_file("out.csv", "earlier")
    first = start_report("")
    last = start_report("-o out.csv")
    scenarios.wait(15s)
    first.signal(:kill)
    scenarios.wait(10s)
    expect Exec.signals.is_empty()

    last.signal(:int)
    expect outcome(last) == CommandResult { exit_code: 130 } and read_file("out.csv") == "earlier"
    scenarios.wait(1m)
    expect Exec.signals.has(:term) and summary_has("rows exported: 2")
  })
}

test "a server that's stopped lets its export clean up" {
  with_server(process => {
    _ = start_report("")
    scenarios.wait(15s)
    process.signal(:term)
    expect process.wait_for_exit(10s) == 0 and Exec.signals.first() == :term
  })
}
