// Batches that are interrupted or killed.
import unix
import server/scenarios { CommandResult, becomes_true, read_file, write_file }
import ./helpers {
  outcome, start_batch, start_report, summary_has, table_with, with_flaky_server,
  with_grades_server, with_small_server, write_plan,
}

with scenarios

test "a signal stops a batch's unfinished reports, and keeps what was saved" {
  signal = each(unix.SignalKind.int, :term, :hup)
  with_grades_server(_ => {
    write_plan([])
    write_file("results/stuck", "old")
    running = start_batch(["quick,id,,", "stuck,id,,hang", "typo,grde,,"])
    expect becomes_true(1m, () => read_file("results/quick") == "id\n1\n2\n3\n")
    running.signal(signal)
    expect outcome(running) == CommandResult {
      exit_code: signal.exit_code(),
      stdout: table_with([
        "quick,ok,3,7,",
        "stuck,failed,,,interrupted",
        "typo,failed,,,the export has no column named grde",
      ]),
    }

    expect read_file("results/stuck") == "old"
  })
}

test "a signal stops a batch that's waiting for room, or in the socket's queue" {
  lone_reports = each(1, 2)
  with_small_server(places: 2, () => {
    for _ in 0..lone_reports { _ = start_report("") }
    scenarios.wait(1s)
    waiting = start_batch(["a,id,,", "b,id,,"])
    scenarios.wait(1s)
    waiting.signal(:term)
    expect outcome(waiting) == CommandResult {
      exit_code: 143,
      stdout: table_with(["a,failed,,,interrupted", "b,failed,,,interrupted"]),
    }
  })
}

test "the export stops when its batch is killed or interrupted" {
  with_grades_server(_ => {
    running = start_batch(["a,id,,", "b,id,,cat"])
    scenarios.wait(5s)
    running.signal(each(unix.SignalKind.kill, :int))
    scenarios.wait(1m)
    expect summary_has("reports dropped: 2") and summary_has("rows exported: 1")
    expect read_file("results/a") is none and read_file("results/b") is none
  })
}

test "a signal stops a batch at once between tries" {
  with_flaky_server(failures: 0, _ => {
    running = start_batch(["quick,id,,", "broken,id,,broken"], retries: 100)
    scenarios.wait(3s)
    running.signal(:term)
    expect running.wait_for_exit(100ms) == 143 and read_file("results/broken") is none
    expect running.stdout() == table_with(["quick,ok,3,7,", "broken,failed,,,interrupted"])
  })
}
