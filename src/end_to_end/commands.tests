// A report's own command: what it's given, and when it fails its report.
import server/scenarios { CommandResult }
import ./fake_exports { export_script, script_of }
import ./helpers { failure, outcome, start_report, success, summary_has, with_server }

with scenarios

const editions: List<List<Int>> = [[1, 2, 3], [3, 2, 1], [1, 4, 3], [1, 3, 3, 2], [3]]

fn are_all_from(rows: [Int], edition: [Int]) -> Bool {
  rows.all(row => rows.count(other => other == row) <= edition.count(other => other == row))
}

test "a report's result is what its command prints" {
  with_server(_ => {
    expect outcome(start_report("-c id -- join -l")) == success("join began\nid 1 2 3\n")
    expect Exec.calls.has(["join", "-l"])
  })
}

test "a report's command is stopped and run again after a new version" {
  with_server(_ => {
    _ = start_report("")
    scenarios.wait(15s)
    Exec.register("export", export_script("2"))
    expect outcome(start_report("-c id join")).stdout == "join began\nid 1 2 3\n"
    expect Exec.calls.count(call => call == ["join"]) == 2
  })
}

test "a command that refuses a repeated row starts over if the rows come back in another order" {
  with_server(_ => {
    Exec.register("export", script_of([1, 2, 3]))
    _ = start_report("")
    scenarios.wait(25s)
    Exec.register("export", script_of([3, 2, 1]))
    expect outcome(start_report("load")) == CommandResult {
      stdout: "loaded 3 rows\n",
      stderr: "sharescan: the export has changed, so this report is starting over\n",
    }
  })
}

test "even a run that's stopped is only given rows of one pass, once each" {
  (first, second) = (each(editions), each(editions))
  rows_missed = each(1..=3)
  with_server(_ => {
    Exec.register("export", script_of(first))
    _ = start_report("")
    scenarios.wait(10s * rows_missed + 5s)
    Exec.register("export", script_of(second))
    late = outcome(start_report("spy"))

    runs = late.stderr.split_text("id\n").map(log => log.lines().filter_map(line => line.to_int()))
    expect runs.all(rows => are_all_from(rows, first) or are_all_from(rows, second))

    last_run = runs[runs.size - 1].sorted()
    expect late.exit_code == 0 and (last_run == first.sorted() or last_run == second.sorted())
  })
}

test "a command that fails publishes nothing" {
  with_server(_ => {
    expect outcome(start_report("broken")) == failure("the report's command exited with code 4")
  })
}

test "a command that quits early fails at once, and the export stops" {
  with_server(_ => {
    expect outcome(start_report("head"))
      == failure("the report's command exited before it had read every row")
    scenarios.wait(1m)
    expect summary_has("rows exported: 1")
  })
}

test "a command publishes nothing if the export fails after its last row" {
  with_server(_ => {
    Exec.register("export", export_script("1", code: 3))
    expect outcome(start_report("cat")) == failure("the export exited with code 3")
  })
}
