// Which failures a report tries again after, and which are final.
import exec { Script }
import server/scenarios { CommandResult, becomes_true, read_file, run_command, write_file }
import ./fake_exports { after_row_one, export_script, script_of, small_rows, steady_script }
import ./helpers {
  command_failed, cut_off, export_failed, failure, outcome, runs_of, start_batch, start_report,
  summary_has, trying_again, with_flaky_server, with_server, write_plan,
}

with scenarios

test "a report tries again when its pass fails, and prints just the last try's rows" {
  with_flaky_server(failures: 2, _ => {
    expect outcome(start_report("--retries {each(2, 100)} {each("", "cat")}"))
      == CommandResult { stdout: small_rows, stderr: trying_again(export_failed, times: 2) }
    expect ["passes run: 3", "reports supplied: 1", "reports dropped: 2", "passes saved: 0"].all(
      summary_has
    )
  })
}

test "a report that runs out of retries fails with its last error, and saves nothing" {
  (option, retries) = each(("", 0), ("--retries 0", 0), ("--retries 1", 1))
  with_flaky_server(failures: 2, _ => {
    write_file("kept", "old")
    expect outcome(start_report("{option} -o kept")) == CommandResult {
      exit_code: 1,
      stderr: "{trying_again(export_failed, retries)}sharescan: {export_failed}\n",
    }

    expect read_file("kept") == "old" and summary_has("passes run: {retries + 1}")
  })
}

test "a report tries again however its pass fails" {
  (script, cause) = each(
    (Script { steps: [:stdout(after_row_one), :sleep(24h)] }, "stalled"),
    (Script { steps: [:sleep(24h)] }, "stalled"),
    (Script { steps: [:stdout("{after_row_one}2\n")] }, "line 4"),
    (Script {}, "no header"),
    (Script { runnable: false }, "isn't a program"),
  )
  with_flaky_server(failures: 0, "--stall 1s", _ => {
    Exec.register_once("export", script)
    ended = outcome(start_report("--ordered --retries 1 -c id"))
    expect ended.exit_code == 0 and ended.stdout == "id\n1\n2\n3\n"
    expect ended.stderr.lines() is [line] and line.contains(cause) and line.contains("trying again")
  })
}

test "a report's command is run anew, and only its last run's output is printed" {
  with_flaky_server(failures: 0, _ => {
    expect outcome(start_report("--retries 5 -c id shaky"))
      == CommandResult { stdout: "shaky began\nid 1 2 3\n", stderr: trying_again(command_failed) }

    expect runs_of("shaky") == 2
  })
}

test "a command that always fails is run once more than the retries, a second apart" {
  (command, message) = each(
    ("broken", command_failed),
    ("quit", "the report's command exited before it had read every row"),
  )

  // `quit` has to exit before its rows come, since a simulated pipe doesn't keep what's left
  // unread.
  with_flaky_server(failures: 0, "--gather 100ms", _ => {
    running = start_report("--retries 2 {command}")
    expect running.wait_for_exit(1999ms) is none and running.wait_for_exit(500ms) == 1
    expect running.stderr() == "{trying_again(message, times: 2)}sharescan: {message}\n"
    expect running.stdout() == "" and runs_of(command) == 3
  })
}

test "an ordered report's next try waits for a fresh pass" {
  with_server(_ => {
    Exec.register("export", script_of([1, 2, 3]))
    _ = start_report("")
    expect outcome(start_report("--ordered --retries 1 hasty")).stdout == "hasty began\nid 1 2 3\n"
    expect runs_of("export") == 2
  })
}

test "starting over doesn't use up a retry" {
  with_server(_ => {
    _ = start_report("")
    scenarios.wait(15s)
    Exec.register("export", export_script("2"))
    expect outcome(start_report("--retries 1 -c id shaky")) == CommandResult {
      stdout: "shaky began\nid 1 2 3\n",
      stderr: "sharescan: the export has changed, so this report is starting over\n"
        + trying_again(command_failed),
    }
  })
}

test "a wrong column, a full disk or a lost server is final" {
  command = each("", "cat")
  with_server(process => {
    expect outcome(start_report("--retries 2 -c grde {command}"))
      == failure("the export has no column named grde")
    expect summary_has("passes run: 1")

    unlucky = start_report("--retries 2 {command}")
    scenarios.wait(5s)
    scenarios.set_disk_fault(:full)
    expect outcome(unlucky).exit_code == 1 and not unlucky.stderr().contains("trying again")
    scenarios.set_disk_fault(:ok)

    abandoned = start_report("--retries 2 {command}")
    scenarios.wait(15s)
    process.signal(:kill)
    expect outcome(abandoned) == failure(cut_off)
  })
}

test "a signal stops a report at once between tries" {
  with_flaky_server(failures: 1, _ => {
    running = start_report("--retries 1")
    expect becomes_true(1s, () => running.stderr().contains("trying again"))
    running.signal(:term)
    expect running.wait_for_exit(10ms) == 143
    expect running.stdout() == "" and running.stderr() == trying_again(export_failed)
  })
}

test "being too far behind is final" {
  with_server("--backlog 1", _ => {
    Exec.register("export", steady_script(50))
    ended = outcome(
      if each(false, true) {
        start_batch(["slow,,,sleepy"], retries: 1)
      } else {
        start_report("--retries 1 sleepy")
      }
    )

    expect ended.exit_code == 1 and (ended.stdout + ended.stderr).contains("too far behind")
    expect not ended.stderr.contains("trying again")
  })
}

test "a server that's lost between tries is final" {
  with_flaky_server(failures: each(0, 1), process => {
    running = [start_batch(["y,id,,broken"], retries: 9), start_report("--retries 9 broken")]
    scenarios.wait(500ms)
    process.signal(:kill)
    for one in running {
      ended = outcome(one)
      expect ended.exit_code == 1 and (ended.stdout + ended.stderr).contains("the server")
      expect ended.stderr.count("trying again") == 1
    }
  })
}

test "whatever crashes or fails between tries, a result is the earlier one or a whole new one" {
  arguments =
    each("report --retries 2 -o results/y -c id shaky", "batch --retries 2 -o results results.csv")
  with_flaky_server(failures: 1, _ => {
    write_plan(["y,id,,shaky"])
    write_file("results/y", "old")
    ended = simulate(() => run_command("-s scan.sock {arguments}"))
    saved = read_file("results/y")

    // A batch says so if it can't sync its folder, and then the power cut may undo the save.
    may_be_old = ended.exit_code != 0 or ended.stderr.contains("may not survive a power cut")
    expect saved == "shaky began\nid 1 2 3\n" or (saved == "old" and may_be_old)
  })
}
