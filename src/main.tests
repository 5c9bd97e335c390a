// These tests run the real main, as a server and its clients, on a simulated machine.
import exec { Script }
import server/scenarios { CommandResult, HostProcess, becomes_true, run_command, start_command }

fn start_server() -> HostProcess {
  process = start_command("serve -s scan.sock export")
  expect becomes_true(1s, () => process.stderr().contains("listening"))
  process
}

fn with_server(scene: fn(HostProcess)) {
  scenarios.run(main, autostart: false, () => scene(start_server()))
}

fn summary_has(line: Str) -> Bool { run_command("summary -s scan.sock").stdout.lines().has(line) }

test "the export doesn't run until somebody needs it" with scenarios {
  with_server(process => {
    scenarios.wait(1m)
    expect summary_has("passes run: 0") and Exec.calls.is_empty()

    process.signal(:term)
    expect process.wait_for_exit(1s) == 0 and process.stdout().ends_with("passes saved: 0\n")
  })
}

test "a second server is refused, but a killed one can be replaced" with scenarios {
  with_server(first => {
    expect run_command("serve -s scan.sock export").exit_code == 1
    expect summary_has("passes run: 0")

    first.signal(:kill)
    expect run_command("summary -s scan.sock").exit_code == 1
    _ = start_server()
    expect summary_has("passes run: 0")
  })
}

test "a mistake in the command line exits with 2" with scenarios {
  with_server(_ => {
    expect run_command(each("", "summary", "serve -s other.sock")).exit_code == 2
  })
}
