// What the tests in this folder share: starting servers, reports and batches, and what they print.
import exec { Script }
import io
import unix
import server/scenarios {
  CommandResult, HostProcess, becomes_true, main_host, run_command, start_command, write_file,
}
import ../client
import ../main { with_machine }
import ../outbox { Delivery }
import ./fake_exports { after_row_one, grades_script, small_rows }

with scenarios

pub const cut_off = "the server stopped or dropped the connection, so its answer is incomplete"
pub const export_failed = "the export exited with code 1"
pub const command_failed = "the report's command exited with code 4"

pub fn start_server(options: Str = "") -> HostProcess {
  main_host().run_function(() => io.make_folders("/proc/self/fd"))
  process = start_command("serve -s scan.sock {options} export")
  expect becomes_true(1s, () => process.stderr().contains("listening"))
  process
}

pub fn with_server(options: Str = "", scene: fn(HostProcess)) {
  with_machine(() => scene(start_server(options)))
}

pub fn with_grades_server(options: Str = "", scene: fn(HostProcess)) {
  with_server(options, process => {
    Exec.register("export", grades_script())
    scene(process)
  })
}

// The server counts -1 open files in the empty /proc/self/fd, and keeps 8 for itself.
pub fn with_small_server(places: Size, scene: fn()) {
  limit = 7 + 2 * places
  Process.resource_limit.answer_next(:ok(limit, limit))
  with_grades_server(_ => scene())
}

// The export's first runs exit with 1 after a row, and the rest print `small_rows`.
pub fn with_flaky_server(failures: Size, options: Str = "", scene: fn(HostProcess)) {
  with_server(options, process => {
    Exec.register("export", Script { steps: [:stdout("#version 7\n{small_rows}")] })
    for _ in 0..failures {
      Exec.register_once("export", Script { steps: [:stdout(after_row_one)], code: 1 })
    }

    scene(process)
  })
}

pub fn start_report(options: Str) -> HostProcess { start_command("report -s scan.sock {options}") }

pub fn write_plan(rows: [Text], folder: Str = "results") {
  main_host().run_function(() => io.make_folders("./{folder}"))
  write_file("{folder}.csv", "name,columns,ordered,command\n{rows.join("\n")}\n")
}

pub fn start_batch(rows: [Text], folder: Str = "results", retries: Int? = none) -> HostProcess {
  write_plan(rows, folder)
  option = retries.map(count => "--retries {count}") else ""
  start_command("batch -s scan.sock {option} -o {folder} {folder}.csv")
}

pub fn outcome(process: HostProcess) -> CommandResult {
  exit_code = process.wait_for_exit(5m) else panic("it's still running")
  CommandResult { exit_code, stdout: process.stdout(), stderr: process.stderr() }
}

pub fn success(stdout: Str) -> CommandResult { CommandResult { stdout } }

pub fn failure(message: Str) -> CommandResult {
  CommandResult { exit_code: 1, stderr: "sharescan: {message}\n" }
}

pub fn table_with(rows: [Text]) -> Text { "name,status,rows,version,reason\n{rows.join("\n")}\n" }

pub fn failed_table(rows: [Text]) -> CommandResult {
  CommandResult { exit_code: 1, stdout: table_with(rows) }
}

pub fn trying_again(message: Str, times: Size = 1) -> Text {
  "sharescan: {message}; trying again\n".repeat(times)
}

pub fn summary_has(line: Str) -> Bool {
  run_command("summary -s scan.sock").stdout.lines().has(line)
}

pub fn runs_of(command: Str) -> Int { Exec.calls.count(call => call.has(command)) }

pub fn read_csv(edit reader: client.Client) -> Text {
  var all = ""
  while reader.next<Delivery>() is :csv(text) { all.add(text) }
  all
}
