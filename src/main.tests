// These tests run the real main, as a server and its clients, on a simulated machine.
import exec { Script }
import server/scenarios { CommandResult, becomes_true, read_file, run_command, write_file }
import ./end_to_end/fake_commands
import ./end_to_end/fake_exports {
  after_row_one, burst, export_script, script_of, small_rows, steady_script,
}
import ./end_to_end/helpers {
  command_failed, cut_off, export_failed, failure, outcome, runs_of, start_batch, start_report,
  summary_has, table_with, trying_again, with_flaky_server, with_server, write_plan,
}

with scenarios

// Runs the scene on a machine that has this program, and the commands that reports run. Its export
// is `export_script("1")`, until the scene registers another.
pub fn with_machine(scene: fn()) {
  scenarios.run(main, autostart: false, other_programs: run_program, () => {
    Exec.register("export", export_script("1"))
    scene()
  })
}

fn run_program(name: Str) -> u8 {
  if name == "/proc/self/exe" { main() } else { fake_commands.run(name) }
}

test "a report tries again when its pass fails, and prints just the last try's rows" {
  with_flaky_server(failures: 2, _ => {
    expect outcome(start_report("--retries {each(2, 100)} {each("", "cat")}"))
      == CommandResult { stdout: small_rows, stderr: trying_again(export_failed, times: 2) }
    expect ["passes run: 3", "reports supplied: 1", "reports dropped: 2", "passes saved: 0"].all(
      summary_has
    )
  })
}

test "a report that runs out of retries fails with its last error, and saves nothing" {
  (option, retries) = each(("", 0), ("--retries 0", 0), ("--retries 1", 1))
  with_flaky_server(failures: 2, _ => {
    write_file("kept", "old")
    expect outcome(start_report("{option} -o kept")) == CommandResult {
      exit_code: 1,
      stderr: "{trying_again(export_failed, retries)}sharescan: {export_failed}\n",
    }

    expect read_file("kept") == "old" and summary_has("passes run: {retries + 1}")
  })
}

test "a report tries again however its pass fails" {
  (script, cause) = each(
    (Script { steps: [:stdout(after_row_one), :sleep(24h)] }, "stalled"),
    (Script { steps: [:sleep(24h)] }, "stalled"),
    (Script { steps: [:stdout("{after_row_one}2\n")] }, "line 4"),
    (Script {}, "no header"),
    (Script { runnable: false }, "isn't a program"),
  )
  with_flaky_server(failures: 0, "--stall 1s", _ => {
    Exec.register_once("export", script)
    ended = outcome(start_report("--ordered --retries 1 -c id"))
    expect ended.exit_code == 0 and ended.stdout == "id\n1\n2\n3\n"
    expect ended.stderr.lines() is [line] and line.contains(cause) and line.contains("trying again")
  })
}

test "a report's command is run anew, and only its last run's output is printed" {
  with_flaky_server(failures: 0, _ => {
    expect outcome(start_report("--retries 5 -c id shaky"))
      == CommandResult { stdout: "shaky began\nid 1 2 3\n", stderr: trying_again(command_failed) }

    expect runs_of("shaky") == 2
  })
}

test "a command that always fails is run once more than the retries, a second apart" {
  (program, message) = each(
    ("broken", command_failed),
    ("quit", "the report's command exited before it had read every row"),
  )

  // `quit` has to exit before its rows come, since a simulated pipe doesn't keep what's left
  // unread.
  with_flaky_server(failures: 0, "--gather 100ms", _ => {
    running = start_report("--retries 2 {program}")
    expect running.wait_for_exit(1999ms) is none and running.wait_for_exit(500ms) == 1
    expect running.stderr() == "{trying_again(message, times: 2)}sharescan: {message}\n"
    expect running.stdout() == "" and runs_of(program) == 3
  })
}

test "an ordered report's next try waits for a fresh pass" {
  with_server(_ => {
    Exec.register("export", script_of([1, 2, 3]))
    _ = start_report("")
    expect outcome(start_report("--ordered --retries 1 hasty")).stdout == "hasty began\nid 1 2 3\n"
    expect runs_of("export") == 2
  })
}

test "starting over doesn't use up a retry" {
  with_server(_ => {
    _ = start_report("")
    scenarios.wait(15s)
    Exec.register("export", export_script("2"))
    expect outcome(start_report("--retries 1 -c id shaky")) == CommandResult {
      stdout: "shaky began\nid 1 2 3\n",
      stderr: "sharescan: the export has changed, so this report is starting over\n"
        + trying_again(command_failed),
    }
  })
}

test "a wrong column, a full disk or a lost server is final" {
  program = each("", "cat")
  with_server(process => {
    expect outcome(start_report("--retries 2 -c grde {program}"))
      == failure("the export has no column named grde")
    expect summary_has("passes run: 1")

    unlucky = start_report("--retries 2 {program}")
    scenarios.wait(5s)
    scenarios.set_disk_fault(:full)
    expect outcome(unlucky).exit_code == 1 and not unlucky.stderr().contains("trying again")
    scenarios.set_disk_fault(:ok)

    abandoned = start_report("--retries 2 {program}")
    scenarios.wait(15s)
    process.signal(:kill)
    expect outcome(abandoned) == failure(cut_off)
  })
}

test "a signal stops a report at once between tries" {
  with_flaky_server(failures: 1, _ => {
    running = start_report("--retries 1")
    expect becomes_true(1s, () => running.stderr().contains("trying again"))
    running.signal(:term)
    expect running.wait_for_exit(10ms) == 143
    expect running.stdout() == "" and running.stderr() == trying_again(export_failed)
  })
}

test "a batch's reports try again together when their pass fails" {
  with_flaky_server(failures: 2, each("", "--gather 0s"), _ => {
    running = start_batch(["x,id,,", "y,grade,,join"], retries: 2)
    expect running.wait_for_exit(1999ms) is none
    ended = outcome(running)
    expect ended.exit_code == 0 and ended.stdout == table_with(["x,ok,3,7,", "y,ok,3,7,"])
    expect ended.stderr.lines().sorted()
      == (trying_again("x: {export_failed}", 2) + trying_again("y: {export_failed}", 2)).lines()
    expect read_file("results/x") == "id\n1\n2\n3\n"
    expect read_file("results/y") == "join began\ngrade A B A\n"
    expect ["passes run: 3", "reports supplied: 2", "reports dropped: 0", "passes saved: 1"].all(
      summary_has
    )
  })
}

test "a batch that runs out of retries fails, and no other pass runs" {
  retries = each(0, 1)
  with_flaky_server(failures: 2, _ => {
    expect outcome(start_batch(["x,id,,", "y,id,,cat"], retries: retries)).stdout
      == table_with(["x,failed,,,{export_failed}", "y,failed,,,{export_failed}"])
    scenarios.wait(1m)
    expect summary_has("passes run: {retries + 1}") and summary_has("reports dropped: 2")
    expect read_file("results/x") is none and read_file("results/y") is none
  })
}

test "each of a batch's reports has its own retries, and one that has succeeded isn't run again" {
  with_flaky_server(failures: 0, _ => {
    rows: List<Text> = ["steady,id,,join", "shaky,grade,,shaky", "typo,grde,,", "broken,id,,broken"]
    ended = outcome(start_batch(rows, retries: 1))
    expect ended.exit_code == 1
      and ended.stdout == table_with([
        "steady,ok,3,7,",
        "shaky,ok,3,7,",
        "typo,failed,,,the export has no column named grde",
        "broken,failed,,,{command_failed}",
      ])
    expect ended.stderr.lines().sorted()
      == (
        trying_again("broken: {command_failed}") + trying_again("shaky: {command_failed}")
      ).lines()
    expect read_file("results/steady") == "join began\nid 1 2 3\n"
    expect read_file("results/shaky") == "shaky began\ngrade A B A\n"
    expect ["join", "shaky", "broken"].map(runs_of) == [1, 2, 2]
  })
}

test "a batch's report is given the same rows again, even if it had wrapped around" {
  program = each("shaky", "hasty")
  with_server(_ => {
    Exec.register_once("export", script_of([1, 2, 3]))
    Exec.register_once("export", script_of([1, 2, 3]))
    Exec.register("export", script_of([7, 8]))
    _ = start_report("")
    scenarios.wait(15s)
    expect outcome(start_batch(["x,id,,", "y,id,,{program}"], retries: 1)) == CommandResult {
      stdout: table_with(["x,ok,3,,", "y,ok,3,,"]),
      stderr: trying_again("y: {command_failed}"),
    }

    expect read_file("results/x") == "id\n2\n3\n1\n"
    expect read_file("results/y") == "{program} began\nid 2 3 1\n"
  })
}

test "a pass that fails while a batch's report is between tries doesn't use up another retry" {
  with_flaky_server(failures: 0, _ => {
    Exec.register_once("export", Script { steps: [:stdout(after_row_one), :sleep(500ms)], code: 1 })
    expect outcome(start_batch(["y,id,,hasty"], retries: 1)) == CommandResult {
      stdout: table_with(["y,ok,3,7,"]),
      stderr: trying_again("y: {command_failed}"),
    }

    expect read_file("results/y") == "hasty began\nid 1 2 3\n"
  })
}

// One run of an export that has no version, and whose rows are never the same twice.
data Run { fails_after: RowCount?, pause: Tenths }

type RowCount = Int where 0 <= it <= 3
type Tenths = Int where 0 <= it <= 12

fn Run.script(self, number: Int) -> Script {
  var script = Script { steps: [:stdout("id\n")], code: if @fails_after is none { 0 } else { 1 } }
  for row in 0..(@fails_after else 3) {
    script.steps += [:stdout("{number}{row}\n"), :sleep(100ms * @pause)]
  }

  script
}

test "however tries fail, a batch's results agree, and no report is tried too often" (
  runs: [Run; 4],
  retries: RowCount,
  lone_report_lead: Tenths?,
) {
  with_server("--gather 0s", _ => {
    for number, planned in runs { Exec.register_once("export", planned.script(number)) }
    for number in 4..10 {
      Exec.register_once("export", Run { fails_after: none, pause: 0 }.script(number))
    }

    if lone_report_lead is some(lead) {
      _ = start_report("")
      scenarios.wait(100ms * lead)
    }

    programs: List<Text> = ["join", "shaky", "hasty", "broken"]
    ended = outcome(start_batch(programs.map(name => "{name},id,,{name}"), retries: retries))
    var results = Set<Text>()
    for name in programs {
      retried = ended.stderr.count("sharescan: {name}: ")
      saved = read_file("results/{name}")
      expect (saved is not none) == ended.stdout.contains("\n{name},ok,3,,\n")
      expect retried == retries or (retried < retries and saved is not none)
      if saved is some(text) { results.add(text.trim_prefix("{name} began\nid ")) }
    }

    expect results.size <= 1 and read_file("results/broken") is none
    for result in results {
      expect result.words().map(word => copy word).sorted()
        == [0, 1, 2].map(row => "{result[..1]}{row}")
    }
  })
}

// One run of an export, with more rows than a command's pipe holds.
data LongRun { version: Bool, is_empty: Bool, has_failed: Bool }

fn LongRun.rows(self) -> Text {
  if @is_empty { "" } else { "first\n{"x".repeat(200_000)}\n" }
}

fn LongRun.script(self) -> Script {
  (first, rest) = (@rows().first_bytes(6), @rows().trim_prefix("first\n"))
  Script {
    steps: [:stdout("#version {@version}\ntext\n{first}"), :sleep(1s), :stdout(rest)],
    code: if @has_failed { 1 } else { 0 },
  }
}

test "whatever the export did during a report's first try, one retry is enough" (
  runs: [LongRun; 4],
  is_late: Bool,
  has_company: Bool,
) {
  with_server(_ => {
    Exec.register("export", LongRun { ..runs[0], is_empty: false }.script())
    if is_late {
      _ = start_report("")
      scenarios.wait(500ms)
    }

    var plan: List<Text> = ["locked,,,locked"]
    if has_company { plan.push("plain,,,") }
    running = start_batch(plan, retries: 1)

    // From 20 s on, every pass ends well.
    for run in runs[1..] {
      scenarios.wait(1s)
      Exec.register("export", run.script())
    }

    scenarios.wait(17s)
    last = LongRun { version: true, is_empty: false, has_failed: false }
    Exec.register("export", last.script())

    ended = outcome(running)
    expect ended.stdout.contains("\nlocked,ok,") and ended.stderr.count("locked: ") == 1
    expect runs_of("locked") == 2
    saved = read_file("results/locked") else panic("it's ok")
    expect saved == "text\n" or saved.lines().sorted() == "text\n{last.rows()}".lines().sorted()
    expect read_file("results/plain") is none or read_file("results/plain") == saved
  })
}

test "a hung command doesn't keep a broken export running" {
  with_server(_ => {
    Exec.register("export", LongRun { version: true, is_empty: false, has_failed: true }.script())
    _ = start_batch(["slow,,,hang"], retries: 2)
    scenarios.wait(10m)
    expect summary_has("passes run: 3")
  })
}

test "a slow report doesn't hold up the next try of the rest of its batch" {
  with_server(_ => {
    Exec.register_once("export", Script { steps: [:stdout("text\n{burst("a")}")], code: 1 })
    Exec.register("export", Script { steps: [:stdout("text\nb\n")] })
    _ = start_batch(["slow,,,hang", "quick,,,"], retries: 1)
    expect becomes_true(3s, () => read_file("results/quick") == "text\nb\n")
  })
}

test "being too far behind is final" {
  with_server("--backlog 1", _ => {
    Exec.register("export", steady_script(50))
    ended = outcome(
      if each(false, true) {
        start_batch(["slow,,,sleepy"], retries: 1)
      } else {
        start_report("--retries 1 sleepy")
      }
    )

    expect ended.exit_code == 1 and (ended.stdout + ended.stderr).contains("too far behind")
    expect not ended.stderr.contains("trying again")
  })
}

test "a batch's report fails for good if it can't keep its rows for the next try" {
  with_server(_ => {
    running = start_batch(["y,id,,shaky"], retries: 2)
    scenarios.wait(15s)
    scenarios.set_disk_fault(:full)
    scenarios.wait(10s)
    scenarios.set_disk_fault(:ok)
    expect outcome(running).exit_code == 1 and running.stderr() == ""
    expect read_file("results/y") is none
  })
}

test "a server that's lost between tries is final" {
  with_flaky_server(failures: each(0, 1), process => {
    running = [start_batch(["y,id,,broken"], retries: 9), start_report("--retries 9 broken")]
    scenarios.wait(500ms)
    process.signal(:kill)
    for one in running {
      ended = outcome(one)
      expect ended.exit_code == 1 and (ended.stdout + ended.stderr).contains("the server")
      expect ended.stderr.count("trying again") == 1
    }
  })
}

test "whatever crashes or fails between tries, a result is the earlier one or a whole new one" {
  arguments =
    each("report --retries 2 -o results/y -c id shaky", "batch --retries 2 -o results results.csv")
  with_flaky_server(failures: 1, _ => {
    write_plan(["y,id,,shaky"])
    write_file("results/y", "old")
    ended = simulate(() => run_command("-s scan.sock {arguments}"))
    saved = read_file("results/y")

    // A batch says so if it can't sync its folder, and then the power cut may undo the save.
    may_be_old = ended.exit_code != 0 or ended.stderr.contains("may not survive a power cut")
    expect saved == "shaky began\nid 1 2 3\n" or (saved == "old" and may_be_old)
  })
}
