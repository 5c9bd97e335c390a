// A batch's reports try again, and still all get the same rows.
import exec { Script }
import server/scenarios { CommandResult, becomes_true, read_file }
import ./fake_exports { after_row_one, burst, script_of }
import ./helpers {
  command_failed, export_failed, outcome, runs_of, start_batch, start_report, summary_has,
  table_with, trying_again, with_flaky_server, with_server,
}

with scenarios

// One run of an export that has no version, and whose rows are never the same twice.
data Run { fails_after: RowCount?, pause: Tenths }

type RowCount = Int where 0 <= it <= 3
type Tenths = Int where 0 <= it <= 12

fn Run.script(self, number: Int) -> Script {
  var script = Script { steps: [:stdout("id\n")], code: if @fails_after is none { 0 } else { 1 } }
  for row in 0..(@fails_after else 3) {
    script.steps += [:stdout("{number}{row}\n"), :sleep(100ms * @pause)]
  }

  script
}

// One run of an export, with more rows than a command's pipe holds.
data LongRun { version: Bool, is_empty: Bool, has_failed: Bool }

fn LongRun.rows(self) -> Text {
  if @is_empty { "" } else { "first\n{"x".repeat(200_000)}\n" }
}

fn LongRun.script(self) -> Script {
  (first, rest) = (@rows().first_bytes(6), @rows().trim_prefix("first\n"))
  Script {
    steps: [:stdout("#version {@version}\ntext\n{first}"), :sleep(1s), :stdout(rest)],
    code: if @has_failed { 1 } else { 0 },
  }
}

test "a batch's reports try again together when their pass fails" {
  with_flaky_server(failures: 2, each("", "--gather 0s"), _ => {
    running = start_batch(["x,id,,", "y,grade,,join"], retries: 2)
    expect running.wait_for_exit(1999ms) is none
    ended = outcome(running)
    expect ended.exit_code == 0 and ended.stdout == table_with(["x,ok,3,7,", "y,ok,3,7,"])
    expect ended.stderr.lines().sorted()
      == (trying_again("x: {export_failed}", 2) + trying_again("y: {export_failed}", 2)).lines()
    expect read_file("results/x") == "id\n1\n2\n3\n"
    expect read_file("results/y") == "join began\ngrade A B A\n"
    expect ["passes run: 3", "reports supplied: 2", "reports dropped: 0", "passes saved: 1"].all(
      summary_has
    )
  })
}

test "a batch that runs out of retries fails, and no other pass runs" {
  retries = each(0, 1)
  with_flaky_server(failures: 2, _ => {
    expect outcome(start_batch(["x,id,,", "y,id,,cat"], retries: retries)).stdout
      == table_with(["x,failed,,,{export_failed}", "y,failed,,,{export_failed}"])
    scenarios.wait(1m)
    expect summary_has("passes run: {retries + 1}") and summary_has("reports dropped: 2")
    expect read_file("results/x") is none and read_file("results/y") is none
  })
}

test "each of a batch's reports has its own retries, and one that has succeeded isn't run again" {
  with_flaky_server(failures: 0, _ => {
    rows: List<Text> = ["steady,id,,join", "shaky,grade,,shaky", "typo,grde,,", "broken,id,,broken"]
    ended = outcome(start_batch(rows, retries: 1))
    expect ended.exit_code == 1
      and ended.stdout == table_with([
        "steady,ok,3,7,",
        "shaky,ok,3,7,",
        "typo,failed,,,the export has no column named grde",
        "broken,failed,,,{command_failed}",
      ])
    expect ended.stderr.lines().sorted()
      == (
        trying_again("broken: {command_failed}") + trying_again("shaky: {command_failed}")
      ).lines()
    expect read_file("results/steady") == "join began\nid 1 2 3\n"
    expect read_file("results/shaky") == "shaky began\ngrade A B A\n"
    expect ["join", "shaky", "broken"].map(runs_of) == [1, 2, 2]
  })
}

test "a batch's report is given the same rows again, even if it had wrapped around" {
  command = each("shaky", "hasty")
  with_server(_ => {
    Exec.register_once("export", script_of([1, 2, 3]))
    Exec.register_once("export", script_of([1, 2, 3]))
    Exec.register("export", script_of([7, 8]))
    _ = start_report("")
    scenarios.wait(15s)
    expect outcome(start_batch(["x,id,,", "y,id,,{command}"], retries: 1)) == CommandResult {
      stdout: table_with(["x,ok,3,,", "y,ok,3,,"]),
      stderr: trying_again("y: {command_failed}"),
    }

    expect read_file("results/x") == "id\n2\n3\n1\n"
    expect read_file("results/y") == "{command} began\nid 2 3 1\n"
  })
}

test "a pass that fails while a batch's report is between tries doesn't use up another retry" {
  with_flaky_server(failures: 0, _ => {
    Exec.register_once("export", Script { steps: [:stdout(after_row_one), :sleep(500ms)], code: 1 })
    expect outcome(start_batch(["y,id,,hasty"], retries: 1)) == CommandResult {
      stdout: table_with(["y,ok,3,7,"]),
      stderr: trying_again("y: {command_failed}"),
    }

    expect read_file("results/y") == "hasty began\nid 1 2 3\n"
  })
}

test "however tries fail, a batch's results agree, and no report is tried too often" (
  runs: [Run; 4],
  retries: RowCount,
  lone_report_lead: Tenths?,
) {
  with_server("--gather 0s", _ => {
    for number, planned in runs { Exec.register_once("export", planned.script(number)) }
    for number in 4..10 {
      Exec.register_once("export", Run { fails_after: none, pause: 0 }.script(number))
    }

    if lone_report_lead is some(lead) {
      _ = start_report("")
      scenarios.wait(100ms * lead)
    }

    commands: List<Text> = ["join", "shaky", "hasty", "broken"]
    ended = outcome(start_batch(commands.map(name => "{name},id,,{name}"), retries: retries))
    var results = Set<Text>()
    for name in commands {
      retried = ended.stderr.count("sharescan: {name}: ")
      saved = read_file("results/{name}")
      expect (saved is not none) == ended.stdout.contains("\n{name},ok,3,,\n")
      expect retried == retries or (retried < retries and saved is not none)
      if saved is some(text) { results.add(text.trim_prefix("{name} began\nid ")) }
    }

    expect results.size <= 1 and read_file("results/broken") is none
    for result in results {
      expect result.words().map(word => copy word).sorted()
        == [0, 1, 2].map(row => "{result[..1]}{row}")
    }
  })
}

test "whatever the export did during a report's first try, one retry is enough" (
  runs: [LongRun; 4],
  is_late: Bool,
  has_company: Bool,
) {
  with_server(_ => {
    Exec.register("export", LongRun { ..runs[0], is_empty: false }.script())
    if is_late {
      _ = start_report("")
      scenarios.wait(500ms)
    }

    var plan: List<Text> = ["locked,,,locked"]
    if has_company { plan.push("plain,,,") }
    running = start_batch(plan, retries: 1)

    // From 20 s on, every pass ends well.
    for run in runs[1..] {
      scenarios.wait(1s)
      Exec.register("export", run.script())
    }

    scenarios.wait(17s)
    last = LongRun { version: true, is_empty: false, has_failed: false }
    Exec.register("export", last.script())

    ended = outcome(running)
    expect ended.stdout.contains("\nlocked,ok,") and ended.stderr.count("locked: ") == 1
    expect runs_of("locked") == 2
    saved = read_file("results/locked") else panic("it's ok")
    expect saved == "text\n" or saved.lines().sorted() == "text\n{last.rows()}".lines().sorted()
    expect read_file("results/plain") is none or read_file("results/plain") == saved
  })
}

test "a hung command doesn't keep a broken export running" {
  with_server(_ => {
    Exec.register("export", LongRun { version: true, is_empty: false, has_failed: true }.script())
    _ = start_batch(["slow,,,hang"], retries: 2)
    scenarios.wait(10m)
    expect summary_has("passes run: 3")
  })
}

test "a slow report doesn't hold up the next try of the rest of its batch" {
  with_server(_ => {
    Exec.register_once("export", Script { steps: [:stdout("text\n{burst("a")}")], code: 1 })
    Exec.register("export", Script { steps: [:stdout("text\nb\n")] })
    _ = start_batch(["slow,,,hang", "quick,,,"], retries: 1)
    expect becomes_true(3s, () => read_file("results/quick") == "text\nb\n")
  })
}

test "a batch's report fails for good if it can't keep its rows for the next try" {
  with_server(_ => {
    running = start_batch(["y,id,,shaky"], retries: 2)
    scenarios.wait(15s)
    scenarios.set_disk_fault(:full)
    scenarios.wait(10s)
    scenarios.set_disk_fault(:ok)
    expect outcome(running).exit_code == 1 and running.stderr() == ""
    expect read_file("results/y") is none
  })
}
