// A batch's results and its table.
import exec { Script }
import io
import unix
import server/scenarios {
  CommandResult, main_host, read_file, run_command, start_command, write_file,
}
import ./fake_exports { grades_script }
import ./helpers {
  cut_off, failed_table, failure, outcome, start_batch, start_report, success, summary_has,
  table_with, with_grades_server, with_server, write_plan,
}

with scenarios

// Runs a batch while a lone report's pass is paused. Later passes run `next`.
fn late_batch(rows: [Text], first: Script, next: Script) -> CommandResult {
  Exec.register("export", first)
  _ = start_report("")
  scenarios.wait(5s)
  Exec.register("export", next)
  outcome(start_batch(rows))
}

test "a batch saves each result under its name, from one pass" {
  with_grades_server("--gather 0s", _ => {
    expect outcome(start_batch([
      `grades.csv,"id,grade",yes,`,
      "joined,grade,no,join",
      "all.csv,,,",
    ])) == success(table_with(["grades.csv,ok,3,7,", "joined,ok,3,7,", "all.csv,ok,3,7,"]))
    expect read_file("results/grades.csv") == "id,grade\n1,A\n2,B\n3,A\n"
    expect read_file("results/joined") == "join began\ngrade A B A\n"
    expect read_file("results/all.csv") == "id,dept,grade\n1,Law,A\n2,Art,B\n3,Law,A\n"
    expect ["reports supplied: 3", "passes run: 1", "passes saved: 2"].all(summary_has)
    expect Exec.calls.has(["/bin/sh", "-c", "join"])
  })
}

test "a batch's report fails alone, with the error that a lone report would give" {
  with_grades_server(_ => {
    main_host().run_function(() => io.make_folders("results/folder"))
    write_file("results/typo", "old")
    write_file("results/broken", "old")
    expect outcome(start_batch(["typo,grde,,", "broken,id,,broken", "folder,id,,", "good,id,,"]))
      == failed_table([
        "typo,failed,,,the export has no column named grde",
        "broken,failed,,,the report's command exited with code 4",
        `folder,failed,,,"""results/folder"": it's a folder"`,
        "good,ok,3,7,",
      ])
    expect outcome(start_report("-o results/folder")) == failure(`"results/folder": it's a folder`)
    expect read_file("results/typo") == "old" and read_file("results/broken") == "old"
    expect read_file("results/good") == "id\n1\n2\n3\n"
    expect summary_has("reports supplied: 2") and summary_has("reports dropped: 2")
  })
}

test "a batch's table is CSV, with each reason on one line" {
  with_server(_ => {
    Exec.register("export", grades_script("#version \"7\", final\n"))
    expect outcome(start_batch(["a,id,,", "b,\"\"\"-x\ny\"\"\",,"])) == failed_table([
      `a,ok,3,"""7"", final",`,
      `b,failed,,,"the export has no column named ""-x\x0ay"""`,
    ])
  })
}

test "a bad plan, a bad folder or a missing server stops a batch before it prints a table" {
  (rows, arguments, exit_code, message) = each(
    ("a,id,,\na,grade,,", "-s scan.sock -o results results.csv", 2, "line 3"),
    ("../a,id,,", "-s scan.sock -o results results.csv", 2, "line 2"),
    ("a,id,maybe,", "-s scan.sock -o results results.csv", 2, "line 2"),
    ("a,id", "-s other.sock -o missing results.csv", 2, "line 2"),
    ("", "-s scan.sock -o results results.csv", 2, "no reports"),
    ("a,id,,", "-s scan.sock -o results missing.csv", 2, "missing.csv"),
    ("a,id,,", "-s scan.sock -o results -o results results.csv", 2, "given twice"),
    ("a,id,,", "-s scan.sock -o missing results.csv", 1, "missing"),
    ("a,id,,", "-s scan.sock -o results.csv results.csv", 1, "results.csv"),
    ("a,id,,", "-s other.sock -o results results.csv", 1, "can't reach the server"),
  )
  with_grades_server(_ => {
    write_plan([rows])
    refused = outcome(start_command("batch {arguments}"))
    expect Int(refused.exit_code) == exit_code and refused.stdout == ""
    expect refused.stderr.contains(message) and Exec.calls.is_empty()
  })
}

test "a late batch wraps around, unless any of its reports is ordered" {
  (ordered, ids, grades) =
    each(("", "id\n2\n3\n1\n", "grade\nB\nA\nA\n"), ("yes", "id\n1\n2\n3\n", "grade\nA\nB\nA\n"))
  with_server(_ => {
    expect late_batch(["x,id,,", "y,grade,{ordered},"], grades_script(), grades_script())
      == success(table_with(["x,ok,3,7,", "y,ok,3,7,"]))
    expect read_file("results/x") == ids and read_file("results/y") == grades
    expect ["reports supplied: 3", "passes run: 2", "passes saved: 1"].all(summary_has)
  })
}

test "a late batch's results agree, even if the export changes and has no version" {
  (ordered, grades) = each(("yes", "grade\nA\nB\nC\n"), ("", "grade\nB\nA\nA\n"))
  with_server(_ => {
    expect late_batch(
      ["x,grade,,", "y,grade,{ordered},"],
      grades_script(""),
      grades_script("", "C"),
    ) == success(table_with(["x,ok,3,,", "y,ok,3,,"]))
    expect read_file("results/x") == grades and read_file("results/y") == grades
  })
}

test "a late batch starts over together, apart from a report that has failed" {
  with_server(_ => {
    rows: List<Text> = ["x,grade,,", "y,grade,,cat", "z,typo,,"]
    late = late_batch(rows, grades_script(), grades_script("#version 8\n", "C"))
    expect late.stdout
      == table_with(["x,ok,3,8,", "y,ok,3,8,", "z,failed,,,the export has no column named typo"])
    expect ["x", "y"].all(name => read_file("results/{name}") == "grade\nA\nB\nC\n")
    expect summary_has("reports started over: 2")
  })
}

test "a batch whose server stops still prints its table" {
  with_grades_server(process => {
    running = start_batch(["x,id,,", "y,id,,cat"])
    scenarios.wait(5s)
    process.signal(each(unix.SignalKind.term, :kill))
    expect outcome(running)
      == failed_table([`x,failed,,,"` + cut_off + `"`, `y,failed,,,"` + cut_off + `"`])
  })
}

test "whatever crashes or fails, a batch's table says just which results it saved" {
  with_grades_server(_ => {
    write_plan(["a,id,yes,", "b,id,yes,cat"])
    for name in ["a", "b"] { write_file("results/{name}", "old") }
    ended = simulate(() => run_command("batch -s scan.sock -o results results.csv"))
    for name in ["a", "b"] {
      saved = read_file("results/{name}")
      expect saved == "old" or saved == "id\n1\n2\n3\n"

      // If its folder can't be synced, even at a second try, the power cut that follows may undo
      // it.
      is_unsynced = ended.stderr.contains("may not survive a power cut: \"results/{name}\"")
      if ended.stdout.contains("\n{name},ok,3,7,\n") { expect saved != "old" or is_unsynced }

      // If the disk fails a save, and then won't say what's there, nobody can tell.
      is_unchecked = ended.stderr.contains("left its file alone: \"results/{name}\"")
      if ended.stdout.contains("\n{name},failed,") { expect saved == "old" or is_unchecked }
    }

    if ended.exit_code == 0 {
      expect ended.stdout == table_with(["a,ok,3,7,", "b,ok,3,7,"])
    }
  })
}
