// A lone report publishes a whole result, or leaves the earlier one alone.
import file_details
import unix
import server/scenarios { main_host, read_file, run_command, write_file }
import ./fake_exports { export_script }
import ./helpers { cut_off, failure, outcome, start_report, success, with_server }

with scenarios

fn mode_of(path: Path) -> Int? { file_details.metadata(path, follow: true)?.mode }

test "a failed export publishes nothing, and the next report gets a new pass" {
  with_server(_ => {
    write_file("out.csv", "earlier")
    Exec.register_once("export", export_script("1", code: 3))
    printed = start_report("")
    expect outcome(start_report("-o out.csv")) == failure("the export exited with code 3")
    expect outcome(printed).stdout == "" and read_file("out.csv") == "earlier"
    expect outcome(start_report("-c id")) == success("id\n1\n2\n3\n")
  })
}

test "a report whose server stops publishes nothing" {
  with_server(process => {
    unfinished = start_report("")
    scenarios.wait(35s)
    process.signal(each(unix.SignalKind.term, :kill))
    expect outcome(unfinished) == failure(cut_off)
  })
}

test "a wrong column or output path fails just that report" {
  with_server(_ => {
    good = start_report("-c id")
    expect outcome(start_report("-c id,name")) == failure("the export has no column named name")
    expect start_report("-o missing/out.csv").wait_for_exit(1s) == 1
    expect outcome(good) == success("id\n1\n2\n3\n")
  })
}

test "a result that's made private while its report runs stays private" {
  with_server(_ => {
    write_file("out.csv", "earlier")
    running = start_report("-c id -o out.csv")
    scenarios.wait(15s)
    main_host().run_function(() => file_details.chmod("out.csv", 0o600))
    expect outcome(running) == success("") and read_file("out.csv") == "id\n1\n2\n3\n"
    main_host().run_function(() => expect mode_of("out.csv") == 0o600)
  })
}

test "whatever crashes or fails, a result is the earlier one or a whole new one" {
  with_server(_ => {
    write_file("out.csv", "earlier")
    exit_code =
      simulate(() => run_command("report -s scan.sock --ordered -c id -o out.csv").exit_code)
    saved = read_file("out.csv")
    expect saved == "id\n1\n2\n3\n" or (saved == "earlier" and exit_code != 0)
  })
}

test "whatever crashes or fails, a command's result is the earlier one or a whole new one" {
  with_server(_ => {
    write_file("out.csv", "earlier")
    exit_code =
      simulate(() => run_command("report -s scan.sock --ordered -c id -o out.csv join").exit_code)
    saved = read_file("out.csv")
    expect saved == "join began\nid 1 2 3\n" or (saved == "earlier" and exit_code != 0)
  })
}

test "a disk that's full for a moment fails a report, and doesn't leave a gap in its result" {
  with_server(_ => {
    write_file("out.csv", "earlier")
    unlucky = start_report("-o out.csv {each("", "cat")}")
    scenarios.wait(15s)
    scenarios.set_disk_fault(:full)
    scenarios.wait(10s)
    scenarios.set_disk_fault(:ok)
    expect outcome(unlucky).exit_code == 1 and read_file("out.csv") == "earlier"
  })
}
