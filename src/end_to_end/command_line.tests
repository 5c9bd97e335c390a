// Mistakes in the command line, and what may be repeated in it.
import server/scenarios { read_file, run_command, start_command }
import ../main { with_machine }
import ./helpers { outcome, start_report, start_server, success, with_server, write_plan }

with scenarios

test "a mistake in the command line exits with 2" {
  with_server(_ => {
    expect run_command(
      each("", "summary", "serve -s other.sock", "report -s scan.sock -c ''")
    ).exit_code == 2
  })
}

test "an option that's given a value twice is named, and nothing is done" {
  (arguments, option) = each(
    ("report -s scan.sock -c id --columns grade", "--columns"),
    ("report -s scan.sock --columns=id -cid", "--columns"),
    ("report -s scan.sock -o a -o b", "--out"),
    ("report -s scan.sock --out a --ordered -o b -- cat", "--out"),
    ("report -s other.sock --socket scan.sock -o a", "--socket"),
    ("-s other.sock summary -s scan.sock", "--socket"),
    ("serve -s a -s b export", "--socket"),
    ("serve -s a --gather 1s --gather 2s export", "--gather"),
    ("serve -s a --stall 1s --stall=2s export", "--stall"),
    ("serve -s a --backlog 1 --backlog 1 export", "--backlog"),
  )
  with_server(_ => {
    refused = outcome(start_command(arguments))
    expect refused.exit_code == 2 and refused.stdout == ""
    expect refused.stderr.contains("{option} was given twice")
    expect Exec.calls.is_empty() and read_file("a") is none and read_file("b") is none
  })
}

test "a flag may be repeated, and so may the arguments of the export or a command" {
  with_machine(() => {
    _ = start_server("export --gather 1s --gather 2s")
    expect outcome(start_report("--ordered --ordered -c id -- cat -c -o a -o b"))
      == success("id\n1\n2\n3\n")
    expect Exec.calls.has(["export", "--gather", "1s", "--gather", "2s", "export"])
    expect Exec.calls.has(["cat", "-c", "-o", "a", "-o", "b"])
  })
}

test "a limit that's out of range is a mistake in the command line" {
  (option, value) =
    each(("--stall", "0s"), ("--stall", "-1s"), ("--backlog", "0"), ("--backlog", "1.5"))
  with_server(_ => {
    refused = run_command("serve -s other.sock {option} {value} export")
    expect refused.exit_code == 2 and refused.stderr.contains(option)
  })
}

test "retries are a whole number from 0 to 100, given once" {
  value = each("-1", "101", "two", "1.5", "1 --retries 1")
  with_server(_ => {
    write_plan(["a,id,,"])
    action = each("report", "batch -o results results.csv")
    refused = outcome(start_command("{action} -s scan.sock --retries {value}"))
    expect refused.exit_code == 2 and refused.stderr.contains("--retries") and Exec.calls.is_empty()
  })
}
