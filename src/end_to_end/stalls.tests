// Exports that hang, and others that are only slow.
import exec { Script }
import server/scenarios { CommandResult, read_file, write_file }
import ./fake_exports { script_of }
import ./helpers { failure, outcome, start_report, success, summary_has, with_server }

with scenarios

fn stalled(time: Duration) -> CommandResult {
  failure("the export stalled: it printed nothing for {time}")
}

test "an export that hangs fails its reader after an hour, and an ordered report gets a new pass" {
  with_server(_ => {
    write_file("old.csv", "earlier")
    Exec.register_once("export", Script { steps: [:stdout("id\n1\n"), :sleep(24h)] })
    reader = start_report("-o old.csv")
    scenarios.wait(1m)
    ordered = start_report("--ordered -c id")
    scenarios.wait(58m)
    expect reader.exit_code() is none

    expect outcome(reader) == stalled(1h) and read_file("old.csv") == "earlier"
    expect outcome(ordered) == success("id\n1\n2\n3\n")
    expect ["reports supplied: 1", "reports dropped: 1", "passes run: 2"].all(summary_has)
  })
}

test "wherever an export hangs, its report fails and the next gets a whole pass" {
  output = "#version 1\nid\n\"1\n\"\n"
  var script = Script {
    steps: [:stdout(output[..each(0..=output.size)])],
    ignores_signals: each(false, true),
  }

  for _ in 0..9 { script.steps += [:stderr("still trying\n"), :sleep(25m)] }
  with_server(_ => {
    Exec.register_once("export", script)
    reader = start_report("")
    scenarios.wait(1h)
    expect outcome(reader) == stalled(1h)
    expect outcome(start_report("-c id")) == success("id\n1\n2\n3\n")
  })
}

test "a report that has wrapped around fails if its second pass hangs" {
  with_server(_ => {
    Exec.register("export", script_of([1, 2, 3]))
    _ = start_report("")
    scenarios.wait(25s)
    Exec.register("export", Script { steps: [:stdout(each("", "id\n", "id\n1\n2")), :sleep(24h)] })
    late = start_report("")
    scenarios.wait(1h)
    expect outcome(late) == stalled(1h)
  })
}

test "an export may take any time, so long as it prints a byte now and then" {
  with_server(_ => {
    var script = Script {}
    for letter in "id\n123\n".chars { script.steps += [:sleep(59m), :stdout("{letter}")] }
    Exec.register("export", script)
    patient = start_report("")
    scenarios.wait(7h)
    expect outcome(patient) == success("id\n123\n")
  })
}

test "--stall sets the time, which doesn't include gathering" {
  with_server("--gather 1m --stall 11s", _ => {
    expect outcome(start_report("-c id")) == success("id\n1\n2\n3\n")
    Exec.register("export", Script { steps: [:stdout("id\n"), :sleep(12s)] })
    expect outcome(start_report("")) == stalled(11s)
  })
}
