// Batches that have to wait for the server's files.
import exec { Script }
import server/scenarios { HostProcess }
import ./fake_exports { grades_script }
import ./helpers {
  failed_table, outcome, start_batch, start_report, success, summary_has, table_with,
  with_small_server,
}

with scenarios

// A lone report if its size is 0.
data Arrival { size: ArrivalSize, delay_ms: u8 }

type ArrivalSize = Int where 0 <= it <= 3

test "a batch waits until the server has room for all of it, and holds up nobody meanwhile" {
  with_small_server(places: 3, () => {
    lone = start_report("-c id")
    scenarios.wait(1s)
    large = start_batch(["a,id,,", "b,id,,", "c,id,,"])
    scenarios.wait(1s)
    small = start_batch(["a,id,,"], folder: "small")
    scenarios.wait(1s)
    expect summary_has("reports reading: 2") and summary_has("reports waiting: 0")

    expect outcome(lone).exit_code == 0 and outcome(small) == success(table_with(["a,ok,3,7,"]))
    expect outcome(large) == success(table_with(["a,ok,3,7,", "b,ok,3,7,", "c,ok,3,7,"]))
  })
}

test "a batch that could never fit fails whole, and at once" {
  with_small_server(places: 2, () => {
    refused = start_batch(["a,id,,", "b,id,,", "c,id,,"])
    expect refused.wait_for_exit(1s) == 1 and Exec.calls.is_empty()
    reason = "the batch has too many reports: the server can take on 2 at most"
    expect outcome(refused) == failed_table(["a", "b", "c"].map(name => "{name},failed,,,{reason}"))
  })
}

test "however batches and lone reports crowd in, they all finish, and no batch is split" (
  arrivals: [Arrival; 5],
) {
  with_small_server(places: 3, () => {
    for version in 0..20 {
      Exec.register_once("export", grades_script("#version {version}\n"))
    }

    var running = List<HostProcess>()
    for n, arrival in arrivals {
      scenarios.wait(1ms * (arrival.delay_ms % 8))
      running.push(
        if arrival.size == 0 {
          start_report("-c id")
        } else {
          start_batch(List.filled_by(arrival.size, name => "{name},id,,"), folder: "batch{n}")
        }
      )
    }

    for n, arrival in arrivals {
      ended = outcome(running[n])
      expect ended.exit_code == 0
      if arrival.size == 0 { continue }
      expect Set.of(ended.stdout.lines()[1..].map(row => copy row[1..])).size == 1
    }
  })
}

test "a crowd doesn't split a batch that's between tries" {
  with_small_server(places: 2, () => {
    Exec.register_once("export", Script { code: 1 })
    running = start_batch(["a,id,,", "b,id,,"], retries: 1)
    scenarios.wait(500ms)
    lone = start_report("")
    expect outcome(running).stdout == table_with(["a,ok,3,7,", "b,ok,3,7,"])
    expect outcome(lone).exit_code == 0
  })
}
