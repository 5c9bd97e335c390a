// Reports that fall behind, and the room that the server takes for their rows.
import exec { Script }
import tasks
import server/scenarios { main_host }
import ../client
import ../outbox { Delivery }
import ../scan { Request }
import ./fake_exports { burst, steady_script }
import ./helpers { read_csv, summary_has, with_server }

with scenarios

// Each burst is more than a connection holds. The second comes a minute after the first.
fn bursts_script() -> Script {
  Script { steps: [:stdout("text\n{burst("a")}"), :sleep(1m), :stdout(burst("b"))] }
}

// Gives the scene a client that has read nothing of the first burst.
fn with_slow_client<E>(scene: fn(edit client.Client) fails E) {
  Exec.register("export", bursts_script())
  main_host().run_function(() => {
    var slow = client.Client.call("scan.sock", :report(Request {}))
    scenarios.wait(10s)
    scene(edit slow)
  })
}

type Seconds = Int where 0 <= it <= 60

// A client that's idle for a while at first, and then pauses after each message.
data Reader { idle: Seconds, pause: Seconds = 0 }

// Returns whether it got all of the export. If it didn't, it has to have been told why.
fn Reader.keeps_up(self, script: Script) -> Bool {
  var reader = client.Client.call("scan.sock", :report(Request {})), got = ""
  _ = tasks.sleep(1s * @idle)
  loop {
    match reader.next<Delivery>() {
      :csv(text) => got.add(text)
      :complete => break
      ending => {
        expect ending is :failed(reason) and reason.contains("too far behind")
        return false
      }
    }

    _ = tasks.sleep(1s * @pause)
  }

  expect got
    == script.steps.map(step => if step is :stdout(text) { copy text } else { "" }).join("")
  true
}

// They arrive in this order, and share a pass. The disk has no more room than the server may take.
fn who_keeps_up(readers: [Reader], seconds: Size) -> List<Bool> {
  var results = List<Bool>()
  script = steady_script(seconds)
  with_server("--backlog 1", _ => {
    Exec.register("export", script)
    main_host().edit_disk((edit disk) => disk.free_bytes = 1_000_000)
    results = main_host().run_function(() => tasks.map_index(readers.size, at => {
      _ = tasks.sleep(50ms * at)
      readers[at].keeps_up(script) catch _ { panic("the report was cut off") }
    }))
  })

  results
}

test "a report that has fallen behind and caught up goes on getting rows" {
  with_server(_ => with_slow_client((edit slow) => {
    expect read_csv(edit slow) == "text\n{burst("a")}{burst("b")}"
  }))
}

test "a slow report is dropped if its rows can't be read back" {
  with_server(process => with_slow_client((edit slow) => {
    Disk.read_at.answer_next(:failed(:other))
    expect read_csv(edit slow) fails _
    expect process.stderr().contains("dropped a slow report")
  }))
}

test "the export stops when its last report goes away with rows unread" {
  with_server(_ => {
    with_slow_client((edit _slow) => expect Exec.signals.is_empty())
    scenarios.wait(10s)
    expect Exec.signals.has(:term) and summary_has("reports dropped: 1")
  })
}

test "however slowly reports read, they never fill the disk or fail one that keeps up" (
  slow: [Reader; 3],
) {
  results = who_keeps_up([slow[0], slow[1], slow[2], Reader { idle: 0 }], seconds: 32)
  expect results[3]
}

test "the report that takes the most room fails, whenever it arrived" {
  // The first has read a little by the time that room runs out.
  (ahead, behind) = (Reader { idle: 0, pause: 2 }, Reader { idle: 60 })
  expect who_keeps_up([ahead, behind], seconds: 26) == [true, false]
  expect who_keeps_up([behind, ahead], seconds: 26) == [false, true]
}

test "in a tie, the later arrival fails" {
  results = who_keeps_up(List.filled(each(2..=4), Reader { idle: 60 }), seconds: each(18, 22))
  expect results[0] and not results[results.size - 1] and results.reversed().is_sorted()
}

test "a report that stays a little behind doesn't run out of room" {
  expect who_keeps_up([Reader { idle: 20, pause: 1 }], seconds: 80) == [true]
}

test "a report that's too far behind fails even after its pass has ended, and its room is freed" {
  with_server("--backlog 1", _ => {
    script = steady_script(24)
    Exec.register("export", script)
    main_host().edit_disk((edit disk) => disk.free_bytes = 1_000_000)
    results = main_host().run_function(
      () => tasks.all(
        () => Reader { idle: 60 }.keeps_up(script),
        () => {
          _ = tasks.sleep(30s)
          Reader { idle: 60 }.keeps_up(script)
        },
      )
    )

    expect results == (false, true)
  })
}

test "the export stops when its last report is too far behind" {
  with_server("--backlog 1", _ => {
    script = steady_script(50)
    Exec.register("export", script)
    main_host().run_function(() => expect not Reader { idle: 60 }.keeps_up(script))
    expect Exec.signals.has(:term) and summary_has("reports dropped: 1")
  })
}

test "the limits may be as large as you like" {
  with_server("--backlog {Int.max_value()} --stall 1000000h", _ => with_slow_client((edit slow) => {
    expect read_csv(edit slow) == "text\n{burst("a")}{burst("b")}"
  }))
}
