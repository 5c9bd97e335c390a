// The server's socket, and which calls a client may make on it.
import error
import exec { Script }
import net
import server/scenarios { main_host, run_command }
import ../client
import ../lobby { Admission, Batch }
import ../outbox { Delivery }
import ../protocol { Call }
import ../scan { Request }
import ./helpers {
  outcome, read_csv, start_report, start_server, success, summary_has, with_server,
}

with scenarios

test "a second server is refused, but a killed one can be replaced" {
  with_server(first => {
    expect run_command("serve -s scan.sock export").exit_code == 1
    expect summary_has("passes run: 0")

    first.signal(:kill)
    expect run_command("summary -s scan.sock").exit_code == 1
    _ = start_server()
    expect summary_has("passes run: 0")
  })
}

test "a report goes on waiting if even the socket's queue is full" {
  with_server(_ => {
    for _ in 0..3 { Net.connect.answer_next(:timed_out) }
    expect outcome(start_report("-c id")) == success("id\n1\n2\n3\n")
  })
}

test "a client that sends nonsense, too much or a second call is dropped, and spoils nobody" {
  with_server(_ => {
    good = start_report("-c id")
    call = protocol.encode(Call.report(Request { is_ordered: true }))
    pieces: List<List<u8>> = match each(0..4) {
      0 => [[0, 0, 0, 0, 0, 0, 0, 1, 0xff]]
      1 => [List.filled((1 << 20) + 1, u8(0xff))]
      2 => [protocol.encode(Call.ready([]))]
      else => [call, call]
    }

    scenarios.wait(15s)
    main_host().run_function(() => {
      connection = net.connect_at("scan.sock")
      for piece in pieces {
        connection.add(piece)
        scenarios.wait(1s)
      }

      var answer = List<u8>()
      expect Net.read_some(connection, edit answer, 1) is :broken
    })

    expect outcome(good) == success("id\n1\n2\n3\n")
    scenarios.wait(1m)
    expect Exec.calls.size == 1
  })
}

test "a batch's reports get no rows until they're all ready" {
  with_server(_ => main_host().run_function(() => {
    batch = Batch { key: 1, size: 2, is_ordered: false }
    var first = client.Client.call("scan.sock", :open_batch(batch))
    expect first.next<Admission>() is :seated
    var second = client.Client.call("scan.sock", :join_batch(batch.key))
    expect second.next<Admission>() is :seated

    first.send(:ready(["id"]))
    scenarios.wait(1m)
    expect Exec.calls.is_empty()

    second.send(:ready(["grade"]))
    expect read_csv(edit first) == "id\n1\n2\n3\n" and read_csv(edit second) == "grade\nA\nA\nA\n"
    expect Exec.calls.size == 1
  }))
}

test "a report that leaves before its batch is ready counts as dropped, once it's been taken on" {
  size = each(1, 2)
  with_server(_ => {
    main_host().run_function(() => {
      var seated =
        client.Client.call("scan.sock", :open_batch(Batch { key: 1, size, is_ordered: false }))
      expect seated.next<Admission>() is :seated
    })

    scenarios.wait(1s)
    expect summary_has(if size == 1 { "reports dropped: 1" } else { "reports dropped: 0" })
    expect Exec.calls.is_empty()
  })
}

test "a seated client that makes another call is dropped" {
  batch = Batch { key: 1, size: 2, is_ordered: false }
  call = each(Call.summary, :report(Request {}), :open_batch(batch), :join_batch(batch.key))
  with_server(_ => main_host().run_function(() => {
    var seated = client.Client.call("scan.sock", :open_batch(batch))
    expect seated.next<Admission>() is :seated
    seated.send(call)
    expect seated.next<Delivery>() fails error.Error { .. }
    expect Exec.calls.is_empty()
  }))
}

test "a batch's report may try again before the rest are ready, but no more often than it may" {
  batch = Batch { key: 1, size: 2, is_ordered: false, retries: 1 }
  with_server(_ => main_host().run_function(() => {
    Exec.register("export", Script { code: 1 })
    var first = client.Client.call("scan.sock", :open_batch(batch))
    expect first.next<Admission>() is :seated
    var second = client.Client.call("scan.sock", :join_batch(batch.key))
    expect second.next<Admission>() is :seated

    first.link.connection.add(protocol.encode(Call.ready([])) + protocol.encode(Call.try_again))
    expect first.next<Delivery>() is :new_try
    second.send(:ready([]))
    expect first.next<Delivery>() is :pass_failed(_) and second.next<Delivery>() is :pass_failed(_)
    expect client.ask_for_summary("scan.sock").reports_dropped == 1

    first.send(:try_again)
    second.send(each(Call.ready([]), :report(Request {})))
    expect first.next<Delivery>() fails error.Error { .. }
    expect second.next<Delivery>() fails error.Error { .. }
  }))
}
