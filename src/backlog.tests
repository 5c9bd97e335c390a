import clock { FakeRandom }
import system { FakeDisk, FakeEnv }

with Fs, Disk, FileInfo, FileControl = FakeDisk.new(),
  Env = FakeEnv { vars: Map.of_pairs([("TMPDIR", ".")]), arguments: [] },
  Random = FakeRandom.new()

test "bytes come out once and in order, whichever pieces are refused" (steps: List<(u8, Bool)>) {
  var backlog = Backlog.new(), added = List<u8>(), sent = List<u8>()
  for index, (kilobytes, is_refused) in steps.first_items(6) {
    bytes = List.filled(Int(kilobytes) * 1000, u8(index))
    backlog.add(bytes)
    backlog.store()
    added.extend(bytes)

    var pieces = 0
    backlog.drain(piece => {
      pieces += 1
      if is_refused or pieces > 1 { return false }
      sent.extend(piece)
      true
    })
  }

  backlog.drain(piece => {
    sent.extend(piece)
    true
  })

  expect backlog.is_empty() and sent == added
}

type Step = store(kilobytes: u8) | send_piece

test "a piece is whole messages, and the file is no larger than the most that has waited" (
  steps: [Step; 12],
) {
  var backlog = Backlog.new(), waiting = List<List<u8>>(), most = 0
  for index, step in steps {
    match step {
      :store(kilobytes) => {
        message = concat(["<{index}", List.filled(Int(kilobytes) * 1000, u8(index)), ">"])
        backlog.add(message)
        backlog.store()
        waiting.push(message)
      }
      :send_piece => {
        var sent = List<u8>(), expected = List<u8>()
        backlog.drain(piece => {
          if not sent.is_empty() { return false }
          sent.extend(piece)
          true
        })

        while expected.size < sent.size { expected.append(waiting.remove(0)) }
        expect sent == expected
      }
    }

    most = max(most, waiting.sum(unsent => unsent.size))
    expect backlog.file.size() == most and backlog.is_empty() == waiting.is_empty()
  }
}
