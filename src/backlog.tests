import clock { FakeRandom }
import system { FakeDisk, FakeEnv }

with Fs, Disk, FileInfo, FileControl = FakeDisk.new(),
  Env = FakeEnv { vars: Map.of_pairs([("TMPDIR", ".")]), arguments: [] },
  Random = FakeRandom.new()

test "bytes come out once and in order, whichever pieces are refused" (steps: List<(u8, Bool)>) {
  var backlog = Backlog.new(), added = List<u8>(), sent = List<u8>()
  for index, (kilobytes, is_refused) in steps.first_items(6) {
    bytes = List.filled(Int(kilobytes) * 1000, u8(index))
    backlog.add(bytes)
    added.extend(bytes)

    var pieces = 0
    backlog.drain(piece => {
      pieces += 1
      if is_refused or pieces > 1 { return false }
      sent.extend(piece)
      true
    })
  }

  backlog.drain(piece => {
    sent.extend(piece)
    true
  })

  expect backlog.is_empty() and sent == added
}
