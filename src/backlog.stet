// The messages that one report hasn't been ready for. They wait in a file with no name, so that a
// slow report neither holds up the export nor fills the server's memory.
//
// The parts of the file that have been sent are used again. So its size depends on how far the
// report has fallen behind, and not on how long it has been behind.
import file_changes
import io

const piece_size = 1 << 17

// A file takes up whole blocks of the disk.
const block_size = 4096

// Some bytes of the file.
data Span { from: Size, to: Size } where from <= to

pub type Backlog {
  file: io.File,
  file_size: Size = 0,
  incoming: List<u8> = [],  // what has been added, but not yet stored
  unsent_size: Size = 0,
  unsent: Deque<Span> = Deque(),  // where the stored bytes are, oldest first
  spare: Deque<Span> = Deque(),
  // The sizes of the pieces to send those bytes in. Each ends where a message does, so that a
  // report can still be told why, if it's never sent the rest.
  pieces: Deque<Size> = Deque(),
}
  claim are_within(@unsent, @file_size) and are_within(@spare, @file_size)

spec fn are_within(spans: Deque<Span>, end: Int) -> Bool {
  every span in spans { span.to <= end }
}

pub fn Backlog.new() -> Backlog {
  Backlog { file: file_changes.create_unnamed(io.temp_folder()) }
}

pub fn Backlog.is_empty(self) -> Bool { @pieces.is_empty() and @incoming.is_empty() }

// How many bytes of the disk it takes.
pub spec fn Backlog.room(self) -> Int { @file_size.round_up(block_size) }

// How many it will take after `store`.
pub fn Backlog.room_needed(self) -> Int { @size_needed().round_up(block_size) }

fn Backlog.size_needed(self) -> Int { max(@file_size, @unsent_size + @incoming.size) }

// The message only takes memory, until `store` is called.
pub fn Backlog.add(edit self, message: [u8]) { @incoming.extend(message) }

// After a failure the backlog has a gap, so it has to be discarded.
pub fn Backlog.store(edit self) {
  claim @room() == (old self).room_needed() and @room_needed() == @room()
  claim before io.File.write_at(_, at, bytes) { at + bytes.size <= (old self).room_needed() }

  needed = @size_needed()
  push_span(edit @spare, Span { from: @file_size, to: needed })
  @file_size = needed

  bytes = replace(edit @incoming, [])
  if bytes.is_empty() { return }
  @unsent_size += bytes.size
  if edit @pieces.last() is some(last) and last + bytes.size <= piece_size {
    last += bytes.size
  } else {
    @pieces.push_back(bytes.size)
  }

  var rest = bytes[..]
  while not rest.is_empty() {
    span = pop_span(edit @spare, rest.size)
    @file.write_at(span.from, rest[..span.size()])
    push_span(edit @unsent, span)
    rest = rest[span.size()..]
  }
}

// Offers the oldest stored messages to `send`, a few at a time, until it returns false to refuse.
pub fn Backlog.drain(edit self, send: fn([u8]) -> Bool) {
  claim @room() == (old self).room()

  while @pieces.first() is some(size) and send(@read_oldest(size)) {
    var left = size
    while left > 0 {
      span = pop_span(edit @unsent, left)
      push_span(edit @spare, span)
      left -= span.size()
    }

    @unsent_size -= size
    @pieces.pop_front()
  }
}

fn Backlog.read_oldest(self, size: Size) -> List<u8> {
  var bytes = List<u8>()
  for span in @unsent {
    if bytes.size == size { break }
    count = min(span.size(), size - bytes.size)
    bytes.append(@file.read_exact(span.from, count) else fail @file.error(:changed))
  }

  bytes
}

// Frees its room before returning. Just dropping a large file leaves that to another thread.
pub fn Backlog.discard(take self) {
  @file.resize(0) catch _ {}  // It's still freed once it's closed.
}

fn Span.size(self) -> Size { @to - @from }

fn push_span(edit spans: Deque<Span>, span: Span) {
  if edit spans.last() is some(last) and last.to == span.from {
    last.to = span.to
  } else if span.size() > 0 {
    spans.push_back(span)
  }
}

// Removes the first span, or just the start of one that's larger than `max_size`.
fn pop_span(edit spans: Deque<Span>, max_size: Size) -> Span {
  first = spans.pop_front() else panic("the spans cover the file")
  if first.size() <= max_size { return first }

  cut = first.from + max_size
  spans.push_front(Span { from: cut, to: first.to })
  Span { from: first.from, to: cut }
}
