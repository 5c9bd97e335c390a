// The bytes that one report hasn't been ready for. They wait in a file with no name, so that a slow
// report neither holds up the export nor fills the server's memory.
import file_changes
import io

const piece_size = 1 << 17

pub type Backlog { file: io.File, size: Size = 0, sent: Size = 0 } where sent <= size

pub fn Backlog.new() -> Backlog {
  Backlog { file: file_changes.create_unnamed(io.temp_folder()) }
}

pub fn Backlog.is_empty(self) -> Bool { @sent == @size }

pub fn Backlog.add(edit self, bytes: [u8]) {
  @file.write_at(@size, bytes)
  @size += bytes.size
}

// Offers the oldest bytes to `send`, a piece at a time, until it returns false to refuse one.
pub fn Backlog.drain(edit self, send: fn([u8]) -> Bool) {
  while not @is_empty() {
    size = min(piece_size, @size - @sent)
    piece = @file.read_exact(@sent, size) else fail @file.error(:changed)
    if not send(piece) { return }
    @sent += size
  }
}
