// How many clients the server can take on, and never run out of files for them or for the export.
import error
import io
import tasks
import unix

// A client has its connection, and may need a backlog.
const files_per_client = 2

// The server takes one to listen, and five to start the export, or to run it and create a backlog.
// Two are spare. test/crowd.sh checks that this is enough.
const files_for_server = 8

// Its three standard streams, and five of the runtime's.
const files_at_start = 8

// The server takes on no more than this, however many files it has.
pub const client_cap = 10_000

// Call this before the server listens. It fails if the answer would be 0.
pub fn max_clients() -> Size {
  :ok(limit, _) =
    Process.resource_limit(:files) else fail error.other("can't read the limit on open files")

  // Counting takes files too, so this is what fails under the very lowest limits.
  open = count_open(limit) catch e {
    fail error.other(
      "the limit on open files (ulimit -n) is {limit}, and counting them failed: {e}"
    )
  }

  reserved = open + files_for_server
  needed = reserved + files_per_client
  if limit < needed {
    fail error.other(
      "the limit on open files (ulimit -n) is {limit}, but one report needs {needed}"
    )
  }

  (limit - reserved) / files_per_client
}

// The most that the server in that process could take on. It takes fewer if it has inherited files.
pub fn ceiling_for(process: Int?) -> Size {
  limit = limit_of(process else return client_cap) else return client_cap
  ((limit - files_at_start - files_for_server) / files_per_client).clamp(0, client_cap)
}

// Returns none if the system won't say, as it may not for another user's process.
fn limit_of(process: Int) -> Int? {
  limits = io.read_text("/proc/{process}/limits") catch _ { return none }
  for line in limits.lines() {
    values = line.strip_prefix("Max open files") else continue
    return (try values.words().first()).to_int()
  }

  none
}

// The limit is on a file's number, so an inherited file with a higher one doesn't count.
fn count_open(limit: Int) -> Int {
  // A thread of the runtime opens two files as the program starts. This gives it time to, so that
  // the count is steady. If it's later still, it gets the two spare ones.
  _ = tasks.sleep(20ms)

  numbers = io.list_names("/proc/self/fd").filter_map(name => name.to_int())
  numbers.count(number => number < limit) - 1  // One was the listing's own.
}
