// Reads what /proc says about a process.
import io
import unix

pub fn children_of(process: Int) -> List<Int> {
  numbers_in("/proc/{process}/task").flat_map(thread => {
    read_if_visible("/proc/{process}/task/{thread}/children").words().filter_map(id => id.to_int())
  })
}

pub fn status_of(process: Int) -> Text { read_if_visible("/proc/{process}/status") }

pub fn state_in(status: Str) -> Str { field(status, "State")?.first_bytes(1) else "" }

// Whether any of its threads has or wants a processor, or waits in the kernel, as for a lock.
pub fn is_busy(process: Int) -> Bool {
  numbers_in("/proc/{process}/task").any(thread => {
    state_in(read_if_visible("/proc/{process}/task/{thread}/status")) is "R" | "D"
  })
}

// How many of the machine's threads have or want a processor, or 0 if it won't say.
pub fn runnable_threads() -> Int {
  read_if_visible("/proc/loadavg").words().get(3)?.cut('/').0.to_int() else 0
}

// Whether one of a status's sets of signals, such as SigCgt, has this one.
pub fn lists_signal(status: Str, set: Str, kind: unix.SignalKind) -> Bool {
  mask = field(status, set)?.last_bytes(8).parse_digits(16) else return false
  (mask >> (kind.number - 1)) & 1 == 1
}

pub fn field(lines: Str, name: Str) -> Str? {
  for line in lines.lines() {
    if line.cut(':') is (key, some(value)) and key == name { return value.trim() }
  }

  none
}

// These two find nothing if the process has gone, or hides its files.
pub fn read_if_visible(path: Path) -> Text {
  io.read(path).utf8_lossy() catch _ { "" }
}

pub fn numbers_in(folder: Path) -> List<Int> {
  io.list_names(folder).filter_map(name => name.to_int()) catch _ { [] }
}
