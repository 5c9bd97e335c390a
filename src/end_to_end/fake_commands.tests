// The commands that reports run on the simulated machine.
import exec
import io
import tasks
import unix

const failure_code: u8 = 4

// Returns the command's exit code, which is 9 if its input or output fails.
pub fn run(name: Str) -> u8 {
  with Stdin = ParentsInput {} {
    fake_command(name) catch io.Error(_) { 9 }
  }
}

fn fake_command(name: Str) -> u8 {
  match name {
    "/bin/sh" => fake_command(Env.args()[1])

    // These succeed once they have read every row.
    "cat" => cat()
    "join" => join(name)
    "spy" => spy()
    "load" => load()
    "sleepy" => {
      _ = tasks.sleep(1m)
      cat()
    }

    // These never do.
    "quit" => 0
    "head" => {
      skip_lines(2)
      0
    }
    "hang" => {
      _ = tasks.sleep(forever)
      0
    }
    "broken" => {
      _ = join(name)
      failure_code
    }

    // These only fail their first try: after every row, after one, and after a minute with none.
    "shaky" => {
      _ = join(name)
      if is_first_try(name) { failure_code } else { 0 }
    }
    "hasty" => {
      if not is_first_try(name) { return join(name) }
      Console.print("{name} began")
      skip_lines(2)
      failure_code
    }
    "locked" => {
      if not is_first_try(name) { return cat() }
      _ = tasks.sleep(1m)
      failure_code
    }
    else => panic("no fake command is named {name}")
  }
}

fn cat() -> u8 {
  io.each_stdin_line(line => io.write_stdout(concat([line, "\n"])))
  0
}

// Says that it has begun, and then prints all that it reads on one line.
fn join(name: Str) -> u8 {
  Console.print("{name} began")
  Console.print(io.read_stdin().utf8_lossy().lines().join(" "))
  0
}

// Logs what it's given, so that a test can see even the runs that were stopped.
fn spy() -> u8 {
  io.each_stdin_line(line => io.print_error(line.utf8_lossy()))
  0
}

// Refuses a repeated row, as a table with a primary key does.
fn load() -> u8 {
  var seen = List<List<u8>>()
  while io.read_stdin_line(100) is some(line) {
    if seen.has(line) { return 5 }
    seen.push(line)
  }

  Console.print("loaded {seen.size - 1} rows")
  0
}

fn skip_lines(count: Size) {
  for _ in 0..count { _ = io.read_stdin_line(100) }
}

fn is_first_try(name: Str) -> Bool {
  io.save_new("./{name}.tried", "") catch _ { return false }
  true
}

// A simulated process doesn't inherit a pipe as its input, so a command reads its helper's by this.
data ParentsInput {}

ParentsInput is Stdin {
  fn read(self, max_bytes: Int) -> Stdin.read {
    parent = exec.Mains.with_pid(Process.identity().parent) else return :canceled
    exec.input_of(parent, max_bytes)
  }

  fn read_into(self, edit into: [u8]) -> Stdin.read_into {
    match @read(into.size) {
      :ok(bytes) => {
        for at, byte in bytes { into[at] = byte }
        :ok(bytes.size)
      }
      :closed => :closed
      else => :canceled
    }
  }

  fn open_file(self) -> Stdin.open_file { :stream }
  fn stat_file(self) -> Stdin.stat_file { :stream }
}
