// Stops the processes of a command, and keeps each stage of a pipeline from seeing its input end
// when an earlier one dies. They're all suspended first, so that none can act or make a new pipe,
// and the pipes that they write to are then held open.
//
// This is for the helper's process, which has no other command.
import exec
import tasks
import unix
import ./proc { children_of, field, numbers_in, read_if_visible, state_in, status_of }

data OpenFileId { mount: Int, inode: Int }

// One of a process's open files.
data OpenFile { number: Int, id: OpenFileId, reads: Bool, writes: Bool }

data PipelineStage {
  id: Int,
  ancestors: List<Int>,  // its parent last, if that's one of the command's
  catches_term: Bool = false,
  files: List<OpenFile> = [],
}

pub type Stopper {
  // A pipe is held for as long as its holder lives.
  holders: Map<OpenFileId, exec.Child> = Map(),
  has_ended_stuck_stages: Bool = false,
}

pub fn Stopper.new() -> Stopper { Stopper {} }

pub fn Stopper.terminate(edit self, command: exec.ChildId) {
  stages = suspend_all()
  @hold_pipes(stages)
  _ = Exec.signal(command, :term, group: true)

  // That wakes the process that tracks the tree, which passes it on and goes back to sleep. A stage
  // that was resumed first could make a new pipe, and its time would run before it had the signal.
  while not poll_until(() => children_of(Process.pid()).all(has_settled)) {}
  resume(stages)
}

// Whether a child of this process is asleep or has gone. One that's suspended is resumed.
fn has_settled(child: Int) -> Bool {
  state = state_in(status_of(child))
  if state == "T" { _ = signal(child, :cont) }
  state is not "R" | "D" | "T" | "t"
}

pub fn Stopper.kill(edit self, command: exec.ChildId) {
  stages = suspend_all()
  @hold_pipes(stages)
  for stage in stages { _ = signal(stage.id, :kill) }

  // The process that tracks the tree would soon give up on those that are slow to get a processor.
  _ = poll_until(() => not stages.any(stage => proc.is_busy(stage.id)))
  _ = Exec.signal(command, :kill, group: true)
}

// A shell only runs its trap once its child has ended, which a held pipe can prevent. If that may
// be so, this kills the other readers of those pipes, and returns true. It does so at most once.
pub fn Stopper.end_stuck_stages(edit self) -> Bool {
  if replace(edit @has_ended_stuck_stages, true) { return false }

  stages = suspend_all()
  stuck = stages.filter(stage => stage.files.any(file => file.reads and @holders.has(file.id)))
  waiting_shells = stages.filter(shell => {
    shell.catches_term and stuck.any(stage => stage.ancestors.last() == shell.id)
  })

  if waiting_shells.is_empty() { return false }
  @hold_pipes(stages)
  for stage in stuck {
    if not waiting_shells.has(stage) { _ = signal(stage.id, :kill) }
  }

  resume(stages)
  true
}

fn Stopper.hold_pipes(edit self, stages: [PipelineStage]) {
  // The command's standard streams lead to the report, which takes care of those.
  own_files = files_of(Process.pid()).map(file => file.id)
  for stage in stages {
    for file in stage.files {
      if not file.writes or own_files.has(file.id) or @holders.has(file.id) { continue }
      if is_being_collected(file.id, stages) { continue }
      if hold(stage.id, file.number) is some(holder) { @holders[file.id] = holder }
    }
  }
}

// A program that reads its own child's output, as a shell does for $(...), may not get to its
// cleanup until that ends. So that pipe has to be left alone.
fn is_being_collected(pipe: OpenFileId, stages: [PipelineStage]) -> Bool {
  readers = stages.filter(stage => stage.files.any(file => file.id == pipe and file.reads))
  writers = stages.filter(stage => stage.files.any(file => file.id == pipe and file.writes))
  not readers.is_empty() and readers.all(reader => {
    reader.catches_term
      and not reader.files.any(file => file.id == pipe and file.number == 0)
      and writers.all(writer => writer.id == reader.id or writer.ancestors.has(reader.id))
  })
}

// This program's limits don't let it open another's file, so a shell does that. It opens the read
// end for a moment too, so as not to wait for a reader.
const hold_script = `test -p "$1" && exec 3<> "$1" 4>> "$1" 3<&- && echo && read -r _`

// Returns none if that file isn't a pipe, or can't be opened.
fn hold(process: Int, file: Int) -> exec.Child? {
  path = exec.any_argument("/proc/{process}/fd/{file}")
  options = exec.Start { input: :pipe, output: :pipe, input_permit: exec.any_input() }
  :started(holder) =
    exec.start("/bin/sh -c {exec.any_argument(hold_script)} sh {path}", options) else return none
  output = Exec.stream(holder, :output) else panic("the output is a pipe")
  _ = try (output.next() catch _ { none })
  holder
}

// SIGSTOP takes effect a moment later, and a process may have started another by then. So this goes
// on until a look finds nothing new or running.
fn suspend_all() -> List<PipelineStage> {
  var stages = List<PipelineStage>()
  _ = poll_until(() => {
    earlier = replace(edit stages, [])
    var is_any_running = false

    // This process's own children are the holders, and the one that tracks the command's tree.
    roots = children_of(Process.pid()).flat_map(children_of)
    var unvisited = roots.map(id => PipelineStage { id, ancestors: [] })
    while unvisited.pop() is some(stage) {
      status = status_of(stage.id)
      if signal(stage.id, :stop) {
        if state_in(status) is "R" | "S" { is_any_running = true }
        stages.push(PipelineStage { ..stage, catches_term: catches_term(status) })
      }

      for id in children_of(stage.id) {
        unvisited.push(PipelineStage { id, ancestors: stage.ancestors + [stage.id] })
      }
    }

    not is_any_running and stages == earlier
  })

  for edit stage in stages { stage.files = files_of(stage.id) }
  stages
}

// It returns false after about 2 s, since another program could keep resuming a stage.
fn poll_until(is_done: fn() -> Bool) -> Bool {
  for round in 1..=60 {
    if is_done() { return true }
    _ = tasks.sleep(1ms * round)
  }

  false
}

// Children go first, so that no parent finds that its child was stopped.
fn resume(stages: [PipelineStage]) {
  for _, stage in reverse stages { _ = signal(stage.id, :cont) }
}

// Returns false if the process has gone, or is another user's.
fn signal(process: Int, kind: unix.SignalKind) -> Bool {
  ProcessControl.signal(process, kind) is :done
}

fn catches_term(status: Str) -> Bool { proc.lists_signal(status, "SigCgt", :term) }

fn files_of(process: Int) -> List<OpenFile> {
  numbers_in("/proc/{process}/fdinfo").filter_map(number => {
    parse_file(number, read_if_visible("/proc/{process}/fdinfo/{number}"))
  })
}

fn parse_file(number: Int, info: Str) -> OpenFile? {
  mount = try field(info, "mnt_id")?.to_int()
  inode = try field(info, "ino")?.to_int()
  access = (try field(info, "flags")?.parse_digits(8)) & 3  // O_RDONLY, O_WRONLY or O_RDWR
  OpenFile { number, id: OpenFileId { mount, inode }, reads: access != 1, writes: access != 0 }
}
