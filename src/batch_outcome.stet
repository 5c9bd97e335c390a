// How one of a batch's reports ended. The report works that out itself, and the batch does if the
// report dies before saying. So this runs in both of their processes.
import file_details
import io
import tasks
import ./outbox { Tally }

pub type Outcome = saved(Tally) | failed(reason: Text)

pub const interrupted = Outcome.failed("interrupted")

// The reason is what a lone report would print after its name, unless a signal caused the failure.
pub fn failure(cause: LogLine) -> Outcome {
  if tasks.is_canceled() { interrupted } else { :failed("{cause}") }
}

// A whole result that's about to be saved.
pub data Save { tally: Tally, size: Int, replaces: FileId? }
pub data FileId { device: Int, inode: Int }

pub fn Save.new(tally: Tally, size: Int, out: Path) -> Save {
  Save { tally, size, replaces: file_at(out)?.id }
}

// A save can fail or be killed after it has replaced the file. That report is ok after all.
pub fn settle(take failed: Outcome, begun: Save?, out: Path) -> Outcome {
  save = begun else return failed
  found = tasks.uncanceled(forever, () => file_at(out)) catch e {
    Log.line("sharescan: couldn't check that a failed save left its file alone: {e}")
    return failed
  }

  if not (found is some(file) and file.id != save.replaces and file.size == save.size) {
    return failed
  }

  tasks.uncanceled(forever, () => io.sync_parent(out)) catch e {
    Log.line("sharescan: a result was saved, but may not survive a power cut: {e}")
  }

  :saved(save.tally)
}

data FoundFile { id: FileId, size: Int }

fn file_at(path: Path) -> FoundFile? {
  found = try file_details.metadata(path, follow: true)
  FoundFile { id: FileId { device: found.device, inode: found.inode }, size: found.size }
}
