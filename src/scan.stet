// The shared scan: who gets which rows of each pass, and whether the export is needed. It uses no
// ports. The server tells it what happens, and sends on its deliveries.
import ./export_format { Heading, Row }
import ./outbox { Delivery, Outbox }
import ./pass { Pass }
import ./retry
import ./scan_report { Report }
import ./standing { Standing }
import ./summary { Summary }

// An empty `columns` means all of them.
pub data Request { columns: List<Text> = [], is_ordered: Bool = false }

// One of a batch's reports. It may have used some retries while the rest were getting ready.
pub data Member { id: Int, columns: List<Text>, retries_left: Size }

pub spec fn have_own_ids(members: [Member]) -> Bool {
  every i in 0..members.size {
    every j in 0..members.size { i == j or members[i].id != members[j].id }
  }
}

type Phase = idle | starting | streaming(Pass)

pub type Scan {
  phase: Phase = :idle,
  reports: List<Report> = [],
  outbox: Outbox = Outbox.new(),
  pub readonly passes_run: Size = 0,
  rows_exported: Size = 0,
  finished: Finished = Finished {},
  // The ids of all the reports that have ever been added.
  pub readonly ids: ProofOnly<List<Int>> = proof_only([]),
}
  claim every report in @reports { is_in_step(report, @phase) }
  claim have_been_sent(@reports, @ids, @outbox)
  claim are_batches_together(@reports)
  claim every report in @reports {
    if report.batch is some(batch) { @ids.has(batch) }
  }
  claim every method except [add_report, add_batch, add] { @ids == old @ids }

// No report is left partway through a pass that isn't running, or behind on the one that is.
spec fn is_in_step(report: Report, phase: Phase) -> Bool {
  not report.progress.is_on_pass()
    or (phase is :streaming(pass) and report.is_level_with(pass.heading, pass.hash.rows))
}

// Each report has an id of its own, and has been sent just what it has taken.
spec fn have_been_sent(reports: [Report], ids: [Int], outbox: Outbox) -> Bool {
  (every report in reports {
    ids.has(report.id) and report.has_been_sent(outbox.csv_for(report.id))
  })
    and (every i in 0..reports.size {
      every j in 0..reports.size { i == j or reports[i].id != reports[j].id }
    })
    and (every id: Int { ids.has(id) or outbox.csv_for(id).is_empty() })
}

// A batch's reports join, wrap around, start over and complete as one, apart from any that fail.
spec fn are_batches_together(reports: [Report]) -> Bool {
  every one in reports {
    every other in reports {
      if one.batch is not none and one.batch == other.batch {
        one.has_failed() or other.has_failed() or one.standing() == other.standing()
      }
    }
  }
}

spec fn streaming_pass(phase: Phase) -> Pass? {
  if phase is :streaming(pass) { pass } else { none }
}

// Where a report would stand, if it came now.
spec fn standing_on_arrival(phase: Phase, is_ordered: Bool) -> Standing {
  waiting = Standing { is_ordered }
  if phase is :streaming(pass) { waiting.after_offer(pass) } else { waiting }
}

// Totals for the reports that are no longer in the scan.
type Finished {
  supplied: Size = 0,
  dropped: Size = 0,
  start_overs: Size = 0,
  rows_supplied: Size = 0,
  passes_used: Set<Int> = Set(),
}

pub fn Scan.new() -> Scan { Scan {} }

pub fn Scan.add_report(edit self, id: Int, request: Request) {
  proved require not @ids.has(id)
  claim every added in @reports {
    if added.id == id {
      added.wanted == request.columns and added.progress.is_ordered == request.is_ordered
    }
  }

  @add(Report.new(id, request.columns, request.is_ordered, batch: none, retries: 0))
  @remove_finished()
}

// Which rows a report takes only depends on when it came, and on whether it's ordered. So these
// join together, and stay together until they fail. A failed pass only makes those with a retry
// left rest, so that the quick ones can try again without waiting for the slow ones to find out.
pub fn Scan.add_batch(edit self, members: [Member], is_ordered: Bool) {
  proved require every member in members { not @ids.has(member.id) }
  proved require have_own_ids(members)
  claim @ids == old @ids + members.map(member => member.id)
  claim every added in @reports {
    every member in members {
      if added.id == member.id {
        added.batch == members[0].id
          and added.wanted == member.columns
          and added.progress.is_ordered == is_ordered
      }
    }
  }

  for done, member in members {
    invariant every other in @reports {
      if done > 0 and other.batch == members[0].id {
        other.has_failed() or other.standing() == standing_on_arrival(@phase, is_ordered)
      }
    }

    @add(Report.new(member.id, member.columns, is_ordered, members[0].id, member.retries_left))
  }

  @remove_finished()
}

fn Scan.add(edit self, take report: Report) {
  proved require not @ids.has(report.id) and report.progress.stage is :waiting
  proved require not report.progress.has_started_over
  proved require if report.batch is some(batch) {
    (batch == report.id or @ids.has(batch)) and every other in @reports {
      if other.batch == batch {
        other.has_failed()
          or other.standing() == standing_on_arrival(@phase, report.progress.is_ordered)
      }
    }
  }

  @ids = proof_only(@ids + [report.id])
  if @phase is :streaming(pass) { report.join_if_allowed(pass, edit @outbox) }
  @reports.push(report)
}

// A batch's report has begun another try. This does nothing if it had already finished.
pub fn Scan.begin_try(edit self, id: Int, retries_left: Size) {
  position = @reports.find_where(report => report.id == id) else return
  @reports[position].begin_try(retries_left)
}

// The report has gone away. This does nothing if it had already finished.
pub fn Scan.remove_report(edit self, id: Int) {
  position = @reports.find_where(report => report.id == id) else return
  @finished.add(@reports.remove(position), @passes_run)
}

// One of a batch's reports has gone away before the batch was added.
pub fn Scan.count_early_drop(edit self) { @finished.dropped += 1 }

pub fn Scan.take_deliveries(edit self) -> List<(Int, Delivery)> {
  claim result == old @outbox.queued

  @outbox.take_all()
}

pub spec fn Scan.has_pass(self) -> Bool { @phase is not :idle }

// Those that are resting don't count.
pub spec fn Scan.has_reports(self) -> Bool {
  any report in @reports { not report.progress.is_resting() }
}

// Some report is taking rows from the running pass, or will once that has printed its heading.
pub spec fn Scan.is_pass_wanted(self) -> Bool {
  any report in @reports {
    (@phase is :starting and not report.progress.is_resting())
      or report.progress.stage is :reading | :catching_up
  }
}

pub fn Scan.needs_new_pass(self) -> Bool { @phase is :idle and not @are_all_resting() }

fn Scan.are_all_resting(self) -> Bool { @reports.all(report => report.progress.is_resting()) }

// Whether the running pass has nothing left to give anyone. Reports that are waiting for a fresh
// start get it sooner if this one is stopped.
pub fn Scan.is_pass_unneeded(self) -> Bool {
  match @phase {
    :idle => false
    :starting => @are_all_resting()
    :streaming(_) => not @reports.any(report => report.progress.is_on_pass())
  }
}

pub fn Scan.start_pass(edit self) {
  require @needs_new_pass()

  @phase = :starting
  @passes_run += 1
}

pub fn Scan.stop_pass(edit self) {
  require @is_pass_unneeded()

  @phase = :idle
}

pub fn Scan.add_heading(edit self, heading: Heading) {
  require @phase is :starting
  claim @phase is :streaming(begun) and begun.heading == heading and begun.rows == 0

  // Nobody who was waiting is left for a later pass.
  claim every report in @reports {
    report.progress.stage is :reading | :catching_up | :resting(_)
  }

  pass = Pass.new(@passes_run, heading)
  for done, edit report in @reports {
    invariant have_been_sent(@reports, @ids, @outbox)
    invariant every at, other in @reports {
      if at < done {
        other.is_finished()
          or other.progress.is_resting()
          or (other.progress.is_on_pass() and other.is_level_with(heading, pass.hash.rows))
      } else {
        not other.progress.is_on_pass()
      }
    }

    invariant every at, other in @reports {
      earlier = (old @reports)[at]
      other.has_moved(
        earlier,
        if at < done { earlier.standing().after_heading(pass) } else { earlier.standing() },
      )
    }

    report.begin_pass(pass, edit @outbox)
  }

  @phase = :streaming(pass)
  @remove_finished()
}

pub fn Scan.add_rows(edit self, rows: [Row]) {
  claim old @phase is :streaming(earlier)
    and @phase is :streaming(now)
    and now.hash.rows == earlier.hash.rows + rows

  if edit @phase is :streaming(pass) {
    if rows.any(row => row.size != pass.heading.columns.size) {
      panic("the parser refuses such a row")
    }

    for done, edit report in @reports {
      // One report's turn leaves the others' CSV alone.
      invariant have_been_sent(@reports, @ids, @outbox)

      // Those that have had their turn are ahead of the pass, by just these rows.
      invariant every at, other in @reports {
        if other.progress.is_on_pass() {
          other.is_level_with(
            pass.heading,
            if at < done { pass.hash.rows + rows } else { pass.hash.rows },
          )
        }
      }

      invariant every at, other in @reports {
        earlier = (old @reports)[at]
        other.has_moved(
          earlier,
          if at < done { earlier.standing().after_rows(pass, rows) } else { earlier.standing() },
        )
      }

      report.take_rows(pass, rows, edit @outbox)
    }

    pass.add_rows(rows)
  } else {
    panic("rows come after a heading")
  }

  @rows_exported += rows.size
  @remove_finished()
}

// The export has printed its last row, and exited successfully.
pub fn Scan.end_pass(edit self) {
  require @phase is :streaming(_)
  claim @phase is :idle

  for done, edit report in @reports {
    invariant every at, other in @reports {
      earlier = (old @reports)[at]
      other.has_moved(
        earlier,
        if at < done { earlier.standing().after_end() } else { earlier.standing() },
      )
    }

    report.end_pass(edit @outbox)
  }

  @phase = :idle
  @remove_finished()
}

// Fails the reports that were relying on this pass. Those that were waiting for the next still are.
pub fn Scan.fail_pass(edit self, reason: Str, now: MonotonicTime) {
  require @phase is not :idle
  claim @phase is :idle

  retry_at = now + retry.rest
  for done, edit report in @reports {
    invariant every at, other in @reports {
      earlier = (old @reports)[at]
      other.has_moved(
        earlier,
        if at < done {
          earlier.standing().after_failure(@phase is :streaming(_), retry_at)
        } else {
          earlier.standing()
        },
      )
    }

    awaits_heading = @phase is :starting and report.progress.stage is :waiting | :wrapping
    if awaits_heading or report.progress.is_on_pass() {
      report.fail_pass(reason, retry_at, edit @outbox)
    }
  }

  @phase = :idle
  @remove_finished()
}

// When `resume_rested` will next have something to do.
pub fn Scan.next_resume(self) -> MonotonicTime? {
  @reports.filter_map(report => report.needs_pass_at()).min()
}

// A batch whose rest is over joins a pass as if it had just come, once any of its reports needs
// one.
pub fn Scan.resume_rested(edit self, now: MonotonicTime) {
  // None that needs a pass is left resting for longer, and none is resumed early.
  claim every report in @reports {
    if report.needs_pass_at() is some(time) { time > now }
  }

  claim before Report.resume(report) { report.resumes_at() is some(time) and time <= now }

  var due = Set<Int?>()
  for report in @reports {
    if report.is_due(now) { due.add(report.batch) }
  }

  for done, edit report in @reports {
    invariant every at, other in @reports {
      if other.is_due(now) { at >= done and due.has(other.batch) }
    }

    invariant have_been_sent(@reports, @ids, @outbox)
    invariant every other in @reports { is_in_step(other, @phase) }
    invariant every at, other in @reports {
      earlier = (old @reports)[at]
      other.has_moved(
        earlier,
        if at < done and due.has(earlier.batch) {
          earlier.standing().after_resume(now, streaming_pass(@phase))
        } else {
          earlier.standing()
        },
      )
    }

    if report.resumes_at() is some(time) and time <= now and due.has(report.batch) {
      report.resume()
      if @phase is :streaming(pass) { report.join_if_allowed(pass, edit @outbox) }
    }
  }

  @remove_finished()
}

pub fn Scan.summary(self) -> Summary {
  reading = @reports.count(report => report.progress.is_on_pass())
  Summary {
    reports_supplied: @finished.supplied,
    reports_dropped: @finished.dropped,
    reports_reading: reading,
    reports_waiting: @reports.size - reading,
    start_overs: @finished.start_overs + @reports.count(report => report.progress.has_started_over),
    passes_run: @passes_run,
    passes_used: @finished.passes_used.size,
    rows_exported: @rows_exported,
    rows_supplied: @finished.rows_supplied,
  }
}

fn Scan.remove_finished(edit self) {
  claim @reports == (old @reports).filter(report => not report.is_finished())

  for report in @reports {
    report.announce_if_complete(edit @outbox)
    if report.is_finished() { @finished.add(report, @passes_run) }
  }

  @reports.retain(report => not report.is_finished())
}

fn Finished.add(edit self, report: Report, last_pass: Size) {
  if report.progress.has_started_over { @start_overs += 1 }
  if report.progress.stage is not :complete {
    @dropped += 1
    return
  }

  @supplied += 1
  @rows_supplied += report.progress.total_rows
  first_pass = report.first_pass else panic("a complete report has joined a pass")
  for number in first_pass..=last_pass { @passes_used.add(number) }
}
