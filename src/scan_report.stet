// One report as the scan sees it, and what it's sent at each step of a pass.
import ./columns
import ./csv_spec { spells }
import ./export_format { Heading, Row }
import ./outbox { Outbox, Tally }
import ./pass { Pass }
import ./progress { Place, Progress }
import ./row_hash { covers }
import ./standing { Standing }

pub type Report {
  pub readonly id: Int,
  pub readonly wanted: List<Text>,
  pub readonly batch: Int?,  // the id of its batch's first report, if it's in one
  pub readonly progress: Progress,
  pub readonly retries_left: Size,  // how many more tries it may begin
  pub readonly failed_passes: Size = 0,  // how many of its passes have failed since this try began
  positions: List<Size> = [],  // where the wanted columns are, in the pass that it joined
  pub readonly first_pass: Size? = none,  // the first pass that it joined, since any that failed
  // All the rows so far of the pass that it joined, including those that it missed.
  joined_rows: ProofOnly<List<Row>> = proof_only([]),
  // The rows that it has taken from the pass after that.
  caught_up_rows: ProofOnly<List<Row>> = proof_only([]),
}
  claim if @progress.seam is not none {
    @joined_rows.size
      == if @progress.stage is :reading { @progress.next_row } else { @progress.total_rows }
  }
  claim if @progress.seam is some(seam) {
    @caught_up_rows.size == match @progress.stage {
      :catching_up => @progress.next_row
      :complete => seam.row
      else => 0
    }
  }
  claim if @progress.seam is some(seam) {
    columns.are_positions_of(@positions, seam.heading.columns, @wanted)
  }
  claim if @progress.seam is some(seam) {
    seam.heading.fits(@joined_rows) and seam.heading.fits(@caught_up_rows)
  }
  // The seam's fingerprint is of just the rows that it missed.
  claim if @progress.seam is some(seam) { covers(seam.fingerprint, @joined_rows[..seam.row]) }
  // It's only complete if that's also the fingerprint of just the rows that it caught up on.
  claim if @progress.seam is some(seam) and @progress.stage is :complete {
    covers(seam.fingerprint, @caught_up_rows)
  }
  claim every method {
    @id == old @id and @wanted == old @wanted and @batch == old @batch
  }
  claim every method except [begin_try] { @retries_left == old @retries_left }

// The CSV that it holds is the wanted columns of the header, and of the rows that it has taken.
pub spec fn Report.has_been_sent(self, text: [u8]) -> Bool {
  seam = @progress.seam else return text.is_empty()
  spells(text, columns.selected([seam.heading.columns] + @rows_taken(), @positions))
}

spec fn Report.rows_taken(self) -> [Row] {
  seam = @progress.seam else return []
  @joined_rows[seam.row..] + @caught_up_rows
}

// It joined under this version and header, and has been offered just these rows of the running
// pass.
pub spec fn Report.is_level_with(self, heading: Heading, rows: [Row]) -> Bool {
  @progress.seam is some(seam)
    and seam.heading == heading
    and @progress.next_row == rows.size
    and rows == if @progress.stage is :reading { @joined_rows } else { @caught_up_rows }
}

pub spec fn Report.standing(self) -> Standing {
  Standing {
    stage: @progress.stage,
    is_ordered: @progress.is_ordered,
    has_started_over: @progress.has_started_over,
    seam: @progress.seam,
    joined_rows: if @progress.seam is none { [] } else { @joined_rows },
  }
}

pub spec fn Report.has_failed(self) -> Bool { @progress.stage is :failed }

// Unless it has failed, it stands there. Once it has failed, it stays failed.
pub spec fn Report.has_moved(self, earlier: Report, to: Standing) -> Bool {
  @batch == earlier.batch and (@has_failed() or (not earlier.has_failed() and @standing() == to))
}

// A step has sent this report just what it took, and has left the others' CSV alone.
spec fn Report.is_served(self, outbox: Outbox, earlier: Outbox) -> Bool {
  @has_been_sent(outbox.csv_for(@id)) and outbox.is_same_for_others(earlier, @id)
}

pub fn Report.new(id: Int, wanted: [Text], is_ordered: Bool, batch: Int?, retries: Size) -> Report {
  Report { id, wanted, batch, progress: Progress.new(is_ordered), retries_left: retries }
}

pub fn Report.is_finished(self) -> Bool { @progress.stage is :complete | :failed }

pub fn Report.join_if_allowed(edit self, pass: Pass, edit outbox: Outbox) {
  proved require @has_been_sent(outbox.csv_for(@id))
  claim @is_served(outbox, old outbox)
  claim @has_moved(old self, (old self).standing().after_offer(pass))

  // It joins if its columns are there, unless it needs a first row that has gone by.
  claim if old @progress.stage is :waiting {
    (@progress.stage is :reading)
      == ((every name in @wanted { pass.heading.columns.count_of(name) == 1 })
        and (pass.rows == 0 or not (@progress.is_ordered or @progress.has_started_over)))
  }

  if not @progress.may_join_at(pass.rows) { return }

  @positions = columns.find(pass.heading.columns, @wanted) catch e {
    @reject("{e}", edit outbox)
    return
  }

  @progress.join(Place {
    heading: pass.heading,
    row: pass.rows,
    fingerprint: pass.hash.fingerprint(),
  })

  @joined_rows = pass.hash.rows
  @caught_up_rows = proof_only([])
  if @first_pass is none { @first_pass = pass.number }
  outbox.send(@id, :csv(columns.to_csv([pass.heading.columns], @positions)))
}

pub fn Report.begin_pass(edit self, pass: Pass, edit outbox: Outbox) {
  proved require @has_been_sent(outbox.csv_for(@id))
  proved require pass.rows == 0 and not @progress.is_on_pass()
  claim @is_served(outbox, old outbox)
  claim @has_moved(old self, (old self).standing().after_heading(pass))
  claim @is_finished()
    or (old @progress.stage is :resting(_) and @progress.is_resting())
    or (@progress.is_on_pass() and @is_level_with(pass.heading, pass.hash.rows))
  claim if old @progress.stage is :wrapping and old @progress.seam is some(seam) {
    @progress.has_started_over == (seam.heading != pass.heading)
  }

  if @progress.stage is :wrapping {
    @progress.wrap_around(pass.heading)
    @announce_if_started_over(edit outbox)
  }

  @join_if_allowed(pass, edit outbox)
}

pub fn Report.take_rows(edit self, pass: Pass, rows: [Row], edit outbox: Outbox) {
  proved require pass.heading.fits(rows)
  proved require @has_been_sent(outbox.csv_for(@id))
  proved require if @progress.is_on_pass() { @is_level_with(pass.heading, pass.hash.rows) }
  claim @is_served(outbox, old outbox)
  claim if @progress.is_on_pass() { @is_level_with(pass.heading, pass.hash.rows + rows) }
  claim @has_moved(old self, (old self).standing().after_rows(pass, rows))

  spec earlier = self
  spec held = outbox.csv_for(@id)
  taken = rows[..@progress.take_rows(pass.rows, rows.size)]
  if @progress.stage is :reading {
    @joined_rows = proof_only(@joined_rows + taken)
  } else {
    @caught_up_rows = proof_only(@caught_up_rows + taken)
  }

  prove @rows_taken() == earlier.rows_taken() + taken
  if not taken.is_empty() {
    text = columns.to_csv(taken, @positions)
    prove @has_been_sent(held + text.bytes) by {
      if @progress.seam is some(seam) {
        columns.selections_join(
          held,
          [seam.heading.columns] + earlier.rows_taken(),
          text,
          taken,
          @positions,
        )
      }
    }

    outbox.send(@id, if @progress.stage is :reading { :csv(text) } else { :unchecked_csv(text) })
  }

  if @progress.is_at_seam() {
    @progress.close_seam(pass.hash.after(taken).fingerprint())
    @announce_if_started_over(edit outbox)
  }
}

pub fn Report.end_pass(edit self, edit outbox: Outbox) {
  proved require @has_been_sent(outbox.csv_for(@id))
  claim @is_served(outbox, old outbox)
  claim @has_moved(old self, (old self).standing().after_end())

  if not @progress.is_on_pass() { return }

  @progress.end_pass()
  @announce_if_started_over(edit outbox)
}

// Call this after a step that began with the report holding rows.
fn Report.announce_if_started_over(self, edit outbox: Outbox) {
  if @progress.stage is :waiting { outbox.send(@id, :start_over) }
}

pub fn Report.announce_if_complete(self, edit outbox: Outbox) {
  proved require @has_been_sent(outbox.csv_for(@id))
  claim before Outbox.send_complete(current, id) {
    id == @id and @progress.stage is :complete and @has_been_sent(current.csv_for(id))
  }

  claim if @progress.stage is :complete { Outbox.send_complete called }

  if @progress.stage is not :complete { return }
  if @batch is not none { outbox.send(@id, :tally(@tally())) }
  outbox.send_complete(@id)
}

fn Report.tally(self) -> Tally {
  require @progress.stage is :complete
  claim result.rows == @rows_taken().size
  claim @progress.seam is some(joined) and result.version == joined.heading.version

  seam = @progress.seam else panic("a complete report has a seam")
  Tally { rows: @progress.total_rows, version: seam.heading.version }
}

pub fn Report.fail_pass(edit self, reason: Str, retry_at: MonotonicTime, edit outbox: Outbox) {
  claim @is_served(outbox, old outbox)
  claim if old @retries_left == 0 { @has_failed() } else { @resumes_at() == retry_at }

  if @retries_left == 0 {
    @progress.give_up()
  } else {
    @failed_passes += 1
    @first_pass = none
    @progress.rest(retry_at)
  }

  outbox.send(@id, :pass_failed(reason))
}

pub fn Report.begin_try(edit self, retries_left: Size) {
  claim @retries_left == retries_left and @failed_passes == 0

  @retries_left = retries_left
  @failed_passes = 0
}

// Passes are only run ahead of a slow report for as many tries as it has left. After that, it has
// to begin one first. Otherwise a hung command would keep a broken export running forever.
pub fn Report.needs_pass_at(self) -> MonotonicTime? {
  if @failed_passes <= @retries_left { @resumes_at() } else { none }
}

pub fn Report.is_due(self, now: MonotonicTime) -> Bool {
  @needs_pass_at() is some(time) and time <= now
}

pub fn Report.resumes_at(self) -> MonotonicTime? {
  if @progress.stage is :resting(until) { until } else { none }
}

pub fn Report.resume(edit self) { @progress.resume() }

fn Report.reject(edit self, reason: Str, edit outbox: Outbox) {
  claim @is_served(outbox, old outbox)

  @progress.give_up()
  outbox.send(@id, :failed(reason))
}

// The row numbers that Progress accounts for are those of the rows that were sent.
pub proof fn a_report_is_sent_the_rows_that_it_received(report: Report) {
  claim report.rows_taken().size == report.progress.received.size
  claim if report.progress.seam is some(seam) {
    every position, number in report.progress.received {
      report.rows_taken()[position]
        == if number < seam.row {
          report.caught_up_rows[number]
        } else {
          report.joined_rows[number]
        }
    }
  }
}

// A result never lacks a row, repeats one or mixes two versions, unless SHA-256 has collided.
pub proof fn a_complete_report_has_all_of_one_pass(report: Report, seam: Place, text: [u8]) {
  require report.progress.stage is :complete, report.progress.seam == seam
  require report.has_been_sent(text)
  require not row_hash.collide(report.joined_rows[..seam.row], report.caught_up_rows)
  claim csv_spec.reads_as(
    text,
    columns.selected([seam.heading.columns] + report.rows_taken(), report.positions),
  )
  claim is_permutation(report.rows_taken(), report.joined_rows)
  claim if report.progress.is_ordered { report.rows_taken() == report.joined_rows }

  csv_spec.spelled_rows_read_back(
    text,
    columns.selected([seam.heading.columns] + report.rows_taken(), report.positions),
  )
  row_hash.a_fingerprint_identifies_its_rows(
    seam.fingerprint,
    report.joined_rows[..seam.row],
    report.caught_up_rows,
  )

  // So it has the two parts of the pass that it joined, the second one first.
  prove report.joined_rows == report.caught_up_rows + report.joined_rows[seam.row..]
}

// So two of a batch's results never disagree, whatever the export's versions say.
pub proof fn reports_that_stand_together_have_the_same_rows(
  one: Report,
  other: Report,
  seam: Place,
) {
  require one.progress.stage is :complete, one.progress.seam == seam
  require one.standing() == other.standing()
  require not row_hash.collide(one.joined_rows[..seam.row], one.caught_up_rows)
  require not row_hash.collide(other.joined_rows[..seam.row], other.caught_up_rows)
  claim other.progress.stage is :complete and one.rows_taken() == other.rows_taken()

  missed = one.joined_rows[..seam.row]
  row_hash.a_fingerprint_identifies_its_rows(seam.fingerprint, missed, one.caught_up_rows)
  row_hash.a_fingerprint_identifies_its_rows(seam.fingerprint, missed, other.caught_up_rows)
}
