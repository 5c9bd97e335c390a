// The shared scan: who gets which rows of each pass, and whether the export is needed. It uses no
// ports. The server tells it what happens, and sends on its deliveries.
import bytes { Bytes }
import ./columns
import ./export_format { Heading, Row }
import ./progress { Place, Progress }
import ./row_hash { RowHash }
import ./summary { Summary }

// An empty `columns` means all of them.
pub data Request { columns: List<Text> = [], is_ordered: Bool = false }

// What a report is sent. `complete` or `failed` comes last.
pub type Delivery =
  | csv(Text)   // the header, or some whole rows
  | start_over  // Forget all that came before.
  | complete
  | failed(reason: Text)

pub Delivery is Bytes

type Deliveries = List<(Int, Delivery)>

// How far the running pass has come. `hash` covers its rows so far.
type Pass { number: Size, heading: Heading, rows: Size = 0, hash: RowHash }

type Phase = idle | starting | streaming(Pass)

type Report {
  id: Int,
  wanted: List<Text>,
  progress: Progress,
  positions: List<Size> = [],  // where the wanted columns are, in the pass that it joined
  first_pass: Size? = none,    // the number of the first pass that it joined
}

pub type Scan {
  phase: Phase = :idle,
  reports: List<Report> = [],
  deliveries: Deliveries = [],
  pub readonly passes_run: Size = 0,
  rows_exported: Size = 0,
  finished: Finished = Finished {},
}
  claim every report in @reports { is_in_step(report.progress, @phase) }

// No report is left partway through a pass that isn't running. One that's on the running pass is at
// that pass's next row, and joined under the same version and header.
spec fn is_in_step(progress: Progress, phase: Phase) -> Bool {
  if progress.is_on_pass() {
    phase is :streaming(pass)
      and progress.next_row == pass.rows
      and progress.seam is some(seam)
      and seam.heading == pass.heading
  } else {
    true
  }
}

// Totals for the reports that are no longer in the scan.
type Finished {
  supplied: Size = 0,
  dropped: Size = 0,
  start_overs: Size = 0,
  rows_supplied: Size = 0,
  passes_used: Set<Int> = Set(),
}

pub fn Scan.new() -> Scan { Scan {} }

pub fn Scan.add_report(edit self, id: Int, request: Request) {
  var report = Report { id, wanted: request.columns, progress: Progress.new(request.is_ordered) }
  if @phase is :streaming(pass) { report.join_if_allowed(pass, edit @deliveries) }
  @reports.push(report)
  @remove_finished()
}

// The report has gone away. This does nothing if it had already finished.
pub fn Scan.remove_report(edit self, id: Int) {
  position = @reports.find_where(report => report.id == id) else return
  @finished.add(@reports.remove(position), @passes_run)
}

pub fn Scan.take_deliveries(edit self) -> List<(Int, Delivery)> { replace(edit @deliveries, []) }

pub fn Scan.needs_new_pass(self) -> Bool { @phase is :idle and not @reports.is_empty() }

// Whether the running pass has nothing left to give anyone. Reports that are waiting for a fresh
// start get it sooner if this one is stopped.
pub fn Scan.is_pass_unneeded(self) -> Bool {
  match @phase {
    :idle => false
    :starting => @reports.is_empty()
    :streaming(_) => not @reports.any(report => report.progress.is_on_pass())
  }
}

pub fn Scan.start_pass(edit self) {
  require @needs_new_pass()

  @phase = :starting
  @passes_run += 1
}

pub fn Scan.stop_pass(edit self) {
  require @is_pass_unneeded()

  @phase = :idle
}

pub fn Scan.add_heading(edit self, heading: Heading) {
  require @phase is :starting

  pass = Pass { number: @passes_run, heading, hash: RowHash.new() }
  for edit report in @reports { report.begin_pass(pass, edit @deliveries) }
  @phase = :streaming(pass)
  @remove_finished()
}

pub fn Scan.add_rows(edit self, rows: [Row]) {
  if edit @phase is :streaming(pass) {
    for edit report in @reports { report.take_rows(pass, rows, edit @deliveries) }
    pass.rows += rows.size
    pass.hash = pass.hash.after(rows)
  } else {
    panic("rows come after a heading")
  }

  @rows_exported += rows.size
  @remove_finished()
}

// The export has printed its last row, and exited successfully.
pub fn Scan.end_pass(edit self) {
  require @phase is :streaming(_)

  for edit report in @reports { report.end_pass(edit @deliveries) }
  @phase = :idle
  @remove_finished()
}

// Fails the reports that were relying on this pass. Those that were waiting for the next still are.
pub fn Scan.fail_pass(edit self, reason: Str) {
  require @phase is not :idle

  for edit report in @reports {
    if @phase is :starting or report.progress.is_on_pass() {
      report.reject(reason, edit @deliveries)
    }
  }

  @phase = :idle
  @remove_finished()
}

pub fn Scan.summary(self) -> Summary {
  reading = @reports.count(report => report.progress.is_on_pass())
  Summary {
    reports_supplied: @finished.supplied,
    reports_dropped: @finished.dropped,
    reports_reading: reading,
    reports_waiting: @reports.size - reading,
    start_overs: @finished.start_overs + @reports.count(report => report.progress.has_started_over),
    passes_run: @passes_run,
    passes_used: @finished.passes_used.size,
    rows_exported: @rows_exported,
    rows_supplied: @finished.rows_supplied,
  }
}

fn Scan.remove_finished(edit self) {
  for report in @reports {
    if report.progress.stage is :complete { @deliveries.push((report.id, :complete)) }
    if report.is_finished() { @finished.add(report, @passes_run) }
  }

  @reports.retain(report => not report.is_finished())
}

fn Finished.add(edit self, report: Report, last_pass: Size) {
  if report.progress.has_started_over { @start_overs += 1 }
  if report.progress.stage is not :complete {
    @dropped += 1
    return
  }

  @supplied += 1
  @rows_supplied += report.progress.total_rows
  first_pass = report.first_pass else panic("a complete report has joined a pass")
  for number in first_pass..=last_pass { @passes_used.add(number) }
}

fn Report.is_finished(self) -> Bool { @progress.stage is :complete | :failed }

fn Report.join_if_allowed(edit self, pass: Pass, edit deliveries: Deliveries) {
  if not @progress.may_join_at(pass.rows) { return }

  @positions = columns.find(pass.heading.columns, @wanted) catch e {
    @reject("{e}", edit deliveries)
    return
  }

  @progress.join(Place {
    heading: pass.heading,
    row: pass.rows,
    fingerprint: pass.hash.fingerprint(),
  })

  if @first_pass is none { @first_pass = pass.number }
  deliveries.push((@id, :csv(columns.to_csv([pass.heading.columns], @positions))))
}

fn Report.begin_pass(edit self, pass: Pass, edit deliveries: Deliveries) {
  if @progress.stage is :wrapping {
    @progress.wrap_around(pass.heading)
    @announce_if_started_over(edit deliveries)
  }

  @join_if_allowed(pass, edit deliveries)
}

fn Report.take_rows(edit self, pass: Pass, rows: [Row], edit deliveries: Deliveries) {
  taken = rows[..@progress.take_rows(pass.rows, rows.size)]
  if not taken.is_empty() {
    deliveries.push((@id, :csv(columns.to_csv(taken, @positions))))
  }

  if @progress.is_at_seam() {
    @progress.close_seam(pass.hash.after(taken).fingerprint())
    @announce_if_started_over(edit deliveries)
  }
}

fn Report.end_pass(edit self, edit deliveries: Deliveries) {
  if not @progress.is_on_pass() { return }

  @progress.end_pass()
  @announce_if_started_over(edit deliveries)
}

// Call this after a step that began with the report holding rows.
fn Report.announce_if_started_over(self, edit deliveries: Deliveries) {
  if @progress.stage is :waiting { deliveries.push((@id, :start_over)) }
}

fn Report.reject(edit self, reason: Str, edit deliveries: Deliveries) {
  @progress.give_up()
  deliveries.push((@id, :failed(reason)))
}
