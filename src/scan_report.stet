// One report as the scan sees it, and what it's sent at each step of a pass.
import ./columns
import ./export_format { Row }
import ./outbox { Outbox }
import ./pass { Pass }
import ./progress { Place, Progress }

pub type Report {
  pub readonly id: Int,
  wanted: List<Text>,
  pub readonly progress: Progress,
  positions: List<Size> = [],  // where the wanted columns are, in the pass that it joined
  pub readonly first_pass: Size? = none,  // the number of the first pass that it joined
}

pub fn Report.new(id: Int, wanted: [Text], is_ordered: Bool) -> Report {
  Report { id, wanted, progress: Progress.new(is_ordered) }
}

pub fn Report.is_finished(self) -> Bool { @progress.stage is :complete | :failed }

pub fn Report.join_if_allowed(edit self, pass: Pass, edit outbox: Outbox) {
  if not @progress.may_join_at(pass.rows) { return }

  @positions = columns.find(pass.heading.columns, @wanted) catch e {
    @reject("{e}", edit outbox)
    return
  }

  @progress.join(Place {
    heading: pass.heading,
    row: pass.rows,
    fingerprint: pass.hash.fingerprint(),
  })

  if @first_pass is none { @first_pass = pass.number }
  outbox.send(@id, :csv(columns.to_csv([pass.heading.columns], @positions)))
}

pub fn Report.begin_pass(edit self, pass: Pass, edit outbox: Outbox) {
  if @progress.stage is :wrapping {
    @progress.wrap_around(pass.heading)
    @announce_if_started_over(edit outbox)
  }

  @join_if_allowed(pass, edit outbox)
}

pub fn Report.take_rows(edit self, pass: Pass, rows: [Row], edit outbox: Outbox) {
  taken = rows[..@progress.take_rows(pass.rows, rows.size)]
  if not taken.is_empty() { outbox.send(@id, :csv(columns.to_csv(taken, @positions))) }

  if @progress.is_at_seam() {
    @progress.close_seam(pass.hash.after(taken).fingerprint())
    @announce_if_started_over(edit outbox)
  }
}

pub fn Report.end_pass(edit self, edit outbox: Outbox) {
  if not @progress.is_on_pass() { return }

  @progress.end_pass()
  @announce_if_started_over(edit outbox)
}

// Call this after a step that began with the report holding rows.
fn Report.announce_if_started_over(self, edit outbox: Outbox) {
  if @progress.stage is :waiting { outbox.send(@id, :start_over) }
}

pub fn Report.reject(edit self, reason: Str, edit outbox: Outbox) {
  @progress.give_up()
  outbox.send(@id, :failed(reason))
}
