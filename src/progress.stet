// Which rows one report has, and which it's still owed.
//
// A report that joins midway takes the rest of that pass, and then the start of the next, up to the
// row where it joined. That place is its *seam*. Rows are numbered from 0.
import ./export_format { Heading }
import ./row_hash { Fingerprint }

// A place between two rows of a pass.
pub data Place { heading: Heading, row: Size, fingerprint: Fingerprint }

pub type Stage =
  | waiting      // It has no rows, and hasn't joined a pass.
  | reading      // It takes every row until this pass ends.
  | wrapping     // It has the rows from its seam on, and waits for the next pass.
  | catching_up  // It takes the rows before its seam.
  | complete
  | failed
  | resting(until: MonotonicTime)  // Its pass failed, and it will wait for another from then.

pub type Progress {
  pub readonly is_ordered: Bool,
  pub readonly stage: Stage = :waiting,
  pub readonly has_started_over: Bool = false,
  pub readonly seam: Place? = none,
  pub readonly next_row: Size = 0,
  // How many rows the pass that it joined had. This is known once that pass has ended.
  pub readonly total_rows: Size = 0,
  // The numbers of the rows that it has taken since it last started, in that order.
  pub readonly received: ProofOnly<List<Int>> = proof_only([]),
}
  claim (@stage is :waiting | :failed | :resting(_)) == (@seam is none)
  claim if @stage is :waiting | :failed | :resting(_) { @received.is_empty() }
  claim if @seam is some(seam) {
    match @stage {
      :waiting | :failed | :resting(_) => false
      :reading => seam.row <= @next_row and @received == range_list(seam.row, @next_row)
      :wrapping => 0 < seam.row <= @total_rows and @received == range_list(seam.row, @total_rows)
      :catching_up => @next_row <= seam.row <= @total_rows
        and @received == range_list(seam.row, @total_rows) + range_list(0, @next_row)
      :complete => seam.row <= @total_rows
        and @received == range_list(seam.row, @total_rows) + range_list(0, seam.row)
    }
  }
  claim if @seam is some(seam) and (@is_ordered or @has_started_over) { seam.row == 0 }
  claim if @stage is :catching_up { not @is_ordered and not @has_started_over }
  claim every method { @is_ordered == old @is_ordered }
  // A report that's reading only gets further when its pass ends.
  claim every method except [end_pass] {
    if old @stage is :reading { @stage is :reading | :waiting | :failed | :resting(_) }
  }
  // Starting over is always recorded, and never forgotten.
  claim every method {
    if old @has_started_over or (@stage is :waiting and old @stage is not :waiting | :resting(_)) {
      @has_started_over
    }
  }

pub fn Progress.new(is_ordered: Bool) -> Progress { Progress { is_ordered } }

// Whether it wants rows from the pass that's running.
pub fn Progress.is_on_pass(self) -> Bool { @stage is :reading | :catching_up }

pub fn Progress.is_resting(self) -> Bool { @stage is :resting(_) }

// A report that has started over waits for a first row too. Otherwise an export that differs on
// every pass could keep it going around forever.
pub fn Progress.may_join_at(self, row: Size) -> Bool {
  @stage is :waiting and (row == 0 or not (@is_ordered or @has_started_over))
}

pub fn Progress.join(edit self, take place: Place) {
  require @may_join_at(place.row)

  @next_row = place.row
  @seam = place
  @stage = :reading
}

// Offers it the next `count` rows of the pass, and returns how many of them it takes, from the
// first.
pub fn Progress.take_rows(edit self, first_row: Size, count: Size) -> Size {
  require not @is_on_pass() or first_row == @next_row
  claim result <= count
  claim @received == old @received + range_list(first_row, first_row + result)

  if not @is_on_pass() { return 0 }
  seam = @seam else panic("a report on a pass has a seam")
  taken: Size = if @stage is :catching_up { min(count, seam.row - @next_row) } else { count }
  @next_row += taken
  @received = proof_only(@received + range_list(first_row, first_row + taken))
  taken
}

// The export has ended successfully.
pub fn Progress.end_pass(edit self) {
  claim if old @stage is :reading { @total_rows == old @next_row and @received == old @received }

  seam = @seam else return
  match @stage {
    :reading => {
      @total_rows = @next_row
      @stage = if seam.row == 0 { :complete } else { :wrapping }
    }
    // This pass had fewer rows than came before the seam in the last one.
    :catching_up => @start_over()
    :waiting | :wrapping | :complete | :failed | :resting(_) => {}
  }
}

// The next pass has printed its heading.
pub fn Progress.wrap_around(edit self, heading: Heading) {
  require @stage is :wrapping
  claim if old @seam is some(seam) and seam.heading != heading { @stage is :waiting }
  claim if old @seam is some(seam) and seam.heading == heading { @stage is :catching_up }

  if @seam is some(seam) and seam.heading == heading {
    @next_row = 0
    @stage = :catching_up
  } else {
    @start_over()
  }
}

pub fn Progress.is_at_seam(self) -> Bool {
  @stage is :catching_up and @seam is some(seam) and @next_row == seam.row
}

// An export can change its rows, or just their order, and keep its version. So the rows that the
// report has caught up on only count if they're the very ones that it missed.
pub fn Progress.close_seam(edit self, fingerprint: Fingerprint) {
  require @is_at_seam()
  claim if old @seam is some(seam) and seam.fingerprint != fingerprint { @stage is :waiting }
  claim if old @seam is some(seam) and seam.fingerprint == fingerprint { @stage is :complete }

  if @seam is some(seam) and seam.fingerprint == fingerprint {
    @stage = :complete
  } else {
    @start_over()
  }
}

pub fn Progress.give_up(edit self) {
  self = Progress { is_ordered: @is_ordered, has_started_over: @has_started_over, stage: :failed }
}

// It forgets its rows, and wants no others until it's resumed.
pub fn Progress.rest(edit self, until: MonotonicTime) {
  self = Progress {
    is_ordered: @is_ordered,
    has_started_over: @has_started_over,
    stage: :resting(until),
  }
}

pub fn Progress.resume(edit self) {
  require @is_resting()

  @stage = :waiting
}

fn Progress.start_over(edit self) {
  // No report starts over twice.
  proved require not @has_started_over

  self = Progress { is_ordered: @is_ordered, has_started_over: true }
}

pub proof fn a_complete_report_has_each_row_once(progress: Progress, row: Int) {
  require progress.stage is :complete
  claim progress.received.count_of(row) == if 0 <= row < progress.total_rows { 1 } else { 0 }

  if progress.seam is some(seam) {
    count_in_range(seam.row, progress.total_rows, row)
    count_in_range(0, seam.row, row)
  }
}

pub proof fn an_ordered_report_gets_rows_in_order_from_the_first(progress: Progress) {
  require progress.is_ordered
  claim every position, row in progress.received { row == position }
}

proof fn count_in_range(from: Int, to: Int, row: Int) {
  decreases to - from
  claim range_list(from, to).count_of(row) == if from <= row < to { 1 } else { 0 }

  if from < to { count_in_range(from, to - 1, row) }
}
