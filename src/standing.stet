// Where a report stands, and where each step of a pass takes it. This is only for proofs. It leaves
// out the report's columns, to show that those who begin together stay together.
import ./export_format { Row }
import ./pass { Pass }
import ./progress { Place, Stage }

pub spec data Standing {
  stage: Stage = :waiting,
  is_ordered: Bool,
  has_started_over: Bool = false,
  seam: Place? = none,
  joined_rows: List<Row> = [],
}

spec fn Standing.started_over(self) -> Standing {
  Standing { is_ordered: @is_ordered, has_started_over: true }
}

pub spec fn Standing.after_offer(self, pass: Pass) -> Standing {
  if @stage is not :waiting or (pass.rows > 0 and (@is_ordered or @has_started_over)) {
    return self
  }

  seam = Place { heading: pass.heading, row: pass.rows, fingerprint: pass.hash.fingerprint() }
  Standing { ..self, stage: :reading, seam, joined_rows: pass.hash.rows }
}

pub spec fn Standing.after_heading(self, pass: Pass) -> Standing {
  if @stage is not :wrapping { return @after_offer(pass) }
  if @seam is some(seam) and seam.heading == pass.heading {
    Standing { ..self, stage: :catching_up }
  } else {
    @started_over().after_offer(pass)
  }
}

pub spec fn Standing.after_rows(self, pass: Pass, rows: [Row]) -> Standing {
  if @stage is :reading { return Standing { ..self, joined_rows: @joined_rows + rows } }
  seam = @seam else return self
  if @stage is not :catching_up or not (0 <= seam.row - pass.rows <= rows.size) { return self }
  if pass.hash.after(rows[..seam.row - pass.rows]).fingerprint() == seam.fingerprint {
    Standing { ..self, stage: :complete }
  } else {
    @started_over()
  }
}

pub spec fn Standing.after_end(self) -> Standing {
  seam = @seam else return self
  match @stage {
    :reading => Standing { ..self, stage: if seam.row == 0 { :complete } else { :wrapping } }
    :catching_up => @started_over()
    :waiting | :wrapping | :complete | :failed | :resting(_) => self
  }
}

pub spec fn Standing.after_failure(self, had_heading: Bool, retry_at: MonotonicTime) -> Standing {
  awaits_heading = not had_heading and @stage is :waiting | :wrapping
  if not awaits_heading and @stage is not :reading | :catching_up { return self }
  Standing {
    stage: :resting(retry_at),
    is_ordered: @is_ordered,
    has_started_over: @has_started_over,
  }
}

// `pass` is the one that's running, if that has printed its heading.
pub spec fn Standing.after_resume(self, now: MonotonicTime, pass: Pass?) -> Standing {
  if not (@stage is :resting(until) and until <= now) { return self }
  waiting = Standing { is_ordered: @is_ordered, has_started_over: @has_started_over }
  if pass is some(running) { waiting.after_offer(running) } else { waiting }
}
