// What the server has done since it started, and what sharing has saved.
import bytes { Bytes }

pub data Summary {
  reports_supplied: Size = 0,  // These were sent every row.
  reports_dropped: Size = 0,   // These failed or left before that.
  reports_reading: Size = 0,
  reports_waiting: Size = 0,
  start_overs: Size = 0,
  passes_run: Size = 0,
  passes_used: Size = 0,  // The passes that a supplied report took part in, even for one row.
  rows_exported: Size = 0,
  rows_supplied: Size = 0,
}

pub Summary is Bytes

// Alone, each supplied report would have needed one pass. Failures count on neither side, so a
// mistyped column saves nothing. This is negative if wrapping and starting over cost more.
pub fn Summary.passes_saved(self) -> Int { @reports_supplied - @passes_used }

pub fn Summary.lines(self) -> Text {
  """
    reports supplied: {@reports_supplied}
    reports dropped: {@reports_dropped}
    reports reading: {@reports_reading}
    reports waiting: {@reports_waiting}
    reports started over: {@start_overs}
    rows exported: {@rows_exported}
    rows supplied: {@rows_supplied}
    passes run: {@passes_run}
    passes saved: {@passes_saved()}

    """
}
