// How far one run of the export has come.
import ./export_format { Heading, Row }
import ./row_hash { RowHash }

// `hash` covers its rows so far.
pub type Pass {
  pub readonly number: Size,
  pub readonly heading: Heading,
  pub readonly rows: Size = 0,
  pub readonly hash: RowHash,
}
  claim @hash.rows.size == @rows and @heading.fits(@hash.rows)

pub fn Pass.new(number: Size, heading: Heading) -> Pass {
  Pass { number, heading, hash: RowHash.new() }
}

pub fn Pass.add_rows(edit self, rows: [Row]) {
  proved require @heading.fits(rows)
  claim @hash.rows == old @hash.rows + rows and @heading == old @heading

  @rows += rows.size
  @hash = @hash.after(rows)
}
