// What it means for some text to be the CSV of some rows. This is only for proofs.
import csv
import ./export_format { Row }

spec data Document { text: List<u8>, rows: List<List<Text>> }

// A CSV reader finds just these rows in the text, cell for cell.
pub spec fn reads_as(text: [u8], rows: [Row]) -> Bool {
  csv.is_written_table(text, rows, ',', for_people: false)
}

// The same, after any whole rows that come before it. A report gets its CSV in such pieces.
pub spec fn spells(text: [u8], rows: [Row]) -> Bool {
  opaque
  every start: Document { continues(start, text, rows) }
}

spec fn continues(start: Document, text: [u8], rows: [Row]) -> Bool {
  not reads_as(start.text, start.rows) or reads_as(start.text + text, start.rows + rows)
}

pub proof fn spelled_rows_read_back(text: [u8], rows: [Row]) {
  require spells(text, rows)
  claim reads_as(text, rows)
}

pub proof fn no_text_spells_no_rows() { claim spells([], []) }

pub proof fn pieces_join(text: [u8], rows: [Row], more_text: [u8], more_rows: [Row]) {
  require spells(text, rows), spells(more_text, more_rows)
  claim spells(text + more_text, rows + more_rows)
}

pub proof fn one_more_row(text: [u8], rows: [Row], row: Row, writer: csv.Writer) {
  require spells(text, rows), not row.is_empty(), writer.has_started_row(text, row, row.size)
  require writer.separator_byte() == ',', not writer.escapes_formulas()
  claim spells(writer.pending_text(), rows + [row])

  csv.started_row_ends(writer, text, row)
  line = writer.pending_text()[text.size..]
  prove every start: Document { continues(start, line, [row]) } by {
    if reads_as(start.text, start.rows) {
      csv.written_table_grows(
        start.text + line,
        start.text,
        start.rows + [row],
        start.rows.size,
        writer,
      )
    }
  }

  pieces_join(text, rows, line, [row])
}
