// Cuts the export's rows down to the columns that one report asked for.
import csv
import ./csv_spec { spells }
import ./export_format { Row }

// The names are a row of CSV, so one that has a comma can be quoted.
pub type ColumnList = Text
  where names_in(it) is not none, "has to be names with commas between them"

fn names_in(list: Str) -> List<Text>? {
  rows = csv.rows(list, ',') catch _ { return none }
  if rows.size == 1 { rows[0] } else { none }
}

// With no list, there are no names, which means every column.
pub fn wanted_by(list: ColumnList?) -> List<Text> {
  names_in(list else return []) else panic("the list's type has checked them")
}

pub type BadColumn = unknown(Text) | ambiguous(Text)

BadColumn is Shown {
  fn text(self) -> LogLine {
    match self {
      :unknown(name) => "the export has no column named {name}"
      :ambiguous(name) => "the export has more than one column named {name}"
    }
  }
}

pub spec fn are_positions_of(positions: [Size], header: [Text], wanted: [Text]) -> Bool {
  opaque
  if wanted.is_empty() {
    return positions.size == header.size and every at, position in positions { position == at }
  }

  positions.size == wanted.size
    and every at, position in positions { header.get(position) == wanted[at] }
}

// Returns the position of each wanted column in the header. An empty `wanted` means all of them.
pub fn find(header: [Text], wanted: [Text]) -> List<Size> {
  claim succeeds == every name in wanted { header.count_of(name) == 1 }
  claim if succeeds { are_positions_of(result, header, wanted) }

  if wanted.is_empty() { return List.filled_by(header.size, position => position) }

  var positions = List<Size>()
  for name in wanted {
    position = header.find(name) else fail BadColumn.unknown(name)
    if header.count(column => column == name) > 1 { fail BadColumn.ambiguous(name) }
    positions.push(position)
  }

  positions
}

// The rows, with just the cells at these positions.
pub spec fn selected(rows: [Row], positions: [Size]) -> [Row] {
  rows.map(row => cells_at(row, positions))
}

spec fn cells_at(row: Row, positions: [Size]) -> Row {
  positions.map(position => if position < row.size { row[position] } else { "" })
}

pub fn to_csv(rows: [Row], positions: [Size]) -> Text {
  require not positions.is_empty()
  claim spells(result, selected(rows, positions))

  var writer = csv.Writer.for_programs(',', line_ending: :lf)
  proof csv_spec.no_text_spells_no_rows()
  for rows_done, row in rows {
    // Each row leaves the writer as it found it, apart from its text.
    invariant writer.is_between_rows()
      and writer.separator_byte() == ','
      and not writer.escapes_formulas()
    invariant spells(writer.pending_text(), selected(rows[..rows_done], positions))

    spec text = writer.pending_text()
    spec cells = cells_at(row, positions)
    for cells_done, position in positions {
      // The unfinished row has just the cells so far.
      invariant writer.has_started_row(text, cells, cells_done)

      spec earlier = writer
      writer.write_cell(row[position])
      proof csv.started_row_grows(writer, earlier, text, cells, cells_done)
    }

    proof csv_spec.one_more_row(text, selected(rows[..rows_done], positions), cells, writer)
    prove selected(rows[..rows_done + 1], positions)
      == selected(rows[..rows_done], positions) + [cells]
    writer.end_row()
  }

  writer.take_text()
}

pub proof fn selections_join(
  text: [u8],
  rows: [Row],
  more_text: [u8],
  more_rows: [Row],
  positions: [Size],
) {
  require spells(text, selected(rows, positions)), spells(more_text, selected(more_rows, positions))
  claim spells(text + more_text, selected(rows + more_rows, positions))

  csv_spec.pieces_join(text, selected(rows, positions), more_text, selected(more_rows, positions))
}
