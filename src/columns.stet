// Cuts the export's rows down to the columns that one report asked for.
import csv
import ./export_format { Row }

pub type BadColumn = unknown(Text) | ambiguous(Text)

BadColumn is Shown {
  fn text(self) -> LogLine {
    match self {
      :unknown(name) => "the export has no column named {name}"
      :ambiguous(name) => "the export has more than one column named {name}"
    }
  }
}

// Returns the position of each wanted column in the header. An empty `wanted` means all of them.
pub fn find(header: [Text], wanted: [Text]) -> List<Size> {
  claim succeeds == every name in wanted { header.count_of(name) == 1 }
  claim if succeeds {
    result.map(position => header[position]) == if wanted.is_empty() { header } else { wanted }
  }

  if wanted.is_empty() { return List.filled_by(header.size, position => position) }

  var positions = List<Size>()
  for name in wanted {
    position = header.find(name) else fail BadColumn.unknown(name)
    if header.count(column => column == name) > 1 { fail BadColumn.ambiguous(name) }
    positions.push(position)
  }

  positions
}

pub fn to_csv(rows: [Row], positions: [Size]) -> Text {
  var writer = csv.Writer.for_programs(',', line_ending: :lf)
  for row in rows {
    for position in positions { writer.write_cell(row[position]) }
    writer.end_row()
  }

  writer.take_text()
}
