// Reads what the export prints: an optional line `#version TEXT`, a CSV header, and the rows.
import csv
import streams
import system

const byte_order_mark = "\u{feff}"

pub type Row = List<Text>

// All that the export says before its first row.
pub data Heading { version: Text?, columns: List<Text> }

// Each of the rows has a cell for each column.
pub spec fn Heading.fits(self, rows: [Row]) -> Bool {
  every row in rows { row.size == @columns.size }
}

// What a piece of output completed. Each pass has one heading, which comes before any row.
pub data Parsed { heading: Heading? = none, rows: List<Row> = [] }

pub type Malformed =
  | no_header
  | version_as_header
  | cr_in_version
  | bad_row(line: Size, reason: csv.ErrorKind)

Malformed is Shown {
  fn text(self) -> LogLine {
    match self {
      :no_header => "the export printed no header"
      :version_as_header => "the export's header begins with #version, but a version has to be the first line, as #version TEXT"
      :cr_in_version => "the export's version line has a CR that isn't just before its LF"
      :bad_row(line, reason) => "line {line} of the export is invalid: {reason.message()}"
    }
  }
}

// Parses the output of one pass, in pieces that may end anywhere.
pub type Parser {
  lines: streams.LineReader,
  records: csv.LineReader,
  version: Text? = none,
  column_count: Size? = none,  // This is none until the header has been read.
}

pub fn Parser.new() -> Parser {
  var records = csv.line_reader(',')
  records.max_row_bytes = system.no_limit
  Parser { lines: streams.LineReader.new(system.no_limit), records }
}

pub fn Parser.add(edit self, take output: List<u8>) -> Parsed { @read_lines(output, ended: false) }

// Returns a last line that had no line ending. Call this only if the export succeeded, since that
// line may otherwise have been cut short.
pub fn Parser.end(edit self) -> Parsed {
  parsed = @read_lines([], ended: true)
  if @records.end() is :invalid(reason) { fail Malformed.bad_row(@lines.number, reason) }
  if @column_count is none { fail Malformed.no_header }
  parsed
}

fn Parser.read_lines(edit self, take output: List<u8>, ended: Bool) -> Parsed {
  var parsed = Parsed {}
  while @lines.next_from_buffer(edit output, ended) catch _ { panic("lines have no limit") } {
    row = @read_line() else continue
    if @column_count is none {
      @column_count = row.size
      parsed.heading = Heading { version: @version, columns: row }
    } else if @column_count == row.size {
      parsed.rows.push(row)
    } else {
      fail Malformed.bad_row(@lines.number, :wrong_cell_count)
    }
  }

  parsed
}

// Returns the cells of the header or the row that ends on the current line, if one does.
fn Parser.read_line(edit self) -> Row? {
  line = @lines.line()
  if @lines.number == 1 and version_in(line) is some(version) {
    if version.has('\r') { fail Malformed.cr_in_version }
    @version = copy (version.utf8() else fail Malformed.bad_row(1, :invalid_utf8))
    return none
  }

  // A botched version line mustn't become the header, which would make the real one a row.
  if @column_count is none and not @records.is_mid_row() and looks_like_version(line) {
    fail Malformed.version_as_header
  }

  // The CSV reader skips blank lines, but with only one column, that's how an empty cell looks.
  if line.is_empty() and @column_count == 1 and not @records.is_mid_row() { return [""] }

  match @records.add_line(@lines.line_with_ending()) {
    :row => @records.row
    :need_input => none
    :invalid(reason) => fail Malformed.bad_row(@lines.number, reason)
  }
}

fn version_in(first_line: [u8]) -> [u8]? { without_mark(first_line).strip_prefix("#version ") }

// Whether the line's first cell begins with #version, even if the rest isn't valid CSV.
fn looks_like_version(line: [u8]) -> Bool {
  cells = without_mark(line)
  cells.starts_with("#version") or cells.starts_with("\"#version")
}

fn without_mark(line: [u8]) -> [u8] { line.strip_prefix(byte_order_mark) else line }
