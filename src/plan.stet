// Reads the plan of a batch, which is a CSV file with a row for each report.
import csv
import system
import ./columns { ColumnList }

const header: List<Text> = ["name", "columns", "ordered", "command"]

// It names a file in the batch's folder, and can't be a path or a hidden file.
pub type Name = Text where is_name(it)

pub data PlannedReport {
  name: Name,
  columns: ColumnList? = none,
  is_ordered: Bool = false,
  shell_command: Text? = none,
}

pub type BadPlan = no_reports | bad_row(line: Int, Mistake)

pub type Mistake =
  | not_csv(csv.ErrorKind)
  | wrong_header
  | bad_name
  | repeated_name
  | bad_columns
  | bad_ordered

BadPlan is Shown {
  fn text(self) -> LogLine {
    match self {
      :no_reports => "the plan has no reports"
      :bad_row(line, mistake) => "line {line} of the plan is invalid: {mistake.message()}"
    }
  }
}

fn Mistake.message(self) -> LogLine {
  match self {
    :not_csv(reason) => "{reason.message()}"
    :wrong_header => "the header has to be name,columns,ordered,command"
    :bad_name =>
      "a name has to be 1 to 64 of A-Z, a-z, 0-9, -, _ and ., and begin with a letter or digit"
    :repeated_name => "an earlier report has the same name"
    :bad_columns => "columns has to be names with commas between them"
    :bad_ordered => "ordered has to be yes, no or empty"
  }
}

pub fn parse(contents: [u8]) -> List<PlannedReport> {
  var records = csv.line_reader(',')
  records.max_row_bytes = system.no_limit
  var reports = List<PlannedReport>(), names = Set<Text>(), has_header = false
  var rest = contents
  while not rest.is_empty() {
    line = rest[..if rest.find('\n') is some(end) { end + 1 } else { rest.size }]
    rest = rest[line.size..]
    match records.add_line(line) {
      :need_input => {}
      :invalid(reason) => fail BadPlan.bad_row(records.line, :not_csv(reason))
      :row if has_header => {
        report = read_row(records.row) catch e { fail BadPlan.bad_row(records.line, e) }
        if not names.add(report.name) { fail BadPlan.bad_row(records.line, :repeated_name) }
        reports.push(report)
      }
      :row if records.row == header => has_header = true
      :row => fail BadPlan.bad_row(records.line, :wrong_header)
    }
  }

  if records.end() is :invalid(reason) { fail BadPlan.bad_row(records.line, :not_csv(reason)) }
  if reports.is_empty() { fail BadPlan.no_reports }
  reports
}

fn read_row(cells: [Text]) -> PlannedReport {
  [name, names, ordered, command] = cells else fail Mistake.not_csv(:wrong_cell_count)
  var report = PlannedReport { name: Name.of(name) else fail Mistake.bad_name }
  if not names.is_empty() {
    report.columns = ColumnList.of(names) else fail Mistake.bad_columns
  }

  if ordered is not "yes" | "no" | "" { fail Mistake.bad_ordered }
  report.is_ordered = ordered == "yes"
  if not command.is_empty() { report.shell_command = command }
  report
}

fn is_name(text: Str) -> Bool {
  1 <= text.size <= 64
    and (text[0].is_letter() or text[0].is_digit())
    and text.bytes.all(byte => byte.is_letter() or byte.is_digit() or byte is '-' | '_' | '.')
}
