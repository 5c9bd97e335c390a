fn parse_rows(rows: Str) -> List<PlannedReport> { parse("name,columns,ordered,command\n{rows}") }

fn error_in(contents: [u8]) -> BadPlan? {
  _ = parse(contents) catch e { return e }
  none
}

test "a plan may have a byte order mark, CRLF and blank lines" {
  lines: List<Text> = [
    "name,columns,ordered,command",
    `grades.csv,"id,grade",yes,`,
    "a-count,grade,no,grep -cx A",
    "all.csv,,,",
  ]
  ending = each("\n", "\r\n")
  between = ending.repeat(each(1, 2))
  start = "{each("", "\u{feff}")}{ending.repeat(each(0, 1))}"
  expect parse("{start}{lines.join(between)}{ending.repeat(each(0..=2))}") == [
    PlannedReport { name: "grades.csv", columns: "id,grade", is_ordered: true },
    PlannedReport { name: "a-count", columns: "grade", shell_command: "grep -cx A" },
    PlannedReport { name: "all.csv" },
  ]
}

test "a command may have several lines, and a column's name may have a comma" {
  expect parse_rows("a,\"\"\"x,y\"\",z\",,\"cat\n\nls\"")
    == [PlannedReport { name: "a", columns: `"x,y",z`, shell_command: "cat\n\nls" }]
}

test "names may be short or long, and differ only in case" {
  expect parse_rows("7,,,\na,,,\nA,,,\nZ-_..,,,\n{"x".repeat(64)},,,").size == 5
}

test "a name can't be empty, too long, hidden or a path" {
  name = each("", "../a", "a/b", ".a", "..", "-a", "_a", "a b", " a", "é", "\u{feff}a", "a\u{0}")
  expect parse_rows("{name},id,,") fails :bad_row(2, :bad_name)
  expect parse_rows("{"x".repeat(65)},id,,") fails :bad_row(2, :bad_name)
}

test "the error has the line on which the first bad row begins" {
  (row, mistake) = each(
    ("a,grade,,", Mistake.repeated_name),
    ("b,id,maybe,\"cat\nls\"", :bad_ordered),
    ("b,id,Yes,", :bad_ordered),
    ("b,\"id\ngrade\",,", :bad_columns),
    ("b,\"\"\"id\",,", :bad_columns),
    ("b,id", :not_csv(:wrong_cell_count)),
    ("b,id,,cut -d, -f1", :not_csv(:wrong_cell_count)),
    (" ", :not_csv(:wrong_cell_count)),
    ("b,id,,\"cat\nls\"x", :not_csv(:text_after_quote)),
    ("b,id,,\"cat", :not_csv(:unclosed_quote)),
  )
  (before, line) = each(("a,id,,\n", 3), ("\r\na,id,,\"cat\n\nls\"\n\n\n", 8))
  expect error_in("name,columns,ordered,command\n{before}{row}\n../c,,,\n")
    == :bad_row(line, mistake)
}

test "a row has to be UTF-8" {
  expect error_in(concat(["name,columns,ordered,command\n\na,,,\"cat\n", [0xff], "\"\n"]))
    == :bad_row(3, :not_csv(:invalid_utf8))
}

test "a plan needs just the right header, and a report" {
  header_line = each("name,columns", "name,ordered,columns,command", "Name,columns,ordered,command")
  expect error_in("{header_line}\na,,,\n") == :bad_row(1, :wrong_header)
  expect error_in("") == :no_reports
  expect parse_rows("\n") fails :no_reports
}

test "whatever its rows are, a plan is refused or has reports with different names" (rows: Text) {
  names = (parse_rows("a,,,\n{rows}") catch _ { return }).map(report => copy report.name)
  expect Set.of(names).size == names.size and names[0] == "a"
}
