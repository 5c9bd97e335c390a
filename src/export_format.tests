// Parses a whole export that arrives in pieces of the given size.
fn parse(output: [u8], piece_size: Size = 1000) -> Parsed {
  var parser = Parser.new(), pieces = List<Parsed>()
  for chunk in output.chunks(piece_size) { pieces.push(parser.add(chunk)) }
  pieces.push(parser.end())

  headings = pieces.filter_map(parsed => parsed.heading)
  expect headings.size == 1
  Parsed { heading: headings[0], rows: pieces.flat_map(parsed => parsed.rows) }
}

test "the version, the header and the rows are read, wherever the pieces end" {
  parsed = parse("#version 7\r\nid,title\r\n1,\"Art,\n\n\"\"Now\"\"\"\n\n2,Café", each(1..50))
  expect parsed.heading == Heading { version: "7", columns: ["id", "title"] }
  expect parsed.rows == [["1", "Art,\n\n\"Now\""], ["2", "Café"]]
}

test "the version is optional, and only the first line can give it" {
  parsed = parse("id\n#version 2\n")
  expect parsed.heading == Heading { version: none, columns: ["id"] }
  expect parsed.rows == [["#version 2"]]
}

test "a byte-order mark is dropped" {
  expect parse("\u{feff}#version 1\nid\n").heading == Heading { version: "1", columns: ["id"] }
  expect parse("\u{feff}id\n").heading == Heading { version: none, columns: ["id"] }
}

test "with one column, a blank line is a row" {
  expect parse("grade\nA\n\n\"B\n\n\"\n").rows == [["A"], [""], ["B\n\n"]]
}

test "damaged output is refused" {
  expect parse(each("", "\n", "#version 1\n")) fails :no_header
  expect parse("#version 1\na,b\n1,2\n3\n") fails :bad_row(4, :wrong_cell_count)
  expect parse("a,b\n1,\"2\n") fails :bad_row(2, :unclosed_quote)
  expect parse(concat(["a\n", [0xff], "\n"])) fails :bad_row(2, :invalid_utf8)
}

test "any cells that are written as CSV are read back" (cells: List<(Text, Text)>, size: u8) {
  rows: List<Row> = cells.map(((left, right)) => [left, right])
  var writer = csv.Writer.for_programs(',')
  for row in [["a", "b"]] + rows { writer.write_row(row) }
  expect parse(writer.take_text(), Int(size) + 1).rows == rows
}

test "any bytes give whole rows or are refused" (output: List<u8>) {
  parsed = parse(concat(["a,b\n", output])) catch _ { return }
  expect parsed.rows.all(row => row.size == 2)
}

test "however a version line is written, the header stays the header or the version is blamed" {
  lead = each("", "\u{feff}", "\n", "\r\n\n", "#version 1\n", "#version 1\n\n")
  line = each(
    "#version",
    "#version ",
    "#version 3",
    "#version\t3",
    "#version=3,4",
    "#versions",
    "#version:\"3\"",
    "\"#version 3\"",
    "#version 3\r4",
  )
  ending = each("\n", "\r\n", "\n\n", "\r", "\r\r\n")
  parsed = parse("{lead}{line}{ending}id\n1\n2\n", each(1, 1000)) catch e {
    expect lead.has('\n') or line is not "#version " | "#version 3" or ending is "\r" | "\r\r\n"
    expect "{e}".contains("version")
    return
  }

  expect parsed.heading == Heading { version: line.trim_prefix("#version "), columns: ["id"] }
  expect line is "#version " | "#version 3"
  expect parsed.rows == [["1"], ["2"]]
}

test "a version line can't end in a CR at the end of the output" {
  _ = parse(each("#version 3\r", "#version 3\rid\r1\r")) catch e {
    expect "{e}".contains("version")
    return
  }

  panic("it was accepted")
}
