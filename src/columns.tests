test "columns come in the order that they were asked for" {
  expect find(["id", "title", "grade"], ["grade", "id", "grade"]) == [2, 0, 2]
  expect find(["id", "title", "grade"], []) == [0, 1, 2]
}

test "a name has to match exactly one column" {
  expect find(["id", "note", "note"], ["ID"]) fails :unknown("ID")
  expect find(["id", "note", "note"], ["note"]) fails :ambiguous("note")
  expect find(["id", "note", "note"], ["id"]) == [0]
}

test "cells are quoted where they have to be" {
  expect to_csv([["1", "secret", "Art, \"Now\""]], [2, 0]) == "\"Art, \"\"Now\"\"\",1\n"
}

test "a lone empty cell isn't written as a blank line, which readers skip" {
  expect to_csv([["1", ""]], [1]) == "\"\"\n"
}

test "any wanted cells read back, and no others" (cells: List<(Text, Text, Text)>) {
  rows: List<Row> = cells.map(((first, second, third)) => [first, second, third])
  positions: List<Size> = if each(false, true) { [2, 0] } else { [1] }
  expect csv.rows(to_csv(rows, positions), ',')
    == rows.map(row => positions.map(position => copy row[position]))
}
