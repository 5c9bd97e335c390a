// What the export may print, and how that reaches a report.
import exec { Script }
import server/scenarios { CommandResult }
import ./helpers { outcome, start_report, success, with_server }

with scenarios

fn report_on(output: Str) -> CommandResult {
  Exec.register("export", Script { steps: [:stdout(output)] })
  outcome(start_report(""))
}

test "a column's name may need quotes, and a cell is only quoted where it has to be" {
  output = "id,\"last, first\"\r\n\"1\",\"Ng, \"\"Al\"\"\"\r\n\r\n2,Roy"
  with_server(_ => {
    Exec.register("export", Script { steps: [:stdout(output)] })
    expect outcome(start_report(`-c '"last, first",id'`))
      == success("\"last, first\",id\n\"Ng, \"\"Al\"\"\",1\nRoy,2\n")
  })
}

test "a botched version line fails the report" {
  output = each(
    "#version\nid\n1\n2\n",
    "#version\t7\nid\n1\n",
    "\n#version 3\nid\n1\n",
    "#version 3\rid\n1\n2\n",
  )
  with_server(_ => {
    refused = report_on(output)
    expect refused.stdout == "" and refused.exit_code == 1 and refused.stderr.contains("version")
  })
}

test "a version may be empty or end in CR LF, and a row may look like one" {
  with_server(_ => {
    expect report_on("#version 3\r\nid\r\n#version 4\r\n") == success("id\n#version 4\n")
    expect report_on("#version \nid\n1\n") == success("id\n1\n")
  })
}
