// The exports that tests in several files use.
import exec { Script }

pub const small_rows = "id,grade\n1,A\n2,B\n3,A\n"
pub const after_row_one = "#version 7\nid,grade\n1,A\n"

// Prints a row every 10 seconds, from 10 s to 30 s, and exits at 40 s.
pub fn export_script(version: Str, grade: Str = "A", code: Int = 0) -> Script {
  var script = Script {
    steps: [:stdout("#version {version}\nid,title,grade\n"), :sleep(10s)],
    code,
  }

  for row in ["1,Art", "2,\"Law, Tax\"", "3,Math"] {
    script.steps += [:stdout("{row},{grade}\n"), :sleep(10s)]
  }

  script
}

// An export with no version. It prints a row every 10 seconds, and exits 10 s after the last.
pub fn script_of(ids: [Int]) -> Script {
  var script = Script { steps: [:stdout("id\n"), :sleep(10s)] }
  for id in ids { script.steps += [:stdout("{id}\n"), :sleep(10s)] }
  script
}

// Prints three rows of grades, and pauses for 10 s after the first.
pub fn grades_script(first_line: Str = "#version 7\n", last_grade: Str = "A") -> Script {
  Script {
    steps: [
      :stdout("{first_line}id,dept,grade\n1,Law,A\n"),
      :sleep(10s),
      :stdout("2,Art,B\n3,Law,{last_grade}\n"),
    ],
  }
}

// Prints 50 KB a second.
pub fn steady_script(seconds: Size) -> Script {
  var script = Script { steps: [:stdout("text\n")] }
  for n in 0..seconds {
    script.steps += [:sleep(1s), :stdout("{n}{"x".repeat(50_000)}\n")]
  }

  script
}

pub fn burst(letter: Str) -> Text {
  List.filled_by(100, n => "{n}{letter.repeat(10_000)}\n").join("")
}
