const first_version = Heading { version: "1", columns: ["id"] }
const second_version = Heading { version: "2", columns: ["id"] }
const missed: Fingerprint = [1; 32]

fn place(row: Size) -> Place { Place { heading: first_version, row, fingerprint: missed } }

// Returns a report that joined at row 3 of 10, after that pass has ended.
fn late_report() -> Progress {
  var progress = Progress.new(is_ordered: false)
  progress.join(place(3))
  expect progress.take_rows(3, 7) == 7
  progress.end_pass()
  expect progress.stage is :wrapping
  progress
}

test "a report that's there from the first row needs one pass" {
  var progress = Progress.new(is_ordered: each(false, true))
  progress.join(place(0))
  expect progress.take_rows(0, 10) == 10
  progress.end_pass()
  expect progress.stage is :complete and progress.total_rows == 10
}

test "an ordered report can't join midway, and takes nothing while it waits" {
  var progress = Progress.new(is_ordered: true)
  expect not progress.may_join_at(1)
  expect progress.take_rows(1, 5) == 0
  progress.end_pass()
  expect progress.may_join_at(0)
}

test "a late report takes just the rows that it missed from the next pass" {
  var progress = late_report()
  progress.wrap_around(first_version)
  expect progress.take_rows(0, 2) == 2 and not progress.is_at_seam()
  expect progress.take_rows(2, 5) == 1 and progress.is_at_seam()
  progress.close_seam(missed)
  expect progress.stage is :complete and progress.total_rows == 10
}

test "a new version, other rows or too few rows make it wait for a fresh start" {
  var progress = late_report()
  match each(0..3) {
    0 => progress.wrap_around(second_version)
    1 => {
      progress.wrap_around(first_version)
      _ = progress.take_rows(0, 3)
      progress.close_seam([2; 32])
    }
    else => {
      progress.wrap_around(first_version)
      _ = progress.take_rows(0, 2)
      progress.end_pass()
    }
  }

  expect progress.has_started_over and progress.may_join_at(0) and not progress.may_join_at(3)
}
