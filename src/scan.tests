const ids = Request { columns: ["id"] }
const ordered_ids = Request { columns: ["id"], is_ordered: true }

fn Scan.begin(edit self, version: Str) {
  @start_pass()
  @add_heading(Heading { version, columns: ["id", "title"] })
}

// Exports a row for each character.
fn Scan.export(edit self, keys: Str) {
  @add_rows(keys.char_list().map(key => ["{key}", "title {key}"]))
}

// Returns all that a report has been sent, on one line.
fn Scan.sent_to(self, id: Int) -> Text {
  parts = @outbox.queued.filter(sent => sent.0 == id).map(sent => match sent.1 {
    :csv(text) | :unchecked_csv(text) => text.lines().join(" ")
    :start_over => "START-OVER"
    :tally(tally) => "{tally.rows} OF {tally.version else "NONE"}"
    :complete => "COMPLETE"
    :new_try => panic("the server sends that")
    :failed(reason) => "FAILED: {reason}"
    :pass_failed(reason) => "PASS FAILED: {reason}"
  })

  parts.join(" ")
}

// Report 1 has read all of "abcd". Report 2 joined after "ab", and needs the next pass.
fn scan_with_late_report() -> Scan {
  var scan = Scan.new()
  scan.add_report(1, ids)
  scan.begin("1")
  scan.export("ab")
  scan.add_report(2, ids)
  scan.export("cd")
  scan.end_pass()
  scan
}

test "everyone who is waiting shares one pass, and gets their own columns" {
  var scan = Scan.new()
  expect not scan.needs_new_pass()
  scan.add_report(1, ordered_ids)
  scan.add_report(2, Request { columns: ["title", "id"] })
  scan.begin("1")
  scan.add_report(3, ordered_ids)
  scan.export("ab")
  scan.end_pass()
  expect scan.sent_to(1) == "id a b COMPLETE" and scan.sent_to(3) == "id a b COMPLETE"
  expect scan.sent_to(2) == "title,id title a,a title b,b COMPLETE"
  expect not scan.needs_new_pass()
}

test "a late report wraps around, and then the pass is unneeded" {
  var scan = scan_with_late_report()
  scan.begin("1")
  scan.export("a")
  scan.add_report(3, ordered_ids)
  expect not scan.is_pass_unneeded()
  scan.export("bc")
  expect scan.sent_to(2) == "id c d a b COMPLETE" and scan.sent_to(3) == ""
  expect scan.is_pass_unneeded()
  scan.stop_pass()
  expect scan.needs_new_pass()
}

test "a new version makes a late report start over in the same pass" {
  var scan = scan_with_late_report()
  scan.begin("2")
  scan.export("abxy")
  scan.end_pass()
  expect scan.sent_to(2) == "id c d START-OVER id a b x y COMPLETE"
}

test "other rows under the same version make it start over in a fresh pass" {
  var scan = scan_with_late_report()
  scan.begin("1")
  scan.export("adcb")
  scan.stop_pass()
  scan.begin("1")
  scan.export("dcba")
  scan.end_pass()
  expect scan.sent_to(2) == "id c d a d START-OVER id d c b a COMPLETE"
}

test "any change to a missed row makes it start over, even in a column that it doesn't want" {
  heading = Heading { version: "1", columns: ["id", "course", "term", "grade"] }
  var scan = Scan.new()
  scan.add_report(1, ids)
  scan.start_pass()
  scan.add_heading(heading)
  scan.add_rows([["1", "ab", "c", "A"]])
  scan.add_report(2, ids)
  scan.end_pass()

  scan.start_pass()
  scan.add_heading(heading)
  changed = each("1,ab,c,B", "1,ab,d,A", "1,a,bc,A", "1,ab,,cA", "1,c,ab,A")
  scan.add_rows([changed.split(',').map(cell => copy cell)])
  expect scan.sent_to(2) == "id 1 START-OVER"
}

test "columns that move under the same version make it start over, and are found again" {
  var scan = scan_with_late_report()
  scan.start_pass()
  scan.add_heading(Heading { version: "1", columns: ["title", "id"] })
  scan.add_rows([["title a", "a"]])
  expect scan.sent_to(2) == "id c d START-OVER id a"
}

test "a report fails alone if its column is missing" {
  var scan = scan_with_late_report()
  scan.add_report(3, Request {})
  scan.start_pass()
  scan.add_heading(Heading { version: "1", columns: ["key"] })
  scan.end_pass()
  expect scan.sent_to(2) == "id c d START-OVER FAILED: the export has no column named id"
  expect scan.sent_to(3) == "key COMPLETE"
}

test "a failed pass fails its readers, and not those who are waiting for the next" {
  var scan = scan_with_late_report()
  scan.begin("1")
  scan.export("a")
  scan.add_report(3, ordered_ids)
  scan.fail_pass("it broke", Clock.monotonic())
  expect scan.sent_to(2) == "id c d a PASS FAILED: it broke" and scan.sent_to(3) == ""

  // A pass that fails before its heading was for everyone.
  scan.start_pass()
  scan.fail_pass("it broke again", Clock.monotonic())
  expect scan.sent_to(3) == "PASS FAILED: it broke again" and not scan.needs_new_pass()
}

test "a pass is unneeded once its last reader has left" {
  var scan = scan_with_late_report()
  if each(false, true) { scan.begin("1") } else { scan.start_pass() }
  expect not scan.is_pass_unneeded()
  scan.remove_report(2)
  expect scan.is_pass_unneeded()
}

test "the summary counts the passes that sharing saved" {
  var scan = scan_with_late_report()
  for id in 3..=5 { scan.add_report(id, ordered_ids) }
  scan.add_report(6, Request { columns: ["typo"] })
  scan.begin("2")
  scan.export("abc")
  scan.remove_report(5)
  scan.add_report(7, ordered_ids)
  expect scan.summary().reports_reading == 3 and scan.summary().start_overs == 1

  scan.end_pass()
  expect scan.summary().lines() == """
    reports supplied: 4
    reports dropped: 2
    reports reading: 0
    reports waiting: 1
    reports started over: 1
    rows exported: 7
    rows supplied: 13
    passes run: 2
    passes saved: 2

    """
}

test "a failed pass neither saves nor costs one" {
  var scan = Scan.new()
  for id in 1..=3 { scan.add_report(id, ids) }
  scan.begin("1")
  scan.fail_pass("it broke", Clock.monotonic())
  expect scan.summary().passes_run == 1 and scan.summary().passes_saved() == 0
}

fn members(retries_left: Size) -> List<Member> {
  [
    Member { id: 2, columns: ["id"], retries_left },
    Member { id: 3, columns: ["typo"], retries_left },
    Member { id: 4, columns: ["id"], retries_left },
  ]
}

test "a batch wraps around, waits or starts over as one, and a wrong column fails alone" {
  (is_ordered, version, keys, expected) = each(
    (false, "1", "abxy", "id c d a b 4 OF 1 COMPLETE"),
    (true, "1", "abx", "id a b x 3 OF 1 COMPLETE"),
    (false, "2", "abx", "id c d START-OVER id a b x 3 OF 2 COMPLETE"),
  )
  var scan = Scan.new()
  scan.add_report(1, ids)
  scan.begin("1")
  scan.export("ab")
  scan.add_batch(members(retries_left: 0), is_ordered)
  scan.export("cd")
  scan.end_pass()
  scan.begin(version)
  scan.export(keys)
  scan.end_pass()
  expect scan.sent_to(2) == expected and scan.sent_to(4) == expected
  expect scan.sent_to(3) == "FAILED: the export has no column named typo"
  expect scan.summary().reports_supplied == 3 and scan.summary().reports_dropped == 1
}

// Reports 2 and 4 have one retry, and their pass failed at `start`.
fn scan_with_resting_batch(start: MonotonicTime) -> Scan {
  var scan = Scan.new()
  scan.add_batch(members(retries_left: 1), is_ordered: false)
  scan.begin("1")
  scan.export("a")
  scan.fail_pass("it broke", start)
  scan
}

test "a batch rests when its pass fails, until it has no retries left" {
  start = Clock.monotonic()
  var scan = scan_with_resting_batch(start)
  expect scan.next_resume() == start + 1250ms and scan.summary().reports_waiting == 2

  for id in [2, 4] { scan.begin_try(id, retries_left: 0) }
  scan.resume_rested(start + 1249ms)
  expect not scan.needs_new_pass()
  scan.resume_rested(start + 1250ms)
  expect scan.needs_new_pass() and scan.next_resume() is none

  scan.begin("1")
  scan.fail_pass("it broke again", start + 2s)
  expected = "id a PASS FAILED: it broke id PASS FAILED: it broke again"
  expect scan.sent_to(2) == expected and scan.sent_to(4) == expected
  expect scan.next_resume() is none and scan.summary().reports_dropped == 3
}

test "a slow batch keeps its retry, and gets no more passes until one of its reports uses that" {
  start = Clock.monotonic()
  var scan = scan_with_resting_batch(start)
  scan.resume_rested(start + 2s)
  scan.begin("1")
  scan.fail_pass("it broke again", start + 2s)
  scan.resume_rested(start + 1h)
  expect scan.next_resume() is none and not scan.needs_new_pass()

  scan.begin_try(each(2, 4), retries_left: 0)
  scan.resume_rested(start + 1h)
  scan.begin("2")
  scan.export("b")
  scan.end_pass()
  expect [2, 4].all(id => scan.sent_to(id).ends_with("broke again id b 1 OF 2 COMPLETE"))
}

test "a resting batch has nothing to do with others' passes, and then joins as a new one would" {
  (is_ordered, rows) = each((false, "b a"), (true, "a b"))
  start = Clock.monotonic()
  var scan = Scan.new()
  scan.add_batch(members(retries_left: 1), is_ordered)
  scan.begin("1")
  scan.fail_pass("it broke", start)

  scan.add_report(5, ids)
  scan.start_pass()
  scan.remove_report(5)
  expect scan.is_pass_unneeded()
  scan.fail_pass("it broke again", start)

  scan.add_report(6, ids)
  scan.begin("2")
  scan.export("a")
  scan.resume_rested(start + 1250ms)
  scan.export("b")
  scan.end_pass()
  scan.begin("2")
  scan.export("ab")
  scan.end_pass()
  expect [2, 4].all(id => scan.sent_to(id) == "id PASS FAILED: it broke id {rows} 2 OF 2 COMPLETE")
  expect scan.summary().passes_run == 4 and scan.summary().passes_saved() == 1
}
