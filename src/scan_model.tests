// Drives a Scan with random events, and judges it only by what its reports are sent.
import csv
import ./export_format { Heading, Row }
import ./outbox { Tally }
import ./scan { Member, Request, Scan }

// What the export prints. Some of these differ without saying so in their version.
table Edition | version: Str | keys: Str {
  first       | "1"          | "abcde"
  second      | "2"          | "abcxyz"
  shuffled    | "1"          | "badce"
  shortened   | "1"          | "ab"
  repeating   | "1"          | "aabaa"
  empty       | "3"          | ""
}

type Step =
  | arrive(is_ordered: Bool, wants_version: Bool)
  | arrive_as_batch(is_ordered: Bool, wants_version: [Bool; 3], retries: FewRetries)
  | leave(id: u8)
  | try_again(id: u8)
  | advance(rows: RowsAtOnce)
  | advance_one
  | change(Edition)
  | crash
  | wait_half_a_second

type FewRetries = Int where 0 <= it <= 2
type RowsAtOnce = Int where 0 <= it <= 3

type Client {
  request: Request,
  output: Text = "",
  start_overs: Size = 0,
  is_done: Bool = false,
  passes_before: Size,  // how many had run when it came, or its last rest ended
  retries_left: Size = 0,
  failed_passes: Size = 0,  // since its latest try began
  rests_until: MonotonicTime? = none,
  batch: Int? = none,
  tally: Tally? = none,
}

type World {
  scan: Scan,
  now: MonotonicTime,
  clients: List<Client> = [],
  edition: Edition = :first,
  running: Edition? = none,
  next_row: Size? = none,     // This is none until the running pass has printed its heading.
  whole: List<Edition> = [],  // the editions that have been exported to their end
}

fn Edition.rows(self) -> List<Row> { @keys.char_list().map(key => [copy @version, "{key}"]) }

fn World.apply(edit self, step: Step) {
  match step {
    :arrive(is_ordered, wants_version) => {
      request = Request { columns: if wants_version { [] } else { ["key"] }, is_ordered }
      @scan.add_report(@clients.size, request)
      @clients.push(Client { request, passes_before: @scan.passes_run })
    }
    :arrive_as_batch(is_ordered, wants_version, retries) => {
      var members = List<Member>()
      batch = @clients.size
      for wants in wants_version {
        request = Request { columns: if wants { [] } else { ["key"] }, is_ordered }
        members.push(Member { id: @clients.size, columns: request.columns, retries_left: retries })
        @clients.push(Client {
          request,
          passes_before: @scan.passes_run,
          batch,
          retries_left: retries,
        })
      }

      @scan.add_batch(members, is_ordered)
    }
    :leave(id) => if not @clients.is_empty() {
      @scan.remove_report(Int(id) % @clients.size)
      @clients[Int(id) % @clients.size].is_done = true
    }
    :try_again(id) => if not @clients.is_empty() { @begin_try(Int(id) % @clients.size) }
    :advance(rows) => @advance(rows)
    :advance_one => @advance(1)
    :change(edition) => @edition = edition
    :crash => if @running.take() is not none { @scan.fail_pass("crashed", @now) }
    :wait_half_a_second => {
      @now += 500ms
      @scan.resume_rested(@now)
      in_need = @clients
        .filter(client => not client.is_done and client.failed_passes <= client.retries_left)
        .map(client => client.batch)
      for edit client in @clients {
        if client.rests_until is some(time) and time <= @now and in_need.has(client.batch) {
          (client.rests_until, client.passes_before) = (none, @scan.passes_run)
        }
      }
    }
  }

  @deliver(has_crashed: step is :crash)
  if @scan.is_pass_unneeded() {
    @scan.stop_pass()
    @running = none
  }

  if @scan.needs_new_pass() {
    @scan.start_pass()
    (@running, @next_row) = (@edition, none)
  }

  // A batch's reports have the same rows in the same order, unless they have failed or left.
  together = @clients
    .filter(client => client.batch is not none)
    .filter(client => not client.is_done or client.tally is not none)
  for _, clients in together.group_by(client => client.batch) {
    expect clients.all(client => client.is_abreast_of(clients[0]))
  }

  // The export is running exactly when somebody needs it.
  expect (@running is not none)
    == @clients.any(client => not client.is_done and client.rests_until is none)
}

fn World.begin_try(edit self, id: Int) {
  edit client = @clients[id]
  if client.retries_left == 0 { return }
  (client.retries_left, client.failed_passes) = (client.retries_left - 1, 0)
  @scan.begin_try(id, client.retries_left)
}

fn World.advance(edit self, count: Size) {
  edition = @running else return
  rows = edition.rows()
  if @next_row is some(from) and from == rows.size {
    @whole.push(edition)
    @running = none
    @scan.end_pass()
  } else if @next_row is some(from) {
    to = min(from + count, rows.size)
    @scan.add_rows(rows[from..to])
    @next_row = to
  } else {
    @scan.add_heading(Heading { version: edition.version, columns: ["version", "key"] })
    @next_row = 0
  }
}

fn World.deliver(edit self, has_crashed: Bool) {
  for (id, delivery) in @scan.take_deliveries() {
    edit client = @clients[id]
    expect not client.is_done and client.rests_until is none
    match delivery {
      :csv(text) | :unchecked_csv(text) => client.output.add(text)
      :start_over => (client.output, client.start_overs) = ("", client.start_overs + 1)
      :tally(tally) => client.tally = tally
      :complete => expect @whole.any(edition => client.has_all_of(edition))
      :pass_failed(_) => {
        expect has_crashed
        (client.output, client.rests_until) = ("", @now + 1250ms)
        client.failed_passes += 1
      }
      :failed(reason) => panic("every column is there, but {reason}")
      :new_try => panic("the server sends that")
    }

    client.is_done =
      delivery is :complete or (delivery is :pass_failed(_) and client.retries_left == 0)
    expect client.start_overs <= 1 and @scan.passes_run <= client.passes_before + 3
  }
}

fn Client.keys(self) -> List<Text> { @output.lines().map(line => copy line.last_bytes(1)) }

fn Client.is_abreast_of(self, other: Client) -> Bool {
  @keys() == other.keys() and @start_overs == other.start_overs and @tally == other.tally
}

fn Client.has_all_of(self, edition: Edition) -> Bool {
  if @tally != @batch.map(_ => Tally { rows: edition.keys.size, version: edition.version }) {
    return false
  }

  dropped_cells = if @request.columns.is_empty() { 0 } else { 1 }
  header: Row = ["version", "key"]
  expected = ([header] + edition.rows()).map(row => copy row[dropped_cells..])
  got = csv.rows(@output, ',') catch _ { return false }
  if @request.is_ordered { return got == expected }
  got.first() == expected.first() and got.sorted() == expected.sorted()
}

test "every report that isn't failed by a crash gets one whole edition" (steps: List<Step>) {
  var world = World { scan: Scan.new(), now: Clock.monotonic() }
  world.apply(:arrive(is_ordered: true, wants_version: true))
  for step in steps { world.apply(step) }
  for id in 0..world.clients.size { world.begin_try(id) }
  for _ in 0..3 { world.apply(:wait_half_a_second) }
  for _ in 0..30 { world.apply(:advance_one) }
  expect world.clients.all(client => client.is_done)

  summary = world.scan.summary()
  expect summary.reports_supplied + summary.reports_dropped == world.clients.size
}

// Random steps seldom reach a seam with a change behind it, so this tries them all.
test "a late report gets one whole edition, wherever it joins and whatever changes" {
  var world = World { scan: Scan.new(), now: Clock.monotonic(), edition: each(Edition.all) }
  world.apply(:arrive(is_ordered: true, wants_version: true))
  world.apply(:change(each(Edition.all)))
  for _ in 0..each(0..8) { world.apply(:advance_one) }
  is_ordered = each(false, true)
  world.apply(
    each(Step.arrive(is_ordered, true), :arrive_as_batch(is_ordered, [true, false, true], 0))
  )

  rows_at_once = each(1..=3)
  for _ in 0..30 { world.apply(:advance(rows_at_once)) }
  expect world.clients.all(client => client.is_done)
}
