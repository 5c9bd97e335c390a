// One report's rows, on their way from its connection to its command or its draft.
import error
import file_changes
import io
import system
import tasks
import ./client { Client }
import ./command_run { Ending }
import ./outbox { Delivery, Tally }
import ./protocol
import ./retry { FailedTry }

// A command that exits interrupts its feed at any point. So what the server has said is recorded
// here first, and the next try doesn't miss it.
type FeedState = open | complete | changed | pass_failed(error.Error) | failed(error.Error)

pub type Feed {
  keeps_rows: Bool,        // whether another try may need the rows that have been passed on
  earlier_rows: io.File?,  // those, and any that came between tries
  unchecked: io.File,
  pub readonly tally: Tally? = none,
  state: FeedState = :open,
}

pub fn Feed.new(keeps_rows: Bool) -> Feed {
  earlier_rows = if keeps_rows { new_file() } else { none }
  Feed { keeps_rows, earlier_rows, unchecked: new_file() }
}

fn new_file() -> io.File { file_changes.create_unnamed(io.temp_folder()) }

pub spec fn Feed.is_complete(self) -> Bool { @state is :complete }

// Call this before each `relay`. It drops the rows of a pass that has changed or failed.
pub fn Feed.drop_spoiled_rows(edit self) {
  if @state is not :changed | :pass_failed(_) { return }
  if @earlier_rows is not none { @earlier_rows = new_file() }
  @unchecked = new_file()
  @state = :open
}

// Passes one attempt's CSV to `add`. Rows from the pass that it joined go as they arrive. Those
// from the next wait until the server has checked them, since a changed export could repeat a row.
pub fn Feed.relay<E>(edit self, edit client: Client, add: fn([u8]) fails E) -> Ending {
  // An attempt is only complete if the server says so, and never goes on past a start-over.
  claim if succeeds and result is :complete {
    (old @state is :complete or last Client.next<Delivery> returned :complete)
      and every Client.next<Delivery>(_) returned delivery {
        delivery is :csv(_) | :unchecked_csv(_) | :tally(_) | :complete
      }
  }

  claim before io.File.read_with {
    (old self).is_complete() or Client.next<Delivery> returned :complete
  }

  if @earlier_rows is some(file) {
    var reader = file.reader()
    while reader.next() is some(piece) { add(piece) }
  }

  if not @keeps_rows { @earlier_rows = none }
  loop {
    invariant if @state is :complete {
      old @state is :complete or last Client.next<Delivery> returned :complete
    }

    invariant if @state is :open | :complete {
      every Client.next<Delivery>(_) returned delivery {
        delivery is :csv(_) | :unchecked_csv(_) | :tally(_) | :complete
      }
    }

    match @state {
      :open => if @record(client.next<Delivery>()) is some(text) { add(text) }
      :complete => {
        @unchecked.read_with(add)
        return :complete
      }
      :changed => return :start_over
      :pass_failed(cause) => fail FailedTry { cause }
      :failed(cause) => fail cause
    }
  }
}

// Waits between two tries, and reads on meanwhile, so that the report doesn't fall behind. It then
// reads all that the server had for it, so that no pass which has already failed can fail the next.
pub fn Feed.wait_to_retry(edit self, edit client: Client) {
  claim if succeeds {
    last Client.next<Delivery> returned :new_try and @state is :open | :complete
  }

  claim @is_complete_only_if_told(old self)

  if @earlier_rows is none { @earlier_rows = new_file() }
  tasks.cancel_when(() => @read_until_canceled(edit client), () => _ = tasks.sleep(retry.delay))
  retry.stop_if_interrupted()
  client.send(:try_again) catch _ {}  // If the server has gone, reading says so.
  while not @read_between_tries(edit client) {}
}

spec fn Feed.is_complete_only_if_told(self, earlier: Feed) -> Bool {
  if @is_complete() {
    earlier.is_complete() or Client.next<Delivery> returned :complete
  }
}

fn Feed.read_until_canceled(edit self, edit client: Client) {
  claim @is_complete_only_if_told(old self)

  while not tasks.is_canceled() {
    _ = @read_between_tries(edit client) catch e {
      if not tasks.is_canceled() { fail e }
    }
  }
}

// Takes one message from the server, and returns whether that was the start of the next try.
fn Feed.read_between_tries(edit self, edit client: Client) -> Bool {
  claim if succeeds and result {
    last Client.next<Delivery> returned :new_try and @state is :open | :complete
  }

  claim @is_complete_only_if_told(old self)

  if @state is :failed(cause) { fail cause }
  @drop_spoiled_rows()
  delivery = client.next<Delivery>()
  if delivery is :new_try { return true }
  _ = @record(delivery)
  false
}

// Returns any CSV that may be passed on now.
fn Feed.record(edit self, take delivery: Delivery) -> Text? {
  match take delivery {
    :csv(text) => {
      if @earlier_rows is some(file) { keep(file, text, edit @state) }
      return text
    }
    :unchecked_csv(text) => keep(@unchecked, text, edit @state)
    :tally(sent) => @tally = sent
    :start_over => @state = :changed
    :complete => @state = :complete
    :failed(reason) => @state = :failed(error.other(system.unquoted_line(reason)))
    :pass_failed(reason) => @state = :pass_failed(error.other(system.unquoted_line(reason)))
    :new_try => fail protocol.BadMessage {}
  }

  none
}

// The server won't send these rows again, so the feed fails for good if they aren't written.
fn keep(file: io.File, text: Str, edit state: FeedState) {
  tasks.uncanceled(forever, () => file.add(text)) catch e { state = :failed(error.other("{e}")) }
}
