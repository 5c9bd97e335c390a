// The server's event loop. It owns the scan, and waits for its clients and the export together.
import conns { Conns }
import io
import net
import system
import tasks
import ./backlogs { Backlogs }
import ./user_command { UserCommand }
import ./exporter { Exporter }
import ./lobby { Admission, Lobby }
import ./open_files
import ./outbox { Delivery }
import ./protocol { Call }
import ./scan { Scan }
import ./summary { Summary }

// A call only lists column names, and Linux limits an argument to 128 KiB.
const max_call_bytes = 1 << 20

// A report may wait for hours, so there are no timeouts.
const limits = conns.Limits {
  max_unsent_bytes: 1 << 18,  // Any more goes in the client's backlog.
  max_connections: open_files.client_cap,
  idle_timeout: forever,
  write_timeout: forever,
}

pub data Settings {
  export: UserCommand,
  gather: Duration,
  stall: Duration,
  backlog_bytes: backlogs.Room,
  max_clients: Size,  // Any more wait to be accepted.
}

type Server {
  scan: Scan,
  exporter: Exporter,
  connections: Conns<Int>,
  next_id: Int = 1,
  // What has arrived so far from each client that has a call to make.
  partial_calls: Map<Int, List<u8>> = Map(),
  // A batch's report has an entry once it's ready, and may then only call to try again.
  retries_left: Map<Int, Size> = Map(),
  lobby: Lobby,
  // Only the clients that have fallen behind have one.
  backlogs: Backlogs,
}
  // No two reports ever have the same id.
  claim every id in @scan.ids { id < @next_id and not @may_ask_for_rows(id) }
  claim every id, _ in @partial_calls { id < @next_id }
  claim every id, _ in @lobby.ready {
    id < @next_id and not @may_ask_for_rows(id) and not @scan.ids.has(id)
  }
  claim @exporter.agrees_with(@scan)

spec fn Server.may_ask_for_rows(self, id: Int) -> Bool {
  @partial_calls.has(id) and not @retries_left.has(id)
}

// Serves until the task is canceled.
pub fn serve(listener: net.Conn, settings: Settings) -> Summary {
  max_connections = min(limits.max_connections, settings.max_clients)
  var server = Server {
    scan: Scan.new(),
    exporter: Exporter.new(settings.export, settings.gather, settings.stall),
    connections: Conns<Int>.new(conns.Limits { ..limits, max_connections }),
    lobby: Lobby.new(places: max_connections),
    backlogs: Backlogs.new(settings.backlog_bytes),
  }

  while not tasks.is_canceled() { server.run_round(listener) }
  server.exporter.shut_down()
  server.scan.summary()
}

fn Server.run_round(edit self, listener: net.Conn) {
  @exporter.follow(edit @scan)
  @wait(listener)

  // Clients come first, so that one who arrives along with the first rows still gets them.
  while @connections.next() is some(event) { @handle(event) }
  while @lobby.take_ready_batch() is some((batch, members)) {
    @scan.add_batch(members, batch.is_ordered, batch.retries)

    // A command can fail while the rest of its batch is still getting ready.
    for member in members {
      left = @retries_left.get(member.id) else panic("it's ready")
      if left < batch.retries { @scan.begin_try(member.id, left) }
    }
  }

  @scan.resume_rested(Clock.monotonic())
  @exporter.feed(edit @scan)
  for (id, delivery) in @scan.take_deliveries() { @send(id, protocol.encode(delivery)) }
  @store_backlogs()
}

fn Server.wait(edit self, listener: net.Conn) {
  // This may take hours, so the export has to be stopped or scheduled first.
  proved require @exporter.is_doing_what_is_needed(@scan)

  time_limit = @scan.next_resume().map(time => time - Clock.monotonic()) else forever
  tasks.cancel_when_with(
    edit @exporter,
    () => tasks.limit_waits(time_limit, () => @connections.wait_and_accept([listener.id()])),
    (edit exporter) => exporter.wait(),
  )
}

fn Server.handle(edit self, take event: conns.Event<Int>) {
  match take event {
    :accepted(connection, _) => {
      if @connections.add(@next_id, connection) {
        @partial_calls[@next_id] = []
        @lobby.add_client(@next_id)
      }

      @next_id += 1
    }
    :data(id, received) => {
      @read_call(id, received)

      // A busy server may get a report's first retry along with `ready`.
      if @lobby.ready.has(id) { @read_call(id, []) }
    }
    :writable(id) => @send_backlog(id) catch e { @give_up_on(id, e) }
    // However a client ends, the system closes its socket.
    :read_closed(id) => @disconnect(id)
    :closed(id, _) => @free_place(id)
  }
}

fn Server.read_call(edit self, id: Int, received: [u8]) {
  var pending = @partial_calls.swap_remove(id) else return @disconnect(id)
  pending.extend(received)
  if pending.size > max_call_bytes { return @disconnect(id) }

  call = protocol.take_message<Call>(edit pending) catch _ { return @disconnect(id) }
  match call {
    none => @partial_calls[id] = pending
    some(:try_again) if @retries_left.get(id) is some(left) and left > 0 => {
      @retries_left[id] = left - 1
      @partial_calls[id] = []
      @scan.begin_try(id, left - 1)
      @send(id, protocol.encode(Delivery.new_try))
    }
    some(_) if @retries_left.has(id) => @disconnect(id)
    some(:ready(columns)) if @lobby.batch_of(id) is some(batch) => {
      @retries_left[id] = batch.retries
      @partial_calls[id] = pending
      @lobby.set_ready(id, columns)
    }
    some(:ready(_) | :try_again) => @disconnect(id)
    some(_) if @lobby.is_seated(id) => @disconnect(id)
    some(:report(request)) => {
      @scan.add_report(id, request)
      while @lobby.overflow() is some(displaced) {
        for client in displaced { @send_away(client) }
      }
    }
    some(:summary) => @send(id, protocol.encode(@scan.summary()))
    some(:open_batch(batch)) => @admit(id, @lobby.open_batch(id, batch))
    some(:join_batch(key)) => @admit(id, @lobby.join_batch(id, key))
  }
}

fn Server.admit(edit self, id: Int, admission: Admission) {
  proved require id < @next_id and not @scan.ids.has(id) and not @lobby.ready.has(id)

  @send(id, protocol.encode(admission))
  if admission is :seated { @partial_calls[id] = [] } else { @send_away(id) }
}

// The client still gets what it has been sent, and its place is free within 2 s.
fn Server.send_away(edit self, id: Int) {
  @connections.close(id)
  @free_place(id)
}

fn Server.send(edit self, id: Int, message: [u8]) {
  // A message mustn't overtake those in the backlog.
  if not @backlogs.has(id) and @connections.send(id, message) is not :full { return }
  @backlogs.add(id, message) catch e { @give_up_on(id, e) }
}

// This comes after every report has been given the round's rows. Otherwise one that's served early
// would seem further behind than its equals.
fn Server.store_backlogs(edit self) {
  while @backlogs.too_far_behind() is some(id) { @fail_slow_report(id) }
  for (id, cause) in @backlogs.store() { @give_up_on(id, cause) }
}

fn Server.send_backlog(edit self, id: Int) {
  @backlogs.drain(id, piece => @connections.send(id, piece) is :queued)
}

fn Server.fail_slow_report(edit self, id: Int) {
  Log.line("dropped a slow report, since it was too far behind")
  @forget(id)

  // Its connection is full, but this is the last that it's sent.
  failure =
    Delivery.failed("this report fell too far behind, so the server has no room for its rows")
  @connections.set_max_unsent(id, system.no_limit)
  _ = @connections.send(id, protocol.encode(failure))
}

// With a gap in its rows, the report has to fail, and it does when it loses its connection.
fn Server.give_up_on(edit self, id: Int, cause: io.Error) {
  Log.line("dropped a slow report, since its rows couldn't be kept: {cause}")
  @disconnect(id)
}

fn Server.disconnect(edit self, id: Int) {
  @connections.abort(id)
  @free_place(id)
}

fn Server.free_place(edit self, id: Int) {
  if @lobby.is_taken_on(id) { @scan.count_early_drop() }
  @lobby.remove_client(id)
  _ = @partial_calls.swap_remove(id)
  _ = @retries_left.swap_remove(id)
  @forget(id)
}

fn Server.forget(edit self, id: Int) {
  @backlogs.remove(id)
  @scan.remove_report(id)
}
