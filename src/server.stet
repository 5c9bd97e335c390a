// The server's event loop. It owns the scan, and waits for its clients and the export together.
import conns { Conns }
import io
import net
import system
import tasks
import ./backlogs { Backlogs }
import ./exporter { Exporter }
import ./lobby { Admission, Lobby }
import ./open_files
import ./outbox { Delivery }
import ./protocol { Call }
import ./scan { Scan }
import ./summary { Summary }
import ./user_command { UserCommand }

// A call only lists column names, and Linux limits an argument to 128 KiB.
const max_call_bytes = 1 << 20

// A report may wait for hours, so there are no timeouts.
const limits = conns.Limits {
  max_unsent_bytes: 1 << 18,  // Any more goes in the client's backlog.
  max_connections: open_files.client_cap,
  idle_timeout: forever,
  write_timeout: forever,
}

pub data Settings {
  export: UserCommand,
  gather: Duration,
  stall: Duration,
  backlog_bytes: backlogs.Room,
  max_clients: Size,  // Any more wait to be accepted.
}

// A client that may still make a call. `unread` is what has arrived of that.
data Caller { next_call: NextCall, unread: List<u8> = [] }

type NextCall =
  | first                          // It may ask for rows, a summary or a seat in a batch.
  | ready                          // It has a seat, and has to say which columns it wants.
  | try_again(retries_left: Size)  // It has said so, and may only call for each retry.

fn Caller.retries_left(self) -> Size {
  :try_again(left) = @next_call else panic("only a batch's report has retries, once it's ready")
  left
}

type Server {
  scan: Scan,
  exporter: Exporter,
  connections: Conns<Int>,
  next_id: Int = 1,
  // A client that isn't one of these has made its last call, and is dropped if it sends more.
  callers: Map<Int, Caller> = Map(),
  lobby: Lobby,
  // Only the clients that have fallen behind have one.
  backlogs: Backlogs,
}
  // No two reports ever have the same id.
  claim every id in @scan.ids { id < @next_id and not @may_ask_for_rows(id) }
  claim every id, _ in @callers { id < @next_id }
  claim every id, _ in @lobby.ready {
    id < @next_id and not @may_ask_for_rows(id) and not @scan.ids.has(id)
  }
  claim @exporter.agrees_with(@scan)

spec fn Server.may_ask_for_rows(self, id: Int) -> Bool {
  @callers.get(id) is some(caller) and caller.next_call is :first | :ready
}

spec fn Server.has_yet_to_ask_for_rows(self, id: Int) -> Bool {
  not @scan.ids.has(id) and not @lobby.ready.has(id)
}

// Serves until the task is canceled.
pub fn serve(listener: net.Conn, settings: Settings) -> Summary {
  max_connections = min(limits.max_connections, settings.max_clients)
  var server = Server {
    scan: Scan.new(),
    exporter: Exporter.new(settings.export, settings.gather, settings.stall),
    connections: Conns<Int>.new(conns.Limits { ..limits, max_connections }),
    lobby: Lobby.new(places: max_connections),
    backlogs: Backlogs.new(settings.backlog_bytes),
  }

  while not tasks.is_canceled() { server.run_round(listener) }
  server.exporter.shut_down()
  server.scan.summary()
}

fn Server.run_round(edit self, listener: net.Conn) {
  @exporter.follow(edit @scan)
  @wait(listener)

  // Clients come first, so that one who arrives along with the first rows still gets them.
  while @connections.next() is some(event) { @handle(event) }
  while @lobby.take_ready_batch(id => @callers[id].retries_left()) is some((batch, members)) {
    @scan.add_batch(members, batch.is_ordered)
  }

  @scan.resume_rested(Clock.monotonic())
  @exporter.feed(edit @scan)
  for (id, delivery) in @scan.take_deliveries() { @send(id, protocol.encode(delivery)) }
  @store_backlogs()
}

fn Server.wait(edit self, listener: net.Conn) {
  // This may take hours, so the export has to be stopped or scheduled first.
  proved require @exporter.is_doing_what_is_needed(@scan)

  time_limit = @scan.next_resume().map(time => time - Clock.monotonic()) else forever
  tasks.cancel_when_with(
    edit @exporter,
    () => tasks.limit_waits(time_limit, () => @connections.wait_and_accept([listener.id()])),
    (edit exporter) => exporter.wait(),
  )
}

fn Server.handle(edit self, take event: conns.Event<Int>) {
  match take event {
    :accepted(connection, _) => {
      if @connections.add(@next_id, connection) {
        @callers[@next_id] = Caller { next_call: :first }
        @lobby.add_client(@next_id)
      }

      @next_id += 1
    }
    :data(id, received) => @receive(id, received)
    :writable(id) => @send_backlog(id) catch e { @give_up_on(id, e) }
    // However a client ends, the system closes its socket.
    :read_closed(id) => @disconnect(id)
    :closed(id, _) => @free_place(id)
  }
}

fn Server.receive(edit self, id: Int, received: [u8]) {
  edit caller = @callers.get(id) else return @disconnect(id)
  caller.unread.extend(received)
  if caller.unread.size > max_call_bytes { return @disconnect(id) }

  while @take_call(id) is some((call, made_by)) { @answer(id, call, made_by) }
}

// Once a whole call has come, its client is no longer a caller, unless the answer makes it one.
fn Server.take_call(edit self, id: Int) -> (Call, Caller)? {
  claim if result is some((_, taken)) {
    id < @next_id
      and not @callers.has(id)
      and (taken.next_call is :try_again(_) or @has_yet_to_ask_for_rows(id))
  }

  edit caller = try @callers.get(id)
  call = protocol.take_message<Call>(edit caller.unread) catch _ {
    @disconnect(id)
    return none
  }

  (try call, try @callers.swap_remove(id))
}

// A client waits for the answer to its call, so anything else that came with that is ignored. But
// `ready` has no answer, and the next call may follow it at once.
fn Server.answer(edit self, id: Int, call: Call, take caller: Caller) {
  proved require id < @next_id and not @callers.has(id)
  proved require caller.next_call is :try_again(_) or @has_yet_to_ask_for_rows(id)

  match (caller.next_call, call) {
    (:first, :report(request)) => {
      @scan.add_report(id, request)
      while @lobby.overflow() is some(displaced) {
        for client in displaced { @send_away(client) }
      }
    }
    (:first, :summary) => @send(id, protocol.encode(@scan.summary()))
    (:first, :open_batch(batch)) => @admit(id, @lobby.open_batch(id, batch))
    (:first, :join_batch(key)) => @admit(id, @lobby.join_batch(id, key))
    (:ready, :ready(columns)) => {
      batch = @lobby.batch_of(id) else panic("it has a seat")
      @callers[id] = Caller { next_call: :try_again(batch.retries), unread: caller.unread }
      @lobby.set_ready(id, columns)
    }
    (:try_again(retries_left), :try_again) if retries_left > 0 => {
      @callers[id] = Caller { next_call: :try_again(retries_left - 1) }
      @scan.begin_try(id, retries_left - 1)
      @send(id, protocol.encode(Delivery.new_try))
    }
    else => @disconnect(id)
  }
}

fn Server.admit(edit self, id: Int, admission: Admission) {
  proved require id < @next_id and @has_yet_to_ask_for_rows(id)

  if admission is :seated { @callers[id] = Caller { next_call: :ready } }
  @send(id, protocol.encode(admission))
  if admission is not :seated { @send_away(id) }
}

// The client still gets what it has been sent, and its place is free within 2 s.
fn Server.send_away(edit self, id: Int) {
  @connections.close(id)
  @free_place(id)
}

fn Server.send(edit self, id: Int, message: [u8]) {
  // A message mustn't overtake those in the backlog.
  if not @backlogs.has(id) and @connections.send(id, message) is not :full { return }
  @backlogs.add(id, message) catch e { @give_up_on(id, e) }
}

// This comes after every report has been given the round's rows. Otherwise one that's served early
// would seem further behind than its equals.
fn Server.store_backlogs(edit self) {
  while @backlogs.too_far_behind() is some(id) { @fail_slow_report(id) }
  for (id, cause) in @backlogs.store() { @give_up_on(id, cause) }
}

fn Server.send_backlog(edit self, id: Int) {
  @backlogs.drain(id, piece => @connections.send(id, piece) is :queued)
}

fn Server.fail_slow_report(edit self, id: Int) {
  Log.line("dropped a slow report, since it was too far behind")
  @forget(id)

  // Its connection is full, but this is the last that it's sent.
  failure =
    Delivery.failed("this report fell too far behind, so the server has no room for its rows")
  @connections.set_max_unsent(id, system.no_limit)
  _ = @connections.send(id, protocol.encode(failure))
}

// With a gap in its rows, the report has to fail, and it does when it loses its connection.
fn Server.give_up_on(edit self, id: Int, cause: io.Error) {
  Log.line("dropped a slow report, since its rows couldn't be kept: {cause}")
  @disconnect(id)
}

fn Server.disconnect(edit self, id: Int) {
  @connections.abort(id)
  @free_place(id)
}

fn Server.free_place(edit self, id: Int) {
  if @lobby.is_taken_on(id) { @scan.count_early_drop() }
  @lobby.remove_client(id)
  _ = @callers.swap_remove(id)
  @forget(id)
}

fn Server.forget(edit self, id: Int) {
  @backlogs.remove(id)
  @scan.remove_report(id)
}
