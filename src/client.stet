// A client's connection to the server.
import bytes { Anywhere, Bytes }
import error
import net
import sockets
import ./protocol { Call }
import ./summary { Summary }

pub type Client { pub readonly connection: net.Conn, received: List<u8> = [] }

pub fn Client.new(take connection: net.Conn) -> Client { Client { connection } }

pub fn Client.call(socket: Path, call: Call) -> Client {
  client = Client.new(connect(socket))
  client.send(call)
  client
}

pub fn Client.send(self, call: Call) { @connection.add(protocol.encode(call)) }

// Clients that the server has no files for wait in its socket's queue. An attempt only times out if
// that's full too, and then the client has to go on waiting.
fn connect(socket: Path) -> net.Conn {
  loop {
    return net.connect_at(socket) catch e {
      if e.cause is :timed_out { continue }
      fail error.other("can't reach the server at {e}")
    }
  }
}

pub fn check_reachable(socket: Path) { _ = connect(socket) }

// This is known even before the server has accepted the connection, unless it's in another PID
// namespace.
pub fn Client.server_process(self) -> Int? {
  :known(peer) = Sockets.peer_credentials(@connection) else return none
  if peer.process == 0 { none } else { peer.process }
}

// Waits for the server's next message.
pub fn Client.next<T: Bytes<Anywhere> + Owned>(edit self) -> T {
  loop {
    if protocol.take_message<T>(edit @received) is some(message) { return message }
    if Net.read(@connection, edit @received, 1 << 16) is not :ok(_) {
      fail error.other("the server stopped or dropped the connection, so its answer is incomplete")
    }
  }
}

pub fn ask_for_summary(socket: Path) -> Summary {
  var client = Client.call(socket, :summary)
  client.next<Summary>()
}
