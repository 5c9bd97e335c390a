// A client's connection to the server.
import bytes { Anywhere, Bytes }
import error
import net
import sockets
import ./link { Link }
import ./protocol { Call }
import ./summary { Summary }

pub type Client { pub readonly link: Link }

pub fn Client.new(take connection: net.Conn) -> Client { Client { link: Link.new(connection) } }

pub fn Client.call(socket: Path, call: Call) -> Client {
  client = Client.new(connect(socket))
  client.send(call)
  client
}

pub fn Client.send(self, call: Call) { @link.send(call) }

pub fn Client.close(self) { Net.close(@link.connection) }

// Clients that the server has no files for wait in its socket's queue. An attempt only times out if
// that's full too, and then the client has to go on waiting.
fn connect(socket: Path) -> net.Conn {
  loop {
    return net.connect_at(socket) catch e {
      if e.cause is :timed_out { continue }
      fail error.other("can't reach the server at {e}")
    }
  }
}

pub fn check_reachable(socket: Path) { _ = connect(socket) }

// This is known even before the server has accepted the connection, unless it's in another PID
// namespace.
pub fn Client.server_process(self) -> Int? {
  :known(peer) = Sockets.peer_credentials(@link.connection) else return none
  if peer.process == 0 { none } else { peer.process }
}

// Waits for the server's next message.
pub fn Client.next<T: Bytes<Anywhere> + Owned>(edit self) -> T {
  @link.next<T>() else fail error.other(
    "the server stopped or dropped the connection, so its answer is incomplete"
  )
}

pub fn ask_for_summary(socket: Path) -> Summary {
  var client = Client.call(socket, :summary)
  client.next<Summary>()
}
