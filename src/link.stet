// A connection to another of this program's processes, which carries whole messages.
import bytes { Anywhere, Bytes }
import net
import ./protocol

pub type Link { pub readonly connection: net.Conn, received: List<u8> = [] }

pub fn Link.new(take connection: net.Conn) -> Link { Link { connection } }

pub fn Link.send<T: Bytes<Anywhere>>(self, message: T) { @connection.add(protocol.encode(message)) }

// Waits for the next message. Returns none if the connection ends or the task is canceled first.
pub fn Link.next<T: Bytes<Anywhere> + Owned>(edit self) -> T? {
  loop {
    if protocol.take_message<T>(edit @received) is some(message) { return message }
    if Net.read(@connection, edit @received, 1 << 16) is not :ok(_) { return none }
  }
}
