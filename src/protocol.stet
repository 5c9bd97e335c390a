// What the server and its clients say to each other. A client sends one Call. The answer is a
// Summary, or a report's Deliveries, and the client then closes the connection.
//
// A batch has a connection for each report. That begins with `open_batch` or `join_batch`, whose
// answer is an Admission. Once they're all seated, each sends `ready`, in place of `report`. It
// then sends `try_again` for each retry, and the answer, `new_try`, comes among its Deliveries.
//
// Each message follows its length, so one that was cut short is never taken for a whole one.
import bytes { Anywhere, Bytes }
import ./lobby { Batch }
import ./scan { Request }

const length_size = 8

pub type Call =
  | report(Request)
  | summary
  | open_batch(Batch)
  | join_batch(key: Int)
  | ready(columns: List<Text>)
  | try_again

pub Call is Bytes

pub data BadMessage {}

BadMessage is Shown {
  fn text(self) -> LogLine {
    "the other end of the socket isn't this version of sharescan"
  }
}

pub fn encode<T: Bytes<Anywhere>>(message: T) -> List<u8> {
  body = bytes.encode(message)
  concat([u64(body.size).be_bytes(), body])
}

// Removes the first message from `received`, or returns none if some of it has yet to arrive.
pub fn take_message<T: Bytes<Anywhere> + Owned>(edit received: List<u8>) -> T? {
  length = try received.be64(0)
  if length > u64(received.size - length_size) { return none }

  end = length_size + Int(length)
  message = bytes.try_decode<T>(received[length_size..end]) else fail BadMessage {}
  received.remove_range(0, end)
  message
}
