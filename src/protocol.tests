import ./outbox { Delivery }

test "messages come back whole, however their bytes are split" (sent: List<Delivery>, size: u8) {
  stream = sent.flat_map(delivery => encode(delivery))
  var received = List<u8>(), got = List<Delivery>()
  for piece in stream.chunks(Int(size) + 1) {
    received.extend(piece)
    while take_message<Delivery>(edit received) is some(delivery) { got.push(delivery) }
  }

  expect got == sent and received.is_empty()
}

test "a message that was cut short isn't returned" (sent: Delivery, cut: u16) {
  var received = encode(sent)
  received.truncate(Int(cut) % received.size)
  expect take_message<Delivery>(edit received) is none
}

test "bytes that aren't a message are refused" {
  var received: List<u8> = [0, 0, 0, 0, 0, 0, 0, 1, 0xff]
  expect take_message<Call>(edit received) fails BadMessage {}
}
