// What the scan has for its reports, until the server sends it on.
import bytes { Bytes }

// What a report is sent. `complete` or `failed` comes last.
pub type Delivery =
  | csv(Text)   // the header, or some whole rows
  | start_over  // Forget all that came before.
  | complete
  | failed(reason: Text)

pub Delivery is Bytes

// Each delivery goes with its report's id.
pub type Outbox { pub readonly queued: List<(Int, Delivery)> = [] }

pub fn Outbox.new() -> Outbox { Outbox {} }

pub fn Outbox.send(edit self, id: Int, take delivery: Delivery) { @queued.push((id, delivery)) }

pub fn Outbox.take_all(edit self) -> List<(Int, Delivery)> { replace(edit @queued, []) }
