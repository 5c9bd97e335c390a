// What the scan has for its reports, until the server sends it on.
import bytes { Bytes }

// How many rows a report was given, and their version.
pub data Tally { rows: Size, version: Text? }

// What a report is sent. `complete` or `failed` comes last, apart from `new_try`. So does
// `pass_failed`, unless it's a batch's report with a retry left, and then another pass follows.
pub type Delivery =
  | csv(Text)            // the header, or some whole rows
  | unchecked_csv(Text)  // rows from the next pass, which may not be the ones that it missed
  | start_over           // Forget all that came before.
  | complete
  | failed(reason: Text)
  | tally(Tally)               // A batch's report gets this just before `complete`.
  | pass_failed(reason: Text)  // Unlike `failed`, this is worth another try.
  | new_try                    // What came before this happened before its latest try began.

pub Delivery is Bytes

// Each delivery goes with its report's id.
pub type Outbox {
  pub readonly queued: List<(Int, Delivery)> = [],
  // All that `take_all` has returned, in order.
  taken: ProofOnly<List<(Int, Delivery)>> = proof_only([]),
}

pub fn Outbox.new() -> Outbox {
  claim every id: Int { result.csv_for(id).is_empty() }

  Outbox {}
}

pub fn Outbox.send(edit self, id: Int, take delivery: Delivery) {
  proved require delivery is not :complete
  claim @csv_for(id) == csv_after((old self).csv_for(id), old delivery)
  claim @is_same_for_others(old self, id)

  @queued.push((id, delivery))
}

// This lets a report publish what it has been sent, so the caller has to prove what that is.
pub fn Outbox.send_complete(edit self, id: Int) {
  claim @queued == old @queued + [(id, :complete)]
  claim every any_id: Int { @csv_for(any_id) == (old self).csv_for(any_id) }

  @queued.push((id, :complete))
}

pub fn Outbox.take_all(edit self) -> List<(Int, Delivery)> {
  claim @taken == old @taken + result and @queued.is_empty()
  claim every id: Int { @csv_for(id) == (old self).csv_for(id) }

  @taken = proof_only(@taken + @queued)
  replace(edit @queued, [])
}

// The CSV that a report holds, once it has had all its deliveries so far.
pub spec fn Outbox.csv_for(self, id: Int) -> [u8] {
  opaque
  csv_in(@taken + @queued, id)
}

pub spec fn Outbox.is_same_for_others(self, earlier: Outbox, id: Int) -> Bool {
  every other: Int { other == id or @csv_for(other) == earlier.csv_for(other) }
}

spec fn csv_in(deliveries: [(Int, Delivery)], id: Int) -> [u8] {
  (receiver, delivery) = deliveries.last() else return []
  held = csv_in(deliveries[..deliveries.size - 1], id)
  if receiver == id { csv_after(held, delivery) } else { held }
}

spec fn csv_after(held: [u8], delivery: Delivery) -> [u8] {
  match delivery {
    :csv(text) | :unchecked_csv(text) => held + text.bytes
    :tally(_) | :complete | :new_try => held
    :start_over | :failed(_) | :pass_failed(_) => []
  }
}
