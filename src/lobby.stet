// Where a batch's reports wait for each other, before they join the scan. It uses no ports.
//
// Each report has a connection, and so one of the server's places. A batch makes those one by one.
// It may only keep the ones that it has while there are places for the rest, so that no batch ever
// holds some and waits for more. Otherwise it's sent away, and tries again later.
import bytes { Bytes }
import ./retry { Retries }
import ./scan { Member, have_own_ids }

// The client makes up the key, which its other connections then quote.
pub data Batch { key: Int, size: BatchSize, is_ordered: Bool, retries: Retries = 0 }

pub type BatchSize = Int where it >= 1

pub type Admission = seated | no_room | too_many(max_reports: Size)

pub Admission is Bytes

// `missing` is how many of the batch's connections have yet to come.
type Party { batch: Batch, missing: Size, seated: Set<Int> }

pub type Lobby {
  pub readonly places: Size,
  // All of the server's clients, in a batch or not, apart from those that it's sending away.
  clients: Set<Int> = Set(),
  parties: List<Party> = [],  // oldest first
  // The columns of each seated report that's ready for its rows.
  pub readonly ready: Map<Int, List<Text>> = Map(),
}

pub fn Lobby.new(places: Size) -> Lobby { Lobby { places } }

pub fn Lobby.add_client(edit self, id: Int) { @clients.add(id) }

// The rest of its batch won't wait for it.
pub fn Lobby.remove_client(edit self, id: Int) {
  @clients.swap_remove(id)
  _ = @ready.swap_remove(id)
  for edit party in @parties { party.seated.swap_remove(id) }
  @parties.retain(party => not party.seated.is_empty())
}

pub fn Lobby.batch_of(self, id: Int) -> Batch? {
  @parties.first_where(party => party.seated.has(id))?.batch
}

// Its batch has all its places, and only waits for its reports to be ready.
pub fn Lobby.is_taken_on(self, id: Int) -> Bool {
  @parties.any(party => party.missing == 0 and party.seated.has(id))
}

// How many places are taken, or promised to a batch.
fn Lobby.places_needed(self) -> Int { @clients.size + @parties.sum(party => party.missing) }

// Seats a batch's first connection, if there are places for the rest.
pub fn Lobby.open_batch(edit self, id: Int, batch: Batch) -> Admission {
  if batch.size > @places { return :too_many(@places) }

  missing = batch.size - 1
  if @places_needed() + missing > @places { return :no_room }
  @parties.push(Party { batch, missing, seated: Set.of([id]) })
  :seated
}

// Seats another of its connections, unless the batch has been sent away.
pub fn Lobby.join_batch(edit self, id: Int, key: Int) -> Admission {
  edit party =
    @parties.first_where(party => party.batch.key == key and party.missing > 0) else return :no_room
  party.missing -= 1
  party.seated.add(id)
  :seated
}

// A lone report may take a place that was promised. This returns the clients of a batch that then
// can't be completed, which have to be sent away.
pub fn Lobby.overflow(self) -> List<Int>? {
  if @places_needed() <= @places { return none }
  @parties.last_where(party => party.missing > 0)?.seated.keys()
}

pub fn Lobby.set_ready(edit self, id: Int, take columns: List<Text>) { @ready[id] = columns }

// Removes a batch whose reports have all come, and are ready or have left.
pub fn Lobby.take_ready_batch(edit self, retries_left: fn(Int) -> Size) -> (Batch, List<Member>)? {
  claim every id, _ in @ready { (old @ready).has(id) }
  claim if result is some((_, taken)) {
    have_own_ids(taken) and every member in taken {
      (old @ready).get(member.id) == member.columns and not @ready.has(member.id)
    }
  }

  position = try @parties.find_where(party => {
    party.missing == 0 and party.seated.all(id => @ready.has(id))
  })

  party = @parties.remove(position)
  var members = List<Member>()
  for id in party.seated {
    columns = @ready.swap_remove(id) else panic("they're all ready")
    members.push(Member { id, columns, retries_left: retries_left(id) })
  }

  (party.batch, members)
}
