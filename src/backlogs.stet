// The backlogs of all the slow reports, which share a limited room on the disk.
import io
import ./backlog { Backlog }

// A number of bytes, which is wide enough for any `--backlog`.
pub type Room = i128 where it >= 0

// A report's id is larger the later it arrived.
pub type Backlogs { max_room: Room, by_id: Map<Int, Backlog> = Map() }
  claim @by_id.entry_list().sum(entry => entry.value.room()) <= @max_room
  claim every method { @max_room == old @max_room }

pub fn Backlogs.new(max_room: Room) -> Backlogs { Backlogs { max_room } }

pub fn Backlogs.has(self, id: Int) -> Bool { @by_id.has(id) }

// The message only takes memory, until `store` is called.
pub fn Backlogs.add(edit self, id: Int, message: [u8]) {
  if not @by_id.has(id) { @by_id[id] = Backlog.new() }
  @by_id[id].add(message)
}

pub spec fn Backlogs.will_fit(self) -> Bool {
  @by_id.entry_list().sum(entry => entry.value.room_needed()) <= @max_room
}

// Returns the report that has to go, if what has been added won't fit.
pub fn Backlogs.too_far_behind(self) -> Int? {
  claim (result is none) == @will_fit()
  claim if result is some(chosen) {
    @by_id.has(chosen) and every id, backlog in @by_id {
      backlog.room_needed() < @by_id[chosen].room_needed()
        or (backlog.room_needed() == @by_id[chosen].room_needed() and id <= chosen)
    }
  }

  rooms = @by_id.map((id, backlog) => (backlog.room_needed(), id))
  if rooms.sum(((room, _)) => room) <= @max_room { return none }
  rooms.max().map(((_, id)) => id)
}

// Returns the reports whose messages couldn't be written, which have to be removed.
pub fn Backlogs.store(edit self) -> List<(Int, io.Error)> {
  proved require @will_fit()

  var failures = List<(Int, io.Error)>()
  for id, edit backlog in @by_id {
    backlog.store() catch e { failures.push((id, e)) }
  }

  failures
}

// Offers a report's messages to `send`. If it takes them all, the report no longer has a backlog.
pub fn Backlogs.drain(edit self, id: Int, send: fn([u8]) -> Bool) {
  edit backlog = @by_id.get(id) else return
  backlog.drain(send)
  if backlog.is_empty() { @remove(id) }
}

pub fn Backlogs.remove(edit self, id: Int) {
  if take @by_id.swap_remove(id) is some(backlog) { backlog.discard() }
}
