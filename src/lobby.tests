fn batch_of(size: BatchSize, key: Int = 7) -> Batch { Batch { key, size, is_ordered: false } }

fn Lobby.open(edit self, id: Int, batch: Batch) -> Admission {
  @add_client(id)
  admission = @open_batch(id, batch)
  if admission is not :seated { @remove_client(id) }
  admission
}

fn Lobby.join(edit self, id: Int, key: Int = 7) -> Admission {
  @add_client(id)
  admission = @join_batch(id, key)
  if admission is not :seated { @remove_client(id) }
  admission
}

// Each report has as many retries left as its id.
fn Lobby.take_ready(edit self) -> (Batch, List<Member>)? { @take_ready_batch(id => id) }

test "a batch goes on once all its reports have come, and are ready or have left" {
  var lobby = Lobby.new(places: 3)
  expect lobby.open(1, batch_of(3)) is :seated and lobby.join(2) is :seated
  lobby.set_ready(1, ["id"])
  lobby.set_ready(2, [])
  expect lobby.take_ready() is none

  expect lobby.join(3) is :seated and lobby.take_ready() is none
  lobby.remove_client(3)
  expect lobby.take_ready()
    == (
      batch_of(3),
      [
        Member { id: 1, columns: ["id"], retries_left: 1 },
        Member { id: 2, columns: [], retries_left: 2 },
      ],
    )
  expect lobby.take_ready() is none and lobby.batch_of(1) is none
}

test "a batch is only seated if there are places for all of it" {
  var lobby = Lobby.new(places: 5)
  lobby.add_client(1)
  expect lobby.open(2, batch_of(each(6, Int.max_value()))) == :too_many(5)
  expect lobby.open(3, batch_of(5)) is :no_room
  expect lobby.open(4, batch_of(3)) is :seated
  expect lobby.open(5, batch_of(2, key: 8)) is :no_room
  expect lobby.open(6, batch_of(1, key: 8)) is :seated
  expect lobby.join(7, key: 8) is :no_room
}

test "a batch that gives up frees the places that it was promised" {
  var lobby = Lobby.new(places: 3)
  expect lobby.open(1, batch_of(3)) is :seated
  lobby.remove_client(1)
  expect lobby.join(2) is :no_room and lobby.open(3, batch_of(3, key: 8)) is :seated
}

test "lone reports displace the latest batch that's incomplete, and no more than they have to" {
  var lobby = Lobby.new(places: 6)
  expect lobby.open(1, batch_of(2)) is :seated
  expect lobby.open(2, batch_of(3, key: 8)) is :seated and lobby.join(3, key: 8) is :seated
  expect lobby.open(4, batch_of(1, key: 9)) is :seated and lobby.overflow() is none

  lobby.add_client(5)
  expect lobby.overflow() == [2, 3]
  for id in [2, 3] { lobby.remove_client(id) }
  expect lobby.overflow() is none
  expect lobby.join(6, key: 8) is :no_room and lobby.join(7) is :seated
}
