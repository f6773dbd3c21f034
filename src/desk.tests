import ./entries { moderation }
import ./samples { arts, ban, comment, leave, pardon, removal, sport, subscribe, unban }

// Empties the outbox, and returns the ids of the entries that were in it.
fn drain(edit outbox: Outbox) -> List<EntryId> {
  replace(edit outbox, []).map(packet => {
    :replica(_, _, :submit(entry)) = packet else panic("the desk only submits")
    entry.id
  })
}

test "a silent stream is probed with one entry, and gets more once it answers" {
  var desk = Desk.new(Settings { replicas: 1 }, 3), outbox: Outbox = []
  for id in 0..7 { desk.submit(0s, comment(id), edit outbox) }
  expect drain(edit outbox) == [0, 1, 2, 3, 4, 5, 6]
  desk.tick(1s, edit outbox)
  expect drain(edit outbox) == [0]
  for _ in 0..2 { desk.confirm(1s, sport, 0, edit outbox) }
  expect desk.confirmed == Set.of([0])
  desk.tick(2s, edit outbox)
  expect drain(edit outbox) == [1, 2, 3, 4, 5]
}

test "a change waits for the one before it, if it's to the same subscription" {
  var desk = Desk.new(Settings { replicas: 1 }, 3), outbox: Outbox = []
  for entry in [subscribe(0, sport), leave(1, sport), subscribe(2, arts)] {
    desk.submit(0s, entry, edit outbox)
  }

  expect drain(edit outbox) == [0, 2]
  desk.confirm(0s, moderation, 0, edit outbox)
  expect desk.confirmed == Set.of([0]) and drain(edit outbox) == [1]
}

test "a ban or a lifting waits for the one before it, if it's of the same author" {
  var desk = Desk.new(Settings { replicas: 1 }, 3), outbox: Outbox = []
  for entry in [ban(0), unban(1), ban(2), Entry { id: 3, content: :ban("bob") }] {
    desk.submit(0s, entry, edit outbox)
  }

  expect drain(edit outbox) == [0, 3]
  for id in 0..2 {
    for _ in 0..2 { desk.confirm(0s, moderation, id, edit outbox) }
    expect drain(edit outbox) == [id + 1]
  }

  desk.confirm(0s, moderation, 2, edit outbox)
  desk.submit(0s, unban(4), edit outbox)
  expect drain(edit outbox) == [4]
}

test "a pardon waits for its author's ban, and the next ban waits for it" {
  var desk = Desk.new(Settings { replicas: 1 }, 3), outbox: Outbox = []
  for entry in [ban(0), pardon(1), ban(2)] { desk.submit(0s, entry, edit outbox) }
  for id in 0..3 {
    expect drain(edit outbox) == [id]
    desk.confirm(0s, moderation, id, edit outbox)
  }
}

test "a removal waits for no other entry, and holds back no ban or unban" {
  var desk = Desk.new(Settings { replicas: 1 }, 3), outbox: Outbox = []
  for entry in [comment(0), removal(1, 1, 1), ban(2), unban(3), removal(4, 1, 1)] {
    desk.submit(0s, entry, edit outbox)
  }

  expect drain(edit outbox) == [0, 1, 2, 4]
}

test "a pardon waits for its ban and its earlier removals, in whatever order they're confirmed" {
  order: List<EntryId> = each([0, 1, 2], [2, 1, 0], [0, 2, 1])
  var desk = Desk.new(Settings { replicas: 1 }, 3), outbox: Outbox = []
  for entry in [ban(0), removal(1, 1, 1), removal(2, 2, 2), pardon(3), removal(4, 3, 3), ban(5)] {
    desk.submit(0s, entry, edit outbox)
  }

  expect drain(edit outbox) == [0, 1, 2, 4]
  for id in order {
    expect drain(edit outbox) == []
    desk.confirm(0s, moderation, id, edit outbox)
  }

  expect drain(edit outbox) == [3]
  desk.confirm(0s, moderation, 4, edit outbox)
  expect drain(edit outbox) == []
  desk.confirm(0s, moderation, 3, edit outbox)
  expect drain(edit outbox) == [5]
}
