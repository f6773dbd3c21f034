import ./samples { arts, ban, comment, leave, sport, subscribe }

fn following(sections: [StreamId]) -> Merge { Merge.new(0, 3, Set.of(sections)) }

fn Merge.give(edit self, round: Round, stream: StreamId, entries: List<Entry>) {
  @receive(Position { round, stream }, Frozen.of(entries))
}

fn Merge.ids(self) -> List<Size> { @feed.flat_map(each => each.batch.map(entry => entry.id)) }

test "entries are merged by round and then by stream, however they arrive" {
  var merge = following([sport, arts])
  merge.give(1, moderation, [ban(4)])
  merge.give(0, arts, [comment(3, arts)])
  merge.give(0, sport, [comment(1), comment(2)])
  expect merge.ids() == []
  merge.give(0, moderation, [ban(0)])
  expect merge.ids() == [0, 1, 2, 3, 4]
}

test "a silent stream holds the feed until its skip arrives" {
  var merge = following([sport, arts])
  merge.give(0, moderation, [])
  merge.give(0, arts, [comment(0, arts)])
  merge.give(1, sport, [])
  expect merge.ids() == [] and merge.next == Position { round: 0, stream: sport }
  merge.give(0, sport, [])
  expect merge.ids() == [0]
}

test "a subscription covers the round of its start and not the round of its end" {
  var merge = following([])
  for round in 0..4 { merge.give(round, sport, [comment(round)]) }
  merge.give(0, moderation, [subscribe(10, sport, server: 1)])
  merge.give(1, moderation, [subscribe(11, sport)])
  merge.give(2, moderation, [])
  merge.give(3, moderation, [leave(12, sport)])
  expect merge.ids() == [10, 11, 1, 2, 12]
  expect merge.next == Position { round: 4, stream: moderation }
}

test "of two changes in one round, the later one stands" {
  var merge = following([sport])
  merge.give(0, moderation, [
    leave(0, sport),
    subscribe(1, sport),
    subscribe(2, arts),
    leave(3, arts),
  ])
  expect merge.follows(sport) and not merge.follows(arts)
}

test "a round that comes again after a crash isn't delivered again" {
  var merge = following([sport])
  merge.give(0, moderation, [ban(0)])
  merge.give(1, moderation, [ban(2)])
  merge.crash()
  merge.give(0, moderation, [ban(0)])
  merge.give(0, sport, [comment(1)])
  expect merge.ids() == [0, 1] and merge.next_round(moderation) == 1
}
