import ./entries { Entry, moderation }
import ./samples { batches_of, sport, subscribe }

fn following(sections: [StreamId]) -> Display {
  Display.new(Settings { replicas: 1 }, 0, 2, sections)
}

fn fetch(stream: StreamId, first: Round) -> protocol.Packet {
  :replica(stream, 0, :fetch(Fetch { server: 0, first, is_probe: false }))
}

fn probe(stream: StreamId, first: Round) -> protocol.Packet {
  :replica(stream, 0, :fetch(Fetch { server: 0, first, is_probe: true }))
}

fn Display.sent_at(edit self, now: Time) -> Outbox {
  var outbox: Outbox = []
  @tick(now, edit outbox)
  outbox
}

fn Display.given(edit self, stream: StreamId, first: Round, rounds: [List<Entry>]) -> Outbox {
  var outbox: Outbox = []
  @receive(0s, Rounds { stream, first, batches: batches_of(rounds) }, edit outbox)
  outbox
}

test "a fetch is repeated until it's answered, and only the first answer counts" {
  var display = following([])
  expect display.sent_at(0s) == [probe(moderation, 0)]
  expect display.sent_at(179ms) == []
  expect display.sent_at(180ms) == [probe(moderation, 0)]
  expect display.given(moderation, 0, [[], []]) == [fetch(moderation, 2)]
  expect display.given(moderation, 0, [[], []]) == []
}

test "a new subscription is fetched from its agreed round" {
  var display = following([])
  _ = display.given(moderation, 0, [[], [], [subscribe(0, sport)], []])
  expect display.sent_at(0s) == [probe(sport, 2)]
}

test "after a crash, what wasn't merged is fetched again" {
  var display = following([sport])
  _ = display.given(moderation, 0, [[], [], []])
  display.restart()
  expect display.given(moderation, 3, [[]]) == []
  expect display.sent_at(0s) == [probe(moderation, 1), probe(sport, 0)]
}

test "a crash loses the rounds that were waiting for their turn" {
  var display = following([sport])
  _ = display.given(sport, 0, [[]])
  display.restart()
  _ = display.given(moderation, 0, [[]])
  expect display.merge.next == Position { round: 0, stream: sport }
}
