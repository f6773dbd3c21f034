import ./samples { batches_of, comment, skip, sport }

fn lone_leader() -> Replica {
  var replica = Replica.new(Settings { replicas: 1 }, sport, 0)
  _ = step(edit replica, 0s, [])
  replica
}

pub fn from(sender: PeerId, sent_at: Time, message: paxos.Message) -> ToReplica {
  :peer(Stamp { sender, sent_at }, message)
}

// Hands over the messages, ticks, and returns what the replica sends to anyone but itself.
pub fn step(edit replica: Replica, now: Time, messages: [ToReplica]) -> Outbox {
  var outbox: Outbox = [], sent: Outbox = []
  var history: ProofOnly<StreamHistory> =
    proof_only(StreamHistory.at_start(replica.stream, replica.settings.replicas))
  for message in messages { replica.receive(now, message, edit outbox, edit history) }
  replica.tick(now, edit outbox, edit history)
  while not outbox.is_empty() {
    packet = outbox.remove(0)
    if packet is :replica(_, to, message) and to == replica.peer.id {
      replica.receive(now, message, edit outbox, edit history)
    } else {
      sent.push(packet)
    }
  }

  sent
}

test "a quiet stream commits a skip when its round closes, and not before" {
  var replica = lone_leader()
  expect step(edit replica, 99ms, [:fetch(Fetch { server: 7, first: 0, is_probe: false })]) == []
  expect step(edit replica, 100ms, [])
    == [:server(7, Rounds { stream: sport, first: 0, batches: [skip()] })]
}

test "a probe gets only a few of the rounds that are ready" {
  (is_probe, count) = each((true, 8), (false, 18))
  var replica = lone_leader()
  _ = step(edit replica, 2s, [])
  expect step(edit replica, 2s, [:fetch(Fetch { server: 7, first: 2, is_probe })])
    == [:server(7, Rounds { stream: sport, first: 2, batches: List.filled(count, skip()) })]
}

test "an entry is confirmed once it's committed, and again if it's sent again" {
  var replica = lone_leader()
  expect step(edit replica, 50ms, [:submit(comment(4))]) == []
  expect step(edit replica, 100ms, []) == [:desk(sport, 4)]
  expect step(edit replica, 200ms, [:submit(comment(4))]) == [:desk(sport, 4)]
  expect replica.log.rounds == batches_of([[comment(4)], []])
}

test "rounds that closed during an outage are skips, even if an entry is waiting" {
  var replica = lone_leader()
  replica.restart(300ms)
  _ = step(edit replica, 310ms, [:submit(comment(1)), :submit(comment(0))])
  _ = step(edit replica, 1s, [])
  _ = step(edit replica, 1s, [])
  expect replica.log.rounds[..5] == batches_of([[], [], [], [comment(0), comment(1)], []])
}

test "an entry waits for a round that the new leader hasn't inherited" {
  var replica = Replica.new(Settings { replicas: 1 }, sport, 0)
  vote = paxos.Proposal { ballot: paxos.Ballot { attempt: 1, owner: 0 }, round: 0, batch: skip() }
  _ = step(edit replica, 0s, [from(0, 0s, :accept(vote)), :submit(comment(0)), :submit(comment(0))])
  for _ in 0..2 { _ = step(edit replica, 1s, []) }
  expect replica.log.rounds[..3] == batches_of([[], [comment(0)], []])
}

test "a follower forgets an entry once it's published" {
  var replica = Replica.new(Settings {}, sport, 1)
  _ = step(edit replica, 0s, [:submit(comment(0)), :submit(comment(1))])
  _ = step(edit replica, 100ms, [from(0, 100ms, :commit(0, Frozen.of([comment(0)])))])
  expect replica.memory.pending.map(pending => pending.entry) == [comment(1)]
}

test "a bundle is taken in whole, and its answers travel together" {
  var replica = Replica.new(Settings {}, sport, 1)
  ballot = paxos.Ballot { attempt: 1, owner: 0 }
  accepts = List.filled_by(9, round => paxos.Message.accept(paxos.Proposal {
    ballot,
    round,
    batch: skip(),
  }))

  votes = List.filled_by(9, round => paxos.Message.accepted(1, ballot, round))
  expect step(edit replica, 0s, [
    :bundle(Stamp { sender: 0, sent_at: 0s }, accepts + [paxos.Message.commit(0, skip())]),
  ]) == [:replica(sport, 0, :bundle(Stamp { sender: 1, sent_at: 0s }, votes))]
  expect replica.log.rounds == batches_of([[]])
}

test "a peer that's far behind is sent everything, but not again until that could have arrived" {
  var replica = Replica.new(Settings {}, sport, 0)
  _ = step(edit replica, 0s, [])
  for round in 0..200 {
    _ = step(edit replica, 0s, [from(1, 0s, :commit(round, skip()))])
  }

  for (sent_at, count) in [(20s, 200), (22s, 57), (30s, 57), (31s, 200)] {
    sent = step(edit replica, sent_at + 5s, [from(2, sent_at, :progress(2, 0))])
    expect sent[0] is :replica(_, 2, :bundle(_, commits)) and commits.size == count
  }
}

test "a crash loses the lead, waiting entries and fetches, and keeps the log and the promise" {
  var replica = lone_leader()
  _ = step(edit replica, 50ms, [:submit(comment(0))])
  _ = step(edit replica, 100ms, [
    :submit(comment(1)),
    :fetch(Fetch { server: 7, first: 1, is_probe: false }),
  ])
  promised = replica.peer.promised
  replica.restart(150ms)
  expect not replica.is_leader() and replica.peer.promised == promised
  expect replica.log.rounds == batches_of([[comment(0)]])
  for _ in 0..2 { expect step(edit replica, 1s, []) == [] }
  expect replica.log.rounds[..3] == batches_of([[comment(0)], [], []])
}

test "of a server's waiting fetches, the newest is answered, whichever came first" {
  var replica = lone_leader()
  firsts: List<Round> = each([0, 1], [1, 0])
  _ = step(edit replica, 0s, firsts.map(first => ToReplica.fetch(Fetch {
    server: 7,
    first,
    is_probe: false,
  })))

  expect step(edit replica, 100ms, []) == []
  expect step(edit replica, 200ms, [])
    == [:server(7, Rounds { stream: sport, first: 1, batches: [skip()] })]
}
