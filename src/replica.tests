import ./samples { batches_of, comment, skip, sport }

fn lone_leader() -> Replica {
  var replica = Replica.new(Settings { replicas: 1 }, sport, 0)
  _ = replica.step(0s, [])
  replica
}

fn from(sender: PeerId, sent_at: Time, message: paxos.Message) -> ToReplica {
  :peer(Stamp { sender, sent_at }, message)
}

// Hands over the messages, ticks, and returns what the replica sends to anyone but itself.
fn Replica.step(edit self, now: Time, messages: [ToReplica]) -> Outbox {
  var outbox: Outbox = [], sent: Outbox = []
  var history: ProofOnly<StreamHistory> =
    proof_only(StreamHistory.at_start(@stream, @settings.replicas))
  for message in messages { @receive(now, message, edit outbox, edit history) }
  @tick(now, edit outbox, edit history)
  while not outbox.is_empty() {
    packet = outbox.remove(0)
    if packet is :replica(_, to, message) and to == @peer.id {
      @receive(now, message, edit outbox, edit history)
    } else {
      sent.push(packet)
    }
  }

  sent
}

test "a quiet stream commits a skip when its round closes, and not before" {
  var replica = lone_leader()
  expect replica.step(99ms, [:fetch(Fetch { server: 7, first: 0, is_probe: false })]) == []
  expect replica.step(100ms, [])
    == [:server(7, Rounds { stream: sport, first: 0, batches: [skip()] })]
}

test "a probe gets only a few of the rounds that are ready" {
  (is_probe, count) = each((true, 8), (false, 18))
  var replica = lone_leader()
  _ = replica.step(2s, [])
  expect replica.step(2s, [:fetch(Fetch { server: 7, first: 2, is_probe })])
    == [:server(7, Rounds { stream: sport, first: 2, batches: List.filled(count, skip()) })]
}

test "an entry is confirmed once it's committed, and again if it's sent again" {
  var replica = lone_leader()
  expect replica.step(50ms, [:submit(comment(4))]) == []
  expect replica.step(100ms, []) == [:desk(sport, 4)]
  expect replica.step(200ms, [:submit(comment(4))]) == [:desk(sport, 4)]
  expect replica.log.rounds == batches_of([[comment(4)], []])
}

test "rounds that closed during an outage are skips, even if an entry is waiting" {
  var replica = lone_leader()
  replica.restart(300ms)
  _ = replica.step(310ms, [:submit(comment(1)), :submit(comment(0))])
  _ = replica.step(1s, [])
  _ = replica.step(1s, [])
  expect replica.log.rounds[..5] == batches_of([[], [], [], [comment(0), comment(1)], []])
}

test "an entry waits for a round that the new leader hasn't inherited" {
  var replica = Replica.new(Settings { replicas: 1 }, sport, 0)
  vote = paxos.Proposal { ballot: paxos.Ballot { attempt: 1, owner: 0 }, round: 0, batch: skip() }
  _ = replica.step(0s, [from(0, 0s, :accept(vote)), :submit(comment(0)), :submit(comment(0))])
  for _ in 0..2 { _ = replica.step(1s, []) }
  expect replica.log.rounds[..3] == batches_of([[], [comment(0)], []])
}

test "a follower forgets an entry once it's published" {
  var replica = Replica.new(Settings {}, sport, 1)
  _ = replica.step(0s, [:submit(comment(0)), :submit(comment(1))])
  _ = replica.step(100ms, [from(0, 100ms, :commit(0, Frozen.of([comment(0)])))])
  expect replica.memory.pending.map(pending => pending.entry) == [comment(1)]
}

test "a bundle is taken in whole, and its answers travel together" {
  var replica = Replica.new(Settings {}, sport, 1)
  ballot = paxos.Ballot { attempt: 1, owner: 0 }
  accepts = List.filled_by(9, round => paxos.Message.accept(paxos.Proposal {
    ballot,
    round,
    batch: skip(),
  }))

  votes = List.filled_by(9, round => paxos.Message.accepted(1, ballot, round))
  expect replica.step(0s, [
    :bundle(Stamp { sender: 0, sent_at: 0s }, accepts + [paxos.Message.commit(0, skip())]),
  ]) == [:replica(sport, 0, :bundle(Stamp { sender: 1, sent_at: 0s }, votes))]
  expect replica.log.rounds == batches_of([[]])
}

test "a peer that's far behind is sent everything, but not again until that could have arrived" {
  var replica = Replica.new(Settings {}, sport, 0)
  _ = replica.step(0s, [])
  for round in 0..200 { _ = replica.step(0s, [from(1, 0s, :commit(round, skip()))]) }
  for (sent_at, count) in [(20s, 200), (22s, 57), (30s, 57), (31s, 200)] {
    sent = replica.step(sent_at + 5s, [from(2, sent_at, :progress(2, 0))])
    expect sent[0] is :replica(_, 2, :bundle(_, commits)) and commits.size == count
  }
}

test "a follower campaigns only when its leader falls silent" {
  var replica = Replica.new(Settings {}, sport, 1)
  _ = replica.step(500ms, [from(0, 500ms, :heartbeat(paxos.Ballot { attempt: 1, owner: 0 }))])
  _ = replica.step(1039ms, [])
  expect replica.peer.is_follower()
  _ = replica.step(1040ms, [])
  expect not replica.peer.is_follower()
}

test "a follower backs a rival only if the leader was silent when the rival asked" {
  (sent_at, is_backed) = each((859ms, false), (860ms, true))
  var replica = Replica.new(Settings {}, sport, 1)
  _ = replica.step(500ms, [from(0, 500ms, :heartbeat(paxos.Ballot { attempt: 1, owner: 0 }))])
  rival = paxos.Ballot { attempt: 2, owner: 2 }
  _ = replica.step(5s, [from(2, sent_at, :prepare(rival, 0))])
  expect (replica.peer.promised == rival) == is_backed
}

test "a leader may raise its ballot, and that doesn't count as a failed election" {
  var replica = Replica.new(Settings {}, sport, 1)
  raised = paxos.Ballot { attempt: 3, owner: 0 }
  _ = replica.step(0s, [from(0, 0s, :heartbeat(paxos.Ballot { attempt: 1, owner: 0 }))])
  _ = replica.step(100ms, [from(0, 100ms, :prepare(raised, 0))])
  expect replica.peer.promised == raised
  _ = replica.step(640ms, [])
  expect not replica.peer.is_follower()
}

test "after a failed election a follower waits five times as long, until its log grows" {
  (log_grows, timeout) = each((false, 2700ms), (true, 540ms))
  var replica = Replica.new(Settings {}, sport, 1)
  heartbeat = from(0, 0s, :heartbeat(paxos.Ballot { attempt: 2, owner: 0 }))
  _ = replica.step(0s, [heartbeat])
  if log_grows {
    _ = replica.step(0s, [from(0, 0s, :commit(0, skip())), heartbeat])
  }

  _ = replica.step(timeout - 1ms, [])
  expect replica.peer.is_follower()
  _ = replica.step(timeout, [])
  expect not replica.peer.is_follower()
}

test "a crash loses the lead, waiting entries and fetches, and keeps the log and the promise" {
  var replica = lone_leader()
  _ = replica.step(50ms, [:submit(comment(0))])
  _ = replica.step(100ms, [
    :submit(comment(1)),
    :fetch(Fetch { server: 7, first: 1, is_probe: false }),
  ])
  promised = replica.peer.promised
  replica.restart(150ms)
  expect not replica.is_leader() and replica.peer.promised == promised
  expect replica.log.rounds == batches_of([[comment(0)]])
  for _ in 0..2 { expect replica.step(1s, []) == [] }
  expect replica.log.rounds[..3] == batches_of([[comment(0)], [], []])
}

test "of a server's waiting fetches, the newest is answered, whichever came first" {
  var replica = lone_leader()
  firsts: List<Round> = each([0, 1], [1, 0])
  _ = replica.step(0s, firsts.map(first => ToReplica.fetch(Fetch {
    server: 7,
    first,
    is_probe: false,
  })))

  expect replica.step(100ms, []) == []
  expect replica.step(200ms, [])
    == [:server(7, Rounds { stream: sport, first: 1, batches: [skip()] })]
}

// Its leader's word has been coming steadily, but is two seconds old.
fn doubter(now: Time) -> (Replica, Outbox) {
  var replica = Replica.new(Settings {}, sport, 1)
  heartbeat = paxos.Message.heartbeat(paxos.Ballot { attempt: 1, owner: 0 })
  _ = replica.step(0s, [from(0, 0s, heartbeat)])
  sent = replica.step(now, [from(0, now - 2s, heartbeat)])
  (replica, sent)
}

test "a follower with only old word of its leader campaigns once a majority answers its roll call" {
  (doubting, sent) = doubter(5s)
  var replica = doubting
  expect sent.has(:replica(sport, 2, :roll_call(Stamp { sender: 1, sent_at: 5s })))
  _ = replica.step(5100ms, [])
  expect replica.peer.is_follower()
  _ = replica.step(5100ms, [:present(2)])
  expect not replica.peer.is_follower()
}

test "a roll call is answered only if it came quickly" {
  var replica = Replica.new(Settings {}, sport, 2)
  call = ToReplica.roll_call(Stamp { sender: 1, sent_at: 0s })
  expect replica.step(90ms, [call]) == [:replica(sport, 1, :present(2))]
  expect replica.step(91ms, [call]) == []
}

test "a leader that an old message has deposed backs the next bid" {
  var replica = Replica.new(Settings {}, sport, 0)
  first = paxos.Ballot { attempt: 1, owner: 0 }
  promise = Frozen.of(paxos.Promise { voter: 1, ballot: first, from: 0, votes: Map() })
  _ = replica.step(0s, [])
  _ = replica.step(5s, [from(1, 5s, :promise(promise))])
  expect replica.is_leader()

  bid = paxos.Ballot { attempt: 3, owner: 1 }
  _ = replica.step(5s, [
    from(2, 1s, :heartbeat(paxos.Ballot { attempt: 2, owner: 2 })),
    from(1, 5s, :prepare(bid, 0)),
  ])
  expect replica.peer.promised == bid
}

test "a bidder takes the lead from a leader that has backed it, however lately that one spoke" {
  var replica = Replica.new(Settings {}, sport, 1)
  bid = paxos.Ballot { attempt: 2, owner: 1 }
  promise = Frozen.of(paxos.Promise { voter: 0, ballot: bid, from: 0, votes: Map() })
  _ = replica.step(1s, [])
  _ = replica.step(1s, [
    from(0, 1s, :heartbeat(paxos.Ballot { attempt: 1, owner: 0 })),
    from(0, 1s, :promise(promise)),
  ])
  expect replica.is_leader()
}
