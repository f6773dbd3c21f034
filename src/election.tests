// Each rule, as one replica follows it. failover.tests has what they add up to in a whole run.
import ./protocol { Outbox, ToReplica }
import ./replica { Replica, from, step }
import ./samples { skip, sport }

test "a follower campaigns only when its leader falls silent" {
  var replica = Replica.new(Settings {}, sport, 1)
  _ = step(edit replica, 500ms, [from(0, 500ms, :heartbeat(paxos.Ballot { attempt: 1, owner: 0 }))])
  _ = step(edit replica, 1039ms, [])
  expect replica.peer.is_follower()
  _ = step(edit replica, 1040ms, [])
  expect not replica.peer.is_follower()
}

test "a follower backs a rival only if the leader was silent when the rival asked" {
  (sent_at, is_backed) = each((859ms, false), (860ms, true))
  var replica = Replica.new(Settings {}, sport, 1)
  _ = step(edit replica, 500ms, [from(0, 500ms, :heartbeat(paxos.Ballot { attempt: 1, owner: 0 }))])
  rival = paxos.Ballot { attempt: 2, owner: 2 }
  _ = step(edit replica, 5s, [from(2, sent_at, :prepare(rival, 0))])
  expect (replica.peer.promised == rival) == is_backed
}

test "a leader that an old message has deposed backs the next bid" {
  var replica = Replica.new(Settings {}, sport, 0)
  first = paxos.Ballot { attempt: 1, owner: 0 }
  promise = Frozen.of(paxos.Promise { voter: 1, ballot: first, from: 0, votes: Map() })
  _ = step(edit replica, 0s, [])
  _ = step(edit replica, 5s, [from(1, 5s, :promise(promise))])
  expect replica.is_leader()

  bid = paxos.Ballot { attempt: 3, owner: 1 }
  _ = step(edit replica, 5s, [
    from(2, 1s, :heartbeat(paxos.Ballot { attempt: 2, owner: 2 })),
    from(1, 5s, :prepare(bid, 0)),
  ])
  expect replica.peer.promised == bid
}

test "a bidder takes the lead from a leader that has backed it, however lately that one spoke" {
  var replica = Replica.new(Settings {}, sport, 1)
  bid = paxos.Ballot { attempt: 2, owner: 1 }
  promise = Frozen.of(paxos.Promise { voter: 0, ballot: bid, from: 0, votes: Map() })
  _ = step(edit replica, 1s, [])
  _ = step(edit replica, 1s, [
    from(0, 1s, :heartbeat(paxos.Ballot { attempt: 1, owner: 0 })),
    from(0, 1s, :promise(promise)),
  ])
  expect replica.is_leader()
}

test "after a failed election a follower waits five times as long, until its log grows" {
  (log_grows, timeout) = each((false, 2700ms), (true, 540ms))
  var replica = Replica.new(Settings {}, sport, 1)
  heartbeat = from(0, 0s, :heartbeat(paxos.Ballot { attempt: 2, owner: 0 }))
  _ = step(edit replica, 0s, [heartbeat])
  if log_grows {
    _ = step(edit replica, 0s, [from(0, 0s, :commit(0, skip())), heartbeat])
  }

  _ = step(edit replica, timeout - 1ms, [])
  expect replica.peer.is_follower()
  _ = step(edit replica, timeout, [])
  expect not replica.peer.is_follower()
}

test "a leader may raise its ballot, and that doesn't count as a failed election" {
  var replica = Replica.new(Settings {}, sport, 1)
  raised = paxos.Ballot { attempt: 3, owner: 0 }
  _ = step(edit replica, 0s, [from(0, 0s, :heartbeat(paxos.Ballot { attempt: 1, owner: 0 }))])
  _ = step(edit replica, 100ms, [from(0, 100ms, :prepare(raised, 0))])
  expect replica.peer.promised == raised
  _ = step(edit replica, 640ms, [])
  expect not replica.peer.is_follower()
}

// Its leader's word has been coming steadily, but is two seconds old.
fn doubter(now: Time) -> (Replica, Outbox) {
  var replica = Replica.new(Settings {}, sport, 1)
  heartbeat = paxos.Message.heartbeat(paxos.Ballot { attempt: 1, owner: 0 })
  _ = step(edit replica, 0s, [from(0, 0s, heartbeat)])
  sent = step(edit replica, now, [from(0, now - 2s, heartbeat)])
  (replica, sent)
}

test "a follower with only old word of its leader campaigns once a majority answers its roll call" {
  (doubting, sent) = doubter(5s)
  var replica = doubting
  expect sent.has(:replica(sport, 2, :roll_call(Stamp { sender: 1, sent_at: 5s })))
  _ = step(edit replica, 5100ms, [])
  expect replica.peer.is_follower()
  _ = step(edit replica, 5100ms, [:present(2)])
  expect not replica.peer.is_follower()
}

test "a roll call is answered only if it came quickly" {
  var replica = Replica.new(Settings {}, sport, 2)
  call = ToReplica.roll_call(Stamp { sender: 1, sent_at: 0s })
  expect step(edit replica, 90ms, [call]) == [:replica(sport, 1, :present(2))]
  expect step(edit replica, 91ms, [call]) == []
}
