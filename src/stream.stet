// All the replicas of one stream.
import ./entries { Batch, Round, StreamId }
import ./paxos { Ballot, PeerId }
import ./protocol { Outbox, Packet, Settings, Time, ToReplica }
import ./replica { Replica }
import ./stream_history { StreamHistory }
import ./stream_log { first_copies }

pub type Stream {
  pub readonly replicas: List<Replica>,
  // The highest ballot that has won.
  pub readonly last_elected: Ballot = Ballot { attempt: 0, owner: 0 },
  pub readonly history: ProofOnly<StreamHistory>,
}
  claim every id, replica in @replicas { replica.peer.id == id and replica.fits(@history) }

  // Each replica's log is the start of one common log, and some replica has all of that.
  claim every replica in @replicas { replica.log.rounds.is_prefix_of(@history.rounds) }
  claim any replica in @replicas { replica.log.rounds == @history.rounds }

  // No replica changes or drops a round that it has committed or published.
  claim every method {
    @replicas.size == (old @replicas).size and every id, before in old @replicas {
      before.log.rounds.is_prefix_of(@replicas[id].log.rounds)
        and before.settings == @replicas[id].settings
        and every round, batch in before.peer.committed {
          @replicas[id].peer.committed.get(round) == batch
        }
    }
  }

pub fn Stream.new(settings: Settings, id: StreamId) -> Stream {
  claim identical(result.history, StreamHistory.at_start(id, settings.replicas))
  claim every replica in result.replicas { replica.settings == settings }

  Stream {
    replicas: List.filled_by(settings.replicas, peer => Replica.new(settings, id, peer)),
    history: proof_only(StreamHistory.at_start(id, settings.replicas)),
  }
}

// The round as it's published by now, if any replica has got that far.
pub fn Stream.published(self, round: Round) -> Batch? {
  claim result == @history.rounds.get(round)

  for replica in @replicas {
    if replica.log.rounds.get(round) is some(batch) { return batch }
  }

  none
}

pub fn Stream.restart(edit self, now: Time, id: PeerId) { @replicas[id].restart(now) }

pub fn Stream.tick(edit self, now: Time, id: PeerId, edit outbox: Outbox) {
  proved require outbox.is_empty()
  claim (old @history).leads_to(@history, id) and @history.justifies_all(outbox)
  claim @history.offers == (old @history).offers

  @replicas[id].tick(now, edit outbox, edit @history)
  proof others_still_fit(old @replicas, old @history, @history, id)
}

pub fn Stream.receive(edit self, now: Time, id: PeerId, message: ToReplica, edit outbox: Outbox) {
  proved require outbox.is_empty()
  proved require message is :submit(_) | :fetch(_) or @history.is_peers_word(message)
  claim (old @history).leads_to(@history, id) and @history.justifies_all(outbox)
  claim every offer in @history.offers {
    (old @history).offers.has(offer)
      or (message == :submit(offer.entry)
        and @replicas[id].settings.is_before_close(now, offer.arrived_in)
        and offer.published == @history.rounds.size)
  }

  edit replica = @replicas[id]
  replica.receive(now, message, edit outbox, edit @history)
  if replica.is_leader() and @last_elected.is_below(replica.peer.promised) {
    @last_elected = replica.peer.promised
  }

  proof others_still_fit(old @replicas, old @history, @history, id)
}

proof fn others_still_fit(
  replicas: [Replica],
  history: StreamHistory,
  later: StreamHistory,
  actor: PeerId,
) {
  require history.leads_to(later, actor), later.is_sound()
  require every replica in replicas { replica.fits(history) }
  claim every replica in replicas { replica.peer.id == actor or replica.fits(later) } by {
    if replica.peer.id != actor {
      paxos.others_stay_explained(history.paxos, later.paxos, actor, replica.peer)
    }
  }
}

// No two replicas commit or publish different versions of a round.
pub proof fn replicas_agree(stream: Stream, a: Replica, b: Replica, round: Round, batch: Batch) {
  require any replica in stream.replicas { identical(replica, a) }
  require any replica in stream.replicas { identical(replica, b) }
  claim if a.peer.committed.get(round) == batch and b.peer.committed.get(round) is some(other) {
    other == batch
  }

  claim if a.log.rounds.get(round) == batch and b.log.rounds.get(round) is some(other) {
    other == batch
  }

  if a.peer.committed.get(round) == batch and b.peer.committed.get(round) is some(other) {
    paxos.only_one_is_chosen(stream.history.paxos, round, batch, other)
  }
}

spec fn holds_commit(packet: Packet, round: Round, batch: Batch) -> Bool {
  match packet {
    :replica(_, _, :peer(_, message)) => message == :commit(round, batch)
    :replica(_, _, :bundle(_, messages)) => messages.has(:commit(round, batch))
    else => false
  }
}

// Nor does any commit that was ever sent differ from them, even one that was lost. The history
// justifies each packet that `tick` or `receive` sends, and by `a_packet_lasts` it always will.
pub proof fn sent_commits_agree(
  stream: Stream,
  packet: Packet,
  id: PeerId,
  round: Round,
  sent: Batch,
) {
  require stream.history.justifies(packet), holds_commit(packet, round, sent)
  require id < stream.replicas.size
  claim if stream.replicas[id].peer.committed.get(round) is some(batch) { batch == sent }

  if stream.replicas[id].peer.committed.get(round) is some(batch) {
    paxos.only_one_is_chosen(stream.history.paxos, round, batch, sent)
  }
}

// A replica publishes a round only if it has committed it, and leaves out nothing but repeats.
pub proof fn what_is_published_was_committed(stream: Stream, id: PeerId, round: Round) {
  require id < stream.replicas.size

  spec replica = stream.replicas[id]

  require round < replica.log.rounds.size

  claim replica.peer.committed.get(round) is some(batch)
    and replica.log.rounds[round] == first_copies(batch, replica.log.rounds[..round])

  if replica.peer.committed.get(round) is some(batch) {
    paxos.only_one_is_chosen(stream.history.paxos, round, batch, stream.history.committed[round])
  }
}
