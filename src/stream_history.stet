// For proofs: all that has happened in one stream, and what its replicas may say on the strength of
// that.
import ./entries { Batch, Entry, Round, StreamId }
import ./paxos { PeerId }
import ./protocol { Packet, ToReplica }
import ./stream_log { first_copies, is_in }

// An entry reached a replica during a round, when the stream had published this many.
pub spec data Offer { entry: Entry, arrived_in: Round, published: Int }

// `rounds` is the longest log that any replica has published, and `committed` is what it was made
// of.
pub spec data StreamHistory {
  stream: StreamId,
  offers: List<Offer>,
  paxos: paxos.History,
  committed: List<Batch>,
  rounds: List<Batch>,
}

pub spec fn StreamHistory.at_start(stream: StreamId, replicas: Size) -> StreamHistory {
  StreamHistory {
    stream,
    offers: [],
    paxos: paxos.History.at_start(replicas),
    committed: [],
    rounds: [],
  }
}

pub spec fn StreamHistory.was_offered_by(self, entry: Entry, round: Int) -> Bool {
  any offer in @offers { offer.entry == entry and offer.arrived_in <= round }
}

pub spec fn StreamHistory.proposes_only_offers(self) -> Bool {
  every proposal in @paxos.proposals {
    every entry in proposal.batch { @was_offered_by(entry, proposal.round) }
  }
}

pub spec fn StreamHistory.publishes_only_offers(self) -> Bool {
  every round, batch in @rounds {
    every entry in batch {
      any offer in @offers {
        offer.entry == entry and offer.arrived_in <= round and offer.published <= round
      }
    }
  }
}

pub spec fn StreamHistory.publishes_what_was_chosen(self) -> Bool {
  @committed.size == @rounds.size and every round in 0..@rounds.size {
    Round.of(round) is some(number)
      and @paxos.is_chosen(number, @committed[round])
      and @rounds[round] == first_copies(@committed[round], @rounds[..round])
  }
}

pub spec fn StreamHistory.is_sound(self) -> Bool {
  @paxos.is_sound()
    and (every offer in @offers { offer.published <= @rounds.size })
    and @proposes_only_offers()
    and @publishes_what_was_chosen()
    and @publishes_only_offers()
}

// Whether the message is from a peer, which may have sent it.
pub spec fn StreamHistory.is_peers_word(self, message: ToReplica) -> Bool {
  match message {
    :peer(_, inner) => @paxos.justifies(inner)
    :bundle(_, messages) => @paxos.justifies_all(messages)
    :roll_call(_) | :present(_) => true
    :submit(_) | :fetch(_) => false
  }
}

// Whether a replica of this stream may have sent the packet.
pub spec fn StreamHistory.justifies(self, packet: Packet) -> Bool {
  match packet {
    :replica(stream, _, message) => stream == @stream and @is_peers_word(message)
    :server(_, answer) => answer.stream == @stream
      and every offset, batch in answer.batches { @rounds.get(answer.first + offset) == batch }
    :desk(stream, id) => stream == @stream and is_in(id, @rounds)
  }
}

pub spec fn StreamHistory.justifies_all(self, packets: [Packet]) -> Bool {
  every packet in packets { @justifies(packet) }
}

// What one replica's step may do to the history.
pub spec fn StreamHistory.leads_to(self, later: StreamHistory, actor: PeerId) -> Bool {
  later.stream == @stream
    and @paxos.leads_to(later.paxos, actor)
    and @rounds.is_prefix_of(later.rounds)
    and every offer in @offers { later.offers.has(offer) }
}

pub proof fn a_packet_lasts(
  history: StreamHistory,
  later: StreamHistory,
  actor: PeerId,
  packet: Packet,
) {
  require history.leads_to(later, actor), history.justifies(packet)
  claim later.justifies(packet)
}

pub spec fn StreamHistory.with_offer(self, entry: Entry, arrived_in: Round) -> StreamHistory {
  StreamHistory { ..self, offers: @offers + [Offer { entry, arrived_in, published: @rounds.size }] }
}

pub spec fn StreamHistory.with_paxos(self, later: paxos.History) -> StreamHistory {
  StreamHistory { ..self, paxos: later }
}

pub proof fn a_paxos_step_is_sound(history: StreamHistory, later: paxos.History, actor: PeerId) {
  require history.is_sound(), history.paxos.leads_to(later, actor), later.is_sound()
  require history.with_paxos(later).proposes_only_offers()
  claim history.with_paxos(later).is_sound()

  prove every round: Round {
    if round < history.rounds.size { later.is_chosen(round, history.committed[round]) }
  } by {
    paxos.a_choice_lasts(history.paxos, later, actor, round, history.committed[round])
  }
}

// The history once a replica has published this round. It changes only if that replica is the
// first.
pub spec fn StreamHistory.with_published(self, round: Round, batch: Batch) -> StreamHistory {
  if round < @rounds.size { return self }
  StreamHistory {
    ..self,
    committed: @committed + [batch],
    rounds: @rounds + [first_copies(batch, @rounds)],
  }
}

// Whichever replica publishes a round, it comes out the same.
pub proof fn publishing_is_sound(history: StreamHistory, round: Round, batch: Batch) {
  require history.is_sound(), round <= history.rounds.size, history.paxos.is_chosen(round, batch)
  claim history.with_published(round, batch).is_sound()
  claim history.with_published(round, batch).rounds[round]
    == first_copies(batch, history.rounds[..round])

  if round < history.rounds.size {
    paxos.only_one_is_chosen(history.paxos, round, batch, history.committed[round])
  }
}
