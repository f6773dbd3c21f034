// The proof of agreement, last part: real peers on the worst network. Any peer may crash, campaign
// or propose at any time, and any message that was ever sent may reach any peer, any number of
// times. This code is here to be proved, and the program doesn't run it.
part of paxos

pub type World { pub readonly peers: List<Peer>, sent: List<Message>, history: ProofOnly<History> }
  claim @history.is_sound()
  claim every id, peer in @peers { peer.id == id and @history.explains(peer) }
  claim every message in @sent { @history.justifies(message) }

  // A committed round is final.
  claim every method {
    @peers.size == (old @peers).size and every id, before in old @peers {
      every round, batch in before.committed { @peers[id].committed.get(round) == batch }
    }
  }

// No two replicas hold different versions of a round, and no commit that was ever sent differs
// from them.
pub proof fn replicas_agree(world: World, a: PeerId, b: PeerId, round: Round, batch: Batch) {
  require a < world.peers.size, b < world.peers.size
  require world.peers[a].committed.get(round) == batch
  claim if world.peers[b].committed.get(round) is some(other) { other == batch }
  claim every message in world.sent {
    if message is :commit(other_round, other) and other_round == round { other == batch }
  }

  prove every other: Batch {
    if world.history.is_chosen(round, other) { other == batch }
  } by {
    only_one_is_chosen(world.history, round, other, batch)
  }
}

pub fn World.new(size: Size, repair_window: Size) -> World {
  peers = List.filled_by(size, id => Peer.new(id, size, repair_window))
  spec history = History { promised: peers.map(peer => peer.promised), proposals: [], votes: [] }
  World { peers, sent: [], history: proof_only(history) }
}

pub fn World.crash(edit self, id: PeerId) { @peers[id].crash() }

pub fn World.announce(edit self, id: PeerId) {
  if @peers[id].announcement() is some(message) { @sent.push(message) }
}

pub fn World.campaign(edit self, id: PeerId) {
  var peer = @peers[id]
  peer.campaign()
  @record(peer, [], proof_only(@history.with_promise_of(peer)))
}

pub fn World.propose(edit self, id: PeerId, batch: Batch) {
  var peer = @peers[id]
  :leader(term) = @peers[id].role else return
  proposal = peer.propose(batch)
  spec later = History { ..@history, proposals: @history.proposals + [proposal] }
  proof a_leader_proposes_safely(@history, proposal, term.inherited)
  proof an_election_lasts(@history, later, id, proposal.ballot, proposal.round, term.inherited)
  @record(peer, [:accept(proposal)], proof_only(later))
}

pub fn World.deliver(edit self, id: PeerId, index: Size) {
  var peer = @peers[id]
  message = @sent[index]
  reaction = explained_receive(edit peer, message, @history)
  messages: List<Message> = match reaction {
    :nothing => []
    :reply(one) | :broadcast(one) => [one]
    :resend(many) => many
  }

  @record(peer, messages, proof_only(@history.after(peer, message)))
}

// Takes in one peer's step.
fn World.record(edit self, take peer: Peer, messages: [Message], later: ProofOnly<History>) {
  proved require @history.leads_to(later, peer.id), later.explains(peer)
  proved require every message in messages { later.justifies(message) }
  proved require every proposal in later.proposals { @history.is_safe(proposal) }
  proved require later.has_no_rivals()
  proved require if @peers.get(peer.id) is some(before) {
    every round, batch in before.committed { peer.committed.get(round) == batch }
  }

  prove every other in @peers {
    if other.id != peer.id { later.explains(other) }
  } by {
    others_stay_explained(@history, later, peer.id, other)
  }

  id = peer.id
  @peers[id] = peer
  @sent.extend(messages)
  @history = later
}

spec fn History.with_promise_of(self, peer: Peer) -> History {
  if peer.id >= @promised.size { return self }
  History { ..self, promised: @promised.with_item_at(peer.id, peer.promised) }
}

// The history once this peer has received the message.
spec fn History.after(self, peer: Peer, message: Message) -> History {
  later = @with_promise_of(peer)
  :accept(proposal) = message else return later
  if proposal.ballot != peer.promised { return later }
  History {
    ..later,
    votes: @votes + [Vote { voter: peer.id, ballot: proposal.ballot, round: proposal.round }],
  }
}

spec fn History.allows_reaction(self, reaction: Reaction) -> Bool {
  match reaction {
    :nothing => true
    :reply(message) | :broadcast(message) => @justifies(message)
    :resend(messages) => every message in messages { @justifies(message) }
  }
}

fn explained_receive(edit peer: Peer, message: Message, history: ProofOnly<History>) -> Reaction {
  proved require history.is_sound(), history.explains(peer), history.justifies(message)
  claim every round, batch in (old peer).committed { peer.committed.get(round) == batch } by {
    if message is :commit(other_round, other) and other_round == round {
      only_one_is_chosen(history, round, batch, other)
    }
  }

  claim peer.id == (old peer).id
  claim history.leads_to(history.after(peer, message), peer.id)
  claim history.after(peer, message).explains(peer)
  claim history.after(peer, message).allows_reaction(result)

  reaction = peer.receive(message)
  proof knowledge_lasts(history, history.after(peer, message), peer.id, old peer)
  reaction
}
