// The proof of agreement, last part: real peers on the worst network. Any peer may crash, campaign
// or propose at any time, and any message that was ever sent may reach any peer, any number of
// times. This code is here to be proved, and the program doesn't run it.
part of paxos

pub type World { pub readonly peers: List<Peer>, sent: List<Message>, history: ProofOnly<History> }
  claim @history.is_sound()
  claim every id, peer in @peers { peer.id == id and @history.explains(peer) }
  claim every message in @sent { @history.justifies(message) }

  // A committed round is final.
  claim every method {
    @peers.size == (old @peers).size and every id, before in old @peers {
      every round, batch in before.committed { @peers[id].committed.get(round) == batch }
    }
  }

// No two replicas hold different versions of a round, and no commit that was ever sent differs
// from them.
pub proof fn replicas_agree(world: World, a: PeerId, b: PeerId, round: Round, batch: Batch) {
  require a < world.peers.size, b < world.peers.size
  require world.peers[a].committed.get(round) == batch
  claim if world.peers[b].committed.get(round) is some(other) { other == batch }
  claim every message in world.sent {
    if message is :commit(other_round, other) and other_round == round { other == batch }
  }

  prove every other: Batch {
    if world.history.is_chosen(round, other) { other == batch }
  } by {
    only_one_is_chosen(world.history, round, other, batch)
  }
}

pub fn World.new(size: Size, repair_window: Size) -> World {
  peers = List.filled_by(size, id => Peer.new(id, size, repair_window))
  World { peers, sent: [], history: proof_only(History.at_start(size)) }
}

pub fn World.crash(edit self, id: PeerId) { @peers[id].crash() }

pub fn World.announce(edit self, id: PeerId) {
  if @peers[id].announcement() is some(message) { @sent.push(message) }
}

pub fn World.campaign(edit self, id: PeerId) {
  var peer = @peers[id]
  peer.campaign()
  @record(peer, [], proof_only(@history.with_promise_of(peer)))
}

pub fn World.propose(edit self, id: PeerId, batch: Batch) {
  var peer = @peers[id]
  if peer.next_round() is none { return }
  proposal = peer.propose(batch)
  spec later = @history.with_proposal(proposal)
  @record(peer, [:accept(proposal)], proof_only(later))
}

pub fn World.deliver(edit self, id: PeerId, index: Size) {
  var peer = @peers[id]
  message = @sent[index]
  reaction = peer.receive(message)
  messages: List<Message> = match reaction {
    :nothing => []
    :reply(one) | :broadcast(one) => [one]
    :resend(many) => many
  }

  @record(peer, messages, proof_only(@history.after(peer, message)))
}

// Takes in one peer's step.
fn World.record(edit self, take peer: Peer, messages: [Message], later: ProofOnly<History>) {
  proved require @peers.get(peer.id) is some(before) and @history.allows_step(later, before, peer)
  proved require every message in messages { later.justifies(message) }

  prove every other in @peers {
    if other.id != peer.id { later.explains(other) }
  } by {
    others_stay_explained(@history, later, peer.id, other)
  }

  id = peer.id
  @peers[id] = peer
  @sent.extend(messages)
  @history = later
}
