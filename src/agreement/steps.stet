// The proof of agreement, last part: what each step of a peer adds to the history. The claims on a
// Peer's methods hold whenever they're called, so no choice of when to campaign or propose is
// unsafe. replica.stet keeps a history with these, and stream.stet draws the conclusions.
part of paxos

pub spec fn History.at_start(peer_count: Size) -> History {
  promised = range_list(0, peer_count).map(_ => Ballot { attempt: 0, owner: 0 })
  History { promised, proposals: [], votes: [] }
}

// What every step of a peer keeps true.
pub spec fn History.allows_step(self, later: History, before: Peer, after: Peer) -> Bool {
  after.id == before.id
    and @leads_to(later, after.id)
    and later.is_sound()
    and later.explains(after)
    and every round, batch in before.committed { after.committed.get(round) == batch }
}

pub spec fn History.with_proposal(self, proposal: Proposal) -> History {
  History { ..self, proposals: @proposals + [proposal] }
}

pub spec fn History.with_promise_of(self, peer: Peer) -> History {
  if peer.id >= @promised.size { return self }
  History { ..self, promised: @promised.with_item_at(peer.id, peer.promised) }
}

// The history once this peer has received the message.
pub spec fn History.after(self, peer: Peer, message: Message) -> History {
  later = @with_promise_of(peer)
  :accept(proposal) = message else return later
  if proposal.ballot != peer.promised { return later }
  History {
    ..later,
    votes: @votes + [Vote { voter: peer.id, ballot: proposal.ballot, round: proposal.round }],
  }
}

pub spec fn History.allows_reaction(self, reaction: Reaction) -> Bool {
  match reaction {
    :nothing => true
    :reply(message) | :broadcast(message) => @justifies(message)
    :resend(messages) => every message in messages { @justifies(message) }
  }
}

proof fn soundness_lasts(history: History, later: History, actor: PeerId) {
  require history.leads_to(later, actor), later.has_no_rivals()
  require every proposal in later.proposals { history.is_safe(proposal) }
  claim later.is_sound()
}
