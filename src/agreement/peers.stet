// The proof of agreement, second part: what each message and each peer's state say about the
// history, and why no other peer's step can make that false.
part of paxos

spec fn History.all_proposed(self, votes: Map<Round, Proposal>) -> Bool {
  every round, proposal in votes { proposal.round == round and @proposals.has(proposal) }
}

spec fn covers(highest: Map<Round, Proposal>, vote: Vote) -> Bool {
  highest.get(vote.round) is some(proposal) and not proposal.ballot.is_below(vote.ballot)
}

// The voter has promised this ballot, and `highest` covers its lower votes from that round on.
spec fn History.has_reported(
  self,
  voter: PeerId,
  ballot: Ballot,
  from: Round,
  highest: Map<Round, Proposal>,
) -> Bool {
  @promised.get(voter) is some(promised)
    and not promised.is_below(ballot)
    and every vote in @votes {
      if vote.voter == voter and vote.ballot.is_below(ballot) and vote.round >= from {
        covers(highest, vote)
      }
    }
}

spec fn History.all_reported(
  self,
  tally: Tally,
  ballot: Ballot,
  from: Round,
  highest: Map<Round, Proposal>,
) -> Bool {
  every voter, yes in tally {
    if yes { @has_reported(voter, ballot, from, highest) }
  }
}

pub spec fn History.justifies(self, message: Message) -> Bool {
  match message {
    :promise(promise) => @all_proposed(promise.votes)
      and @has_reported(promise.voter, promise.ballot, promise.from, promise.votes)
    :accept(proposal) => @proposals.has(proposal)
    :accepted(voter, ballot, round) => @votes.has(Vote { voter, ballot, round })
    :commit(round, batch) => @is_chosen(round, batch)
    :prepare(_, _) | :refused(_) | :heartbeat(_) | :progress(_, _) => true
  }
}

pub spec fn History.justifies_all(self, messages: [Message]) -> Bool {
  every message in messages { @justifies(message) }
}

spec fn History.allows_campaign(self, ballot: Ballot, campaign: Campaign) -> Bool {
  campaign.backers.size == @promised.size
    and @all_proposed(campaign.inherited)
    and @all_reported(campaign.backers, ballot, campaign.from, campaign.inherited)
    and every proposal in @proposals { proposal.ballot != ballot }
}

spec fn History.has_elected(
  self,
  ballot: Ballot,
  from: Round,
  inherited: Map<Round, Proposal>,
) -> Bool {
  any tally: Tally {
    @is_quorum(tally) and @all_reported(tally, ballot, from, inherited)
  }
}

spec fn History.allows_term(self, ballot: Ballot, term: Term) -> Bool {
  @all_proposed(term.inherited)
    and @has_elected(ballot, term.next_round, term.inherited)
    and (every proposal in @proposals {
      proposal.ballot != ballot or proposal.round < term.next_round
    })
    and every round, poll in term.polls {
      poll.voters.size == @promised.size
        and @all_voted(poll.voters, ballot, round)
        and @proposals.has(Proposal { ballot, round, batch: poll.batch })
    }
}

spec fn History.explains_disk(self, peer: Peer) -> Bool {
  peer.peer_count == @promised.size
    and @promised.get(peer.id) == peer.promised
    and @all_proposed(peer.votes)
    and (every _, proposal in peer.votes { not peer.promised.is_below(proposal.ballot) })
    and (every vote in @votes { vote.voter != peer.id or covers(peer.votes, vote) })
    and (every proposal in @proposals {
      proposal.ballot.owner != peer.id or not peer.promised.is_below(proposal.ballot)
    })
    and every round, batch in peer.committed { @is_chosen(round, batch) }
}

pub spec fn History.explains(self, peer: Peer) -> Bool {
  @explains_disk(peer)
    and (if peer.last_promise is some(last) { @justifies(:promise(last)) })
    and match peer.role {
      :follower => true
      :candidate(campaign) =>
        peer.promised.owner == peer.id and @allows_campaign(peer.promised, campaign)
      :leader(term) => peer.promised.owner == peer.id and @allows_term(peer.promised, term)
    }
}

// This holds of the actor too, as it was before its step.
proof fn knowledge_lasts(history: History, later: History, actor: PeerId, peer: Peer) {
  require history.leads_to(later, actor), history.explains(peer)
  claim every round, batch in peer.committed { later.is_chosen(round, batch) } by {
    a_choice_lasts(history, later, actor, round, batch)
  }

  claim if peer.role is :leader(term) {
    later.has_elected(peer.promised, term.next_round, term.inherited)
  }
}

pub proof fn others_stay_explained(history: History, later: History, actor: PeerId, peer: Peer) {
  require history.leads_to(later, actor), history.explains(peer), peer.id != actor
  claim later.explains(peer)

  knowledge_lasts(history, later, actor, peer)
}

// The heart of Paxos. A ballot above the inherited vote has lost, since the leader's backers didn't
// vote for it. For the rest, the inherited proposal was itself safe.
proof fn a_leader_proposes_safely(
  history: History,
  proposal: Proposal,
  inherited: Map<Round, Proposal>,
) {
  require history.is_sound(), history.all_proposed(inherited)
  require history.has_elected(proposal.ballot, proposal.round, inherited)
  require if inherited.get(proposal.round) is some(vote) { vote.batch == proposal.batch }
  claim history.is_safe(proposal)
}
