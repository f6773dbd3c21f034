// The proof of agreement, first part: what the peers have ever done, and why no round can be
// chosen twice as long as every proposal is safe.
part of paxos

pub data Vote { voter: PeerId, ballot: Ballot, round: Round }

// `promised` has each peer's current promise.
pub spec data History { promised: List<Ballot>, proposals: List<Proposal>, votes: List<Vote> }

spec fn History.is_quorum(self, tally: Tally) -> Bool {
  tally.size == @promised.size and 2 * tally.count(yes => yes) > tally.size
}

spec fn History.all_voted(self, tally: Tally, ballot: Ballot, round: Round) -> Bool {
  every voter, yes in tally {
    if yes { @votes.has(Vote { voter, ballot, round }) }
  }
}

// These peers didn't vote for the ballot in this round, and have promised that they never will.
spec fn History.all_refused(self, tally: Tally, ballot: Ballot, round: Round) -> Bool {
  every voter, yes in tally {
    if yes {
      @promised.get(voter) is some(promised)
        and ballot.is_below(promised)
        and not @votes.has(Vote { voter, ballot, round })
    }
  }
}

spec fn History.has_won(self, ballot: Ballot, round: Round) -> Bool {
  any tally: Tally { @is_quorum(tally) and @all_voted(tally, ballot, round) }
}

spec fn History.has_lost(self, ballot: Ballot, round: Round) -> Bool {
  any tally: Tally { @is_quorum(tally) and @all_refused(tally, ballot, round) }
}

pub spec fn History.is_chosen(self, round: Round, batch: Batch) -> Bool {
  any proposal in @proposals {
    proposal.round == round and proposal.batch == batch and @has_won(proposal.ballot, round)
  }
}

// Every lower ballot proposed the same batch for this round, or can never win it.
spec fn History.is_safe(self, proposal: Proposal) -> Bool {
  every ballot: Ballot {
    if ballot.is_below(proposal.ballot) {
      @proposals.has(Proposal { ..proposal, ballot }) or @has_lost(ballot, proposal.round)
    }
  }
}

// A ballot proposes only one batch for a round.
spec fn History.has_no_rivals(self) -> Bool {
  every a in @proposals {
    every b in @proposals {
      if a.ballot == b.ballot and a.round == b.round { a.batch == b.batch }
    }
  }
}

pub spec fn History.is_sound(self) -> Bool {
  @has_no_rivals() and every proposal in @proposals { @is_safe(proposal) }
}

pub proof fn only_one_is_chosen(history: History, round: Round, a: Batch, b: Batch) {
  require history.is_sound(), history.is_chosen(round, a), history.is_chosen(round, b)
  claim a == b

  // Two majorities share a peer, who can't have both voted and refused.
  prove every proposal in history.proposals {
    not (history.has_won(proposal.ballot, round) and history.has_lost(proposal.ballot, round))
  }
}

// All that one peer may add to the history: a higher promise, proposals under its own ballots, and
// votes that keep its promise.
pub spec fn History.leads_to(self, later: History, actor: PeerId) -> Bool {
  later.promised.size == @promised.size
    and (every peer, ballot in @promised {
      later.promised[peer] == ballot or (peer == actor and ballot.is_below(later.promised[peer]))
    })
    and (every proposal in @proposals { later.proposals.has(proposal) })
    and (every proposal in later.proposals {
      @proposals.has(proposal) or proposal.ballot.owner == actor
    })
    and (every vote in @votes { later.votes.has(vote) })
    and every vote in later.votes {
      @votes.has(vote)
        or (vote.voter == actor
          and @promised.get(actor) is some(promised)
          and not vote.ballot.is_below(promised))
    }
}

pub proof fn a_choice_lasts(
  history: History,
  later: History,
  actor: PeerId,
  round: Round,
  batch: Batch,
) {
  require history.leads_to(later, actor), history.is_chosen(round, batch)
  claim later.is_chosen(round, batch)
}
