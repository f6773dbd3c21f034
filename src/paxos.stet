// How the replicas of one stream agree on a batch for each round, by Multi-Paxos. There's no
// clock here: the caller decides when to campaign, propose and repeat, and no choice is unsafe.
import ./entries { Batch, Round }

part agreement/history, agreement/peers, agreement/steps

pub type PeerId = Size

// An attempt to lead. The owner breaks ties, so no two peers use the same ballot.
pub data Ballot { attempt: Size, owner: PeerId }

pub fn Ballot.is_below(self, other: Ballot) -> Bool {
  @attempt < other.attempt or (@attempt == other.attempt and @owner < other.owner)
}

pub data Proposal { ballot: Ballot, round: Round, batch: Batch }

// The voter will accept nothing below the ballot. `votes` has its latest vote in each round that
// isn't before `from`.
pub data Promise { voter: PeerId, ballot: Ballot, from: Round, votes: Map<Round, Proposal> }

pub type Message =
  | prepare(ballot: Ballot, from: Round)
  | promise(Frozen<Promise>)
  | accept(Proposal)
  | accepted(voter: PeerId, ballot: Ballot, round: Round)
  | refused(rival: Ballot)  // The answer to a proposal whose ballot is too low.
  | commit(round: Round, batch: Batch)
  | heartbeat(ballot: Ballot)
  | progress(peer: PeerId, first_open: Round)  // The answer to a heartbeat.

// For each peer, whether it has said yes.
type Tally = List<Bool>

fn is_majority(tally: [Bool]) -> Bool { 2 * tally.count(yes => yes) > tally.size }

// `inherited` has the highest vote that any backer reported for each round. It may have been
// committed already, so nothing else may be proposed in its place.
data Campaign { from: Round, backers: Tally, inherited: Map<Round, Proposal> }
data Term { next_round: Round, inherited: Map<Round, Proposal>, polls: Map<Round, Poll> }
data Poll { batch: Batch, voters: Tally }

// A ballot that a peer asks the others to promise before it does so itself. Until one of them has,
// it keeps its role, so a bid that nobody wants changes nothing.
data Bid { ballot: Ballot, from: Round }

// A candidate's or a leader's ballot is the one that it last promised.
type Role = follower | candidate(Campaign) | leader(Term)

// Everything but the role, the bid and `last_promise` is on disk before any message about it is
// sent.
pub type Peer {
  pub readonly id: PeerId,
  pub readonly peer_count: Size,
  pub readonly promised: Ballot = Ballot { attempt: 0, owner: 0 },
  pub readonly committed: Map<Round, Batch> = Map(),
  pub readonly first_open: Round = 0,  // Every round before this one is in `committed`.
  repair_window: Size,  // How many rounds to send again at a time, so as not to flood a slow peer.
  votes: Map<Round, Proposal> = Map(),
  votes_end: Round = 0,
  role: Role = :follower,
  bid: Bid? = none,

  // A promise can hold hours of votes, and a candidate may ask for it over and over.
  last_promise: Frozen<Promise>? = none,
}
  claim every round in 0..@first_open { @committed.has(round) }
  claim every round, _ in @votes { round < @votes_end }
  claim every method {
    @first_open >= old @first_open and every round, _ in old @committed { @committed.has(round) }
  }

pub fn Peer.new(id: PeerId, peer_count: Size, repair_window: Size) -> Peer {
  require id < peer_count
  claim result.id == id and History.at_start(peer_count).explains(result)

  Peer { id, peer_count, repair_window }
}

pub fn Peer.is_follower(self) -> Bool { @role is :follower and @bid is none }

// The round that this peer would propose next, or none if it doesn't lead.
pub fn Peer.next_round(self) -> Round? {
  if @role is :leader(term) { term.next_round } else { none }
}

pub fn Peer.crash(edit self) {
  @role = :follower
  @bid = none
  @last_promise = none
}

pub fn Peer.campaign(edit self) {
  claim every history: History {
    if history.is_sound() and history.explains(old self) {
      history.allows_step(history.with_promise_of(self), old self, self)
    }
  }

  bid = @bid_above(@promised)

  // With no other peer, or no lower ballot to lead under, there's no leader to disturb.
  if @peer_count == 1 or bid.ballot == Ballot { attempt: 1, owner: 0 } {
    @stand(bid)
  } else {
    @bid = bid
  }
}

fn Peer.bid_above(self, ballot: Ballot) -> Bid {
  Bid { ballot: Ballot { attempt: ballot.attempt + 1, owner: @id }, from: @first_open }
}

fn Peer.stand(edit self, bid: Bid) {
  @promised = bid.ballot
  @bid = none
  backers = List.filled(@peer_count, false)
  @role = :candidate(Campaign { from: bid.from, backers, inherited: Map() })
}

fn Peer.highest_ballot(self) -> Ballot { @bid?.ballot else @promised }

// What a bidder, a candidate or a leader keeps telling every peer. The first two repeat their
// ballot and don't raise it, so the highest one wins however slow the network is.
pub fn Peer.announcement(self) -> Message? {
  if @bid is some(bid) { return :prepare(bid.ballot, bid.from) }
  match @role {
    :follower => none
    :candidate(campaign) => :prepare(@promised, campaign.from)
    :leader(_) => :heartbeat(@promised)
  }
}

// Whether the leader's next round already has its batch, from an earlier leader.
pub fn Peer.inherits_next_round(self) -> Bool {
  @role is :leader(term) and term.inherited.has(term.next_round)
}

// Opens the leader's next round, with this batch unless it inherited one. Every peer should be
// asked to accept the result.
pub fn Peer.propose(edit self, wanted: Batch) -> Proposal {
  claim (old self).next_round() == result.round
  claim every history: History {
    if history.is_sound() and history.explains(old self) {
      history.allows_step(history.with_proposal(result), old self, self)
    }
  } by {
    if (old @role) is :leader(term) { a_leader_proposes_safely(history, result, term.inherited) }

    knowledge_lasts(history, history.with_proposal(result), @id, old self)
    soundness_lasts(history, history.with_proposal(result), @id)
  }

  // No batch is made up, or moved to another round.
  claim every history: History {
    if history.explains(old self) {
      result.batch == wanted or any earlier in history.proposals {
        earlier.round == result.round and earlier.batch == result.batch
      }
    }
  }

  if edit @role is :leader(term) {
    round = term.next_round
    batch = term.inherited.get(round)?.batch else wanted
    term.polls[round] = Poll { batch, voters: List.filled(@peer_count, false) }
    term.next_round += 1
    return Proposal { ballot: @promised, round, batch }
  }

  panic("only a leader proposes")
}

pub type Reaction = nothing | reply(Message) | broadcast(Message) | resend(List<Message>)

pub fn Peer.receive(edit self, message: Message) -> Reaction {
  claim every history: History {
    if history.is_sound() and history.explains(old self) and history.justifies(message) {
      history.allows_step(history.after(self, message), old self, self)
        and history.after(self, message).allows_reaction(result)
    }
  } by {
    if message is :commit(round, batch) and (old @committed).get(round) is some(known) {
      only_one_is_chosen(history, round, batch, known)
    }

    knowledge_lasts(history, history.after(self, message), @id, old self)
    soundness_lasts(history, history.after(self, message), @id)
  }

  match message {
    :prepare(ballot, from) => {
      if @would_back(ballot) and @defer_to(ballot) { return :reply(:promise(@promise(from))) }
    }
    :promise(promise) => {
      is_taken_up = @would_stand(promise.ballot)
      if is_taken_up { @stand(Bid { ballot: promise.ballot, from: promise.from }) }
      @count_promise(promise)

      // The new candidate has yet to answer its own request.
      if is_taken_up { return :broadcast(:prepare(promise.ballot, promise.from)) }
    }
    :accept(proposal) => {
      if @vote(proposal) {
        return :reply(:accepted(@id, proposal.ballot, proposal.round))
      }

      return :reply(:refused(@highest_ballot()))
    }
    // A peer that has backed a failed campaign can't vote until the leader has a higher ballot.
    :refused(rival) => if @role is :leader(_) and @highest_ballot().is_below(rival) {
      bid = @bid_above(rival)
      @bid = bid
      return :broadcast(:prepare(bid.ballot, bid.from))
    }
    :accepted(voter, ballot, round) => {
      if @count_vote(voter, ballot, round) is some(batch) {
        return :broadcast(:commit(round, batch))
      }
    }
    :commit(round, batch) => @learn(round, batch)
    :heartbeat(ballot) => {
      if @defer_to(ballot) { return :reply(:progress(@id, @first_open)) }
    }
    :progress(peer, first_open) => return :resend(@missed_by(peer, first_open, @repair_window))
  }

  :nothing
}

// A peer stands even for a bid that it has given up, rather than leave its backers waiting.
fn Peer.would_stand(self, ballot: Ballot) -> Bool {
  ballot.owner == @id and @promised.is_below(ballot) and not ballot.is_below(@highest_ballot())
}

// A bidder backs neither its own bid nor a lower one.
fn Peer.would_back(self, ballot: Ballot) -> Bool {
  if ballot.owner == @id { ballot == @promised } else { not ballot.is_below(@highest_ballot()) }
}

// Promises the ballot, or returns false if a higher one was promised. To defer to another peer is
// to give up any bid.
fn Peer.defer_to(edit self, ballot: Ballot) -> Bool {
  if ballot.is_below(@promised) { return false }
  if ballot != @promised or ballot.owner != @id {
    @promised = ballot
    @role = :follower
    @bid = none
  }

  true
}

fn Peer.promise(edit self, from: Round) -> Frozen<Promise> {
  if @last_promise is some(last) and last.ballot == @promised and last.from == from { return last }
  promise = Frozen.of(Promise { voter: @id, ballot: @promised, from, votes: @votes_from(from) })
  @last_promise = promise
  promise
}

fn Peer.votes_from(self, from: Round) -> Map<Round, Proposal> {
  claim every round, vote in result { @votes.get(round) == vote }
  claim every round, vote in @votes { round < from or result.get(round) == vote }

  var votes = Map<Round, Proposal>()
  for round in from..@votes_end {
    invariant every done, vote in @votes { not (from <= done < round) or votes.get(done) == vote }

    if @votes.get(round) is some(vote) { votes[round] = vote }
  }

  votes
}

fn Peer.vote(edit self, proposal: Proposal) -> Bool {
  if not @defer_to(proposal.ballot) { return false }
  @votes[proposal.round] = proposal
  @votes_end = max(@votes_end, proposal.round + 1)
  true
}

fn Peer.count_promise(edit self, promise: Promise) {
  claim every history: History {
    if history.explains(old self) and history.justifies(:promise(promise)) {
      history.explains(self)
    }
  }

  if promise.ballot != @promised { return }
  if edit @role is :candidate(campaign) and promise.from == campaign.from {
    if campaign.backers[promise.voter] { return }
    campaign.backers[promise.voter] = true
    keep_highest(edit campaign.inherited, promise.votes)
    if is_majority(campaign.backers) {
      @role =
        :leader(Term { next_round: campaign.from, inherited: campaign.inherited, polls: Map() })
    }
  }
}

spec fn outranks(highest: Map<Round, Proposal>, votes: Map<Round, Proposal>) -> Bool {
  every round, vote in votes {
    highest.get(round) is some(kept) and not kept.ballot.is_below(vote.ballot)
  }
}

fn keep_highest(edit highest: Map<Round, Proposal>, votes: Map<Round, Proposal>) {
  claim every round, kept in highest {
    votes.get(round) == kept or (old highest).get(round) == kept
  }

  claim outranks(highest, votes) and outranks(highest, old highest)

  for round, vote in votes {
    if highest.get(round) is some(known) and not known.ballot.is_below(vote.ballot) { continue }
    highest[round] = vote
  }
}

// Returns the round's batch if this vote commits it.
fn Peer.count_vote(edit self, voter: PeerId, ballot: Ballot, round: Round) -> Batch? {
  claim every history: History {
    if history.explains(old self) and history.justifies(:accepted(voter, ballot, round)) {
      history.explains(self) and if result is some(batch) { history.is_chosen(round, batch) }
    }
  }

  if ballot != @promised { return none }
  if edit @role is :leader(term) and edit term.polls.get(round) is some(poll) {
    poll.voters[voter] = true
    if is_majority(poll.voters) { return term.polls.swap_remove(round)?.batch }
  }

  none
}

fn Peer.learn(edit self, round: Round, batch: Batch) {
  claim @committed.get(round) == batch
  claim every other, kept in old @committed { other == round or @committed.get(other) == kept }
  claim every history: History {
    if history.explains(old self) and history.is_chosen(round, batch) { history.explains(self) }
  }

  @committed[round] = batch
  while @committed.has(@first_open) { @first_open += 1 }
}

// The oldest commits that a peer lacks, and the oldest proposals that it hasn't voted on, from this
// many rounds of each.
pub fn Peer.missed_by(self, peer: PeerId, first_open: Round, window: Size) -> List<Message> {
  claim every history: History {
    if history.explains(self) {
      every message in result { history.justifies(message) }
    }
  }

  var missed = List<Message>()
  for round in first_open..min(first_open + window, @first_open) {
    missed.push(:commit(round, @committed[round]))
  }

  :leader(term) = @role else return missed
  for round in @first_open..min(@first_open + window, term.next_round) {
    if term.polls.get(round) is some(poll) and not poll.voters[peer] {
      missed.push(:accept(Proposal { ballot: @promised, round, batch: poll.batch }))
    }
  }

  missed
}
