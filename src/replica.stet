// One replica of one stream. The leader closes each round on time, with the entries that have come
// in or else with a skip. Any replica serves the rounds that it knows to be committed.
// The replicas elect their leader by Paxos, and election.stet decides when one of them campaigns.
import ./election { Election }
import ./entries { Batch, Entry, Round, ServerId, StreamId }
import ./paxos { Peer, PeerId }
import ./protocol { Fetch, Outbox, Rounds, Settings, Stamp, Time, ToReplica, probe_rounds }
import ./stream_history { StreamHistory, a_paxos_step_is_sound, publishing_is_sound }
import ./stream_log { StreamLog }

data Pending { entry: Entry, arrived_in: Round }

// What a crash loses.
data Memory {
  election: Election,
  announce_at: Time = 0s,
  pending: Deque<Pending> = Deque(),       // In order of arrival, with any repeats.
  fetches: Map<ServerId, Fetch> = Map(),   // Each is answered when its round is published.
  repaired_at: Map<PeerId, Time> = Map(),  // When each peer was last sent all that it lacked.
}

pub type Replica {
  pub readonly stream: StreamId,
  pub readonly peer: Peer,
  pub readonly log: StreamLog,
  pub readonly settings: Settings,
  memory: Memory,
}

// The history is sound, and accounts for all that this replica holds.
pub spec fn Replica.fits(self, history: StreamHistory) -> Bool {
  history.is_sound()
    and history.stream == @stream
    and history.paxos.explains(@peer)
    and @log.rounds.is_prefix_of(history.rounds)
    and @log.rounds.size <= @peer.first_open
    and every pending in @memory.pending.items() {
      history.was_offered_by(pending.entry, pending.arrived_in)
    }
}

// What every step keeps true. The history's log grows only when this replica's outgrows it.
pub spec fn Replica.steps_from(
  self,
  before: Replica,
  earlier: StreamHistory,
  history: StreamHistory,
) -> Bool {
  @peer.id == before.peer.id
    and @settings == before.settings
    and @fits(history)
    and earlier.leads_to(history, @peer.id)
    and before.log.rounds.size <= @log.rounds.size
    and history.rounds.size == max(earlier.rounds.size, @log.rounds.size)
    and every round, batch in before.peer.committed { @peer.committed.get(round) == batch }
}

pub fn Replica.new(settings: Settings, stream: StreamId, id: PeerId) -> Replica {
  claim result.peer.id == id and result.settings == settings
  claim result.fits(StreamHistory.at_start(stream, settings.replicas))

  memory = Memory { election: Election.at_start(settings, id) }
  peer = Peer.new(id, settings.replicas, settings.repair_window())
  Replica { stream, peer, log: StreamLog.new(), settings, memory }
}

pub fn Replica.restart(edit self, now: Time) {
  claim every history: StreamHistory {
    if (old self).fits(history) { @steps_from(old self, history, history) }
  }

  @peer.crash()
  @memory = Memory { election: Election.after_crash(@settings, now, @peer.promised) }
}

pub fn Replica.is_leader(self) -> Bool { @peer.next_round() is not none }

pub fn Replica.tick(
  edit self,
  now: Time,
  edit outbox: Outbox,
  edit history: ProofOnly<StreamHistory>,
) {
  proved require @fits(history), outbox.is_empty()
  claim @steps_from(old self, old history, history) and history.justifies_all(outbox)
  claim history.offers == (old history).offers

  if @memory.election.should_call_roll(now, @peer) {
    @memory.election.begin_roll_call(now)
    @settings.send_to_stream(@stream, :roll_call(@stamp(now)), edit outbox)
  }

  if @memory.election.should_campaign(now, @peer) {
    @peer.campaign()
    @memory.announce_at = now
    spec later = history.paxos.with_promise_of(@peer)

    // A higher promise unchooses nothing, so what was published still stands.
    proof a_paxos_step_is_sound(history, later, @peer.id)
    history = proof_only(history.with_paxos(later))
  }

  if now >= @memory.announce_at and @peer.announcement() is some(message) {
    @broadcast(now, message, edit outbox)
    if @is_stuck(now) { @repeat_proposals(now, edit outbox) }
    @memory.announce_at = now + @settings.retry_after()
  }

  while @peer.next_round() is some(round) and round < @settings.round_at(now) {
    invariant @steps_from(old self, old history, history) and history.justifies_all(outbox)
    invariant history.offers == (old history).offers
      and history.paxos.votes == (old history).paxos.votes

    @propose(now, round, edit outbox, edit history)
  }
}

// Whether this replica leads, and its oldest open round has been due for an election timeout.
fn Replica.is_stuck(self, now: Time) -> Bool {
  @is_leader() and now >= @settings.round * (@peer.first_open + 1) + election.timeout(@settings)
}

// Under heavy loss few heartbeats are answered, so a leader that's stuck doesn't wait to be asked.
fn Replica.repeat_proposals(self, now: Time, edit outbox: Outbox) {
  for id in 0..@settings.replicas {
    unanswered = @peer.missed_by(id, @peer.first_open, @settings.repair_window())
    @send_all(now, id, unanswered, edit outbox)
  }
}

fn Replica.propose(
  edit self,
  now: Time,
  round: Round,
  edit outbox: Outbox,
  edit history: ProofOnly<StreamHistory>,
) {
  proved require @fits(history), history.justifies_all(outbox), @peer.next_round() == round
  claim @steps_from(old self, old history, history) and history.justifies_all(outbox)
  claim history.offers == (old history).offers and history.paxos.votes == (old history).paxos.votes

  wanted: Batch = if @peer.inherits_next_round() {
    Frozen.of([])
  } else {
    @memory.take_batch(round)
  }

  proposal = @peer.propose(wanted)
  spec later = history.with_paxos(history.paxos.with_proposal(proposal))
  proof a_paxos_step_is_sound(history, later.paxos, @peer.id)
  prove every packet in outbox { later.justifies(packet) }

  history = proof_only(later)
  @broadcast(now, :accept(proposal), edit outbox)
}

// A leader that's catching up after an outage mustn't put an entry in a round that closed before
// it arrived, or a comment could get ahead of a ban from long before.
fn Memory.take_batch(edit self, round: Round) -> Batch {
  claim every pending in @pending.items() { (old @pending).items().has(pending) }
  claim every entry in result {
    any pending in (old @pending).items() { pending.entry == entry and pending.arrived_in <= round }
  }

  var batch = List<Entry>()
  while @pending.first() is some(pending) and pending.arrived_in <= round {
    batch.push(pending.entry)
    @pending.pop_front()
  }

  batch.sort_by(entry => entry.id)
  Frozen.of(batch)
}

pub fn Replica.receive(
  edit self,
  now: Time,
  message: ToReplica,
  edit outbox: Outbox,
  edit history: ProofOnly<StreamHistory>,
) {
  proved require @fits(history), outbox.is_empty()
  proved require message is :submit(_) | :fetch(_) or history.is_peers_word(message)
  claim @steps_from(old self, old history, history) and history.justifies_all(outbox)
  claim every offer in history.offers {
    (old history).offers.has(offer)
      or (message == :submit(offer.entry)
        and @settings.is_before_close(now, offer.arrived_in)
        and offer.published == history.rounds.size)
  }

  match message {
    :submit(entry) if @log.has(entry.id) => outbox.push(:desk(@stream, entry.id))
    // A follower keeps it too, in case it comes to lead.
    :submit(entry) => {
      arrived_in = @settings.round_at(now)
      history = proof_only(history.with_offer(entry, arrived_in))
      @memory.pending.push_back(Pending { entry, arrived_in })
    }
    :fetch(fetch) if fetch.first < @log.rounds.size => @answer(fetch, edit outbox)
    :fetch(fetch) => {
      // A server's fetches can overtake each other, and an old one mustn't replace a newer one.
      if @memory.fetches.get(fetch.server) is some(held) and held.first >= fetch.first { return }
      @memory.fetches[fetch.server] = fetch
    }
    :roll_call(stamp) => if @memory.election.should_answer(now, stamp) {
      outbox.push(:replica(@stream, stamp.sender, :present(@peer.id)))
    }
    :present(peer) => @memory.election.note_present(peer)
    :peer(stamp, inner) => {
      if @take_part(now, stamp, inner, edit outbox, edit history) is some(reply) {
        @send(now, stamp.sender, reply, edit outbox)
      }

      if @log.rounds.size < @peer.first_open { @publish(edit outbox, edit history) }
    }
    :bundle(stamp, messages) => {
      @take_bundle(now, stamp, messages, edit outbox, edit history)
      if @log.rounds.size < @peer.first_open { @publish(edit outbox, edit history) }
    }
  }
}

fn Replica.take_bundle(
  edit self,
  now: Time,
  stamp: Stamp,
  messages: [paxos.Message],
  edit outbox: Outbox,
  edit history: ProofOnly<StreamHistory>,
) {
  proved require @fits(history), outbox.is_empty(), history.paxos.justifies_all(messages)
  claim @steps_from(old self, old history, history) and history.justifies_all(outbox)
  claim history.offers == (old history).offers

  var replies = List<paxos.Message>()
  for message in messages {
    invariant history.paxos.justifies_all(messages) and history.paxos.justifies_all(replies)

    if @take_part(now, stamp, message, edit outbox, edit history) is some(reply) {
      replies.push(reply)
    }
  }

  @send_all(now, stamp.sender, replies, edit outbox)
}

// Returns the reply to the sender, if there is one.
fn Replica.take_part(
  edit self,
  now: Time,
  stamp: Stamp,
  message: paxos.Message,
  edit outbox: Outbox,
  edit history: ProofOnly<StreamHistory>,
) -> paxos.Message? {
  proved require @fits(history), history.justifies_all(outbox), history.paxos.justifies(message)
  claim @steps_from(old self, old history, history) and history.justifies_all(outbox)
  claim if result is some(reply) { history.paxos.justifies(reply) }
  claim history.offers == (old history).offers

  before = @peer.promised
  if @memory.election.is_false_alarm(stamp, message, before.owner) { return none }

  reaction = @peer.receive(message)
  spec later = history.with_paxos(history.paxos.after(@peer, message))
  proof a_paxos_step_is_sound(history, later.paxos, @peer.id)
  prove every packet in outbox { later.justifies(packet) }

  history = proof_only(later)
  match reaction {
    :nothing => {}
    :reply(reply) => {
      if stamp.sender == @peer.promised.owner {
        @memory.election.note_backing(now, stamp, message, before, @peer.promised)
      }

      return reply
    }
    :broadcast(news) => @broadcast(now, news, edit outbox)
    :resend(oldest) => if message is :progress(_, first_open) and not oldest.is_empty() {
      @repair(now, stamp, first_open, oldest, edit outbox)
    }
  }

  none
}

// A peer gets all that it lacks, so that catching up takes no longer after a long absence. But a
// slow one goes on asking until that arrives, and meanwhile it gets only the oldest rounds again.
fn Replica.repair(
  edit self,
  now: Time,
  report: Stamp,
  first_open: Round,
  take oldest: List<paxos.Message>,
  edit outbox: Outbox,
) {
  claim every history: StreamHistory {
    if (old self).fits(history)
        and history.justifies_all(old outbox)
        and history.paxos.justifies_all(old oldest) {
      history.justifies_all(outbox)
    }
  }

  peer = report.sender
  lag = @settings.round_at(now) - min(first_open, @peer.first_open)
  transit = now - report.sent_at
  is_on_its_way = @memory.repaired_at.get(peer) is some(last) and report.sent_at <= last + transit
  if lag > @settings.repair_window() and not is_on_its_way {
    @memory.repaired_at[peer] = now
    @send_all(now, peer, @peer.missed_by(peer, first_open, lag), edit outbox)
  } else {
    @send_all(now, peer, oldest, edit outbox)
  }
}

// Moves newly committed rounds to the log, and tells those who are waiting for them.
fn Replica.publish(edit self, edit outbox: Outbox, edit history: ProofOnly<StreamHistory>) {
  proved require @fits(history), history.justifies_all(outbox)
  claim @steps_from(old self, old history, history) and history.justifies_all(outbox)
  claim history.offers == (old history).offers and identical(history.paxos, (old history).paxos)

  // Nothing that could be published is held back.
  claim @log.rounds.size == @peer.first_open

  for round in @log.rounds.size..@peer.first_open {
    invariant @log.rounds.size == round and identical(@peer, old @peer)
    invariant @steps_from(old self, old history, history) and history.justifies_all(outbox)
    invariant history.offers == (old history).offers
      and identical(history.paxos, (old history).paxos)

    batch = @peer.committed[round]
    proof publishing_is_sound(history, round, batch)
    history = proof_only(history.with_published(round, batch))
    @log.append(batch)
    for entry in @log.rounds[round] { outbox.push(:desk(@stream, entry.id)) }
  }

  @memory.election.note_new_round(@peer.promised)
  while @memory.pending.first() is some(pending) and @log.has(pending.entry.id) {
    @memory.pending.pop_front()
  }

  for _, fetch in @memory.fetches {
    if fetch.first < @log.rounds.size { @answer(fetch, edit outbox) }
  }

  @memory.fetches.retain((_, fetch) => fetch.first >= @log.rounds.size)
}

fn Replica.answer(self, fetch: Fetch, edit outbox: Outbox) {
  claim every history: StreamHistory {
    if @fits(history) and history.justifies_all(old outbox) { history.justifies_all(outbox) }
  }

  ready = @log.rounds[fetch.first..]
  batches = if fetch.is_probe { ready.first_items(probe_rounds) } else { ready }
  outbox.push(:server(fetch.server, Rounds { stream: @stream, first: fetch.first, batches }))
}

fn Replica.stamp(self, now: Time) -> Stamp { Stamp { sender: @peer.id, sent_at: now } }

fn Replica.send(self, now: Time, to: PeerId, message: paxos.Message, edit outbox: Outbox) {
  outbox.push(:replica(@stream, to, :peer(@stamp(now), message)))
}

fn Replica.send_all(
  self,
  now: Time,
  to: PeerId,
  take messages: List<paxos.Message>,
  edit outbox: Outbox,
) {
  claim every history: StreamHistory {
    if history.stream == @stream
        and history.justifies_all(old outbox)
        and history.paxos.justifies_all(old messages) {
      history.justifies_all(outbox)
    }
  }

  if messages.size > @settings.most_sent_singly() {
    outbox.push(:replica(@stream, to, :bundle(@stamp(now), messages)))
  } else {
    for message in messages { @send(now, to, message, edit outbox) }
  }
}

fn Replica.broadcast(self, now: Time, message: paxos.Message, edit outbox: Outbox) {
  @settings.send_to_stream(@stream, :peer(@stamp(now), message), edit outbox)
}
