// One replica of one stream. The leader closes each round on time, with the entries that have come
// in or else with a skip. Any replica serves the rounds that it knows to be committed.
import ./entries { Batch, Entry, EntryId, Round, ServerId, StreamId }
import ./paxos { Peer, PeerId }
import ./protocol { Fetch, Outbox, Rounds, Settings, Time, ToReplica, probe_rounds }
import ./stream_log { StreamLog }

data Pending { entry: Entry, arrived_in: Round }

// What a crash loses.
data Memory {
  campaign_at: Time,
  announce_at: Time = 0s,
  pending: Map<EntryId, Pending> = Map(),
  fetches: Map<ServerId, Fetch> = Map(),  // Each is answered when its round is published.
}

pub type Replica {
  pub readonly stream: StreamId,
  pub readonly peer: Peer,
  pub readonly log: StreamLog,
  settings: Settings,
  memory: Memory,
}

// The first replica campaigns at once, so that a run doesn't begin with a timeout.
pub fn Replica.new(settings: Settings, stream: StreamId, id: PeerId) -> Replica {
  memory = Memory { campaign_at: if id == 0 { 0s } else { settings.election_timeout() } }
  peer = Peer.new(id, settings.replicas, settings.repair_window())
  Replica { stream, peer, log: StreamLog.new(), settings, memory }
}

pub fn Replica.restart(edit self, now: Time) {
  @peer.crash()
  @memory = Memory { campaign_at: now + @settings.election_timeout() }
}

pub fn Replica.is_leader(self) -> Bool { @peer.next_round() is not none }

pub fn Replica.tick(edit self, now: Time, edit outbox: Outbox) {
  if @peer.is_follower() and now >= @memory.campaign_at { @peer.campaign() }
  if now >= @memory.announce_at and @peer.announcement() is some(message) {
    @broadcast(message, edit outbox)
    @memory.announce_at = now + @settings.retry_after()
  }

  while @peer.next_round() is some(round) and round < @settings.round_at(now) {
    proposal = @peer.propose(@batch_for(round))
    for entry in proposal.batch { @memory.pending.swap_remove(entry.id) }
    @broadcast(:accept(proposal), edit outbox)
  }
}

// A leader that's catching up after an outage mustn't put an entry in a round that closed before
// it arrived, or a comment could get ahead of a ban from long before.
fn Replica.batch_for(self, round: Round) -> Batch {
  var batch = @memory.pending.filter_map((_, pending) => {
    if pending.arrived_in <= round { some(pending.entry) } else { none }
  })

  batch.sort_by(entry => entry.id)
  batch
}

pub fn Replica.receive(edit self, now: Time, message: ToReplica, edit outbox: Outbox) {
  match message {
    :submit(entry) if @log.has(entry.id) => outbox.push(:desk(@stream, entry.id))
    // A follower keeps it too, in case it comes to lead.
    :submit(entry) => if not @memory.pending.has(entry.id) {
      @memory.pending[entry.id] = Pending { entry, arrived_in: @settings.round_at(now) }
    }
    :fetch(fetch) if fetch.first < @log.rounds.size => @answer(fetch, edit outbox)
    :fetch(fetch) => {
      // A server's fetches can overtake each other, and an old one mustn't replace a newer one.
      if @memory.fetches.get(fetch.server) is some(held) and held.first >= fetch.first { return }
      @memory.fetches[fetch.server] = fetch
    }
    :peer(sender, inner) => {
      @take_part(now, sender, inner, edit outbox)
      if @log.rounds.size < @peer.first_open { @publish(edit outbox) }
    }
  }
}

fn Replica.take_part(
  edit self,
  now: Time,
  sender: PeerId,
  message: paxos.Message,
  edit outbox: Outbox,
) {
  match @peer.receive(message) {
    :nothing => {}
    :reply(reply) => {
      // A peer only replies to the candidate or leader that it backs, so that one is alive.
      @memory.campaign_at = now + @settings.election_timeout()
      @send(sender, reply, edit outbox)
    }
    :broadcast(news) => @broadcast(news, edit outbox)
    :resend(missed) => for each in missed { @send(sender, each, edit outbox) }
  }
}

// Moves newly committed rounds to the log, and tells those who are waiting for them.
fn Replica.publish(edit self, edit outbox: Outbox) {
  for round in @log.rounds.size..@peer.first_open {
    @log.append(@peer.committed[round])
    for entry in @log.rounds[round] {
      @memory.pending.swap_remove(entry.id)
      outbox.push(:desk(@stream, entry.id))
    }
  }

  for _, fetch in @memory.fetches {
    if fetch.first < @log.rounds.size { @answer(fetch, edit outbox) }
  }

  @memory.fetches.retain((_, fetch) => fetch.first >= @log.rounds.size)
}

fn Replica.answer(self, fetch: Fetch, edit outbox: Outbox) {
  ready = @log.rounds[fetch.first..]
  batches = if fetch.is_probe { ready.first_items(probe_rounds) } else { ready }
  outbox.push(:server(fetch.server, Rounds { stream: @stream, first: fetch.first, batches }))
}

fn Replica.send(self, to: PeerId, message: paxos.Message, edit outbox: Outbox) {
  outbox.push(:replica(@stream, to, :peer(@peer.id, message)))
}

fn Replica.broadcast(self, message: paxos.Message, edit outbox: Outbox) {
  @settings.send_to_stream(@stream, :peer(@peer.id, message), edit outbox)
}
