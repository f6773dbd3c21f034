// All of the nodes, joined by the simulated network.
import ./desk { Desk, Submission }
import ./display { Display }
import ./entries { Batch, Entry, EntryId, StreamId }
import ./merge { History, a_feed_stays_faithful }
import ./network { Fault, Network }
import ./paxos { PeerId }
import ./protocol { Address, Outbox, Packet, Settings, Time }
import ./scenario { Scenario, Target }
import ./stream { Stream }
import ./stream_history { Offer, a_packet_lasts }
import ./stream_log { is_in }

part cluster_rules

pub type Cluster {
  pub readonly network: Network,
  pub readonly streams: List<Stream>,
  pub readonly servers: List<Display>,
  pub readonly desk: Desk,
  pub readonly settings: ProofOnly<Settings>,
}
  claim every id, stream in @streams {
    stream.history.stream == id
      and every replica in stream.replicas { replica.settings == @settings }
  }
  claim every packet: Packet {
    if @network.carries(packet) {
      is_true_to(@streams, packet) and is_desks_word(@desk, packet)
    }
  }
  claim are_offers_fair(@streams, @desk, @settings)
  claim are_confirmed_entries_logged(@desk, @streams)

  // Each feed holds just what its server is owed of the logs, as they are at this moment.
  claim every id, server in @servers {
    server.merge.server == id
      and server.merge.stream_count == @streams.size
      and server.merge.is_faithful(published(@streams))
  }

  // Only `submit` submits.
  claim every method except [submit] { identical(@desk.submissions, old @desk.submissions) }

  // No log or feed ever takes anything back.
  claim every method {
    published(old @streams).grows_to(published(@streams))
      and @settings == old @settings
      and @servers.size == (old @servers).size
      and every id, server in @servers { server.merge.continues((old @servers)[id].merge) }
  }

pub fn Cluster.new(scenario: Scenario) -> Cluster {
  claim result.has_played(scenario, 0)

  settings = scenario.settings()
  stream_count = scenario.streams.size
  Cluster {
    network: Network.new(scenario.conditions, scenario.seed),
    streams: List.filled_by(stream_count, id => Stream.new(settings, id)),
    servers: List.filled_by(scenario.servers.size, id => {
      Display.new(settings, id, stream_count, scenario.servers[id].sections)
    }),
    desk: Desk.new(settings, stream_count),
    settings: proof_only(settings),
  }
}

pub fn Cluster.submit(edit self, now: Time, entry: Entry) {
  proved require every id, _ in @desk.submissions { id < entry.id }
  claim identical(@desk.submissions, (old @desk.submissions).with_entry(entry.id, Submission {
    entry,
    at: now,
  }))

  var outbox: Outbox = []
  @desk.submit(now, entry, edit outbox)
  @send(now, :desk, outbox)
}

// Runs the timers of every node that's up.
pub fn Cluster.tick(edit self, now: Time) {
  @tick_node(now, :desk)
  for id in 0..@servers.size { @tick_node(now, :server(id)) }
  for stream in 0..@streams.size {
    for id in 0..@streams[stream].replicas.size { @tick_node(now, :replica(stream, id)) }
  }
}

fn Cluster.tick_node(edit self, now: Time, node: Address) {
  if @network.has_fault(node, :crash) { return }
  var outbox: Outbox = []
  match node {
    :desk => @desk.tick(now, edit outbox)
    :server(id) => @servers[id].tick(now, edit outbox)
    :replica(stream, id) => {
      @streams[stream].tick(now, id, edit outbox)
      proof packets_stay_true(old @streams, @streams, stream, id)
      proof feeds_stay_faithful(@servers, old @streams, @streams, stream, id)
    }
  }

  @send(now, node, outbox)
}

// Delivers one packet that has arrived by now, and returns who got it.
pub fn Cluster.deliver(edit self, now: Time) -> Address? {
  proved require every _, submission in @desk.submissions { submission.at <= now }

  packet = try @network.receive(now)
  var outbox: Outbox = []
  match packet {
    :desk(stream, id) => @desk.confirm(now, stream, id, edit outbox)
    :server(id, rounds) => @servers[id].receive(now, rounds, edit outbox)
    :replica(stream, id, message) => {
      @streams[stream].receive(now, id, message, edit outbox)
      prove every offer in @streams[stream].history.offers {
        if not (old @streams)[stream].history.offers.has(offer) {
          is_fair(offer, stream, (old @streams)[stream].history.rounds, @desk, @settings)
        }
      } by {
        a_new_offer_is_fair(old @streams, @desk, @settings, stream, offer, now)
      }

      proof offers_stay_fair(old @streams, @streams, stream, id, @desk, @settings)
      proof packets_stay_true(old @streams, @streams, stream, id)
      proof feeds_stay_faithful(@servers, old @streams, @streams, stream, id)
    }
  }

  @send(now, packet.destination(), outbox)
  packet.destination()
}

pub fn Cluster.nodes_of(self, target: Target) -> List<Address> {
  match target {
    :node(node) => [node]
    :stream(stream) => @streams[stream].replicas.map(each => Address.replica(stream, each.peer.id))
    :leader(stream) => [:replica(stream, @streams[stream].last_elected.owner)]
  }
}

// A crashed node loses its memory at once, and starts afresh when its last crash has ended.
pub fn Cluster.begin_fault(edit self, now: Time, node: Address, fault: Fault) {
  @network.begin_fault(node, fault)
  if fault is :crash { @restart(now, node) }
}

pub fn Cluster.end_fault(edit self, now: Time, node: Address, fault: Fault) {
  @network.end_fault(node, fault)
  if fault is :crash { @restart(now, node) }
}

fn Cluster.restart(edit self, now: Time, node: Address) {
  match node {
    :desk => panic("no scenario can name the desk")
    :server(id) => @servers[id].restart()
    :replica(stream, id) => @streams[stream].restart(now, id)
  }
}

fn Cluster.send(edit self, now: Time, from: Address, take outbox: Outbox) {
  proved require every packet in outbox {
    is_true_to(@streams, packet) and is_desks_word(@desk, packet)
  }

  for packet in take outbox { @network.send(now, from, packet) }
}
