// All of the nodes, joined by the simulated network.
import ./desk { Desk }
import ./display { Display }
import ./entries { Batch, Entry, EntryId, Round, StreamId }
import ./network { Fault, Network }
import ./paxos { Ballot }
import ./protocol { Address, Outbox, Packet, Time }
import ./replica { Replica }
import ./scenario { Scenario, Target }

pub data Stream {
  replicas: List<Replica>,
  last_elected: Ballot = Ballot { attempt: 0, owner: 0 },  // The highest ballot that has won.
}

// The round as it's published by now, if any replica has got that far.
pub fn Stream.published(self, round: Round) -> Batch? {
  for replica in @replicas {
    if replica.log.rounds.get(round) is some(batch) { return batch }
  }

  none
}

pub type Cluster {
  pub readonly network: Network,
  pub readonly streams: List<Stream>,
  pub readonly servers: List<Display>,
  pub readonly confirmed: Set<EntryId> = Set(),
  desk: Desk,
}

pub fn Cluster.new(scenario: Scenario) -> Cluster {
  settings = scenario.settings()
  stream_count = scenario.streams.size
  Cluster {
    network: Network.new(scenario.conditions, scenario.seed),
    streams: List.filled_by(stream_count, stream => {
      Stream {
        replicas: List.filled_by(settings.replicas, id => Replica.new(settings, stream, id)),
      }
    }),
    servers: List.filled_by(scenario.servers.size, id => {
      Display.new(settings, id, stream_count, scenario.servers[id].sections)
    }),
    desk: Desk.new(settings, stream_count),
  }
}

pub fn Cluster.submit(edit self, now: Time, entry: Entry) {
  var outbox: Outbox = []
  @desk.submit(now, entry, edit outbox)
  @send(now, :desk, outbox)
}

// Runs the timers of every node that's up.
pub fn Cluster.tick(edit self, now: Time) {
  @tick_node(now, :desk)
  for id in 0..@servers.size { @tick_node(now, :server(id)) }
  for stream in 0..@streams.size {
    for id in 0..@streams[stream].replicas.size { @tick_node(now, :replica(stream, id)) }
  }
}

fn Cluster.tick_node(edit self, now: Time, node: Address) {
  if @network.has_fault(node, :crash) { return }
  var outbox: Outbox = []
  match node {
    :desk => @desk.tick(now, edit outbox)
    :server(id) => @servers[id].tick(now, edit outbox)
    :replica(stream, id) => @streams[stream].replicas[id].tick(now, edit outbox)
  }

  @send(now, node, outbox)
}

// Delivers one packet that has arrived by now, and returns who got it.
pub fn Cluster.deliver(edit self, now: Time) -> Address? {
  packet = try @network.receive(now)
  var outbox: Outbox = []
  match packet {
    :desk(stream, id) => if @desk.confirm(now, stream, id, edit outbox) { @confirmed.add(id) }
    :server(id, rounds) => @servers[id].receive(now, rounds, edit outbox)
    :replica(stream, id, message) => {
      edit group = @streams[stream]
      edit replica = group.replicas[id]
      replica.receive(now, message, edit outbox)
      if replica.is_leader() and group.last_elected.is_below(replica.peer.promised) {
        group.last_elected = replica.peer.promised
      }
    }
  }

  @send(now, packet.destination(), outbox)
  packet.destination()
}

pub fn Cluster.nodes_of(self, target: Target) -> List<Address> {
  match target {
    :node(node) => [node]
    :stream(stream) => @streams[stream].replicas.map(each => Address.replica(stream, each.peer.id))
    :leader(stream) => [:replica(stream, @streams[stream].last_elected.owner)]
  }
}

// A crashed node loses its memory at once, and starts afresh when its last crash has ended.
pub fn Cluster.begin_fault(edit self, now: Time, node: Address, fault: Fault) {
  @network.begin_fault(node, fault)
  if fault is :crash { @restart(now, node) }
}

pub fn Cluster.end_fault(edit self, now: Time, node: Address, fault: Fault) {
  @network.end_fault(node, fault)
  if fault is :crash { @restart(now, node) }
}

fn Cluster.restart(edit self, now: Time, node: Address) {
  match node {
    :desk => panic("no scenario can name the desk")
    :server(id) => @servers[id].restart()
    :replica(stream, id) => @streams[stream].replicas[id].restart(now)
  }
}

fn Cluster.send(edit self, now: Time, from: Address, take outbox: Outbox) {
  for packet in take outbox { @network.send(now, from, packet) }
}
