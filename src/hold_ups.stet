// Explains why a feed is late. A server knows only which round it's waiting for, but the simulator
// can see the whole cluster.
import ./cluster { Cluster }
import ./entries { Round, ServerId, StreamId }
import ./protocol { Time }

pub type Cause =
  | server_down
  | server_cut_off
  | no_majority(reachable: Size)
  | no_leader
  | awaiting_votes
  | in_transit  // The round is committed, but it hasn't reached the server.

// A stretch of time in which a feed waited on one stream, for one reason.
pub data HoldUp {
  from: Time,
  until: Time,
  stream: StreamId,
  first_round: Round,
  last_round: Round,
  cause: Cause,
}

// Why the server doesn't have the round that its feed needs next.
pub fn diagnose(cluster: Cluster, server: ServerId) -> Cause {
  if cluster.network.has_fault(:server(server), :crash) { return :server_down }
  if cluster.network.has_fault(:server(server), :cut) { return :server_cut_off }

  next = cluster.servers[server].merge.next
  replicas = cluster.streams[next.stream].replicas
  var reachable = 0, has_leader = false
  for id, replica in replicas {
    if not cluster.network.is_reachable(:replica(next.stream, id)) { continue }
    if next.round < replica.log.rounds.size { return :in_transit }
    reachable += 1
    if replica.is_leader() { has_leader = true }
  }

  if 2 * reachable <= replicas.size { return :no_majority(reachable) }
  if has_leader { :awaiting_votes } else { :no_leader }
}

// Takes in a later hold-up if it only continues this one, and returns whether it did.
pub fn HoldUp.absorb(edit self, later: HoldUp) -> Bool {
  if later.from != @until or later.stream != @stream or later.cause != @cause { return false }
  @until = later.until
  @last_round = later.last_round
  true
}
