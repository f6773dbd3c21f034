import random
import ./network { Conditions }
import ./samples { ban, comment, sport }
import ./scenario { Server }

fn small_cluster() -> Cluster {
  servers: List<Server> = [
    Server { name: "a", sections: [sport] },
    Server { name: "b", sections: [] },
  ]
  Cluster.new(Scenario { streams: ["moderation", "sport"], servers })
}

fn Cluster.run_second(edit self, second: Int) {
  for ms in 0..1000 {
    now = second * 1s + ms * 1ms
    @tick(now)
    while @deliver(now) is not none {}
  }
}

fn Cluster.feeds(self) -> List<List<EntryId>> {
  @servers.map(server => server.merge.feed.flat_map(each => each.batch.map(entry => entry.id)))
}

test "entries get from the desk to the servers that follow their streams" {
  var cluster = small_cluster()
  cluster.submit(0s, comment(0))
  cluster.submit(0s, ban(1))
  cluster.run_second(0)
  expect cluster.feeds() == [[1, 0], [1]] and cluster.desk.confirmed == Set.of([0, 1])
}

test "a stream outlives its leader" {
  var cluster = small_cluster()
  cluster.run_second(0)
  [leader] = cluster.nodes_of(:leader(sport)) else panic("there's one leader")
  cluster.begin_fault(1s, leader, each(:crash, :cut))
  cluster.submit(1s, comment(0))
  cluster.run_second(1)
  expect cluster.feeds() == [[0], []] and cluster.nodes_of(:leader(sport)) != [leader]
}

test "a stream with no majority holds up its subscribers, and only them" {
  var cluster = small_cluster()
  for id in 1..3 { cluster.begin_fault(0s, :replica(sport, id), :crash) }
  cluster.run_second(0)
  cluster.submit(1s, ban(0))
  cluster.run_second(1)
  expect cluster.feeds() == [[], [0]]
  cluster.end_fault(2s, :replica(sport, 1), :crash)
  cluster.run_second(2)
  expect cluster.feeds() == [[0], [0]]
}

test "a crashed leader stops at once, does nothing while it's down, and starts afresh" {
  var cluster = small_cluster()
  cluster.run_second(0)
  promised = cluster.streams[sport].replicas[0].peer.promised
  cluster.begin_fault(1s, :replica(sport, 0), :crash)
  expect not cluster.streams[sport].replicas[0].is_leader()
  cluster.run_second(1)
  cluster.end_fault(2s, :replica(sport, 0), :crash)
  cluster.tick(2s)
  expect cluster.streams[sport].replicas[0].peer.promised == promised
}

// How many packets arrive in half a minute, if these nodes are slow from the first second on.
fn traffic(scenario: Scenario, slow_nodes: [Address], extra: Duration) -> Int {
  var cluster = Cluster.new(scenario), count = 0
  for tick in 0..3000 {
    now = tick * 10ms
    if now == 1s {
      for node in slow_nodes { cluster.begin_fault(now, node, :slow(extra)) }
    }

    cluster.tick(now)
    while cluster.deliver(now) is not none { count += 1 }
  }

  count
}

test "slowness doesn't multiply the traffic, whoever is slow" (seed: Int) {
  set_time_limit(120s)
  var rng = random.new(seed)
  replicas = rng.between(2, 5)
  conditions = Conditions { duplicates: [0, 50, 100][rng.below(3)] }
  servers: List<Server> = [Server { name: "a", sections: [] }]
  scenario = Scenario { servers, replicas, conditions, seed }
  nodes = List.filled_by(replicas, id => Address.replica(0, id)) + [Address.server(0)]
  slow_nodes = nodes.filter(_ => rng.chance(0.5))
  extra = rng.between(1, [200, 5000][rng.below(2)]) * 1ms
  expect traffic(scenario, slow_nodes, extra) <= 3 * traffic(scenario, [], 0s)
}
