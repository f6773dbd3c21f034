// Plays a scenario on a cluster, in simulated time.
import ./cluster { Cluster }
import ./entries { Entry, Round, ServerId }
import ./hold_ups { HoldUp, diagnose }
import ./lookout { Lookout }
import ./network { Fault }
import ./protocol { Address, Time }
import ./scenario { Scenario }

// What a server's readers saw. A delivery is named by its index in the server's feed.
pub type Sight = delivery(index: Size, at: Time) | hold_up(HoldUp)

pub data Outcome {
  cluster: Cluster,
  timelines: List<List<Sight>>,  // One for each server.
  lookouts: List<Lookout>,       // The same.
  ended_at: Time,
  is_stalled: Bool,
}

// When the server merged each of its feed's deliveries.
pub fn Outcome.merge_times(self, server: ServerId) -> List<Time> {
  @timelines[server].filter_map(sight => if sight is :delivery(_, at) { at } else { none })
}

// Durations stop growing at about 36,000 years, so a run that gets there can't go on.
pub data OutOfTime {}

// A run ends when every event is over, every entry is confirmed and every server has caught up. It
// ends as stalled if, after the last event, it comes no nearer to that for a long time.
pub fn run(scenario: Scenario) -> Outcome {
  claim if succeeds { result.cluster.has_played(scenario, scenario.events.size) }

  var simulation = Simulation.new(scenario)
  loop {
    simulation.step()
    if simulation.is_script_over() and (simulation.is_settled() or simulation.is_stalled()) {
      break
    }

    simulation.wait_until(simulation.next_time())
    if simulation.now + 1us == simulation.now { fail OutOfTime {} }
  }

  is_stalled = not simulation.is_settled()
  Simulation { cluster, timelines, lookouts, now, .. } = take simulation
  Outcome { cluster, timelines, lookouts, ended_at: now, is_stalled }
}

// How often the nodes look at their timers.
fn tick_length(scenario: Scenario) -> Duration { scenario.round / 10 }

// How long after a round closes its feed counts as late. With nothing lost, a round takes at most a
// tick, a proposal, a vote and an answer. An election and a new fetch add two messages each.
fn allowance(scenario: Scenario) -> Duration {
  tick_length(scenario) + scenario.conditions.longest_delay * 7
}

// How long a run goes on with no progress. That's time for many retries, and for an election and a
// commit among nodes that stay slow.
fn patience(scenario: Scenario) -> Duration {
  var total = scenario.settings().retry_after() * 100
  for event in scenario.events {
    if event.action is :fault(:slow(extra), _, none) { total += extra * 30 }
  }

  total
}

data Recovery { at: Time, node: Address, fault: Fault }

fn is_sooner(a: Recovery, b: Recovery) -> Bool { a.at < b.at }

type Simulation {
  scenario: read Scenario,
  patience: Duration,
  cluster: Cluster,
  timelines: List<List<Sight>>,
  lookouts: List<Lookout>,
  deliveries_seen: List<Size>,
  now: Time = 0s,
  next_tick: Time = 0s,
  next_event: Size = 0,
  recoveries: Heap<Recovery> = Heap(),
  submitted: Size = 0,
  goal: Round = 0,  // A server has caught up once it has merged this round.
  last_backlog: Int = 0,
  last_progress: Time = 0s,
}
  claim @cluster.has_played(@scenario, @next_event)
  claim every _, submission in @cluster.desk.submissions { submission.at <= @now }
  claim every method { identical(@scenario, old @scenario) }

fn Simulation.new(scenario: Scenario) -> Simulation {
  Simulation {
    scenario,
    patience: patience(scenario),
    cluster: Cluster.new(scenario),
    timelines: List.filled(scenario.servers.size, List<Sight>()),
    lookouts: List.filled_by(scenario.servers.size, id => {
      Lookout.new(id, scenario.streams.size, scenario.servers[id].sections)
    }),
    deliveries_seen: List.filled(scenario.servers.size, 0),
  }
}

fn Simulation.is_script_over(self) -> Bool {
  @next_event == @scenario.events.size and @recoveries.is_empty()
}

fn Simulation.is_settled(self) -> Bool {
  @cluster.desk.confirmed.size == @submitted and @rounds_to_go() == 0
}

fn Simulation.is_stalled(self) -> Bool { @now >= @last_progress + @patience }

fn Simulation.rounds_to_go(self) -> Int {
  @cluster.servers.sum(server => max(@goal + 1 - server.merge.next.round, 0))
}

// The rounds that servers and replicas have yet to make up. A stream that's catching up may move no
// feed for a long time, if nobody follows it or its leader is the one that's behind.
fn Simulation.backlog(self) -> Int {
  @rounds_to_go() + @cluster.streams.sum(stream => {
    stream.replicas.sum(replica => max(@goal - replica.log.rounds.size, 0))
  })
}

fn Simulation.next_time(self) -> Time {
  var next = @next_tick
  if @cluster.network.next_arrival() is some(time) { next = min(next, time) }
  if @scenario.events.get(@next_event) is some(event) { next = min(next, event.at) }
  if @recoveries.peek() is some(recovery) { next = min(next, recovery.at) }
  next
}

fn Simulation.wait_until(edit self, time: Time) {
  require time >= @now

  @now = time
}

// Does everything that happens at this instant.
fn Simulation.step(edit self) {
  while @scenario.events.get(@next_event)?.at == @now {
    @play_next_event()
    @move_goal()
  }

  while @recoveries.peek()?.at == @now and @recoveries.pop(is_sooner) is some(recovery) {
    @cluster.end_fault(@now, recovery.node, recovery.fault)
    @watch(recovery.node)
    @move_goal()
  }

  if @now == @next_tick {
    @cluster.tick(@now)
    for id in 0..@lookouts.size { @watch(:server(id)) }
  }

  confirmed = @cluster.desk.confirmed.size
  while @cluster.deliver(@now) is some(node) { @watch(node) }

  if @cluster.desk.confirmed.size > confirmed { @move_goal() }

  if @now == @next_tick {
    @next_tick += tick_length(@scenario)
    @note_progress()
    for server in 0..@timelines.size { @note_hold_up(server) }
  }
}

fn Simulation.note_progress(edit self) {
  backlog = @backlog()
  if backlog < @last_backlog { @last_progress = @now }
  @last_backlog = backlog
}

fn Simulation.move_goal(edit self) {
  @goal = @scenario.settings().round_at(@now)
  @last_progress = @now
}

fn Simulation.play_next_event(edit self) {
  require @scenario.events.get(@next_event)?.at == @now

  match @scenario.events[@next_event].action {
    :submit(content) => {
      @cluster.submit(@now, Entry { id: @next_event, content })
      @submitted += 1
    }
    :fault(fault, target, lasts) => for node in @cluster.nodes_of(target) {
      @cluster.begin_fault(@now, node, fault)
      @watch(node)
      if lasts is some(length) {
        @recoveries.push(Recovery { at: @now + length, node, fault }, is_sooner)
      }
    }
  }

  @next_event += 1
}

// A feed that's late now counts as held up until the next tick.
fn Simulation.note_hold_up(edit self, server: ServerId) {
  next = @cluster.servers[server].merge.next
  if @now < @scenario.round * (next.round + 1) + allowance(@scenario) { return }

  hold_up = HoldUp {
    from: @now,
    until: @next_tick,
    stream: next.stream,
    first_round: next.round,
    last_round: next.round,
    cause: diagnose(@cluster, server),
  }

  edit timeline = @timelines[server]
  if edit timeline.last() is some(:hold_up(latest)) and latest.absorb(hold_up) { return }
  timeline.push(:hold_up(hold_up))
}

// This follows every step of a server, before any log can grow and cover for it.
fn Simulation.watch(edit self, node: Address) {
  :server(id) = node else return
  next = @cluster.servers[id].merge.next
  _ = @lookouts[id].follow(next, turn => @cluster.streams[turn.stream].published(turn.round))
  @note_deliveries(id)
}

fn Simulation.note_deliveries(edit self, server: ServerId) {
  delivered = @cluster.servers[server].merge.feed.size
  for index in @deliveries_seen[server]..delivered {
    @timelines[server].push(:delivery(index, @now))
  }

  @deliveries_seen[server] = delivered
}
