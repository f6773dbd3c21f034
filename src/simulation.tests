import random
import ./audit { Evidence }
import ./scenario_parser { parse }

fn play(events: Str) -> Outcome {
  run(parse("section sport\nserver fan follows sport\nserver newcomer\n{events}"))
}

// An entry's id is the index of its event.
fn Outcome.feeds(self) -> List<List<Size>> {
  @cluster.servers.map(server => {
    server.merge.feed.flat_map(delivery => delivery.batch.map(entry => entry.id))
  })
}

test "a subscriber that crashes gets each entry of its subscription once" {
  outcome = play("""
    at 0s comment sport ann Too early.
    at 1s subscribe newcomer sport
    at 2s comment sport ann Before the crash.
    at 3s crash newcomer for 5s
    at 4s comment sport ann During the crash.
    at 5s leave newcomer sport
    at 6s comment sport ann Too late.
    """)
  expect outcome.feeds() == [[0, 1, 2, 4, 5, 6], [1, 2, 4, 5]]
  expect not outcome.is_stalled and 8s < outcome.ended_at < 9s
}

test "a stream that never returns is never passed over" {
  outcome = play("at 1s crash sport\nat 2s ban ann")
  expect outcome.feeds() == [[], [1]] and outcome.is_stalled
}

test "a stream that's far slower than its timeouts still commits" {
  outcome = play("at 0s slow sport by 10s\nat 1s comment sport ann Hello.")
  expect outcome.feeds() == [[1], []] and not outcome.is_stalled
}

test "the last of many changes at one instant stands" {
  outcome = play("loss 20%\n" + "at 0s subscribe fan sport\nat 0s leave fan sport\n".repeat(150))
  expect not outcome.is_stalled and not outcome.cluster.servers[0].merge.follows(1)
}

test "the last of many bans and liftings at one instant stands" {
  (last, is_hidden) = each(("ban", true), ("unban", false))
  rulings = "at 0s ban ann\nat 0s unban ann\n".repeat(20) + "at 0s {last} ann\n"
  outcome = play("loss 20%\nduplicates 20%\n{rulings}at 1m comment sport ann Hello.")
  expect outcome.feeds()[0] == List.filled_by(42, id => id)
  expect Evidence.of(outcome).feeds[0].hidden.has(41) == is_hidden
}

test "many bans, liftings and pardons at one instant are merged in the order asked" {
  rulings = "at 0s ban ann\nat 0s pardon ann\nat 0s unban ann\n".repeat(15)
  expect play("loss 20%\nduplicates 20%\n{rulings}").feeds()[0] == List.filled_by(45, id => id)
}

test "odd scenarios come to an end" {
  expect not run(parse("")).is_stalled
  expect not play("delay 0s\nround 1ms\nreplicas 1\nat 0s crash sport for 0s").is_stalled
  expect play("loss 100%\nat 0s ban ann").is_stalled
}

test "a server that passes a silent stream is noticed, though the stream catches up" {
  scenario = parse("section sport\nserver fan follows sport\nat 1s ban ann")
  expect not run(scenario).lookouts[0].has_passed_early

  // This server follows less than the lookout was told, so it doesn't wait for sport.
  var careless = Simulation.new(scenario)
  careless.cluster = Cluster.new(parse("section sport\nserver fan"))
  careless.cluster.begin_fault(0s, :replica(1, 0), :crash)
  while careless.now < 3s {
    careless.step()
    careless.wait_until(careless.next_time())
  }

  end = careless.cluster.servers[0].merge.next
  expect careless.cluster.streams[1].published(end.round - 2) is not none
  expect careless.lookouts[0].has_passed_early
}

test "slowness that never ends puts off a stall by 30 times as much" {
  expect play("at 0s crash moderation\nat 0s slow fan by 1s").ended_at == 48s
}

test "a replica's catching up puts off a stall" {
  outcome = play("delay 10ms\nat 0s crash moderation\nat 0s slow sport.3 by 1s\nat 2s ban ann")

  // It has round 19 at 3.03s, and the run then waits 100 retry periods and 30 times the slowness.
  expect outcome.is_stalled and outcome.ended_at == 3030ms + 14s + 30s
}

test "a stream that's catching up unseen hasn't stalled" {
  set_time_limit(120s)
  events = each(
    // No server follows this section.
    "section arts\nat 1s crash arts for 20m\nat 1s comment arts ann Hello.",
    // A new leader may begin with the rounds that it missed, which the servers have had already.
    "at 1s crash sport.3 for 20m\nat 20m2s crash sport.leader\nat 20m3s comment sport ann Hello.",
  )
  expect not play("delay 1ms\nloss 10%\n{events}").is_stalled
}

test "once its faults end a run settles, however long they lasted" (seed: Int) {
  set_time_limit(120s)
  var rng = random.new(seed)
  replicas = rng.between(2, 4)
  follows = ["", "follows sport"][rng.below(2)]
  fault = ["crash", "cut"][rng.below(2)]
  targets: List<Text> = ["sport", "sport.leader", "sport.{replicas}", "fan"]
  scenario = parse("""
    seed {seed}
    replicas {replicas}
    delay 0s to 1ms
    loss {rng.between(10, 25)}%
    section sport
    server fan {follows}
    at 1s {fault} {targets[rng.below(targets.size)]} for 15m
    at 5m comment sport ann During the outage.
    at 15m2s crash sport.leader for {rng.below(3)}s
    at 15m3s comment sport ann After it.
    """)
  outcome = run(scenario)
  expect not outcome.is_stalled
  expect Evidence.of(outcome).broken_rules(scenario) == []
}

// Any of the replicas but one may be away, so a stream may also have had no majority meanwhile.
test "a comment is shown within three seconds once replicas are back from an absence" (seed: Int) {
  set_time_limit(120s)
  var rng = random.new(seed)
  replicas = rng.between(2, 5)
  var numbers = List.filled_by(replicas, id => id + 1)
  rng.shuffle(edit numbers)
  var events = "seed {seed}\nreplicas {replicas}\nloss {rng.between(0, 5)}%\n"
  for number in numbers[..rng.between(1, replicas - 1)] {
    start = [1, 1, 150][rng.below(3)]
    events.add("at {start}s {["crash", "cut"][rng.below(2)]} sport.{number} for {300 - start}s\n")
  }

  if rng.chance(0.7) {
    events.add("at {300_000 + rng.below(200)}ms crash sport.leader for 1s\n")
  }

  outcome = play("{events}at 302s comment sport ann Hello.")
  expect outcome.timelines[0].any(sight => sight is :delivery(_, at) and at <= 305s)
}

test "a stream settles though most of its messages are lost" (seed: Int) {
  set_time_limit(120s)
  var rng = random.new(seed)
  conditions = "seed {seed}\nreplicas {rng.between(2, 5)}\nloss {rng.between(50, 70)}%"
  expect not play("{conditions}\nat 5s comment sport ann Hello.\nat 11s ban bob").is_stalled
}

test "a slow stream that loses messages still elects a leader" {
  set_time_limit(120s)
  outcome = play("loss 25%\nat 0s slow sport by 5s\nat 1s comment sport ann Hello.")
  expect outcome.feeds() == [[1], []] and not outcome.is_stalled
}

test "a stream with a majority up commits, though it stays slow and loses messages" (seed: Int) {
  set_time_limit(120s)
  var rng = random.new(seed)
  replicas = rng.between(2, 5)
  slowed = ["sport", "sport.leader", "sport.2"][rng.below(3)]
  outcome = play("""
    seed {seed}
    replicas {replicas}
    loss {rng.between(10, 25)}%
    at 0s slow {slowed} by {rng.between(500, 8000)}ms
    at 1s crash sport.leader{if replicas == 2 or rng.chance(0.5) { " for 1s" } else { "" }}
    at 2s comment sport ann Hello.
    """)
  expect outcome.feeds() == [[2], []] and not outcome.is_stalled
}
