// Elections in whole runs: a healthy leader is left alone, and one that fails is replaced in time.
import random { Rng }
import server/scenarios
import ./hold_ups { fan, hold_ups, play }
import ./main { one_section, output }
import ./samples { sport }
import ./scenario_parser { parse }
import ./simulation

// The numbers of as many replicas as a stream can do without, none of them the leader's.
fn minority(edit rng: Rng, replicas: Int, leader: Int) -> List<Int> {
  var others = List.filled_by(replicas, id => id + 1).filter(number => number != leader)
  rng.shuffle(edit others)
  others[..(replicas - 1) / 2]
}

// A fault of any kind between these two times in ms. It often begins at the first or shortly before
// the second, and often lasts to the very end.
fn fault(edit rng: Rng, target: Str, from: Int, until: Int) -> Text {
  start = match rng.below(4) {
    0 => from
    1 => rng.between(from, until)
    else => rng.between(max(from, until - [1500, 4000][rng.below(2)]), until)
  }

  end = if rng.chance(0.5) { until } else { rng.between(start, until) }
  match rng.below(5) {
    0 => "at {start}ms crash {target} for {end - start}ms\n"
    1 => "at {start}ms cut {target} for {end - start}ms\n"
    // Slowness builds up in steps that are too small to cause an election.
    2 => {
      var events = ""
      for at in start..end by 700 {
        events.add("at {at}ms slow {target} by 150ms for {end - at}ms\n")
      }

      events
    }
    else => {
      extra = rng.below([600, 3000, 8000, 15_000][rng.below(4)])
      "at {start}ms slow {target} by {extra}ms for {end - start}ms\n"
    }
  }
}

// Each of these replicas has a few faults, which may overlap.
fn faults(edit rng: Rng, numbers: [Int], from: Int, until: Int) -> Text {
  var events = ""
  for number in numbers {
    for _ in 0..rng.between(1, 4) { events.add(fault(edit rng, "sport.{number}", from, until)) }
  }

  events
}

fn lossless(edit rng: Rng, replicas: Int, longest_delay: Int) -> Text {
  """
    seed {rng.below(1000)}
    replicas {replicas}
    delay {[0, longest_delay][rng.below(2)]}ms to {longest_delay}ms
    duplicates {[0, 30][rng.below(2)]}%

    """
}

test "a faulty minority without the leader holds up no feed" (seed: Int) {
  set_time_limit(120s)
  var rng = random.new(seed)
  replicas = rng.between(3, 7)
  var text = lossless(edit rng, replicas, [1, 10, 20, 120][rng.below(4)])
  for from in [0, 11_000] {
    numbers = minority(edit rng, replicas, 1)
    text.add(faults(edit rng, numbers, from, from + 10_000))
  }

  expect hold_ups(fan, "{text}at 30s ban ann") == []
}

// The leader comes back about when the others give up on it, and some of them go away just then.
// They may hold a higher promise than the leader's when they return, and they're needed next.
test "an election that was cut short holds up no feed later on" (seed: Int) {
  set_time_limit(120s)
  var rng = random.new(seed)
  replicas = rng.between(3, 5)
  delay = [10, 20, 60][rng.below(3)]
  var text = lossless(edit rng, replicas, delay)
  election = 2000 + 3 * (100 + 4 * delay) + rng.between(-100, delay)
  text.add("at 2s cut sport.1 for {election + rng.below(2 * delay) - 2000}ms\n")
  for number in minority(edit rng, replicas, 1) {
    start = election + rng.below(2 * delay)
    text.add("at {start}ms {["crash", "cut"][rng.below(2)]} sport.{number} for 10s\n")
  }

  leader = play(text).cluster.streams[sport].last_elected.owner + 1
  numbers = minority(edit rng, replicas, leader)
  text.add(faults(edit rng, numbers, 14_000, 20_000))
  expect hold_ups(fan, "{text}at 25s ban ann").filter(each => each.until > 10s) == []
}

test "a leader that crashes after a slow spell is replaced" with scenarios {
  long_spell = """
    at 1s slow moderation by 15s for 40s
    at 42s ban ann
    at 43s crash moderation.leader
    at 44s comment a bob hi
    """
  short_spell = """
    at 1s slow moderation by 2s for 5s
    at 7s crash moderation.leader
    at 7.5s comment a bob hi
    """
  (events, time) = each((long_spell, "45s"), (short_spell, "8.5s"))
  expect output("page --at {time}", "{one_section}\n{events}") == "== x\nbob #1 in a: hi\n"
}

test "a newly elected leader is replaced as soon as any other" with scenarios {
  input = """
    {one_section}
    seed 1
    at 1s crash moderation.leader for 1.5s
    at 2s crash moderation.2 for 800ms
    at 2.8s crash moderation.leader
    at 3.5s comment a ann hi
    """
  expect output("page --at 4.2s", input) == "== x\nann #1 in a: hi\n"
}

test "a dead leader's late messages don't spoil the election" {
  late = hold_ups(fan, """
    seed 31
    replicas 6
    delay 5ms to 20ms
    at 5304ms slow sport.6 by 1870ms for 974ms
    at 5921ms cut sport.6 for 201ms
    at 6721ms cut sport.1
    at 25s ban ann
    """)
  expect late.all(each => each.until <= 7721ms)
}

test "a leader that's silent for just over the timeout is replaced" {
  (seed, at) = each((24, 1888), (215, 2955), (347, 1839))
  outcome = simulation.run(parse("""
    seed {seed}
    section sport
    server fan follows sport
    at {at}ms slow sport.leader by 600ms
    at 10s ban ann
    """))
  expect outcome.timelines[fan].all(sight => {
    sight is not :hold_up(hold_up) or hold_up.until <= at * 1ms + 1s
  })
}

test "a silent leader is replaced within a second, whatever went before" (seed: Int) {
  set_time_limit(120s)
  var rng = random.new(seed)
  replicas = rng.between(3, 7)
  at = rng.between(1000, 12_000)
  extra = [600, 5000, 60_000][rng.below(3)]
  kinds: List<Text> = ["crash sport.1", "cut sport.1", "slow sport.1 by {extra}ms"]
  silence = kinds[rng.below(3)]
  numbers = minority(edit rng, replicas, 1)[1..]

  // These are over in time to spare the next leader, but their late messages are still arriving.
  others = faults(edit rng, numbers, 0, at)
  text = "seed {seed}\nreplicas {replicas}\ndelay 5ms to 20ms\n{others}at {at}ms {silence}\n"
  for hold_up in hold_ups(fan, "{text}at 25s ban ann") {
    expect at * 1ms < hold_up.from and hold_up.until <= at * 1ms + 1s
  }
}

// The leader may fail before the others are healthy or after, and old messages go on arriving.
test "a second after a majority is healthy and its leader is gone, no feed is held up" (seed: Int) {
  set_time_limit(120s)
  var rng = random.new(seed)
  targets: List<Text> = ["sport", "sport.leader", "sport.1", "sport.2", "sport.3"]
  for _ in 0..5 {
    healthy_at = rng.between(2000, 15_000)
    var rough_past = ""
    for _ in 0..rng.between(1, 6) {
      rough_past.add(fault(edit rng, targets[rng.below(targets.size)], 0, healthy_at))
    }

    fails_at = healthy_at + [0, rng.below(3000), -rng.below(2000)][rng.below(3)]
    late = hold_ups(fan, """
      seed {rng.below(1000)}
      delay 5ms to 20ms
      {rough_past}
      at {fails_at}ms {["crash", "cut"][rng.below(2)]} sport.leader
      at 50s ban ann
      """)
    expect late.filter(each => each.until > max(healthy_at, fails_at) * 1ms + 1s) == []
  }
}
