import ./samples { sport }
import ./scenario_parser { parse }
import ./simulation

pub const fan = 0
const bystander = 1

pub fn play(events: Str) -> simulation.Outcome {
  simulation.run(
    parse("delay 10ms\nsection sport\nserver fan follows sport\nserver bystander\n{events}")
  )
}

pub fn hold_ups(server: ServerId, events: Str) -> List<HoldUp> {
  play(events).timelines[server].filter_map(sight => {
    if sight is :hold_up(hold_up) { some(hold_up) } else { none }
  })
}

fn longest_cause(events: Str) -> Cause? {
  hold_ups(fan, events).max_by(each => each.until - each.from)?.cause
}

test "each fault gets the blame for the wait that it causes" {
  expect longest_cause("at 1s crash fan for 5s") == :server_down
  expect longest_cause("at 1s cut fan for 5s") == :server_cut_off
  expect longest_cause("at 1s slow fan by 1s") == :in_transit
  expect longest_cause("at 1s crash sport.leader") == :no_leader
  expect longest_cause("at 1s crash sport.2\nat 1s cut sport.3") == :no_majority(1)
  expect longest_cause("replicas 2\nat 1s slow sport.2 by 90ms") == :awaiting_votes
  expect longest_cause("at 1s crash sport.3 for 5s") is none
}

test "a hold-up names the stream and the round, and spares those who don't follow it" {
  outage = "at 1050ms cut sport for 2s"
  expect hold_ups(fan, outage)[0] == HoldUp {
    from: 1180ms,
    until: 3050ms,
    stream: sport,
    first_round: 10,
    last_round: 10,
    cause: :no_majority(0),
  }

  expect hold_ups(bystander, outage) == []
}

test "nothing is held up if nothing goes wrong" (seed: Int, shortest: u8, spread: u8) {
  expect hold_ups(bystander, """
    seed {seed}
    delay {shortest}ms to {Int(shortest) + spread}ms
    at 1s subscribe bystander sport
    at 5s ban ann
    """)
    == []
}
