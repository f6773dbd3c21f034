// Which faults hold up a feed, and how a hold-up or a stall is printed.
import server/scenarios
import /src/main { feeds, one_section }

test "a slow follower is no worse than a dead one" with scenarios {
  fault = each("slow a.2 by 5s", "slow a.2 by 500ms", "crash a.2")
  input = """
    {one_section}
    delay 10ms
    at 1s {fault} for 60s
    at 20s comment a ann hi
    at 30s ban bob
    """
  expect feeds(input) == """
    == x, starting with moderation, a
    20.130s  round 200  a           ann: hi
    30.130s  round 300  moderation  bob is banned

    Settled at 61.130s with seed 1. Entries confirmed: 2 of 2.
    """
}

test "a follower that stays slow doesn't hold up a ban" with scenarios {
  input = """
    {one_section}
    delay 10ms
    at 1s slow moderation.3 by 500ms
    at 5s comment a bob first
    at 6s ban bob
    at 7s comment a bob second
    """
  expect feeds(input) == """
    == x, starting with moderation, a
    5.130s  round 50  a           bob: first
    6.130s  round 60  moderation  bob is banned
    7.130s  round 70  a           [hidden] bob: second

    Settled at 7.230s with seed 1. Entries confirmed: 3 of 3.
    """
}

test "two slow followers of five hold nothing up" with scenarios {
  input = """
    {one_section}
    delay 10ms
    replicas 5
    at 1s slow a.2 by 2s for 20s
    at 2s slow a.5 by 3s for 20s
    at 10s comment a ann hi
    """
  expect feeds(input) == """
    == x, starting with moderation, a
    10.130s  round 100  a  ann: hi

    Settled at 22.130s with seed 1. Entries confirmed: 1 of 1.
    """
}

test "a follower that comes back holds nothing up" with scenarios {
  input = """
    {one_section}
    delay 10ms
    at 1s cut a.3 for 19s
    at 20s comment a ann hi
    """
  expect feeds(input) == """
    == x, starting with moderation, a
    20.130s  round 200  a  ann: hi

    Settled at 20.230s with seed 1. Entries confirmed: 1 of 1.
    """
}

test "a hold-up that's still going is measured up to the moment of settling" with scenarios {
  input = """
    {one_section}
    delay 10ms
    at 1s slow x by 300ms
    at 2s comment a ann hi
    """
  expect feeds(input) == """
    == x, starting with moderation, a
    1.080s  rounds 9-19   moderation  ... held up 1.370s: committed, but not here yet
    2.450s  round 20      a           ann: hi
    2.450s  rounds 21-22  moderation  ... held up 0.120s: committed, but not here yet

    Settled at 2.570s with seed 1. Entries confirmed: 1 of 1.
    """
}

test "a stream that never returns holds up a feed to the end" with scenarios {
  input = """
    {one_section}
    delay 10ms
    at 1s crash a
    at 2s comment a ann hi
    """
  expect feeds(input) == """
    == x, starting with moderation, a
    1.080s  round 9  a  ... held up to the end: no majority, with 0 of 3 replicas in reach

    Stalled at 16.030s with seed 1. Entries confirmed: 0 of 1.
    """
}

test "a stall is explained, and breaks no rule" with scenarios {
  expect feeds("server a\nat 50ms crash moderation\nat 1s ban ann") == """
    == a, starting with moderation
    0.250s  round 0  moderation  ... held up to the end: no majority, with 0 of 3 replicas in reach

    Stalled at 19.000s with seed 1. Entries confirmed: 0 of 1.
    """
}

test "leaving a dead section doesn't free a server from the rounds before" with scenarios {
  input = """
    {one_section}
    delay 10ms
    at 1.05s crash a.2
    at 1.05s cut a.3
    at 2s leave x a
    """
  expect feeds(input) == """
    == x, starting with moderation, a
    1.180s  round 10  a  ... held up to the end: no majority, with 1 of 3 replicas in reach

    Stalled at 16.130s with seed 1. Entries confirmed: 1 of 1.
    """
}
