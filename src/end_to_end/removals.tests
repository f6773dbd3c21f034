// What a removal takes down, and what its row says.
import server/scenarios
import /src/main { feeds, one_section }

pub const libel = """
  section a
  section b
  server x follows a
  server y follows b
  server z follows a
  delay 10ms
  at 1s comment a bob fair
  at 2s comment a bob libel
  at 2.55s crash z for 2s
  at 3s remove bob 2
  at 5s remove bob 2
  """

test "a removal says how long each server showed the comment" with scenarios {
  expect feeds(libel) == """
    == x, starting with moderation, a
    1.130s  round 10  a           bob: fair
    2.130s  round 20  a           bob: libel
    3.130s  round 30  moderation  bob #2 is removed (1 taken down here, up for 1.000s)
    5.130s  round 50  moderation  bob #2 is removed

    == y, starting with moderation, b
    3.130s  round 30  moderation  bob #2 is removed
    5.130s  round 50  moderation  bob #2 is removed

    == z, starting with moderation, a
    1.130s  round 10  a           bob: fair
    2.130s  round 20  a           bob: libel
    2.680s  round 25  moderation  ... held up 1.870s: this server is down
    4.550s  round 25  moderation  ... held up 0.020s: committed, but not here yet
    4.570s  round 30  moderation  bob #2 is removed (1 taken down here, up for 2.440s)
    4.570s  round 33  moderation  ... held up 0.020s: committed, but not here yet
    5.130s  round 50  moderation  bob #2 is removed

    Settled at 5.230s with seed 1. Entries confirmed: 4 of 4.
    """
}

test "a comment that's merged after its removal is marked, even if it's banned" with scenarios {
  input = """
    section a
    section b
    server x follows a b
    delay 10ms
    at 1.02s comment a ann oops
    at 1.05s remove ann 1
    at 2s crash b for 1s
    at 2.2s comment b bob late
    at 2.4s ban bob
    at 2.45s remove bob all
    at 2.6s comment b bob later
    """
  expect feeds(input) == """
    == x, starting with moderation, a, b
    1.130s  round 10      moderation  ann #1 is removed
    1.130s  round 10      a           [removed] ann: oops
    2.080s  round 19      b           ... held up 0.920s: no majority, with 0 of 3 replicas in reach
    3.000s  round 19      b           ... held up 0.440s: the stream has no leader
    3.440s  round 19      b           ... held up 0.030s: the leader is waiting for votes
    3.470s  round 19      b           ... held up 0.010s: committed, but not here yet
    3.480s  round 24      moderation  bob is banned
    3.480s  round 24      moderation  bob #1 is removed
    3.480s  rounds 26-27  b           ... held up 0.020s: committed, but not here yet
    3.500s  round 30      b           [removed] bob: late
    3.630s  round 35      b           [hidden] bob: later

    Settled at 3.730s with seed 1. Entries confirmed: 6 of 6.
    """
}

test "removing all of an author's comments counts just those that were up" with scenarios {
  input = """
    section a
    section b
    server x follows a b
    server y follows b
    delay 10ms
    at 1s comment a troll one
    at 2s comment b troll two
    at 2.5s comment b ann fine
    at 3s ban troll
    at 4s comment b troll three
    at 5s remove troll all
    at 6s unban troll
    at 7s comment b troll sorry
    """
  expect feeds(input) == """
    == x, starting with moderation, a, b
    1.130s  round 10  a           troll: one
    2.130s  round 20  b           troll: two
    2.630s  round 25  b           ann: fine
    3.130s  round 30  moderation  troll is banned
    4.130s  round 40  b           [hidden] troll: three
    5.130s  round 50  moderation  troll #1-3 are removed (2 taken down here, up for 4.000s)
    6.130s  round 60  moderation  troll's ban is lifted
    7.130s  round 70  b           troll: sorry

    == y, starting with moderation, b
    2.130s  round 20  b           troll: two
    2.630s  round 25  b           ann: fine
    3.130s  round 30  moderation  troll is banned
    4.130s  round 40  b           [hidden] troll: three
    5.130s  round 50  moderation  troll #1-3 are removed (1 taken down here, up for 3.000s)
    6.130s  round 60  moderation  troll's ban is lifted
    7.130s  round 70  b           troll: sorry

    Settled at 7.230s with seed 1. Entries confirmed: 8 of 8.
    """
}

test "a comment that's merged at the instant of its removal was up for no time" with scenarios {
  input = """
    {one_section}
    delay 10ms
    at 0.5s crash x for 1s
    at 0.5s comment a bob libel
    at 0.6s remove bob all
    """
  expect feeds(input).contains("  bob #1 is removed (1 taken down here, up for 0.000s)\n")
}
