// What a pardon puts up, and how it's ordered with its author's bans and removals.
import server/scenarios
import /src/main { feeds, one_section, output }

const mistake = """
  section a
  section b
  server x follows a b
  server y follows b
  server z
  delay 10ms
  at 1s comment a bob before
  at 2s ban bob
  at 3s comment a bob one
  at 3.5s comment b ann between
  at 4s comment b bob two
  at 5s pardon bob
  at 6s comment b bob after
  """

test "a pardon says how many comments it put up on each server" with scenarios {
  expect feeds(mistake) == """
    == x, starting with moderation, a, b
    1.130s  round 10  a           bob: before
    2.130s  round 20  moderation  bob is banned
    3.130s  round 30  a           [hidden] bob: one
    3.630s  round 35  b           ann: between
    4.130s  round 40  b           [hidden] bob: two
    5.130s  round 50  moderation  bob is pardoned (2 put up here)
    6.130s  round 60  b           bob: after

    == y, starting with moderation, b
    2.130s  round 20  moderation  bob is banned
    3.630s  round 35  b           ann: between
    4.130s  round 40  b           [hidden] bob: two
    5.130s  round 50  moderation  bob is pardoned (1 put up here)
    6.130s  round 60  b           bob: after

    == z, starting with moderation
    2.130s  round 20  moderation  bob is banned
    5.130s  round 50  moderation  bob is pardoned

    Settled at 6.230s with seed 1. Entries confirmed: 7 of 7.
    """
}

test "a comment that's put up takes its original place on a page" with scenarios {
  expect output("page", mistake) == """
    == x
    bob #1 in a: before
    bob #2 in a: one
    ann #1 in b: between
    bob #3 in b: two
    bob #4 in b: after

    == y
    ann #1 in b: between
    bob #3 in b: two
    bob #4 in b: after

    == z
    (no comments)

    """
}

test "a pardon puts up just what the ban that it ends hid" with scenarios {
  input = """
    {one_section}
    delay 10ms
    at 1s ban bob
    at 2s comment a bob rude
    at 3s unban bob
    at 4s pardon bob
    at 5s ban bob
    at 6s comment a bob one
    at 7s ban bob
    at 8s comment a bob two
    at 9.02s comment a bob three
    at 9.05s pardon bob
    at 10s pardon bob
    """
  expect feeds(input) == """
    == x, starting with moderation, a
     1.130s  round 10   moderation  bob is banned
     2.130s  round 20   a           [hidden] bob: rude
     3.130s  round 30   moderation  bob's ban is lifted
     4.130s  round 40   moderation  bob is pardoned
     5.130s  round 50   moderation  bob is banned
     6.130s  round 60   a           [hidden] bob: one
     7.130s  round 70   moderation  bob is banned
     8.130s  round 80   a           [hidden] bob: two
     9.130s  round 90   moderation  bob is pardoned (2 put up here)
     9.130s  round 90   a           bob: three
    10.130s  round 100  moderation  bob is pardoned

    Settled at 10.230s with seed 1. Entries confirmed: 11 of 11.
    """
}

test "a pardoned comment's time up counts from the pardon" with scenarios {
  input = """
    {one_section}
    delay 10ms
    at 1s ban bob
    at 2s comment a bob one
    at 4s pardon bob
    at 5.5s remove bob 1
    """
  expect feeds(input) == """
    == x, starting with moderation, a
    1.130s  round 10  moderation  bob is banned
    2.130s  round 20  a           [hidden] bob: one
    4.130s  round 40  moderation  bob is pardoned (1 put up here)
    5.630s  round 55  moderation  bob #1 is removed (1 taken down here, up for 1.500s)

    Settled at 5.730s with seed 1. Entries confirmed: 4 of 4.
    """
}

test "a pardon covers a section that was left, and nothing that a server never merged"
    with scenarios {
  input = """
    {one_section}
    server y
    delay 10ms
    at 1s ban bob
    at 1s ban ann
    at 2s comment a bob one
    at 2.5s comment a ann other
    at 3s leave x a
    at 3s subscribe y a
    at 4s comment a bob two
    at 5s pardon bob
    """
  expect output("page", input) == "== x\nbob #1 in a: one\n\n== y\nbob #2 in a: two\n"
}

test "a comment is put up only once its server has merged the pardon" with scenarios {
  input = """
    {one_section}
    server z follows a
    delay 10ms
    at 1s ban bob
    at 2s comment a bob one
    at 2.55s crash z for 2s
    at 3s pardon bob
    """
  expect output("page --at 3.13s", input) == "== x\nbob #1 in a: one\n\n== z\n(no comments)\n"
}

test "a ban that's asked for together with a pardon comes after it" with scenarios {
  input = """
    {one_section}
    delay 10ms
    at 1s ban bob
    at 2s comment a bob one
    at 3s pardon bob
    at 3s ban bob
    at 4s comment a bob two
    """
  expect feeds(input) == """
    == x, starting with moderation, a
    1.130s  round 10  moderation  bob is banned
    2.130s  round 20  a           [hidden] bob: one
    3.130s  round 30  moderation  bob is pardoned (1 put up here)
    3.230s  round 31  moderation  bob is banned
    4.130s  round 40  a           [hidden] bob: two

    Settled at 4.230s with seed 1. Entries confirmed: 5 of 5.
    """
}

test "a comment that was removed while hidden stays down after a pardon" with scenarios {
  input = """
    {one_section}
    delay 10ms
    at 1s ban bob
    at 2s comment a bob libel
    at 3s comment a bob fair
    at 4s remove bob 1
    at 5s pardon bob
    """
  expect feeds(input) == """
    == x, starting with moderation, a
    1.130s  round 10  moderation  bob is banned
    2.130s  round 20  a           [hidden] bob: libel
    3.130s  round 30  a           [hidden] bob: fair
    4.130s  round 40  moderation  bob #1 is removed
    5.130s  round 50  moderation  bob is pardoned (1 put up here)

    Settled at 5.230s with seed 1. Entries confirmed: 5 of 5.
    """
  expect output("page", input) == "== x\nbob #2 in a: fair\n"
}

test "a pardon goes in a later round than a removal that was asked for just before it"
    with scenarios {
  input = """
    {one_section}
    delay 10ms
    at 1s ban bob
    at 2s comment a bob one
    at 2s comment a bob two
    at 3.01s remove bob 1
    at 3.02s pardon bob
    at 3.03s remove bob 2
    """
  expect feeds(input) == """
    == x, starting with moderation, a
    1.130s  round 10  moderation  bob is banned
    2.130s  round 20  a           [hidden] bob: one
    2.130s  round 20  a           [hidden] bob: two
    3.130s  round 30  moderation  bob #1 is removed
    3.130s  round 30  moderation  bob #2 is removed
    3.230s  round 31  moderation  bob is pardoned

    Settled at 3.330s with seed 1. Entries confirmed: 6 of 6.
    """
}

test "a pardon waits for a removal on an earlier line of the same instant" with scenarios {
  input = """
    {one_section}
    delay 10ms
    at 1s ban bob
    at 2s comment a bob libel
    at 2s comment a bob fair
    at 3s remove bob 1
    at 3s pardon bob
    """
  expect feeds(input) == """
    == x, starting with moderation, a
    1.130s  round 10  moderation  bob is banned
    2.130s  round 20  a           [hidden] bob: libel
    2.130s  round 20  a           [hidden] bob: fair
    3.130s  round 30  moderation  bob #1 is removed
    3.230s  round 31  moderation  bob is pardoned (1 put up here)

    Settled at 3.330s with seed 1. Entries confirmed: 5 of 5.
    """
}

test "a pardon doesn't wait for a removal on a later line of the same instant" with scenarios {
  input = """
    {one_section}
    delay 10ms
    at 1s ban bob
    at 2s comment a bob one
    at 3s pardon bob
    at 3s remove bob 1
    """
  expect feeds(input) == """
    == x, starting with moderation, a
    1.130s  round 10  moderation  bob is banned
    2.130s  round 20  a           [hidden] bob: one
    3.130s  round 30  moderation  bob is pardoned (1 put up here)
    3.130s  round 30  moderation  bob #1 is removed (1 taken down here, up for 0.000s)

    Settled at 3.230s with seed 1. Entries confirmed: 4 of 4.
    """
}

// What's sent to moderation at 3s is lost, and what's sent at 3.06s isn't.
const brief_cut = "delay 10ms\nat 1s ban bob\nat 2.9s cut moderation for 150ms"

test "a pardon doesn't put up a comment whose removal was lost on the way" with scenarios {
  input = """
    {one_section}
    {brief_cut}
    at 2s comment a bob libel
    at 3s remove bob 1
    at 3.06s pardon bob
    at 3.25s crash x for 1m
    """
  expect output("page --at 30s", input) == "== x\n(no comments)\n"
}

test "a pardon waits for a removal of all its author's comments" with scenarios {
  input = """
    {one_section}
    {brief_cut}
    at 2s comment a bob libel
    at 2.5s comment a bob worse
    at 3s remove bob all
    at 3.06s pardon bob
    """
  expect output("page --at 3.25s", input) == "== x\n(no comments)\n"
}

test "a ban still comes after a pardon that had to wait" with scenarios {
  input = """
    {one_section}
    {brief_cut}
    at 2s comment a bob libel
    at 2.5s comment a bob fair
    at 3s remove bob 1
    at 3.06s pardon bob
    at 3.07s ban bob
    at 6s comment a bob again
    """
  expect output("page", input) == "== x\nbob #2 in a: fair\n"
}

test "a pardon doesn't wait for another author's removal" with scenarios {
  input = """
    {one_section}
    section b
    {brief_cut}
    at 1s comment b ann oops
    at 2s comment a bob fair
    at 3s remove ann 1
    at 3.06s pardon bob
    """
  expect output("page --at 3.25s", input) == "== x\nbob #1 in a: fair\n"
}
