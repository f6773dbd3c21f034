// Which entries a server gets, and in what order.
import server/scenarios
import /src/main { feeds, one_section }

test "sections are merged in the order of their declarations, round by round" with scenarios {
  input = """
    section b
    section a
    server x follows a b
    round 250ms
    delay 10ms
    at 1s comment a ann first
    at 1.2s comment b bob second
    at 1.25s comment b bob third
    """
  expect feeds(input) == """
    == x, starting with moderation, b, a
    1.280s  round 4  b  bob: second
    1.280s  round 4  a  ann: first
    1.530s  round 5  b  bob: third

    Settled at 1.780s with seed 1. Entries confirmed: 3 of 3.
    """
}

test "a subscription has the round of its start and not of its end, and a second changes nothing"
    with scenarios {
  input = """
    section a
    server y
    delay 10ms
    at 1s comment a ann early
    at 2.02s comment a ann first
    at 2.05s subscribe y a
    at 3s subscribe y a
    at 3s comment a ann second
    at 4.02s comment a ann late
    at 4.05s leave y a
    """
  expect feeds(input) == """
    == y, starting with moderation
    2.130s  round 20  moderation  y subscribes to a
    2.160s  round 20  a           ann: first
    3.130s  round 30  moderation  y subscribes to a
    3.130s  round 30  a           ann: second
    4.130s  round 40  moderation  y leaves a

    Settled at 4.230s with seed 1. Entries confirmed: 7 of 7.
    """
}

test "two equal comments are each shown once, though every message comes twice" with scenarios {
  input = """
    {one_section}
    delay 10ms
    duplicates 100%
    seed 4
    at 1s comment a ann hi
    at 1s comment a ann hi
    at 2s ban ann
    """
  expect feeds(input, "run --seed 9") == """
    == x, starting with moderation, a
    1.130s  round 10  a           ann: hi
    1.130s  round 10  a           ann: hi
    2.130s  round 20  moderation  ann is banned

    Settled at 2.230s with seed 9. Entries confirmed: 3 of 3.
    """
}
