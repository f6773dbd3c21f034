// What a ban hides, and what a lifting shows again.
import server/scenarios
import /src/main { feeds, one_section, output }

test "a lifting shows the comments from its round on, until the next ban" with scenarios {
  input = """
    {one_section}
    delay 10ms
    at 1s unban bob
    at 2s ban bob
    at 3s comment a bob one
    at 4.02s comment a bob two
    at 4.05s unban bob
    at 5s ban bob
    at 6s comment a bob three
    """
  expect feeds(input) == """
    == x, starting with moderation, a
    1.130s  round 10  moderation  bob's ban is lifted
    2.130s  round 20  moderation  bob is banned
    3.130s  round 30  a           [hidden] bob: one
    4.130s  round 40  moderation  bob's ban is lifted
    4.130s  round 40  a           bob: two
    5.130s  round 50  moderation  bob is banned
    6.130s  round 60  a           [hidden] bob: three

    Settled at 6.230s with seed 1. Entries confirmed: 7 of 7.
    """
}

test "a ban misses a name that only looks the same" with scenarios {
  (banned, author) = each(("bob\u{a0}", "bob"), ("Jos\u{e9}", "Jose\u{301}"))
  input = "{one_section}\nat 1s ban {banned}\nat 2s comment a {author} hi"
  expect output("page", input) == "== x\n{author} #1 in a: hi\n"
}

test "a ban hides the name that it spells, and not the other spelling" with scenarios {
  input = """
    {one_section}
    delay 10ms
    at 1s ban Jos\u{e9}
    at 2s comment a Jos\u{e9} one
    at 3s comment a Jose\u{301} two
    """
  expect output("page", input) == "== x\nJose\u{301} #1 in a: two\n"
}
