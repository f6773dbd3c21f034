// What `page` shows at each moment.
import server/scenarios
import /src/main { one_section, output }
import /src/scenario_parser
import ./removals { libel }

test "page numbers comments by time, lists them in feed order, and keeps a section that was left"
    with scenarios {
  input = """
    section a
    section b
    server x follows a b
    server y follows b
    server z
    delay 10ms
    at 3s comment a bob third
    at 1s comment b bob first
    at 1s comment a bob second
    at 2s comment b ann hello
    at 2.5s leave y b
    at 4s remove bob 1
    at 5s ban ann
    at 6s comment a ann unseen
    """
  stdout = """
    == x
    bob #2 in a: second
    ann #1 in b: hello
    bob #3 in a: third

    == y
    ann #1 in b: hello

    == z
    (no comments)

    """
  expect output("page", input) == stdout
  expect output("page --at 1h", input) == stdout
}

test "page shows a removed comment that a held-up server still has" with scenarios {
  input = """
    section a
    section b
    server x follows a b
    server y follows a
    delay 10ms
    at 1s comment a troll libel
    at 1.5s comment a ann hi
    at 2s crash b for 1m
    at 3s remove troll 1
    at 3s comment a ann again
    at 4s remove ann 1
    """
  expect output("page --at 3.13s", input) == """
    == x
    [removal pending] troll #1 in a: libel
    ann #1 in a: hi

    == y
    ann #1 in a: hi
    ann #2 in a: again

    """
}

test "a server that's down has the page that it saved" with scenarios {
  expect output("page day.txt --at 4s", file: libel) == """
    == x
    bob #1 in a: fair

    == y
    (no comments)

    == z
    bob #1 in a: fair
    [removal pending] bob #2 in a: libel

    """
}

test "page counts what happens at that very instant, and nothing later" with scenarios {
  fair = "bob #1 in a: fair\n"
  for (time, lines) in [
    ("0s", "(no comments)\n"),
    ("2129999us", fair),
    ("2.13s", "{fair}bob #2 in a: libel\n"),
    ("2999999us", "{fair}bob #2 in a: libel\n"),
    ("3s", "{fair}[removal pending] bob #2 in a: libel\n"),
    ("3129999us", "{fair}[removal pending] bob #2 in a: libel\n"),
    ("3.13s", fair),
  ] {
    expect output("page day.txt --at {time}", file: libel).starts_with("== x\n{lines}\n== y\n")
  }
}

test "a removal that never gets through is pending at the end" with scenarios {
  fault = each("crash x", "crash moderation")
  input = "{one_section}\nat 0s comment a bob hi\nat 1s {fault}\nat 2s remove bob 1"
  expect output("page", input) == "== x\n[removal pending] bob #1 in a: hi\n"
}

test "page plays the run of the seed that it's given" with scenarios {
  input = "delay 0s to 1s\n{one_section}\nat 5s comment a bob hi"
  for seed in 1..=3 {
    row = output("run --seed {seed}", input).lines().first_where(line => line.contains("bob: hi"))
      else panic("it's shown")
    at = scenario_parser.parse_time(row.words().list()[0]) else panic("a row begins with its time")
    expect output("page --seed {seed} --at {at - 1ms}", input).contains("(no comments)")
    expect output("page --seed {seed} --at {at + 1ms}", input).contains("bob #1")
  }
}
