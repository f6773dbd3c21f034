test "every declaration is read" {
  text = """
    # A remark.
    section sport
    section\tarts

    server a follows arts sport
    server b
    replicas 5
    round 50ms
    delay 1ms to 1.5s
    loss 3%
    duplicates 4%
    seed 9
    """
  expect parse(text) == Scenario {
    streams: ["moderation", "sport", "arts"],
    servers: [Server { name: "a", sections: [2, 1] }, Server { name: "b", sections: [] }],
    replicas: 5,
    round: 50ms,
    conditions: Conditions { shortest_delay: 1ms, longest_delay: 1.5s, loss: 3, duplicates: 4 },
    seed: 9,
  }
}

const preamble = "section sport\nserver a\n"

fn action(text: Str) -> Action { parse("{preamble}at 1s {text}").events[0].action }

test "every action is read" {
  expect action("comment sport zoë We're  #1 ")
    == :submit(:comment(Comment { section: 1, author: "zoë", number: 1, text: "We're  #1" }))
  expect action("ban ann") == :submit(:ban("ann"))
  expect action("unban ann") == :submit(:unban("ann"))
  expect action("pardon ann") == :submit(:pardon("ann"))
  expect action("subscribe a sport")
    == :submit(:change(Change { server: 0, section: 1, subscribes: true }))
  expect action("leave a sport")
    == :submit(:change(Change { server: 0, section: 1, subscribes: false }))
  expect action("crash a") == :fault(:crash, :node(:server(0)), none)
  expect action("crash sport.3 for 2s") == :fault(:crash, :node(:replica(1, 2)), 2s)
  expect action("cut moderation") == :fault(:cut, :stream(0), none)
  expect action("slow sport.leader by 1s for 2s") == :fault(:slow(1s), :leader(1), 2s)
}

test "events are put in order of time, and ties stay as written" {
  events = parse("at 2s ban c\nat 1s ban b\nat 1s ban a").events
  expect events.map(event => event.action)
    == [:submit(:ban("b")), :submit(:ban("a")), :submit(:ban("c"))]
}

test "each author's comments are numbered by time, across sections, with ties as written" {
  events = parse("""
    section a
    section b
    at 3s comment a bob fourth
    at 1s comment b bob second
    at 1s comment a Bob first
    at 1s comment a bob third
    at 0s comment a bob first
    """).events
  numbers = events.map(event => {
    :submit(:comment(comment)) = event.action else panic("they're all comments")
    "{comment.author} {comment.number} {comment.text}"
  })

  expect numbers == ["bob 1 first", "bob 2 second", "Bob 1 first", "bob 3 third", "bob 4 fourth"]
}

// The removal is on line 5. Two comments come before it, and a third at the same instant.
fn around(removal: Str) -> Text {
  """
    {preamble}at 3s comment sport bob Four.
    at 2s comment sport bob Two.
    at 2s remove {removal}
    at 2s comment sport bob Three.
    at 1s comment sport bob One.
    at 3s comment sport ann Later.
    """
}

test "a removal names one comment, or all that were written before it" {
  (text, first, last): (Str, Size, Size) = each(("bob 1", 1, 1), ("bob 2", 2, 2), ("bob all", 1, 2))
  expect parse(around(text)).events[2].action
    == :submit(:removal(Removal { author: "bob", first, last }))
}

test "a removal of what isn't written yet is reported with its own line" {
  (text, problem) = each(
    ("bob 3", "bob #3 isn't written yet"),
    ("bob 4", "bob #4 isn't written yet"),
    ("Bob 1", "Bob #1 isn't written yet"),
    ("ann all", "ann has written no comments yet"),
  )
  expect parse(around(text)) fails Invalid { line: 5, .. }
  _ = parse(around(text)) catch e { expect e.problem == problem }
}

test "a mistake is reported with its line" {
  (text, problem) = each(
    ("section", "expected a name"),
    ("section a", `the name "a" is taken`),
    ("server moderation", `the name "moderation" is taken`),
    ("server x.1", `expected a name with no dot, but found "x.1"`),
    ("server b follows arts", `expected a section, but found "arts"`),
    ("replicas 0", "a stream needs a replica"),
    ("replicas 1001", "a stream has at most 1000 replicas"),
    ("replicas many", `expected a whole number, but found "many"`),
    ("replicas", "expected a whole number"),
    ("round 0s", "a round lasts at least 1ms"),
    ("delay 2s to 1s", "the shorter delay comes first"),
    ("loss 101%", `expected 0% to 100%, but found "101%"`),
    ("at -1s ban ann", `expected a time such as 250ms or 1.5s, but found "-1s"`),
    ("at 1s ban ann now", `expected the end of the line, but found "now"`),
    ("at 1s remove ann", `expected a comment's number, from 1, or "all"`),
    ("at 1s remove ann 0", `expected a comment's number, from 1, or "all", but found "0"`),
    ("at 1s remove ann -1", `expected a comment's number, from 1, or "all", but found "-1"`),
    ("at 1s remove ann 1-3", `expected a comment's number, from 1, or "all", but found "1-3"`),
    ("at 1s remove ann all 1", `expected the end of the line, but found "1"`),
    ("at 1s unban", "expected an author"),
    ("at 1s pardon", "expected an author"),
    ("at 1s comment sport ann", "expected the comment's text"),
    ("at 1s leave a moderation", "moderation isn't a section: every server follows it"),
    ("at 1s subscribe b sport", `expected a server, but found "b"`),
    ("at 1s slow a 1s", `expected "by" and the extra delay`),
    (
      "at 1s cut sport.4",
      `expected a server, STREAM, STREAM.leader or STREAM.1 to STREAM.3, but found "sport.4"`,
    ),
  )
  expect parse("{preamble}{text}") fails Invalid { line: 3, .. }
  _ = parse("{preamble}{text}") catch e { expect e.problem == problem }
}

test "the replicas can't change once an event has named one" {
  expect parse("at 1s crash moderation.3\nreplicas 1") fails Invalid { line: 2, .. }
}

test "a time is one word" {
  expect parse_time("1m30s") == 90s
  expect parse_time(each("1m 30s", "2 days", " 1s", "1s\n")) is none
}
