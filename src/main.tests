// These tests run the real main on a simulated machine.
import server/scenarios { CommandResult, run_command }

const all_ok = """
  ok: servers order the entries they share identically
  ok: no stream was passed over without a committed skip
  ok: each subscriber got its entries exactly once
  ok: the replicas of each stream agree
  ok: no confirmed entry was lost, and none was made up
  ok: a comment is hidden just if its author was banned when it came
  ok: no entry is in a round that closed before it was sent
  ok: the changes to each subscription kept their order
  ok: each author's bans and liftings kept their order
  ok: a comment is removed just if its removal has been merged

  """

// The command finds `file` under the name day.txt.
fn run_tool(command: Str, input: Str, file: Str = "") -> CommandResult {
  var result = CommandResult {}
  scenarios.run(main, autostart: false, files: [("day.txt", file)], () => {
    result = run_command(command, input)
  })

  result
}

// What a command prints. It has to succeed, with nothing on standard error.
pub fn output(command: Str, input: Str = "", file: Str = "") -> Text {
  result = run_tool(command, input, file)
  expect result.exit_code == 0 and result.stderr == ""
  result.stdout
}

// What `run` prints before its audit, which has to be clean.
pub fn feeds(input: Str) -> Text {
  stdout = output("run", input)
  expect stdout.ends_with("\n{all_ok}")
  stdout.trim_suffix("\n{all_ok}")
}

pub fn expect_bad_input(command: Str, input: Str, message: Str) {
  expect run_tool(command, input) == CommandResult { exit_code: 2, stderr: "streams: {message}\n" }
}

// How most scenarios begin.
pub const one_section = "section a\nserver x follows a"

// With a fixed delay, an entry takes a proposal, a vote and an answer to be shown: 30ms.
const ban_race = """
  delay 10ms
  section sport
  server fan follows sport
  server newcomer
  at 10ms comment sport ann Before.
  at 210ms comment sport ann In the round of the ban.
  at 220ms ban ann
  at 230ms subscribe newcomer sport
  """

test "run prints each feed and the audit" with scenarios {
  stdout = """
    == fan, starting with moderation, sport
    0.130s  round 0  sport       ann: Before.
    0.330s  round 2  moderation  ann is banned
    0.330s  round 2  moderation  newcomer subscribes to sport
    0.330s  round 2  sport       [hidden] ann: In the round of the ban.

    == newcomer, starting with moderation
    0.330s  round 2  moderation  ann is banned
    0.330s  round 2  moderation  newcomer subscribes to sport
    0.360s  round 2  sport       [hidden] ann: In the round of the ban.

    Settled at 0.430s with seed 1. Entries confirmed: 4 of 4.
    {all_ok}
    """
  expect output("run day.txt", file: ban_race) == stdout
  expect output("run", ban_race) == stdout
  expect output("run day.txt --seed 5", file: ban_race).contains("with seed 5.")
}

test "a slow follower is no worse than a dead one" with scenarios {
  fault = each("slow a.2 by 5s", "slow a.2 by 500ms", "crash a.2")
  input = """
    {one_section}
    delay 10ms
    at 1s {fault} for 60s
    at 20s comment a ann hi
    at 30s ban bob
    """
  expect feeds(input) == """
    == x, starting with moderation, a
    20.130s  round 200  a           ann: hi
    30.130s  round 300  moderation  bob is banned

    Settled at 61.130s with seed 1. Entries confirmed: 2 of 2.
    """
}

test "a follower that stays slow doesn't hold up a ban" with scenarios {
  input = """
    {one_section}
    delay 10ms
    at 1s slow moderation.3 by 500ms
    at 5s comment a bob first
    at 6s ban bob
    at 7s comment a bob second
    """
  expect feeds(input) == """
    == x, starting with moderation, a
    5.130s  round 50  a           bob: first
    6.130s  round 60  moderation  bob is banned
    7.130s  round 70  a           [hidden] bob: second

    Settled at 7.230s with seed 1. Entries confirmed: 3 of 3.
    """
}

test "two slow followers of five hold nothing up" with scenarios {
  input = """
    {one_section}
    delay 10ms
    replicas 5
    at 1s slow a.2 by 2s for 20s
    at 2s slow a.5 by 3s for 20s
    at 10s comment a ann hi
    """
  expect feeds(input) == """
    == x, starting with moderation, a
    10.130s  round 100  a  ann: hi

    Settled at 22.130s with seed 1. Entries confirmed: 1 of 1.
    """
}

test "a follower that comes back holds nothing up" with scenarios {
  input = """
    {one_section}
    delay 10ms
    at 1s cut a.3 for 19s
    at 20s comment a ann hi
    """
  expect feeds(input) == """
    == x, starting with moderation, a
    20.130s  round 200  a  ann: hi

    Settled at 20.230s with seed 1. Entries confirmed: 1 of 1.
    """
}

test "a hold-up that's still going is measured up to the moment of settling" with scenarios {
  input = """
    {one_section}
    delay 10ms
    at 1s slow x by 300ms
    at 2s comment a ann hi
    """
  expect feeds(input) == """
    == x, starting with moderation, a
    1.080s  rounds 9-19   moderation  ... held up 1.370s: committed, but not here yet
    2.450s  round 20      a           ann: hi
    2.450s  rounds 21-22  moderation  ... held up 0.120s: committed, but not here yet

    Settled at 2.570s with seed 1. Entries confirmed: 1 of 1.
    """
}

test "a stream that never returns holds up a feed to the end" with scenarios {
  input = """
    {one_section}
    delay 10ms
    at 1s crash a
    at 2s comment a ann hi
    """
  expect feeds(input) == """
    == x, starting with moderation, a
    1.080s  round 9  a  ... held up to the end: no majority, with 0 of 3 replicas in reach

    Stalled at 16.030s with seed 1. Entries confirmed: 0 of 1.
    """
}

test "page refuses a time that a scenario couldn't have" with scenarios {
  for time in ["-1s", "-0s", "5", "soon", ""] {
    message = "--at: expected a time such as 250ms or 1.5s, but found \"{time}\""
    expect_bad_input("page --at={time}", ban_race, message)
  }

  expect run_tool("run --at 1s", ban_race).exit_code == 2
}

test "a leader that crashes after a slow spell is replaced" with scenarios {
  long_spell = """
    at 1s slow moderation by 15s for 40s
    at 42s ban ann
    at 43s crash moderation.leader
    at 44s comment a bob hi
    """
  short_spell = """
    at 1s slow moderation by 2s for 5s
    at 7s crash moderation.leader
    at 7.5s comment a bob hi
    """
  (events, time) = each((long_spell, "45s"), (short_spell, "8.5s"))
  expect output("page --at {time}", "{one_section}\n{events}") == "== x\nbob #1 in a: hi\n"
}

test "a newly elected leader is replaced as soon as any other" with scenarios {
  input = """
    {one_section}
    seed 1
    at 1s crash moderation.leader for 1.5s
    at 2s crash moderation.2 for 800ms
    at 2.8s crash moderation.leader
    at 3.5s comment a ann hi
    """
  expect output("page --at 4.2s", input) == "== x\nann #1 in a: hi\n"
}

test "a stall is explained, and breaks no rule" with scenarios {
  expect feeds("server a\nat 50ms crash moderation\nat 1s ban ann") == """
    == a, starting with moderation
    0.250s  round 0  moderation  ... held up to the end: no majority, with 0 of 3 replicas in reach

    Stalled at 19.000s with seed 1. Entries confirmed: 0 of 1.
    """
}

// No real run breaks a rule, so this audits one run as if it were another.
fn audit_as_another(finish: fn(Scenario, Outcome) fails Failure) -> u8 {
  {
    outcome = simulation.run(scenario_parser.parse("server a\nat 0s ban ann"))
    finish(scenario_parser.parse("server a\nat 0s ban bob"), outcome)
  } catch e {
    Failure(failure) = e else panic("both scenarios are good")
    return failure.exit_code
  }

  0
}

fn main_with_wrong_scenario() -> u8 {
  audit_as_another((scenario, outcome) => conclude(scenario, outcome))
}

fn page_with_wrong_scenario() -> u8 {
  audit_as_another((scenario, outcome) => conclude_page(scenario, outcome, 0s))
}

test "page names a broken rule on standard error, and exits with 1" with scenarios {
  scenarios.run(page_with_wrong_scenario, autostart: false, () => {
    stderr = "BROKEN: no confirmed entry was lost, and none was made up\nBROKEN: each author's bans and liftings kept their order\n"
    expect run_command("")
      == CommandResult { exit_code: 1, stdout: "== a\n(no comments)\n", stderr }
  })
}

test "a broken rule is printed, and exits with 1" with scenarios {
  scenarios.run(main_with_wrong_scenario, autostart: false, () => {
    result = run_command("")
    expect result.exit_code == 1 and result.stdout.contains("BROKEN: no confirmed entry was lost")
  })
}

test "what generate prints can be run" with scenarios {
  expect feeds(output("generate 7")).contains("with seed 7.")
}

test "bad input exits with 2" with scenarios {
  expect_bad_input(
    "run",
    "server a\nround 30000y\nat 1s ban ann",
    "the run outlasts the simulated clock",
  )
  expect_bad_input("run x", "", `"x": no such file or folder`)
  expect_bad_input("run", "\nsection", "line 2: expected a name")
}

test "removing a comment that isn't written yet is bad input" with scenarios {
  input = """
    {one_section}
    at 1s comment a bob one
    at 3s comment a bob two
    at 2s remove bob 2
    """
  expect_bad_input("run", input, "line 5: bob #2 isn't written yet")
}

test "a pardon without an author is bad input" with scenarios {
  expect_bad_input(
    "run",
    "{one_section}\nat 1s ban bob\nat 2s pardon\n",
    "line 4: expected an author",
  )
}

test "a stream may have 1000 replicas, and no more" with scenarios {
  for count in ["1001", "100000000000", "9".repeat(30)] {
    input = "{one_section}\nreplicas {count}\n"
    expect_bad_input("run", input, "line 3: a stream has at most 1000 replicas")
  }
}

test "the largest stream shows a comment on time" with scenarios {
  input = """
    {one_section}
    delay 10ms
    replicas 1000
    at 1s comment a ann hi
    """
  expect feeds(input) == """
    == x, starting with moderation, a
    1.130s  round 10  a  ann: hi

    Settled at 1.230s with seed 1. Entries confirmed: 1 of 1.
    """
}

test "a scenario can't send escapes to the terminal" with scenarios {
  input = """
    section s\u{1b}
    server a\u{1b} follows s\u{1b}
    at 0s ban b\u{1b}
    at 0s comment s\u{1b} c\u{1b} \u{1b}
    """
  for command in ["run", "page"] { expect not output(command, input).contains("\u{1b}") }
}
