// Runs the real main on a simulated machine. The tests of the commands themselves are here, and
// those of each subject are in end_to_end/, which shares these helpers.
import server/scenarios { CommandResult, run_command }

const all_ok = """
  ok: servers order the entries they share identically
  ok: no stream was passed over without a committed skip
  ok: each subscriber got its entries exactly once
  ok: the replicas of each stream agree
  ok: no confirmed entry was lost, and none was made up
  ok: a comment is hidden just if its author was banned when it came
  ok: no entry is in a round that closed before it was sent
  ok: the changes to each subscription kept their order
  ok: each author's bans and liftings kept their order
  ok: a comment is removed just if its removal has been merged

  """

// The command finds `file` under the name day.txt.
pub fn run_tool(command: Str, input: Str, file: Str = "") -> CommandResult {
  var result = CommandResult {}
  scenarios.run(main, autostart: false, files: [("day.txt", file)], () => {
    result = run_command(command, input)
  })

  result
}

// What a command prints. It has to succeed, with nothing on standard error.
pub fn output(command: Str, input: Str = "", file: Str = "") -> Text {
  result = run_tool(command, input, file)
  expect result.exit_code == 0 and result.stderr == ""
  result.stdout
}

// What `run` prints before its audit, which has to be clean.
pub fn feeds(input: Str, command: Str = "run") -> Text {
  stdout = output(command, input)
  expect stdout.ends_with("\n{all_ok}")
  stdout.trim_suffix("\n{all_ok}")
}

pub fn expect_bad_input(command: Str, input: Str, message: Str) {
  expect run_tool(command, input) == CommandResult { exit_code: 2, stderr: "streams: {message}\n" }
}

// How most scenarios begin.
pub const one_section = "section a\nserver x follows a"

// With a fixed delay, an entry takes a proposal, a vote and an answer to be shown: 30ms.
const ban_race = """
  delay 10ms
  section sport
  server fan follows sport
  server newcomer
  at 10ms comment sport ann Before.
  at 210ms comment sport ann In the round of the ban.
  at 220ms ban ann
  at 230ms subscribe newcomer sport
  """

test "run prints each feed and the audit" with scenarios {
  stdout = """
    == fan, starting with moderation, sport
    0.130s  round 0  sport       ann: Before.
    0.330s  round 2  moderation  ann is banned
    0.330s  round 2  moderation  newcomer subscribes to sport
    0.330s  round 2  sport       [hidden] ann: In the round of the ban.

    == newcomer, starting with moderation
    0.330s  round 2  moderation  ann is banned
    0.330s  round 2  moderation  newcomer subscribes to sport
    0.360s  round 2  sport       [hidden] ann: In the round of the ban.

    Settled at 0.430s with seed 1. Entries confirmed: 4 of 4.
    {all_ok}
    """
  expect output("run day.txt", file: ban_race) == stdout
  expect output("run", ban_race) == stdout
  expect output("run day.txt --seed 5", file: ban_race).contains("with seed 5.")
}

// No real run breaks a rule, so this audits one run as if it were another.
fn audit_as_another(view: View) -> u8 {
  {
    outcome = simulation.run(scenario_parser.parse("server a\nat 0s ban ann"))
    audit_and_print(scenario_parser.parse("server a\nat 0s ban bob"), outcome, view)
  } catch e {
    Failure(failure) = e else panic("both scenarios are good")
    return failure.exit_code
  }

  0
}

fn run_with_wrong_scenario() -> u8 { audit_as_another(:feeds) }

fn page_with_wrong_scenario() -> u8 { audit_as_another(:pages(0s)) }

test "page names a broken rule on standard error, and exits with 1" with scenarios {
  scenarios.run(page_with_wrong_scenario, autostart: false, () => {
    stderr = "BROKEN: no confirmed entry was lost, and none was made up\nBROKEN: each author's bans and liftings kept their order\n"
    expect run_command("")
      == CommandResult { exit_code: 1, stdout: "== a\n(no comments)\n", stderr }
  })
}

test "a broken rule is printed, and exits with 1" with scenarios {
  scenarios.run(run_with_wrong_scenario, autostart: false, () => {
    result = run_command("")
    expect result.exit_code == 1 and result.stdout.contains("BROKEN: no confirmed entry was lost")
  })
}

const readme: [u8] = embed "../README.md"
const first_run: [u8] = embed "../scenarios/ban.txt"

test "the examples in README.md run as shown" with scenarios {
  scenario = first_run.utf8_lossy()
  for block in [copy scenario, output("run", scenario), output("page --at 3s", scenario)] {
    indented = block.lines().map(line => if line.is_empty() { "" } else { "    {line}" })
    expect readme.contains("\n\n{indented.join("\n")}\n\n")
  }
}

test "what generate prints can be run" with scenarios {
  expect feeds(output("generate 7")).contains("with seed 7.")
}
