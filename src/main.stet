// streams run [FILE] [--seed N]
// streams page [FILE] [--seed N] [--at TIME]
// streams generate SEED
import cli
import io
import system
import ./audit { Evidence }
import ./generator
import ./page { pages }
import ./protocol { Time }
import ./report { report }
import ./scenario { Scenario }
import ./scenario_parser
import ./simulation { Outcome }

// Simulates display servers that merge replicated comment streams.
type Command =
  | run(Run)             // play a scenario, and print each server's feed
  | page(Page)           // play a scenario, and print the comments that are up on each server
  | generate(seed: Int)  // print a random scenario, full of faults

data Run {
  file: cli.File?,  // the scenario, or else standard input
  seed: Int?,       // use this seed for the network, in place of the scenario's
}

data Page {
  file: cli.File?,  // the scenario, or else standard input
  seed: Int?,       // use this seed for the network, in place of the scenario's
  at: Text?,        // what's up at this time, such as 1.5s, and not at the end
}

Command is cli.Cli
Run is cli.Cli { file as "FILE" }
Page is cli.Cli { file as "FILE", at as "--at TIME" }

const rule_broken: u8 = 1
const bad_input: u8 = 2
const output_lost: u8 = 3

data Failure { exit_code: u8, message: Text }

fn read_scenario(file: cli.File?) -> Scenario {
  input = io.reader_or_stdin(file?.path()).read_all() catch e {
    fail Failure { exit_code: bad_input, message: "{e}" }
  }

  text = input.utf8()
    else fail Failure { exit_code: bad_input, message: "the scenario isn't UTF-8" }
  scenario_parser.parse(text) catch e {
    fail Failure { exit_code: bad_input, message: "line {e.line}: {e.problem}" }
  }
}

fn read_time(option: Text?) -> Time? {
  text = try option
  scenario_parser.parse_time(text) else fail Failure {
    exit_code: bad_input,
    message: "--at: expected {scenario_parser.time_wanted}, but found \"{text}\"",
  }
}

fn print(text: Str) {
  io.with_stdout(add => add(text)) catch e {
    fail Failure { exit_code: output_lost, message: "the output is incomplete: {e}" }
  }
}

// What to print of a run. Pages with no time are those at its end.
type View = feeds | pages(at: Time?)

fn play(file: cli.File?, other_seed: Int?, view: View) {
  var scenario = read_scenario(file)
  if other_seed is some(seed) { scenario.seed = seed }
  outcome = simulation.run(scenario) catch _ {
    fail Failure { exit_code: bad_input, message: "the run outlasts the simulated clock" }
  }

  audit_and_print(scenario, outcome, view)
}

fn audit_and_print(scenario: Scenario, outcome: Outcome, view: View) {
  broken = Evidence.of(outcome).broken_rules(scenario)
  match view {
    :feeds => print(report(scenario, outcome, broken))
    :pages(time) => {
      // Unlike the report, a page has no place for the audit's verdict.
      for rule in broken { io.print_error("BROKEN: {rule.wording}") }
      print(pages(scenario, outcome, time else outcome.ended_at))
    }
  }

  if not broken.is_empty() {
    fail Failure { exit_code: rule_broken, message: "a rule was broken" }
  }
}

fn main() -> u8 {
  command = cli.read<Command>("streams") catch e { return cli.report(e) }
  match command {
    :run(options) => play(options.file, options.seed, :feeds)
    :page(options) => play(options.file, options.seed, :pages(read_time(options.at)))
    :generate(seed) => print(generator.generate(seed))
  } catch e {
    return io.report(e.exit_code, "streams: {system.unquoted_line(e.message)}")
  }

  0
}
