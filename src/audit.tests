// Each test tampers with the evidence of a good run, to show that the audit would notice.
import ./samples { comment, skip, sport }
import ./scenario_parser { parse }
import ./simulation

fn verdict_after(tamper: fn(edit Evidence), more_events: Str = "") -> List<Rule> {
  scenario = parse("""
    section sport
    server fan follows sport
    server newcomer
    at 120ms comment sport ann First.
    at 220ms subscribe newcomer sport
    at 320ms ban ann
    at 420ms comment sport ann Second.
    {more_events}
    """)
  var evidence = Evidence.of(simulation.run(scenario))
  tamper(edit evidence)
  evidence.broken_rules(scenario)
}

test "a good run breaks no rule" {
  expect verdict_after(_ => {}) == []
}

test "a comment that overtakes a ban on one server" {
  expect verdict_after(run => run.feeds[1].entries.swap(1, 2)) == [:same_order, :exactly_once]
}

test "a server that got past a round that was never committed" {
  expect verdict_after(run => {
    for edit log in run.logs[sport] { log.truncate(5) }
  }) == [:no_passing]
}

test "a server that got past a round before it was committed" {
  expect verdict_after(run => { run.feeds[0].has_passed_early = true }) == [:no_passing]
}

test "what a lookout saw during the run counts in the verdict" {
  scenario = parse("server fan\nat 1s ban ann")
  var outcome = simulation.run(scenario)
  _ = outcome.lookouts[0].follow(Position { round: 99, stream: moderation }, _ => none)
  expect Evidence.of(outcome).broken_rules(scenario) == [:no_passing]
}

test "an entry that's missing, repeated or from before the subscription" {
  expect verdict_after(run => run.feeds[1].entries.truncate(2)) == [:exactly_once]
  expect verdict_after(run => run.feeds[1].entries.push(run.feeds[0].entries[3])) == [:exactly_once]
  expect verdict_after(run => run.feeds[1].entries.insert(0, run.feeds[0].entries[0]))
    == [:exactly_once]
}

test "a replica with its own version of a round" {
  expect verdict_after(run => { run.logs[sport][2] = [skip(), skip()] }) == [:replicas_agree]
}

test "a confirmed entry that's in no log" {
  expect verdict_after(run => { run.confirmed.add(9) }) == [:none_lost]
}

test "an entry that was altered, or is in the wrong stream" {
  expect verdict_after(run => {
    run.feeds.clear()
    for edit log in run.logs[sport] { log[1] = Frozen.of([comment(0)]) }
  }) == [:none_lost]

  expect verdict_after(run => {
    run.feeds.clear()
    for id in 0..3 {
      batch = replace(edit run.logs[sport][id][1], skip())
      run.logs[moderation][id][1] = batch
    }
  }) == [:none_lost]
}

test "a comment that's shown after its ban, or hidden before it" {
  expect verdict_after(run => run.feeds[1].hidden.clear()) == [:bans_hide]
  expect verdict_after(run => { run.feeds[0].hidden.add(0) }) == [:bans_hide]
}

const lifting = "at 500ms unban ann\nat 520ms comment sport ann Third."
const pardoning = "at 500ms pardon ann\nat 520ms comment sport ann Third."

test "a comment that's hidden after a lifting, or shown because of a later one" {
  events = each(lifting, pardoning)
  expect verdict_after(_ => {}, events) == []
  expect verdict_after(run => { run.feeds[0].hidden.add(5) }, events) == [:bans_hide]
  expect verdict_after(run => run.feeds[0].hidden.clear(), events) == [:bans_hide]
}

// Ann's first comment is taken down, her second stays hidden and her third comes after its removal.
const removing = """
  at 610ms comment sport bob Fine.
  at 620ms comment sport ann Third.
  at 630ms remove ann all
  at 720ms remove ann 3
  """

test "a removed comment that's still up, or isn't marked" {
  expect verdict_after(_ => {}, removing) == []
  expect verdict_after(run => run.feeds[0].taken_down.clear(), removing) == [:removals_hold]
  expect verdict_after(run => run.feeds[1].removed.clear(), removing)
    == [:bans_hide, :removals_hold]
}

test "a comment that's taken down or marked, though no removal names it" {
  expect verdict_after(run => { run.feeds[0].taken_down.add(4) }, removing) == [:removals_hold]
  expect verdict_after(run => { run.feeds[0].removed.add(4) }, removing) == [:removals_hold]
}

test "a comment that's marked for a later removal, or taken down though it was never up" {
  expect verdict_after(run => { run.feeds[0].removed.add(0) }, removing) == [:removals_hold]
  expect verdict_after(run => { run.feeds[0].taken_down.add(3) }, removing) == [:removals_hold]
}

test "a comment that's taken down on a server that hasn't merged its removal" {
  stuck = "at 600ms crash fan\nat 620ms remove ann 1"
  expect verdict_after(_ => {}, stuck) == []
  expect verdict_after(run => { run.feeds[0].taken_down.add(0) }, stuck) == [:removals_hold]
}

test "a hidden comment that a pardon didn't put up, or another that it did" {
  expect verdict_after(run => run.feeds[1].put_up.clear(), pardoning) == [:bans_hide]
  expect verdict_after(run => { run.feeds[0].put_up.add(each(0, 5)) }, pardoning) == [:bans_hide]
}

test "a hidden comment that a pardon didn't put up, though more bans came in between" {
  events = "at 510ms ban ann\nat 710ms ban ann\nat 910ms pardon ann"
  expect verdict_after(_ => {}, events) == []
  expect verdict_after(run => run.feeds[0].put_up.clear(), events) == [:bans_hide]
}

test "a comment that's put up with no pardon, past a lifting, or before the pardon is merged" {
  events = each("", "{lifting}\nat 700ms pardon ann", "at 600ms crash fan\nat 620ms pardon ann")
  expect verdict_after(_ => {}, events) == []
  expect verdict_after(run => { run.feeds[0].put_up.add(3) }, events) == [:bans_hide]
}

test "a removed comment that a pardon put up" {
  events = "at 610ms remove ann {each("2", "all")}\nat 650ms pardon ann"
  expect verdict_after(_ => {}, events) == []
  expect verdict_after(run => { run.feeds[0].put_up.add(3) }, events)
    == [:bans_hide, :removals_hold]
}

// The removal and the pardon share a round.
test "a pardoned comment that's still up after its removal" {
  events = "at 610ms pardon ann\nat 650ms remove ann {each("2", "all")}"
  expect verdict_after(_ => {}, events) == []
  expect verdict_after(run => run.feeds[0].taken_down.clear(), events) == [:removals_hold]
}

const leaving = "at 500ms leave newcomer sport"

// Moves a round's entries to the end of a later round.
fn postpone(edit log: List<Batch>, from: Round, to: Round) {
  moved = replace(edit log[from], skip())
  log[to].edit_value(entries => entries.extend(moved.value))
}

// These clear the feeds, which would otherwise disagree with the altered logs as well.
test "an entry in a round that closed just as it was sent" {
  expect verdict_after(_ => {}, leaving) == []
  expect verdict_after(run => {
    run.feeds.clear()
    for edit log in run.logs[moderation] { log.swap(4, 5) }
  }, leaving) == [:not_backdated]
}

test "a leave that overtakes its subscribe, or gets in without it" {
  expect verdict_after(run => {
    run.feeds.clear()
    for edit log in run.logs[moderation] { postpone(edit log, 2, 5) }
  }, leaving) == [:changes_in_order]

  expect verdict_after(run => {
    run.feeds.clear()
    for edit log in run.logs[moderation] { log[2] = skip() }
  }, leaving) == [:none_lost, :changes_in_order]
}

test "a lifting that overtakes its ban, or gets in without it" {
  events = each(lifting, pardoning)
  expect verdict_after(run => {
    run.feeds.clear()
    for edit log in run.logs[moderation] { postpone(edit log, 3, 5) }
  }, events) == [:bans_in_order]

  expect verdict_after(run => {
    run.feeds.clear()
    for edit log in run.logs[moderation] { log[3] = skip() }
  }, events) == [:none_lost, :bans_in_order]
}

test "a pardon that overtakes an earlier removal, or gets in without it" {
  events = "at 520ms remove ann {each("2", "all")}\nat 720ms pardon ann"
  expect verdict_after(_ => {}, events) == []
  expect verdict_after(run => {
    run.feeds.clear()
    for edit log in run.logs[moderation] { postpone(edit log, 5, 7) }
  }, events) == [:bans_in_order]

  expect verdict_after(run => {
    run.feeds.clear()
    for edit log in run.logs[moderation] { log[5] = skip() }
  }, events) == [:none_lost, :bans_in_order]
}
