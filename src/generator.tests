// The whole system, under generated faults.
import ./audit { Evidence }
import ./report { report }
import ./scenario { Scenario }
import ./scenario_parser { parse }
import ./simulation

test "a rough run settles, and keeps every rule" (seed: Int) {
  set_time_limit(120s)
  scenario = parse(generate(seed))
  outcome = simulation.run(scenario)
  expect Evidence.of(outcome).broken_rules(scenario) == []
  expect not outcome.is_stalled

  // Each entry is logged once, and not in a round that closed before it was sent.
  var logged = List<Size>()
  for stream in outcome.cluster.streams {
    furthest = stream.replicas.max_by(replica => replica.log.rounds.size) else panic("no replica")
    for round, batch in furthest.log.rounds {
      for entry in batch {
        expect scenario.events[entry.id].at < scenario.round * (round + 1)
        logged.push(entry.id)
      }
    }
  }

  var sent = List<Size>(), last_wish = Map<(Size, Size), Bool>()
  for id, event in scenario.events {
    :submit(content) = event.action else continue
    sent.push(id)
    if content is :change(change) {
      last_wish[(change.server, change.section)] = change.subscribes
    }
  }

  expect logged.sorted() == sent
  for (server, section), subscribes in last_wish {
    expect outcome.cluster.servers[server].merge.follows(section) == subscribes
  }
}

test "a run depends on its seed and on nothing else" {
  scenario = parse(generate(1))
  timelines = simulation.run(scenario).timelines
  expect simulation.run(scenario).timelines == timelines
  expect simulation.run(Scenario { ..scenario, seed: 2 }).timelines != timelines
}

test "generated runs have liftings, pardons, takedowns, and comments that their removals overtake" {
  var text = ""
  for seed in 1..=10 {
    scenario = parse(generate(seed))
    text.add(report(scenario, simulation.run(scenario), []))
  }

  for words in [
    "ban is lifted", "is removed (", "are removed (", "[removed]", "[hidden]", "is pardoned (",
  ] {
    expect text.contains(words)
  }
}
