// What's printed, against a model that puts each comment up and takes it down as its time comes.
import ./entries { Removal }
import ./generator { generate }
import ./scenario_parser { parse }
import ./simulation

fn is_named(comment: Comment, removals: [Removal]) -> Bool {
  removals.any(each => each.author == comment.author and each.first <= comment.number <= each.last)
}

fn expected_up(outcome: Outcome, server: ServerId, time: Time) -> List<Comment> {
  var came = List<Comment>(), banned = Set<Text>(), merged = List<Removal>()
  var up = List<Comment>(), hidden = List<Comment>()  // Hidden since their author's last lifting.
  for sight in outcome.timelines[server] {
    :delivery(index, at) = sight else continue
    if at > time { break }
    for entry in outcome.cluster.servers[server].merge.feed[index].batch {
      match entry.content {
        :ban(author) => banned.add(author)
        :unban(author) | :pardon(author) => {
          banned.swap_remove(author)
          if entry.content is :pardon(_) { up.append(hidden.filter(each => each.author == author)) }
          hidden.retain(each => each.author != author)
        }
        :comment(comment) => {
          came.push(comment)
          if banned.has(comment.author) { hidden.push(comment) } else { up.push(comment) }
        }
        :removal(removal) => merged.push(removal)
        :change(_) => {}
      }

      up.retain(comment => not is_named(comment, merged))
    }
  }

  came.filter(comment => up.has(comment))
}

fn expected_page(scenario: Scenario, outcome: Outcome, server: ServerId, time: Time) -> Text {
  asked = scenario.events.filter_map(event => {
    if event.at <= time and event.action is :submit(:removal(removal)) { removal } else { none }
  })

  up = expected_up(outcome, server, time)
  var text = "== {scenario.servers[server].name}\n"
  if up.is_empty() { text.add("(no comments)\n") }
  for comment in up {
    if is_named(comment, asked) { text.add("[removal pending] ") }
    text.add("{comment.author} #{comment.number} in {scenario.streams[comment.section]}: ")
    text.add("{comment.text}\n")
  }

  text
}

test "the pages are right whenever one of them may change, and just before" (seed: Int) {
  set_time_limit(120s)
  scenario = parse(generate(seed))
  outcome = simulation.run(scenario)
  var moments = Set.of(scenario.events.map(event => event.at) + [outcome.ended_at])
  for server in 0..scenario.servers.size { moments.extend(outcome.merge_times(server)) }
  for moment in moments {
    for time in [moment - 1us, moment] {
      expected =
        List.filled_by(scenario.servers.size, id => expected_page(scenario, outcome, id, time))
      expect pages(scenario, outcome, time) == expected.join("\n")
    }
  }
}

test "with no servers there are no pages" {
  scenario = parse("")
  expect pages(scenario, simulation.run(scenario), 0s) == ""
}
