// What's printed, against a model that knows only the scenario, the logs and the time at which
// each entry was merged.
import ./entries { Comment, moderation }
import ./generator { generate }
import ./scenario_parser { parse }
import ./simulation

fn is_named(comment: Comment, removal: Removal) -> Bool {
  removal.author == comment.author and removal.first <= comment.number <= removal.last
}

fn merged_at(outcome: Outcome, server: ServerId, entry: Entry) -> Time {
  feed = outcome.cluster.servers[server].merge.feed
  for sight in outcome.timelines[server] {
    if sight is :delivery(index, at) and feed[index].batch.has(entry) { return at }
  }

  panic("it was never merged")
}

// Each line that a server should print for an entry, less its time and with single spaces.
fn expected_lines(scenario: Scenario, outcome: Outcome, server: ServerId) -> List<Text> {
  end = outcome.cluster.servers[server].merge.next
  var follows = Set.of(scenario.servers[server].sections + [moderation])
  var banned = List<Text>(), lines = List<Text>()
  var removals = List<Removal>(), up = List<(Comment, Time)>()
  var hidden = List<Comment>()  // Since their author's last lifting, and not removed.
  for round in 0..=end.round {
    for stream, name in scenario.streams {
      if not follows.has(stream) or (round, stream) >= (end.round, end.stream) { continue }
      batch = outcome.cluster.streams[stream].published(round) else panic("it was passed over")
      for entry in batch {
        var line = "round {round} {name} "
        now = merged_at(outcome, server, entry)
        match entry.content {
          :ban(author) => {
            banned.push(author)
            line.add("{author} is banned")
          }
          :unban(author) => {
            banned.retain(other => other != author)
            hidden.retain(comment => comment.author != author)
            line.add("{author}'s ban is lifted")
          }
          :pardon(author) => {
            banned.retain(other => other != author)
            line.add("{author} is pardoned")
            theirs = hidden.filter(comment => comment.author == author)
            hidden.retain(comment => comment.author != author)
            for comment in theirs { up.push((comment, now)) }
            if not theirs.is_empty() { line.add(" ({theirs.size} put up here)") }
          }
          :removal(removal) => {
            line.add("{removal.author} #{removal.first}")
            line.add(if removal.last > removal.first { "-{removal.last} are" } else { " is" })
            line.add(" removed")
            removals.push(removal)
            hidden.retain(comment => not is_named(comment, removal))
            gone = up.filter(((comment, _)) => is_named(comment, removal))
            up.retain(((comment, _)) => not is_named(comment, removal))
            if gone.first() is some((_, since)) {
              line.add(" ({gone.size} taken down here, up for {seconds(now - since)})")
            }
          }
          :comment(comment) => {
            if removals.any(removal => is_named(comment, removal)) {
              line.add("[removed] ")
            } else if banned.has(comment.author) {
              line.add("[hidden] ")
              hidden.push(comment)
            } else {
              up.push((comment, now))
            }

            line.add("{comment.author}: {comment.text}")
          }
          :change(change) => {
            if change.server == server { follows.swap_remove(change.section) }
            if change.server == server and change.subscribes { follows.add(change.section) }
            verb = if change.subscribes { "subscribes to" } else { "leaves" }
            line.add("{scenario.servers[change.server].name} {verb} ")
            line.add(scenario.streams[change.section])
          }
        }

        lines.push(line)
      }
    }
  }

  lines
}

test "each feed is printed whole, in order, and with the right marks and counts" (seed: Int) {
  set_time_limit(120s)
  scenario = parse(generate(seed))
  outcome = simulation.run(scenario)
  text = report(scenario, outcome, [])
  blocks = text.split_text("\n\n").list()
  for server in 0..scenario.servers.size {
    rows = blocks[server].lines()
      .filter(line => line.contains(" round ") and not line.contains("... held up"))
    expect rows.map(row => row.words().list()[1..].join(" "))
      == expected_lines(scenario, outcome, server)
  }
}

// A printed time, such as "1.370s", in ms.
fn ms_of(word: Str) -> Int {
  word.trim_chars(ascii_set("s:")).replace(".", "").to_int() else panic("no time")
}

test "a settled run prints each hold-up with the time that it lasted in the run" (seed: Int) {
  set_time_limit(120s)
  scenario = parse(generate(seed))
  outcome = simulation.run(scenario)
  var expected = List<(Int, Int)>()
  for timeline in outcome.timelines {
    for sight in timeline {
      :hold_up(hold_up) = sight else continue
      ms = (min(hold_up.until, outcome.ended_at) - hold_up.from).ms()
      if ms > 0 { expected.push((hold_up.from.ms(), ms)) }
    }
  }

  text = report(scenario, outcome, [])
  expect not outcome.is_stalled and not text.contains("to the end")
  var printed = List<(Int, Int)>()
  for line in text.lines() {
    (start, rest) = line.cut_text("... held up ")
    length = rest else continue
    printed.push((ms_of(start.words().list()[0]), ms_of(length.words().list()[0])))
  }

  expect printed == expected
}

test "a hold-up is left out if the run settles before it has lasted a millisecond" {
  (so_far, length): (Duration, Text?) = each((0s, none), (999us, none), (1ms, "0.001s"))
  outcome = simulation.run(parse(""))
  from = outcome.ended_at - so_far
  hold_up = HoldUp {
    from,
    until: from + 10ms,
    stream: 0,
    first_round: 0,
    last_round: 0,
    cause: :no_leader,
  }

  expect describe_length(hold_up, outcome) == length
}

test "a broken rule is printed as broken, and no other" {
  scenario = parse("")
  rule = each(Rule.all)
  text = report(scenario, simulation.run(scenario), [rule])
  expect text.count("BROKEN") == 1 and text.contains("BROKEN: {rule.wording}\n")
}
