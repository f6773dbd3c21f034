// Puts a finished run into words.
import printf
import unicode
import ./audit { Rule }
import ./entries { Entry, Removal, ServerId }
import ./fates { Fate, fates }
import ./hold_ups { Cause, HoldUp }
import ./merge { Place }
import ./protocol { Time }
import ./scenario { Scenario }
import ./simulation { Outcome }

pub fn report(scenario: Scenario, outcome: Outcome, broken: [Rule]) -> Text {
  var text = ""
  for server in 0..scenario.servers.size {
    text.add("{heading(scenario, server)}\n{timeline(scenario, outcome, server)}\n")
  }

  submitted = scenario.events.count(event => event.action is :submit(_))
  text.add(
    "{if outcome.is_stalled { "Stalled" } else { "Settled" }} at {seconds(outcome.ended_at)}"
  )
  text.add(
    " with seed {scenario.seed}. Entries confirmed: {outcome.cluster.desk.confirmed.size} of {submitted}.\n"
  )
  for rule in Rule.all {
    text.add("{if broken.has(rule) { "BROKEN" } else { "ok" }}: {rule.wording}\n")
  }

  text
}

fn heading(scenario: Scenario, id: ServerId) -> Text {
  server = scenario.servers[id]
  var text = "== {server.name}, starting with moderation"
  for section in server.sections.sorted() { text.add(", {scenario.streams[section]}") }
  printf.replace_control_chars(text)
}

fn timeline(scenario: Scenario, outcome: Outcome, server: ServerId) -> Text {
  feed = outcome.cluster.servers[server].merge.feed
  comments = fates(feed)
  takedowns = count_takedowns(comments, outcome.merge_times(server))
  put_up = count_put_up(comments)
  var rows = List<List<Text>>()
  for sight in outcome.timelines[server] {
    match sight {
      :hold_up(hold_up) => if describe_length(hold_up, outcome) is some(length) {
        rows.push(hold_up_row(scenario, hold_up, length))
      }
      :delivery(index, at) => {
        delivery = feed[index]
        stream = scenario.streams[delivery.position.stream]
        for i, entry in delivery.batch {
          place = Place { delivery: index, index: i }
          var words = describe_entry(scenario, entry, comments.get(place))
          if takedowns.get(place) is some(takedown) {
            words.add(" ({takedown.count} taken down here, up for {seconds(takedown.longest)})")
          }

          if put_up.get(place) is some(count) { words.add(" ({count} put up here)") }
          rows.push([seconds(at), "round {delivery.position.round}", stream, words])
        }
      }
    }
  }

  if rows.is_empty() { "(no entries)\n" } else { unicode.format_table(rows, [:right]) }
}

// How many comments a removal took down on one server, and the longest that one had been up.
data Takedown { count: Size = 0, longest: Duration = 0s }

fn count_takedowns(comments: Map<Place, Fate>, merge_times: [Time]) -> Map<Place, Takedown> {
  var takedowns = Map<Place, Takedown>()
  for place, fate in comments {
    (since, removal) = match fate {
      :taken_down(by) => (place, by)
      :put_up(pardon, some(by)) => (pardon, by)
      :up | :hidden | :put_up(_, none) | :removed => continue
    }

    up_for = merge_times[removal.delivery] - merge_times[since.delivery]
    edit takedown = takedowns.get_or_insert(removal, Takedown {})
    takedown = Takedown { count: takedown.count + 1, longest: max(takedown.longest, up_for) }
  }

  takedowns
}

// How many comments each pardon put up on one server.
fn count_put_up(comments: Map<Place, Fate>) -> Map<Place, Int> {
  var counts = Map<Place, Int>()
  for _, fate in comments {
    if fate is :put_up(pardon, _) { counts.increment(pardon) }
  }

  counts
}

// This is none for a hold-up that had hardly begun when the run settled.
fn describe_length(hold_up: HoldUp, outcome: Outcome) -> Text? {
  if hold_up.until <= outcome.ended_at { return seconds(hold_up.until - hold_up.from) }
  if outcome.is_stalled { return "to the end" }
  so_far = outcome.ended_at - hold_up.from
  if so_far < 1ms { none } else { seconds(so_far) }
}

fn hold_up_row(scenario: Scenario, hold_up: HoldUp, length: Str) -> List<Text> {
  HoldUp { from, stream, first_round, last_round, cause, .. } = hold_up
  rounds = if first_round == last_round {
    "round {first_round}"
  } else {
    "rounds {first_round}-{last_round}"
  }

  words = "... held up {length}: {describe_cause(scenario, cause)}"
  [seconds(from), rounds, scenario.streams[stream], words]
}

fn describe_cause(scenario: Scenario, cause: Cause) -> Text {
  match cause {
    :server_down => "this server is down"
    :server_cut_off => "this server is cut off"
    :no_majority(reachable) =>
      "no majority, with {reachable} of {scenario.replicas} replicas in reach"
    :no_leader => "the stream has no leader"
    :awaiting_votes => "the leader is waiting for votes"
    :in_transit => "committed, but not here yet"
  }
}

fn describe_entry(scenario: Scenario, entry: Entry, fate: Fate?) -> Text {
  match entry.content {
    :comment(comment) if fate == :removed => "[removed] {comment.author}: {comment.text}"
    :comment(comment) if fate?.is_marked_hidden() == true =>
      "[hidden] {comment.author}: {comment.text}"
    :comment(comment) => "{comment.author}: {comment.text}"
    :ban(author) => "{author} is banned"
    :unban(author) => "{author}'s ban is lifted"
    :pardon(author) => "{author} is pardoned"
    :removal(removal) => describe_removal(removal)
    :change(change) => {
      verb = if change.subscribes { "subscribes to" } else { "leaves" }
      "{scenario.servers[change.server].name} {verb} {scenario.streams[change.section]}"
    }
  }
}

fn describe_removal(removal: Removal) -> Text {
  Removal { author, first, last } = removal
  if first == last {
    "{author} #{first} is removed"
  } else {
    "{author} #{first}-{last} are removed"
  }
}

fn seconds(time: Time) -> Text { "{time.seconds()}.{(time.ms() % 1000).zero_pad(3)}s" }
