// Puts into words what's up on each server at one moment of a finished run.
import printf
import unicode
import ./entries { Comment, ServerId }
import ./fates { comments_up }
import ./protocol { Time }
import ./removals { FirstRemovals }
import ./scenario { Scenario }
import ./simulation { Outcome }

pub fn pages(scenario: Scenario, outcome: Outcome, time: Time) -> Text {
  asked = removals_asked(scenario)
  var blocks = List<Text>()
  for id, server in scenario.servers {
    lines = up_at(outcome, id, time).map(comment => {
      is_pending = asked.get(comment) is some(asked_at) and asked_at <= time
      describe(scenario, comment, is_pending)
    })

    blocks.push("== {printf.replace_control_chars(server.name)}\n{as_shown(lines)}")
  }

  blocks.join("\n")
}

fn removals_asked(scenario: Scenario) -> FirstRemovals<Time> {
  var asked = FirstRemovals<Time>()
  for event in scenario.events {
    if event.action is :submit(:removal(removal)) { asked.add(removal, event.at) }
  }

  asked
}

// A feed only grows, so what a server had at an earlier time is the start of what it has now.
fn up_at(outcome: Outcome, server: ServerId, time: Time) -> List<Comment> {
  merged = outcome.merge_times(server).count(at => at <= time)
  comments_up(outcome.cluster.servers[server].merge.feed[..merged])
}

fn describe(scenario: Scenario, comment: Comment, is_pending: Bool) -> Text {
  Comment { section, author, number, text } = comment
  mark = if is_pending { "[removal pending] " } else { "" }
  "{mark}{author} #{number} in {scenario.streams[section]}: {text}"
}

// A table of one column makes the text safe for a terminal in the same way as a feed's.
fn as_shown(lines: [Text]) -> Text {
  if lines.is_empty() { return "(no comments)\n" }
  unicode.format_table(lines.map(line => [line]), [])
}
