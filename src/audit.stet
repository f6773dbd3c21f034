// Checks a finished run against the rules. It works from the logs and the feeds alone, and shares
// no logic with the merge.
import ./bans { hidden_comments }
import ./entries { Batch, Content, Entry, EntryId, Round, ServerId, StreamId, moderation }
import ./lookout { Lookout }
import ./merge { Position }
import ./scenario { Scenario }
import ./simulation { Outcome }

pub table Rule     | wording: Str {
  same_order       | "servers order the entries they share identically"
  no_passing       | "no stream was passed over without a committed skip"
  exactly_once     | "each subscriber got its entries exactly once"
  replicas_agree   | "the replicas of each stream agree"
  none_lost        | "no confirmed entry was lost, and none was made up"
  bans_hide        | "a comment is hidden just if its author was banned when it came"
  not_backdated    | "no entry is in a round that closed before it was sent"
  changes_in_order | "the changes to each subscription kept their order"
  bans_in_order    | "each author's bans and liftings kept their order"
}

pub data Feed {
  entries: List<Entry>,
  hidden: Set<EntryId>,
  end: Position,           // The first position that the server hasn't merged.
  has_passed_early: Bool,  // As seen during the run, since the logs may have caught up by now.
}

pub data Evidence {
  logs: List<List<List<Batch>>>,  // By stream, replica and round.
  feeds: List<Feed>,
  confirmed: Set<EntryId>,
}

pub fn Evidence.of(outcome: Outcome) -> Evidence {
  cluster = outcome.cluster
  Evidence {
    logs: cluster.streams.map(stream => stream.replicas.map(replica => copy replica.log.rounds)),
    feeds: cluster.servers.map(server => {
      Feed {
        entries: server.merge.feed.flat_map(each => copy each.batch),
        hidden: hidden_comments(server.merge.feed),
        end: server.merge.next,
        has_passed_early: outcome.lookouts[server.merge.server].has_passed_early,
      }
    }),
    confirmed: cluster.desk.confirmed,
  }
}

pub fn Evidence.broken_rules(self, scenario: Scenario) -> List<Rule> {
  var broken = Set<Rule>()
  for server, feed in @feeds {
    if not is_in_same_order(feed, @feeds[..server]) { broken.add(:same_order) }
    if feed.has_passed_early { broken.add(:no_passing) }
    match @owed_to(server, scenario.servers[server].sections) {
      none => broken.add(:no_passing)
      some(owed) => if owed != feed.entries or has_repeat(feed.entries) {
        broken.add(:exactly_once)
      }
    }
  }

  if not @logs.all(copies_agree) { broken.add(:replicas_agree) }
  if not @logs_match(scenario) { broken.add(:none_lost) }
  if not @hides_rightly() { broken.add(:bans_hide) }
  if @has_backdated_entry(scenario) { broken.add(:not_backdated) }
  if not @keeps_order(scenario, subscription_changed) { broken.add(:changes_in_order) }
  if not @keeps_order(scenario, author_ruled_on) { broken.add(:bans_in_order) }
  Rule.all.filter(rule => broken.has(rule))
}

fn is_in_same_order(feed: Feed, others: [Feed]) -> Bool {
  var places = Map<EntryId, Int>()
  for place, entry in feed.entries { places[entry.id] = place }
  others.all(other => other.entries.filter_map(entry => places.get(entry.id)).is_sorted())
}

fn has_repeat(entries: [Entry]) -> Bool {
  Set.of(entries.map(entry => entry.id)).size < entries.size
}

fn longest(copies: [List<Batch>]) -> [Batch] {
  copies.max_by(log => log.size) else panic("a stream has a replica")
}

fn copies_agree(copies: List<List<Batch>>) -> Bool {
  whole = longest(copies)
  copies.all(log => log == whole[..log.size])
}

// What the logs say that a server should have, as far as it got. Returns none if it got past a
// round that a stream it followed never committed.
fn Evidence.owed_to(self, server: ServerId, first_sections: [StreamId]) -> List<Entry>? {
  var lookout = Lookout.new(server, @logs.size, first_sections)
  owed = lookout.follow(@feeds[server].end, turn => longest(@logs[turn.stream]).get(turn.round))
  if lookout.has_passed_early { none } else { owed }
}

// Whether the logs hold every confirmed entry, and only entries that were sent to them.
fn Evidence.logs_match(self, scenario: Scenario) -> Bool {
  var logged = Set<EntryId>()
  for stream, copies in @logs {
    for batch in longest(copies) {
      for entry in batch {
        if scenario.entry(entry.id) != entry or entry.content.stream() != stream { return false }
        logged.add(entry.id)
      }
    }
  }

  logged.has_all(@confirmed)
}

// A ban or a lifting.
data Ruling { round: Round, is_ban: Bool }

// This goes by the rounds in the logs, and not by the order of any feed.
fn Evidence.hides_rightly(self) -> Bool {
  var rulings = Map<Text, List<Ruling>>(), too_late = Set<EntryId>()
  for round, batch in longest(@logs[moderation]) {
    for entry in batch {
      if entry.content is :ban(author) | :unban(author) {
        rulings.get_or_insert(author, []).push(Ruling { round, is_ban: entry.content is :ban(_) })
      }
    }
  }

  for copies in @logs {
    for round, batch in longest(copies) {
      for entry in batch {
        :comment(comment) = entry.content else continue
        theirs = rulings.get(comment.author) else continue
        so_far = theirs[..theirs.partition_point(ruling => ruling.round <= round)]
        if so_far.last() is some(last) and last.is_ban { too_late.add(entry.id) }
      }
    }
  }

  @feeds.all(feed => feed.entries.all(entry => feed.hidden.has(entry.id) == too_late.has(entry.id)))
}

fn Evidence.has_backdated_entry(self, scenario: Scenario) -> Bool {
  for copies in @logs {
    for round, batch in longest(copies) {
      closed_at = scenario.round * (round + 1)
      if batch.any(entry => scenario.events.get(entry.id) is some(sent) and sent.at >= closed_at) {
        return true
      }
    }
  }

  false
}

// The log may lack the last entries about a subject, but none before one that it has.
fn Evidence.keeps_order<K: Key + Owned + Copy>(
  self,
  scenario: Scenario,
  subject: fn(Content) -> K?,
) -> Bool {
  sent = List.filled_by(scenario.events.size, id => id).filter_map(id => scenario.entry(id))
  asked = ids_by_subject(sent, subject)
  logged = ids_by_subject(longest(@logs[moderation]).flat_map(batch => copy batch), subject)
  logged.all((key, ids) => asked.get(key) is some(all) and all.first_items(ids.size) == ids)
}

fn ids_by_subject<K: Key + Owned + Copy>(
  entries: [Entry],
  subject: fn(Content) -> K?,
) -> Map<K, List<EntryId>> {
  var ids = Map<K, List<EntryId>>()
  for entry in entries {
    if subject(entry.content) is some(key) { ids.get_or_insert(key, []).push(entry.id) }
  }

  ids
}

fn subscription_changed(content: Content) -> (ServerId, StreamId)? {
  if content is :change(change) { (change.server, change.section) } else { none }
}

fn author_ruled_on(content: Content) -> Text? {
  if content is :ban(author) | :unban(author) { author } else { none }
}
