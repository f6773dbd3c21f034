// Checks a finished run against the rules. It works from the logs and the feeds alone, and shares
// no logic with the merge.
import ./entries { Batch, Content, Entry, EntryId, Round, ServerId, StreamId, moderation }
import ./fates { fates }
import ./lookout { Lookout }
import ./merge { Merge, Position }
import ./scenario { Scenario }
import ./simulation { Outcome }
import ./standings { Standing, standings }

pub table Rule     | wording: Str {
  same_order       | "servers order the entries they share identically"
  no_passing       | "no stream was passed over without a committed skip"
  exactly_once     | "each subscriber got its entries exactly once"
  replicas_agree   | "the replicas of each stream agree"
  none_lost        | "no confirmed entry was lost, and none was made up"
  bans_hide        | "a comment is hidden just if its author was banned when it came"
  not_backdated    | "no entry is in a round that closed before it was sent"
  changes_in_order | "the changes to each subscription kept their order"
  bans_in_order    | "each author's bans and liftings kept their order"
  removals_hold    | "a comment is removed just if its removal has been merged"
}

pub data Feed {
  entries: List<Entry>,
  hidden: Set<EntryId> = Set(),  // The comments that were marked so when they came.
  put_up: Set<EntryId> = Set(),  // Those of them that a pardon put up.
  removed: Set<EntryId> = Set(),  // These were marked when they came too.
  taken_down: Set<EntryId> = Set(),  // Any other comment is up.
  end: Position,  // The first position that the server hasn't merged.
  has_passed_early: Bool,  // As seen during the run, since the logs may have caught up by now.
}

fn Feed.of(merge: Merge, lookout: Lookout) -> Feed {
  var feed = Feed {
    entries: merge.feed.flat_map(each => copy each.batch),
    end: merge.next,
    has_passed_early: lookout.has_passed_early,
  }

  for place, fate in fates(merge.feed) {
    id = merge.feed[place.delivery].batch[place.index].id
    match fate {
      :up => {}
      :taken_down(_) => feed.taken_down.add(id)
      :hidden => feed.hidden.add(id)
      :put_up(_, taken_down_by) => {
        feed.hidden.add(id)
        feed.put_up.add(id)
        if taken_down_by is not none { feed.taken_down.add(id) }
      }
      :removed => feed.removed.add(id)
    }
  }

  feed
}

pub data Evidence {
  logs: List<List<List<Batch>>>,  // By stream, replica and round.
  feeds: List<Feed>,
  confirmed: Set<EntryId>,
}

pub fn Evidence.of(outcome: Outcome) -> Evidence {
  cluster = outcome.cluster
  Evidence {
    logs: cluster.streams.map(stream => stream.replicas.map(replica => copy replica.log.rounds)),
    feeds: cluster.servers.map(server => {
      Feed.of(server.merge, outcome.lookouts[server.merge.server])
    }),
    confirmed: cluster.desk.confirmed,
  }
}

pub fn Evidence.broken_rules(self, scenario: Scenario) -> List<Rule> {
  var broken = Set<Rule>()
  for server, feed in @feeds {
    if not is_in_same_order(feed, @feeds[..server]) { broken.add(:same_order) }
    if feed.has_passed_early { broken.add(:no_passing) }
    match @owed_to(server, scenario.servers[server].sections) {
      none => broken.add(:no_passing)
      some(owed) => if owed != feed.entries or has_repeat(feed.entries) {
        broken.add(:exactly_once)
      }
    }
  }

  if not @logs.all(copies_agree) { broken.add(:replicas_agree) }
  if not @logs_match(scenario) { broken.add(:none_lost) }
  by_id = standings(@logs.map(copies => longest(copies)))
  if not @feeds.all(feed => feed.hides_rightly(by_id)) { broken.add(:bans_hide) }
  if @has_backdated_entry(scenario) { broken.add(:not_backdated) }
  if not @keeps_order(scenario, subscription_changed) { broken.add(:changes_in_order) }
  if not @keeps_order(scenario, author_ruled_on) or @has_early_pardon(scenario) {
    broken.add(:bans_in_order)
  }

  if not @feeds.all(feed => feed.removes_rightly(by_id)) { broken.add(:removals_hold) }
  Rule.all.filter(rule => broken.has(rule))
}

fn is_in_same_order(feed: Feed, others: [Feed]) -> Bool {
  var places = Map<EntryId, Int>()
  for place, entry in feed.entries { places[entry.id] = place }
  others.all(other => other.entries.filter_map(entry => places.get(entry.id)).is_sorted())
}

fn has_repeat(entries: [Entry]) -> Bool {
  Set.of(entries.map(entry => entry.id)).size < entries.size
}

fn longest(copies: [List<Batch>]) -> [Batch] {
  copies.max_by(log => log.size) else panic("a stream has a replica")
}

fn copies_agree(copies: List<List<Batch>>) -> Bool {
  whole = longest(copies)
  copies.all(log => log == whole[..log.size])
}

// What the logs say that a server should have, as far as it got. Returns none if it got past a
// round that a stream it followed never committed.
fn Evidence.owed_to(self, server: ServerId, first_sections: [StreamId]) -> List<Entry>? {
  var lookout = Lookout.new(server, @logs.size, first_sections)
  owed = lookout.follow(@feeds[server].end, turn => longest(@logs[turn.stream]).get(turn.round))
  if lookout.has_passed_early { none } else { owed }
}

// Whether the logs hold every confirmed entry, and only entries that were sent to them.
fn Evidence.logs_match(self, scenario: Scenario) -> Bool {
  var logged = Set<EntryId>()
  for stream, copies in @logs {
    for batch in longest(copies) {
      for entry in batch {
        if scenario.entry(entry.id) != entry or entry.content.stream() != stream { return false }
        logged.add(entry.id)
      }
    }
  }

  logged.has_all(@confirmed)
}

// A comment is hidden just if its author was banned when it came, unless it's marked as removed.
// It's then put up just if the server has merged a pardon that's due to it.
fn Feed.hides_rightly(self, by_id: Map<EntryId, Standing>) -> Bool {
  @entries.all(entry => {
    standing = by_id.get(entry.id) else Standing {}
    is_hidden = @hidden.has(entry.id)
    is_pardoned = standing.pardoned_in is some(round) and @has_merged_moderation(round)
    is_hidden == (standing.is_banned and not @removed.has(entry.id))
      and @put_up.has(entry.id) == (is_hidden and is_pardoned)
  })
}

// A comment is marked as removed just if its removal came first. It's taken down just if it was up,
// and the server has merged a later removal.
fn Feed.removes_rightly(self, by_id: Map<EntryId, Standing>) -> Bool {
  @entries.all(entry => {
    standing = by_id.get(entry.id) else Standing {}
    was_up = not @hidden.has(entry.id) or @put_up.has(entry.id)
    is_due_down = standing.removal is :came_later(round) and @has_merged_moderation(round)
    @removed.has(entry.id) == (standing.removal == :came_first)
      and @taken_down.has(entry.id) == (was_up and is_due_down)
  })
}

fn Feed.has_merged_moderation(self, round: Round) -> Bool {
  (round, moderation) < (@end.round, @end.stream)
}

fn Evidence.has_backdated_entry(self, scenario: Scenario) -> Bool {
  for copies in @logs {
    for round, batch in longest(copies) {
      closed_at = scenario.round * (round + 1)
      if batch.any(entry => scenario.events.get(entry.id) is some(sent) and sent.at >= closed_at) {
        return true
      }
    }
  }

  false
}

// The log may lack the last entries about a subject, but none before one that it has.
fn Evidence.keeps_order<K: Key + Owned + Copy>(
  self,
  scenario: Scenario,
  subject: fn(Content) -> K?,
) -> Bool {
  sent = List.filled_by(scenario.events.size, id => id).filter_map(id => scenario.entry(id))
  asked = ids_by_subject(sent, subject)
  logged = ids_by_subject(longest(@logs[moderation]).flat_map(batch => copy batch), subject)
  logged.all((key, ids) => asked.get(key) is some(all) and all.first_items(ids.size) == ids)
}

// Whether a pardon is in the log ahead of a removal of its author's that was asked for before it.
fn Evidence.has_early_pardon(self, scenario: Scenario) -> Bool {
  var unseen = Map<Text, Deque<EntryId>>(), seen = Set<EntryId>()
  for id, event in scenario.events {
    if event.action is :submit(:removal(removal)) {
      unseen.get_or_insert(removal.author, Deque()).push_back(id)
    }
  }

  for batch in longest(@logs[moderation]) {
    for entry in batch {
      seen.add(entry.id)
      :pardon(author) = entry.content else continue
      edit removals = unseen.get(author) else continue
      while removals.first() is some(id) and seen.has(id) { removals.pop_front() }
      if removals.first() is some(id) and id < entry.id { return true }
    }
  }

  false
}

fn ids_by_subject<K: Key + Owned + Copy>(
  entries: [Entry],
  subject: fn(Content) -> K?,
) -> Map<K, List<EntryId>> {
  var ids = Map<K, List<EntryId>>()
  for entry in entries {
    if subject(entry.content) is some(key) { ids.get_or_insert(key, []).push(entry.id) }
  }

  ids
}

fn subscription_changed(content: Content) -> (ServerId, StreamId)? {
  if content is :change(change) { (change.server, change.section) } else { none }
}

fn author_ruled_on(content: Content) -> Text? {
  if content is :ban(author) | :unban(author) | :pardon(author) { author } else { none }
}
