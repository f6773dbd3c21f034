// Checks a finished run against the rules. It works from the logs and the feeds alone, and shares
// no logic with the merge.
import ./entries {
  Batch, Comment, CommentNumber, Content, Entry, EntryId, Round, ServerId, StreamId, moderation,
}
import ./fates { fates }
import ./lookout { Lookout }
import ./merge { Merge, Position }
import ./scenario { Scenario }
import ./simulation { Outcome }

pub table Rule     | wording: Str {
  same_order       | "servers order the entries they share identically"
  no_passing       | "no stream was passed over without a committed skip"
  exactly_once     | "each subscriber got its entries exactly once"
  replicas_agree   | "the replicas of each stream agree"
  none_lost        | "no confirmed entry was lost, and none was made up"
  bans_hide        | "a comment is hidden just if its author was banned when it came"
  not_backdated    | "no entry is in a round that closed before it was sent"
  changes_in_order | "the changes to each subscription kept their order"
  bans_in_order    | "each author's bans and liftings kept their order"
  removals_hold    | "a comment is removed just if its removal has been merged"
}

pub data Feed {
  entries: List<Entry>,
  hidden: Set<EntryId> = Set(),  // The comments that were marked so when they came.
  put_up: Set<EntryId> = Set(),  // Those of them that a pardon put up.
  removed: Set<EntryId> = Set(),  // These were marked when they came too.
  taken_down: Set<EntryId> = Set(),  // Any other comment is up.
  end: Position,  // The first position that the server hasn't merged.
  has_passed_early: Bool,  // As seen during the run, since the logs may have caught up by now.
}

fn Feed.of(merge: Merge, lookout: Lookout) -> Feed {
  var feed = Feed {
    entries: merge.feed.flat_map(each => copy each.batch),
    end: merge.next,
    has_passed_early: lookout.has_passed_early,
  }

  for place, fate in fates(merge.feed) {
    id = merge.feed[place.delivery].batch[place.index].id
    match fate {
      :up => {}
      :taken_down(_) => feed.taken_down.add(id)
      :hidden => feed.hidden.add(id)
      :put_up(_, taken_down_by) => {
        feed.hidden.add(id)
        feed.put_up.add(id)
        if taken_down_by is not none { feed.taken_down.add(id) }
      }
      :removed => feed.removed.add(id)
    }
  }

  feed
}

pub data Evidence {
  logs: List<List<List<Batch>>>,  // By stream, replica and round.
  feeds: List<Feed>,
  confirmed: Set<EntryId>,
}

pub fn Evidence.of(outcome: Outcome) -> Evidence {
  cluster = outcome.cluster
  Evidence {
    logs: cluster.streams.map(stream => stream.replicas.map(replica => copy replica.log.rounds)),
    feeds: cluster.servers.map(server => {
      Feed.of(server.merge, outcome.lookouts[server.merge.server])
    }),
    confirmed: cluster.desk.confirmed,
  }
}

pub fn Evidence.broken_rules(self, scenario: Scenario) -> List<Rule> {
  var broken = Set<Rule>()
  for server, feed in @feeds {
    if not is_in_same_order(feed, @feeds[..server]) { broken.add(:same_order) }
    if feed.has_passed_early { broken.add(:no_passing) }
    match @owed_to(server, scenario.servers[server].sections) {
      none => broken.add(:no_passing)
      some(owed) => if owed != feed.entries or has_repeat(feed.entries) {
        broken.add(:exactly_once)
      }
    }
  }

  if not @logs.all(copies_agree) { broken.add(:replicas_agree) }
  if not @logs_match(scenario) { broken.add(:none_lost) }
  if not (@hides_rightly() and @pardons_rightly()) { broken.add(:bans_hide) }
  if @has_backdated_entry(scenario) { broken.add(:not_backdated) }
  if not @keeps_order(scenario, subscription_changed) { broken.add(:changes_in_order) }
  if not @keeps_order(scenario, author_ruled_on) or @has_early_pardon(scenario) {
    broken.add(:bans_in_order)
  }

  if not @removes_rightly() { broken.add(:removals_hold) }
  Rule.all.filter(rule => broken.has(rule))
}

fn is_in_same_order(feed: Feed, others: [Feed]) -> Bool {
  var places = Map<EntryId, Int>()
  for place, entry in feed.entries { places[entry.id] = place }
  others.all(other => other.entries.filter_map(entry => places.get(entry.id)).is_sorted())
}

fn has_repeat(entries: [Entry]) -> Bool {
  Set.of(entries.map(entry => entry.id)).size < entries.size
}

fn longest(copies: [List<Batch>]) -> [Batch] {
  copies.max_by(log => log.size) else panic("a stream has a replica")
}

fn copies_agree(copies: List<List<Batch>>) -> Bool {
  whole = longest(copies)
  copies.all(log => log == whole[..log.size])
}

// What the logs say that a server should have, as far as it got. Returns none if it got past a
// round that a stream it followed never committed.
fn Evidence.owed_to(self, server: ServerId, first_sections: [StreamId]) -> List<Entry>? {
  var lookout = Lookout.new(server, @logs.size, first_sections)
  owed = lookout.follow(@feeds[server].end, turn => longest(@logs[turn.stream]).get(turn.round))
  if lookout.has_passed_early { none } else { owed }
}

// Whether the logs hold every confirmed entry, and only entries that were sent to them.
fn Evidence.logs_match(self, scenario: Scenario) -> Bool {
  var logged = Set<EntryId>()
  for stream, copies in @logs {
    for batch in longest(copies) {
      for entry in batch {
        if scenario.entry(entry.id) != entry or entry.content.stream() != stream { return false }
        logged.add(entry.id)
      }
    }
  }

  logged.has_all(@confirmed)
}

// A ban or a lifting.
data Ruling { round: Round, is_ban: Bool }

// This goes by the rounds in the logs, and not by the order of any feed.
fn Evidence.hides_rightly(self) -> Bool {
  var rulings = Map<Text, List<Ruling>>(), too_late = Set<EntryId>()
  for round, batch in longest(@logs[moderation]) {
    for entry in batch {
      if entry.content is :ban(author) | :unban(author) | :pardon(author) {
        rulings.get_or_insert(author, []).push(Ruling { round, is_ban: entry.content is :ban(_) })
      }
    }
  }

  for copies in @logs {
    for round, batch in longest(copies) {
      for entry in batch {
        :comment(comment) = entry.content else continue
        theirs = rulings.get(comment.author) else continue
        so_far = theirs[..theirs.partition_point(ruling => ruling.round <= round)]
        if so_far.last() is some(last) and last.is_ban { too_late.add(entry.id) }
      }
    }
  }

  @feeds.all(feed => feed.entries.all(entry => {
    feed.hidden.has(entry.id) == (too_late.has(entry.id) and not feed.removed.has(entry.id))
  }))
}

// An entry's round in moderation's log, and its index in that round.
type Spot = (Round, Size)

data Lifting { spot: Spot, is_pardon: Bool }

// A hidden comment is put up just if the server has merged a pardon that's due to it.
fn Evidence.pardons_rightly(self) -> Bool {
  due = @pardon_rounds()
  @feeds.all(feed => feed.entries.all(entry => {
    is_pardoned = due.get(entry.id) is some(round) and feed.has_merged_moderation(round)
    feed.put_up.has(entry.id) == (is_pardoned and feed.hidden.has(entry.id))
  }))
}

// For each comment whose author's next lifting is a pardon, and comes before any removal of it, the
// round of that pardon.
fn Evidence.pardon_rounds(self) -> Map<EntryId, Round> {
  var liftings = Map<Text, List<Lifting>>(), rounds = Map<EntryId, Round>()
  for round, batch in longest(@logs[moderation]) {
    for index, entry in batch {
      if entry.content is :unban(author) | :pardon(author) {
        lifting = Lifting { spot: (round, index), is_pardon: entry.content is :pardon(_) }
        liftings.get_or_insert(author, []).push(lifting)
      }
    }
  }

  removals = RemovalSpots.of(longest(@logs[moderation]))
  for copies in @logs {
    for came_in, batch in longest(copies) {
      for entry in batch {
        :comment(comment) = entry.content else continue
        theirs = liftings.get(comment.author) else continue
        next = theirs.get(theirs.partition_point(each => each.spot.0 <= came_in)) else continue
        is_too_late = removals.first_for(comment) is some(removal) and removal < next.spot
        if next.is_pardon and not is_too_late { rounds[entry.id] = next.spot.0 }
      }
    }
  }

  rounds
}

fn Feed.has_merged_moderation(self, round: Round) -> Bool {
  (round, moderation) < (@end.round, @end.stream)
}

// The rounds in which a comment and its first removal were committed.
data Lifetime { came_in: Round, removed_in: Round }

// This goes by the rounds in the logs too.
fn Evidence.removes_rightly(self) -> Bool {
  removals = RemovalSpots.of(longest(@logs[moderation]))
  var lifetimes = Map<EntryId, Lifetime>()
  for copies in @logs {
    for came_in, batch in longest(copies) {
      for entry in batch {
        if entry.content is :comment(comment) and removals.first_for(comment) is some(spot) {
          lifetimes[entry.id] = Lifetime { came_in, removed_in: spot.0 }
        }
      }
    }
  }

  @feeds.all(feed => feed.entries.all(entry => feed.keeps_to(entry.id, lifetimes.get(entry.id))))
}

fn Feed.keeps_to(self, id: EntryId, lifetime: Lifetime?) -> Bool {
  Lifetime { came_in, removed_in } =
    lifetime else return not @removed.has(id) and not @taken_down.has(id)
  was_up = came_in < removed_in and (not @hidden.has(id) or @put_up.has(id))
  is_merged = @has_merged_moderation(removed_in)
  @removed.has(id) == (removed_in <= came_in) and @taken_down.has(id) == (was_up and is_merged)
}

// A removal of an author's comments from the first to this one.
data Sweep { last: CommentNumber, spot: Spot }

data RemovalSpots {
  singles: Map<(Text, CommentNumber), Spot> = Map(),
  sweeps: Map<Text, List<Sweep>> = Map(),  // Each reaches further than the one before it.
}

fn RemovalSpots.of(log: [Batch]) -> RemovalSpots {
  var spots = RemovalSpots {}
  for round, batch in log {
    for index, entry in batch {
      :removal(removal) = entry.content else continue
      if removal.first == removal.last {
        _ = spots.singles.get_or_insert((removal.author, removal.last), (round, index))
        continue
      }

      edit sweeps = spots.sweeps.get_or_insert(removal.author, [])
      if sweeps.last() is some(furthest) and furthest.last >= removal.last { continue }
      sweeps.push(Sweep { last: removal.last, spot: (round, index) })
    }
  }

  spots
}

fn RemovalSpots.first_for(self, comment: Comment) -> Spot? {
  single = @singles.get((comment.author, comment.number))
  sweeps = @sweeps.get(comment.author) else return single
  sweep = sweeps.get(sweeps.partition_point(each => each.last < comment.number)) else return single
  if single is some(spot) and spot < sweep.spot { spot } else { sweep.spot }
}

fn Evidence.has_backdated_entry(self, scenario: Scenario) -> Bool {
  for copies in @logs {
    for round, batch in longest(copies) {
      closed_at = scenario.round * (round + 1)
      if batch.any(entry => scenario.events.get(entry.id) is some(sent) and sent.at >= closed_at) {
        return true
      }
    }
  }

  false
}

// The log may lack the last entries about a subject, but none before one that it has.
fn Evidence.keeps_order<K: Key + Owned + Copy>(
  self,
  scenario: Scenario,
  subject: fn(Content) -> K?,
) -> Bool {
  sent = List.filled_by(scenario.events.size, id => id).filter_map(id => scenario.entry(id))
  asked = ids_by_subject(sent, subject)
  logged = ids_by_subject(longest(@logs[moderation]).flat_map(batch => copy batch), subject)
  logged.all((key, ids) => asked.get(key) is some(all) and all.first_items(ids.size) == ids)
}

// Whether a pardon is in the log ahead of a removal of its author's that was asked for before it.
fn Evidence.has_early_pardon(self, scenario: Scenario) -> Bool {
  var unseen = Map<Text, Deque<EntryId>>(), seen = Set<EntryId>()
  for id, event in scenario.events {
    if event.action is :submit(:removal(removal)) {
      unseen.get_or_insert(removal.author, Deque()).push_back(id)
    }
  }

  for batch in longest(@logs[moderation]) {
    for entry in batch {
      seen.add(entry.id)
      :pardon(author) = entry.content else continue
      edit removals = unseen.get(author) else continue
      while removals.first() is some(id) and seen.has(id) { removals.pop_front() }
      if removals.first() is some(id) and id < entry.id { return true }
    }
  }

  false
}

fn ids_by_subject<K: Key + Owned + Copy>(
  entries: [Entry],
  subject: fn(Content) -> K?,
) -> Map<K, List<EntryId>> {
  var ids = Map<K, List<EntryId>>()
  for entry in entries {
    if subject(entry.content) is some(key) { ids.get_or_insert(key, []).push(entry.id) }
  }

  ids
}

fn subscription_changed(content: Content) -> (ServerId, StreamId)? {
  if content is :change(change) { (change.server, change.section) } else { none }
}

fn author_ruled_on(content: Content) -> Text? {
  if content is :ban(author) | :unban(author) | :pardon(author) { author } else { none }
}
