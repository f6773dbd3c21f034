// Checks a finished run against the rules. The feeds, with the fates that the program gave their
// comments, are compared with the logs, and the logs with what the scenario asked for. What they
// should hold is worked out here, in lookout.stet and in standings.stet, which share no logic with
// the merge, the fates or the desk.
import ./entries { Batch, Content, Entry, EntryId, Round, ServerId, StreamId, moderation }
import ./fates { fates }
import ./lookout { Lookout }
import ./merge { Merge, Position }
import ./scenario { Scenario }
import ./simulation { Outcome }
import ./standings { Standing, standings }

pub table Rule     | wording: Str {
  same_order       | "servers order the entries they share identically"
  no_passing       | "no stream was passed over without a committed skip"
  exactly_once     | "each subscriber got its entries exactly once"
  replicas_agree   | "the replicas of each stream agree"
  none_lost        | "no confirmed entry was lost, and none was made up"
  bans_hide        | "a comment is hidden just if its author was banned when it came"
  not_backdated    | "no entry is in a round that closed before it was sent"
  changes_in_order | "the changes to each subscription kept their order"
  bans_in_order    | "each author's bans and liftings kept their order"
  removals_hold    | "a comment is removed just if its removal has been merged"
}

pub data Feed {
  entries: List<Entry>,
  hidden: Set<EntryId> = Set(),  // The comments that were marked so when they came.
  put_up: Set<EntryId> = Set(),  // Those of them that a pardon put up.
  removed: Set<EntryId> = Set(),  // These were marked when they came too.
  taken_down: Set<EntryId> = Set(),  // Any other comment is up.
  end: Position,  // The first position that the server hasn't merged.
  has_passed_early: Bool,  // As seen during the run, since the logs may have caught up by now.
}

fn Feed.of(merge: Merge, lookout: Lookout) -> Feed {
  var feed = Feed {
    entries: merge.feed.flat_map(each => copy each.batch),
    end: merge.next,
    has_passed_early: lookout.has_passed_early,
  }

  for place, fate in fates(merge.feed) {
    id = merge.feed[place.delivery].batch[place.index].id
    match fate {
      :up => {}
      :taken_down(_) => feed.taken_down.add(id)
      :hidden => feed.hidden.add(id)
      :put_up(_, taken_down_by) => {
        feed.hidden.add(id)
        feed.put_up.add(id)
        if taken_down_by is not none { feed.taken_down.add(id) }
      }
      :removed => feed.removed.add(id)
    }
  }

  feed
}

pub data Evidence {
  logs: List<List<List<Batch>>>,  // By stream, replica and round.
  feeds: List<Feed>,
  confirmed: Set<EntryId>,
}

pub fn Evidence.of(outcome: Outcome) -> Evidence {
  cluster = outcome.cluster
  Evidence {
    logs: cluster.streams.map(stream => stream.replicas.map(replica => copy replica.log.rounds)),
    feeds: cluster.servers.map(server => {
      Feed.of(server.merge, outcome.lookouts[server.merge.server])
    }),
    confirmed: cluster.desk.confirmed,
  }
}

// The checks follow below, in the order of the rules.
pub fn Evidence.broken_rules(self, scenario: Scenario) -> List<Rule> {
  logs = @logs.map(copies => longest(copies))
  replays = List.filled_by(@feeds.size, id => @feeds[id].replay(id, logs, scenario))
  comments = standings(logs)
  Rule.all.filter(rule => {
    is_kept = match rule {
      :same_order => are_in_same_order(@feeds)
      :no_passing =>
        not replays.has(:past_the_logs) and not @feeds.any(feed => feed.has_passed_early)
      :exactly_once => not replays.has(:wrong_entries)
      :replicas_agree => @logs.all(copies_agree)
      :none_lost => hold_what_was_sent(logs, scenario, @confirmed)
      :bans_hide => @feeds.all(feed => feed.hides_rightly(comments))
      :not_backdated => not logs.any(log => has_backdated_entry(log, scenario))
      :changes_in_order => changes_keep_order(logs[moderation], scenario)
      :bans_in_order => rulings_keep_order(logs[moderation], scenario)
      :removals_hold => @feeds.all(feed => feed.removes_rightly(comments))
    }

    not is_kept
  })
}

// A stream's log is the longest of its replicas' copies.
fn longest(copies: [List<Batch>]) -> [Batch] {
  copies.max_by(log => log.size) else panic("a stream has a replica")
}

fn are_in_same_order(feeds: [Feed]) -> Bool {
  for server, feed in feeds {
    var places = Map<EntryId, Int>()
    for place, entry in feed.entries { places[entry.id] = place }
    for other in feeds[..server] {
      if not other.entries.filter_map(entry => places.get(entry.id)).is_sorted() { return false }
    }
  }

  true
}

// How a feed compares with what the logs say that its server should have, as far as it got.
type Replay =
  | exact
  | past_the_logs  // It got past a round that a stream it followed never committed.
  | wrong_entries

fn Feed.replay(self, server: ServerId, logs: [[Batch]], scenario: Scenario) -> Replay {
  var lookout = Lookout.new(server, logs.size, scenario.servers[server].sections)
  owed = lookout.follow(@end, turn => logs[turn.stream].get(turn.round))
  if lookout.has_passed_early { return :past_the_logs }

  has_repeat = Set.of(@entries.map(entry => entry.id)).size < @entries.size
  if owed != @entries or has_repeat { :wrong_entries } else { :exact }
}

fn copies_agree(copies: List<List<Batch>>) -> Bool {
  whole = longest(copies)
  copies.all(log => log == whole[..log.size])
}

// Whether the logs hold every confirmed entry, and only entries that were sent to them.
fn hold_what_was_sent(logs: [[Batch]], scenario: Scenario, confirmed: Set<EntryId>) -> Bool {
  var logged = Set<EntryId>()
  for stream, log in logs {
    for batch in log {
      for entry in batch {
        if scenario.entry(entry.id) != entry or entry.content.stream() != stream { return false }
        logged.add(entry.id)
      }
    }
  }

  logged.has_all(confirmed)
}

// A comment is hidden just if its author was banned when it came, unless it's marked as removed.
// It's then put up just if the server has merged a pardon that's due to it.
fn Feed.hides_rightly(self, comments: Map<EntryId, Standing>) -> Bool {
  @entries.all(entry => {
    standing = comments.get(entry.id) else Standing {}
    is_hidden = @hidden.has(entry.id)
    is_pardoned = standing.pardoned_in is some(round) and @has_merged_moderation(round)
    is_hidden == (standing.is_banned and not @removed.has(entry.id))
      and @put_up.has(entry.id) == (is_hidden and is_pardoned)
  })
}

fn has_backdated_entry(log: [Batch], scenario: Scenario) -> Bool {
  for round, batch in log {
    closed_at = scenario.round * (round + 1)
    if batch.any(entry => scenario.events.get(entry.id) is some(sent) and sent.at >= closed_at) {
      return true
    }
  }

  false
}

// Each change in the log is the oldest to its subscription that wasn't there yet.
fn changes_keep_order(log: [Batch], scenario: Scenario) -> Bool {
  var changes = requests(scenario, subscription_changed)
  for batch in log {
    for entry in batch {
      subscription = subscription_changed(entry.content) else continue
      if changes.take_oldest(subscription) != entry.id { return false }
    }
  }

  true
}

// Each ban or lifting in the log is its author's oldest that wasn't there yet, and a pardon also
// comes after every removal of its author's that was asked for before it.
fn rulings_keep_order(log: [Batch], scenario: Scenario) -> Bool {
  var rulings = requests(scenario, author_ruled_on)
  var removals = requests(scenario, author_removed), logged = Set<EntryId>()
  for batch in log {
    for entry in batch {
      logged.add(entry.id)
      author = author_ruled_on(entry.content) else continue
      if rulings.take_oldest(author) != entry.id { return false }
      if entry.content is not :pardon(_) { continue }
      while removals.oldest(author) is some(id) and id < entry.id {
        if not logged.has(id) { return false }
        _ = removals.take_oldest(author)
      }
    }
  }

  true
}

// A comment is marked as removed just if its removal came first. It's taken down just if it was up,
// and the server has merged a later removal.
fn Feed.removes_rightly(self, comments: Map<EntryId, Standing>) -> Bool {
  @entries.all(entry => {
    standing = comments.get(entry.id) else Standing {}
    was_up = not @hidden.has(entry.id) or @put_up.has(entry.id)
    is_due_down = standing.removal is :came_later(round) and @has_merged_moderation(round)
    @removed.has(entry.id) == (standing.removal == :came_first)
      and @taken_down.has(entry.id) == (was_up and is_due_down)
  })
}

fn Feed.has_merged_moderation(self, round: Round) -> Bool {
  (round, moderation) < (@end.round, @end.stream)
}

// The ids of what a scenario asks for, by subject, in the order of asking.
type Requests<Subject: Key + Owned + Copy> { ids: Map<Subject, Deque<EntryId>> }

fn requests<Subject: Key + Owned + Copy>(
  scenario: Scenario,
  subject_of: fn(Content) -> Subject?,
) -> Requests<Subject> {
  var ids = Map<Subject, Deque<EntryId>>()
  for id, event in scenario.events {
    if event.action is :submit(content) and subject_of(content) is some(subject) {
      ids.get_or_insert(subject, Deque()).push_back(id)
    }
  }

  Requests { ids }
}

fn Requests.oldest(self, subject: Subject) -> EntryId? { @ids.get(subject)?.first() }

fn Requests.take_oldest(edit self, subject: Subject) -> EntryId? {
  edit queue = @ids.get(subject) else return none
  queue.pop_front()
}

fn subscription_changed(content: Content) -> (ServerId, StreamId)? {
  if content is :change(change) { (change.server, change.section) } else { none }
}

fn author_ruled_on(content: Content) -> Text? {
  if content is :ban(author) | :unban(author) | :pardon(author) { author } else { none }
}

fn author_removed(content: Content) -> Text? {
  if content is :removal(removal) { removal.author } else { none }
}
