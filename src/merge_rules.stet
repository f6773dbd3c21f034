// What a feed should hold, given what the streams committed.
part of merge

// The rounds that the streams have published, by stream and round.
pub spec data History { logs: List<List<Batch>> }

pub spec fn History.get(self, position: Position) -> Batch? {
  log = try @logs.get(position.stream)
  log.get(position.round)
}

pub spec fn History.grows_to(self, later: History) -> Bool {
  later.logs.size == @logs.size
    and every stream, log in @logs { log.is_prefix_of(later.logs[stream]) }
}

// Whether a server follows a section after these entries. Its last change decides.
pub spec fn follows_after(
  entries: [Entry],
  server: ServerId,
  section: StreamId,
  before: Bool,
) -> Bool {
  last = entries.last() else return before
  if last.content is :change(change) and change.server == server and change.section == section {
    return change.subscribes
  }

  follows_after(entries[..entries.size - 1], server, section, before)
}

// The same, after this many rounds of moderation.
pub spec fn follows_after_rounds(
  history: History,
  rounds: Int,
  server: ServerId,
  section: StreamId,
  at_first: Bool,
) -> Bool {
  round = Round.of(rounds - 1) else return at_first
  before = follows_after_rounds(history, rounds - 1, server, section, at_first)
  batch = history.get(Position { round, stream: moderation }) else return before
  follows_after(batch, server, section, before)
}

// This depends on the history alone, and not on what reached the server or when.
pub spec fn Merge.is_owed(self, history: History, position: Position) -> Bool {
  at_first = @first_sections.has(position.stream)
  position.stream < @stream_count
    and (position.stream == moderation
      or follows_after_rounds(history, position.round + 1, @server, position.stream, at_first))
}

// Every turn that was owed and has passed was committed, and is in the feed unless it was a skip.
pub spec fn Merge.misses_nothing(self, history: History) -> Bool {
  every position: Position {
    if position.is_before(@next) and @is_owed(history, position) {
      history.get(position) is some(batch)
        and (batch.is_empty() or any delivery in @feed { delivery.position == position })
    }
  }
}

pub spec fn Merge.adds_nothing(self, history: History) -> Bool {
  every delivery in @feed {
    @is_owed(history, delivery.position) and history.get(delivery.position) == delivery.batch
  }
}

spec fn Merge.knows_sections(self, history: History) -> Bool {
  rounds = if @next.stream == moderation { @next.round } else { @next.round + 1 }
  every section: StreamId {
    @sections.has(section)
      == follows_after_rounds(history, rounds, @server, section, @first_sections.has(section))
  }
}

pub spec fn Merge.is_faithful(self, history: History) -> Bool {
  @misses_nothing(history)
    and @adds_nothing(history)
    and @knows_sections(history)
    and every position, batch in @inbox { history.get(position) == batch }
}

// Nothing that's published later changes what a server was owed in the turns that it has passed.
pub proof fn a_feed_stays_faithful(merge: Merge, history: History, later: History) {
  require merge.is_faithful(history), history.grows_to(later)
  claim merge.is_faithful(later)

  spec passed = if merge.next.stream == moderation {
    merge.next.round
  } else {
    merge.next.round + 1
  }

  // The moderation rounds that it has passed are published, so they settle its subscriptions.
  prove every section: StreamId {
    every rounds in 0..=passed {
      follows_after_rounds(later, rounds, merge.server, section, merge.first_sections.has(section))
        == follows_after_rounds(
          history,
          rounds,
          merge.server,
          section,
          merge.first_sections.has(section),
        )
    }
  }
}

// It's the same server, and it has taken back nothing that it showed.
pub spec fn Merge.continues(self, before: Merge) -> Bool {
  @server == before.server
    and @stream_count == before.stream_count
    and identical(@first_sections, before.first_sections)
    and before.feed.is_prefix_of(@feed)
}

// Where an entry is in a feed.
pub data Place { delivery: Size, index: Size }

pub spec fn Place.is_before(self, other: Place) -> Bool {
  @delivery < other.delivery or (@delivery == other.delivery and @index < other.index)
}

pub spec fn entry_at(feed: [Delivery], place: Place) -> Entry? {
  delivery = try feed.get(place.delivery)
  delivery.batch.get(place.index)
}

pub spec fn comment_at(feed: [Delivery], place: Place) -> Comment? {
  entry = try entry_at(feed, place)
  if entry.content is :comment(comment) { comment } else { none }
}

pub spec fn Merge.shows(self, id: EntryId, place: Place) -> Bool {
  @feed.get(place.delivery) is some(delivery) and holds(delivery.batch, place.index, id)
}

pub spec fn holds(batch: [Entry], index: Int, id: EntryId) -> Bool {
  0 <= index < batch.size and batch[index].id == id
}

pub spec fn has_no_repeats(history: History) -> Bool {
  every position: Position {
    every other_position: Position {
      if history.get(position) is some(batch) and history.get(other_position) is some(other_batch) {
        every i, entry in batch {
          every j, other in other_batch {
            if entry.id == other.id { position == other_position and i == j }
          }
        }
      }
    }
  }
}

pub proof fn nothing_is_shown_twice(
  history: History,
  merge: Merge,
  id: EntryId,
  here: Place,
  there: Place,
) {
  require has_no_repeats(history), merge.is_faithful(history)
  require merge.shows(id, here), merge.shows(id, there)
  claim here == there
}

pub proof fn a_delivered_entry_is_shown(merge: Merge, entry: Entry) {
  require any delivery in merge.feed { delivery.batch.has(entry) }
  claim any place: Place { merge.shows(entry.id, place) }

  if merge.feed.find_where(each => each.batch.has(entry)) is some(delivery)
      and merge.feed[delivery].batch.find(entry) is some(index) {
    prove merge.shows(entry.id, Place { delivery, index })
  }
}
