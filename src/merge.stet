// The fixed pattern in which a server merges its streams: round 0 of each, then round 1 of each,
// and so on. Moderation goes first in a round, and a subscription change in it takes effect at
// once, so the change's own position is the agreed start or end.
import ./entries { Batch, Comment, Entry, EntryId, Round, ServerId, StreamId, moderation }

part merge_rules

// One stream's turn in one round.
pub data Position { round: Round, stream: StreamId }

pub fn Position.is_before(self, other: Position) -> Bool {
  @round < other.round or (@round == other.round and @stream < other.stream)
}

pub data Delivery { position: Position, batch: Batch }

pub type Merge {
  pub readonly server: ServerId,
  pub readonly stream_count: Size,
  pub readonly next: Position,        // The turn that the feed is waiting for.
  pub readonly feed: List<Delivery>,  // Skips are left out.
  sections: Set<StreamId>,
  inbox: Map<Position, Batch>,  // Committed rounds that arrived before their turn.
  pub readonly first_sections: ProofOnly<Set<StreamId>>,
}
  claim every method {
    @server == old @server
      and @stream_count == old @stream_count
      and identical(@first_sections, old @first_sections)
  }
  claim @next.stream < @stream_count
  claim every delivery in @feed { delivery.position.is_before(@next) }

  // The feed is in the common order, and has no turn twice.
  claim every j in 0..@feed.size {
    every i in 0..j { @feed[i].position.is_before(@feed[j].position) }
  }

pub fn Merge.new(server: ServerId, stream_count: Size, take sections: Set<StreamId>) -> Merge {
  require stream_count > 0
  claim result.server == server and result.stream_count == stream_count
  claim result.first_sections == old sections
  claim every history: History { result.is_faithful(history) }

  next = Position { round: 0, stream: moderation }
  Merge {
    server,
    stream_count,
    next,
    feed: [],
    first_sections: proof_only(sections),
    sections,
    inbox: Map(),
  }
}

pub fn Merge.follows(self, stream: StreamId) -> Bool {
  stream == moderation or @sections.has(stream)
}

// The first round of this stream whose turn hasn't passed.
pub fn Merge.next_round(self, stream: StreamId) -> Round {
  if stream < @next.stream { @next.round + 1 } else { @next.round }
}

// Takes a committed round, and merges as far as it can. Rounds may come in any order, any number
// of times.
pub fn Merge.receive(edit self, position: Position, take batch: Batch) {
  claim every history: History {
    if (old self).is_faithful(history) and history.get(position) == old batch {
      @is_faithful(history)
    }
  }

  claim (old @feed).is_prefix_of(@feed)

  // It waits only for a round that it hasn't been given.
  claim position.is_before(old @next) or @is_waiting()
  claim every given: Position {
    if given == position or (old @inbox).has(given) { given.is_before(@next) or @inbox.has(given) }
  }

  if position.is_before(@next) { return }
  @inbox[position] = batch
  spec start = self
  while not @is_waiting() {
    invariant every history: History {
      if start.is_faithful(history) { @is_faithful(history) }
    }

    invariant every given, _ in start.inbox { given.is_before(@next) or @inbox.has(given) }

    @take_turn()
  }
}

// The feed, its position and the subscriptions are saved together. The inbox is only in memory.
pub fn Merge.crash(edit self) {
  claim every history: History {
    if (old self).is_faithful(history) { @is_faithful(history) }
  }

  claim @feed == old @feed and @next == old @next

  @inbox.clear()
}

fn Merge.is_waiting(self) -> Bool { @follows(@next.stream) and not @inbox.has(@next) }

fn Merge.take_turn(edit self) {
  require not @is_waiting()
  claim every history: History {
    if (old self).is_faithful(history) { @is_faithful(history) }
  }

  position = @next
  if @inbox.swap_remove(position) is some(batch) and @follows(position.stream) {
    if position.stream == moderation { apply_changes(edit @sections, @server, batch) }
    if not batch.is_empty() { @feed.push(Delivery { position, batch }) }
  }

  @next = if position.stream + 1 < @stream_count {
    Position { ..position, stream: position.stream + 1 }
  } else {
    Position { round: position.round + 1, stream: moderation }
  }
}

fn apply_changes(edit sections: Set<StreamId>, server: ServerId, batch: Batch) {
  claim every section: StreamId {
    sections.has(section) == follows_after(batch, server, section, (old sections).has(section))
  }

  for entry in batch {
    if entry.content is :change(change) and change.server == server {
      if change.subscribes {
        sections.add(change.section)
      } else {
        sections.swap_remove(change.section)
      }
    }
  }
}
