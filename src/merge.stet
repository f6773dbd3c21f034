// The fixed pattern in which a server merges its streams: round 0 of each, then round 1 of each,
// and so on. Moderation goes first in a round, and a subscription change in it takes effect at
// once, so the change's own position is the agreed start or end.
import ./entries { Batch, Round, ServerId, StreamId, moderation }

// One stream's turn in one round.
pub data Position { round: Round, stream: StreamId }

pub fn Position.is_before(self, other: Position) -> Bool {
  @round < other.round or (@round == other.round and @stream < other.stream)
}

pub data Delivery { position: Position, batch: Batch }

pub type Merge {
  pub readonly server: ServerId,
  pub readonly stream_count: Size,
  pub readonly next: Position,        // The turn that the feed is waiting for.
  pub readonly feed: List<Delivery>,  // Skips are left out.
  sections: Set<StreamId>,
  inbox: Map<Position, Batch>,  // Committed rounds that arrived before their turn.
}

pub fn Merge.new(server: ServerId, stream_count: Size, take sections: Set<StreamId>) -> Merge {
  require stream_count > 0

  next = Position { round: 0, stream: moderation }
  Merge { server, stream_count, next, feed: [], sections, inbox: Map() }
}

pub fn Merge.follows(self, stream: StreamId) -> Bool {
  stream == moderation or @sections.has(stream)
}

// The first round of this stream whose turn hasn't passed.
pub fn Merge.next_round(self, stream: StreamId) -> Round {
  if stream < @next.stream { @next.round + 1 } else { @next.round }
}

// Takes a committed round, and merges as far as it can. Rounds may come in any order, any number
// of times.
pub fn Merge.receive(edit self, position: Position, take batch: Batch) {
  if position.is_before(@next) { return }
  @inbox[position] = batch
  while not @is_waiting() { @take_turn() }
}

// The feed, its position and the subscriptions are saved together. The inbox is only in memory.
pub fn Merge.crash(edit self) { @inbox.clear() }

fn Merge.is_waiting(self) -> Bool { @follows(@next.stream) and not @inbox.has(@next) }

fn Merge.take_turn(edit self) {
  position = @next
  if @inbox.swap_remove(position) is some(batch) and @follows(position.stream) {
    if position.stream == moderation { apply_changes(edit @sections, @server, batch) }
    if not batch.is_empty() { @feed.push(Delivery { position, batch }) }
  }

  @next = if position.stream + 1 < @stream_count {
    Position { ..position, stream: position.stream + 1 }
  } else {
    Position { round: position.round + 1, stream: moderation }
  }
}

fn apply_changes(edit sections: Set<StreamId>, server: ServerId, batch: Batch) {
  for entry in batch {
    if entry.content is :change(change) and change.server == server {
      if change.subscribes {
        sections.add(change.section)
      } else {
        sections.swap_remove(change.section)
      }
    }
  }
}
