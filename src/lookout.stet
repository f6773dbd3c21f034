// Follows one server through the turns that it has passed, by the logs alone. It's part of the
// audit, and shares no logic with the merge.
import ./entries { Batch, Entry, ServerId, StreamId, moderation }
import ./merge { Position }

pub type Lookout {
  server: ServerId,
  follows: List<Bool>,  // By stream.
  next: Position = Position { round: 0, stream: 0 },

  // The server got past a round that it needed, which no log had when the lookout looked.
  pub readonly has_passed_early: Bool = false,
}

pub fn Lookout.new(server: ServerId, stream_count: Size, first_sections: [StreamId]) -> Lookout {
  follows =
    List.filled_by(stream_count, stream => stream == moderation or first_sections.has(stream))
  Lookout { server, follows }
}

// Catches up with a server that has got as far as `end`, and returns what it was owed on the way.
pub fn Lookout.follow(edit self, end: Position, published: fn(Position) -> Batch?) -> List<Entry> {
  var owed = List<Entry>()
  while not @has_passed_early and (@next.round, @next.stream) < (end.round, end.stream) {
    if @follows[@next.stream] {
      match published(@next) {
        none => @has_passed_early = true
        some(batch) => {
          @note_changes(batch)
          owed.extend(batch)
        }
      }
    }

    @next.stream = (@next.stream + 1) % @follows.size
    if @next.stream == 0 { @next.round += 1 }
  }

  owed
}

fn Lookout.note_changes(edit self, batch: Batch) {
  for entry in batch {
    if entry.content is :change(change) and change.server == @server {
      @follows[change.section] = change.subscribes
    }
  }
}
