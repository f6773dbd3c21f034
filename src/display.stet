// A display server. It keeps a fetch waiting at the replicas of each stream that it follows, and
// merges what they send.
import ./entries { Round, ServerId, StreamId }
import ./merge { Merge, Position }
import ./protocol { Fetch, Outbox, Rounds, Settings, Time }

// Where the latest fetch from a stream began, and when to repeat it.
data Cursor { first: Round = 0, repeat_at: Time = 0s }

pub type Display { pub readonly merge: Merge, settings: Settings, cursors: List<Cursor> }

pub spec fn only_fetches(outbox: Outbox) -> Bool {
  every packet in outbox { packet is :replica(_, _, :fetch(_)) }
}

pub fn Display.new(
  settings: Settings,
  id: ServerId,
  stream_count: Size,
  sections: [StreamId],
) -> Display {
  merge = Merge.new(id, stream_count, Set.of(sections))
  Display { merge, settings, cursors: List.filled(stream_count, Cursor {}) }
}

pub fn Display.restart(edit self) {
  @merge.crash()
  for edit cursor in @cursors { cursor = Cursor {} }
}

// Repeats unanswered fetches, and starts those for new subscriptions.
pub fn Display.tick(edit self, now: Time, edit outbox: Outbox) {
  claim if only_fetches(old outbox) { only_fetches(outbox) }

  for stream in 0..@cursors.size {
    if not @merge.follows(stream) {
      @cursors[stream].repeat_at = now
    } else if now >= @cursors[stream].repeat_at {
      @fetch(now, stream, @first_missing(stream), edit outbox, is_probe: true)
    }
  }
}

pub fn Display.receive(edit self, now: Time, rounds: Rounds, edit outbox: Outbox) {
  claim if only_fetches(old outbox) { only_fetches(outbox) }

  stream = rounds.stream
  end = rounds.first + rounds.batches.size

  // Anything else is another replica's copy, or the answer to a fetch from before a crash.
  if not (rounds.first <= @first_missing(stream) < end) { return }

  for offset, batch in rounds.batches {
    @merge.receive(Position { round: rounds.first + offset, stream }, batch)
  }

  if @merge.follows(stream) { @fetch(now, stream, end, edit outbox) }
}

fn Display.first_missing(self, stream: StreamId) -> Round {
  max(@cursors[stream].first, @merge.next_round(stream))
}

fn Display.fetch(
  edit self,
  now: Time,
  stream: StreamId,
  first: Round,
  edit outbox: Outbox,
  is_probe: Bool = false,
) {
  @cursors[stream] = Cursor { first, repeat_at: now + @settings.retry_after() }
  fetch = Fetch { server: @merge.server, first, is_probe }
  @settings.send_to_stream(stream, :fetch(fetch), edit outbox)
}
