// A display server. It keeps a fetch waiting at the replicas of each stream that it follows, and
// merges what they send.
import ./entries { Round, ServerId, StreamId }
import ./merge { History, Merge, Position }
import ./protocol { Fetch, Outbox, Rounds, Settings, Time }

// Where the latest fetch from a stream began, and when to repeat it.
data Cursor { first: Round = 0, repeat_at: Time = 0s }

pub type Display { pub readonly merge: Merge, settings: Settings, cursors: List<Cursor> }
  claim every method { @merge.continues(old @merge) }

pub spec fn only_fetches(outbox: Outbox) -> Bool {
  every packet in outbox { packet is :replica(_, _, :fetch(_)) }
}

pub spec fn is_part_of(history: History, rounds: Rounds) -> Bool {
  history.logs.get(rounds.stream) is some(log)
    and every offset, batch in rounds.batches { log.get(rounds.first + offset) == batch }
}

pub fn Display.new(
  settings: Settings,
  id: ServerId,
  stream_count: Size,
  sections: [StreamId],
) -> Display {
  claim result.merge.server == id and result.merge.stream_count == stream_count
  claim every section: StreamId {
    result.merge.first_sections.has(section) == sections.has(section)
  }

  claim every history: History { result.merge.is_faithful(history) }

  merge = Merge.new(id, stream_count, Set.of(sections))
  Display { merge, settings, cursors: List.filled(stream_count, Cursor {}) }
}

pub fn Display.restart(edit self) {
  claim every history: History {
    if (old @merge).is_faithful(history) { @merge.is_faithful(history) }
  }

  @merge.crash()
  for edit cursor in @cursors { cursor = Cursor {} }
}

// Repeats unanswered fetches, and starts those for new subscriptions.
pub fn Display.tick(edit self, now: Time, edit outbox: Outbox) {
  claim if only_fetches(old outbox) { only_fetches(outbox) }

  // No timeout moves a feed on.
  claim identical(@merge, old @merge)

  for stream in 0..@cursors.size {
    if not @merge.follows(stream) {
      @cursors[stream].repeat_at = now
    } else if now >= @cursors[stream].repeat_at {
      @fetch(now, stream, @first_missing(stream), edit outbox, is_probe: true)
    }
  }
}

pub fn Display.receive(edit self, now: Time, rounds: Rounds, edit outbox: Outbox) {
  claim if only_fetches(old outbox) { only_fetches(outbox) }
  claim every history: History {
    if (old @merge).is_faithful(history) and is_part_of(history, rounds) {
      @merge.is_faithful(history)
    }
  }

  stream = rounds.stream
  end = rounds.first + rounds.batches.size

  // Anything else is another replica's copy, or the answer to a fetch from before a crash.
  if not (rounds.first <= @first_missing(stream) < end) { return }

  for offset, batch in rounds.batches {
    @merge.receive(Position { round: rounds.first + offset, stream }, batch)
  }

  if @merge.follows(stream) { @fetch(now, stream, end, edit outbox) }
}

fn Display.first_missing(self, stream: StreamId) -> Round {
  max(@cursors[stream].first, @merge.next_round(stream))
}

fn Display.fetch(
  edit self,
  now: Time,
  stream: StreamId,
  first: Round,
  edit outbox: Outbox,
  is_probe: Bool = false,
) {
  @cursors[stream] = Cursor { first, repeat_at: now + @settings.retry_after() }
  fetch = Fetch { server: @merge.server, first, is_probe }
  @settings.send_to_stream(stream, :fetch(fetch), edit outbox)
}
