// The newspaper's front end. It sends each entry to its stream until the stream confirms it.
import sorted { SortedMap }
import ./entries { Entry, EntryId, ServerId, StreamId }
import ./protocol { Outbox, Settings, Time }

data Sent { entry: Entry, overdue_at: Time }

// The desk's dealings with one stream.
data Channel {
  unconfirmed: SortedMap<EntryId, Sent>,
  retry_at: Time = 0s,
  confirmations: Size = 0,  // Since the last retry.
}

pub type Desk {
  settings: Settings,
  channels: List<Channel>,

  // The changes to one subscription go out one at a time, or a leave could overtake the subscribe
  // that it was meant to end. The first in each queue has been sent.
  changes: Map<(ServerId, StreamId), Deque<Entry>> = Map(),
}

pub spec fn only_submits(outbox: Outbox) -> Bool {
  every packet in outbox { packet is :replica(_, _, :submit(_)) }
}

pub fn Desk.new(settings: Settings, stream_count: Size) -> Desk {
  Desk { settings, channels: List.filled(stream_count, Channel { unconfirmed: SortedMap.new() }) }
}

pub fn Desk.submit(edit self, now: Time, entry: Entry, edit outbox: Outbox) {
  claim if only_submits(old outbox) { only_submits(outbox) }

  if entry.content is :change(change) {
    edit queue = @changes.get_or_insert((change.server, change.section), Deque())
    queue.push_back(entry)
    if queue.size > 1 { return }
  }

  @send(now, entry, edit outbox)
}

// Returns whether this is the entry's first confirmation.
pub fn Desk.confirm(
  edit self,
  now: Time,
  stream: StreamId,
  id: EntryId,
  edit outbox: Outbox,
) -> Bool {
  claim if only_submits(old outbox) { only_submits(outbox) }

  sent = @channels[stream].unconfirmed.remove(id) else return false
  @channels[stream].confirmations += 1
  if sent.entry.content is :change(change) {
    key = (change.server, change.section)
    @changes[key].pop_front()
    if @changes[key].first() is some(next) { @send(now, next, edit outbox) }
  }

  true
}

// Sends overdue entries again. A stream gets the oldest, and four more for each that it has just
// confirmed, so that one that's down or catching up isn't flooded.
pub fn Desk.tick(edit self, now: Time, edit outbox: Outbox) {
  claim if only_submits(old outbox) { only_submits(outbox) }

  for stream, edit channel in @channels {
    if now < channel.retry_at { continue }
    var budget = 1 + 4 * channel.confirmations
    for (_, sent) in channel.unconfirmed.pairs() {
      if now < sent.overdue_at { continue }
      @settings.send_to_stream(stream, :submit(sent.entry), edit outbox)
      budget -= 1
      if budget == 0 { break }
    }

    channel.retry_at = now + @settings.retry_after()
    channel.confirmations = 0
  }
}

fn Desk.send(edit self, now: Time, entry: Entry, edit outbox: Outbox) {
  stream = entry.content.stream()
  _ = @channels[stream].unconfirmed.put(entry.id, Sent {
    entry,
    overdue_at: now + @settings.retry_after(),
  })

  @settings.send_to_stream(stream, :submit(entry), edit outbox)
}
