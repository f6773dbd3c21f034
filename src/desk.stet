// The newspaper's front end. It sends each entry to its stream until the stream confirms it.
import sorted { SortedMap }
import ./entries { Entry, EntryId, StreamId, Switch }
import ./protocol { Outbox, Settings, Time }

part desk_rules

data Sent { entry: Entry, overdue_at: Time }

// The desk's dealings with one stream.
data Channel {
  unconfirmed: SortedMap<EntryId, Sent>,
  retry_at: Time = 0s,
  confirmations: Size = 0,  // Since the last retry.
}

pub type Desk {
  settings: Settings,
  channels: List<Channel>,

  // The entries for one switch go out one at a time, or a leave or a lifting could overtake the
  // subscribe or the ban that it was meant to end. The first in each queue has been sent.
  queues: Map<Switch, Deque<Entry>> = Map(),
  pub readonly confirmed: Set<EntryId> = Set(),
  pub readonly submissions: ProofOnly<SpecMap<EntryId, Submission>> = proof_only(SpecMap()),
}
  claim every id, submission in @submissions { submission.entry.id == id }
  claim every id in @confirmed { @submissions.has(id) }
  claim every channel in @channels { channel.unconfirmed.is_valid() }
  claim @awaits_only_what_it_may_send()
  claim @queues_are_in_order()
  claim @queues_every_open_switch()

pub fn Desk.new(settings: Settings, stream_count: Size) -> Desk {
  claim result.confirmed.is_empty() and every id: EntryId { not result.submissions.has(id) }

  Desk { settings, channels: List.filled(stream_count, Channel { unconfirmed: SortedMap.new() }) }
}

pub fn Desk.submit(edit self, now: Time, entry: Entry, edit outbox: Outbox) {
  proved require every id, _ in @submissions { id < entry.id }
  claim identical(@submissions, (old @submissions).with_entry(entry.id, Submission {
    entry,
    at: now,
  }))

  claim if (old outbox).is_empty() { @justifies_all(outbox) }

  @submissions = proof_only(@submissions.with_entry(entry.id, Submission { entry, at: now }))
  if entry.content.switch() is some(switch) {
    edit queue = @queues.get_or_insert(switch, Deque())
    queue.push_back(entry)
    if queue.size > 1 { return }
  }

  @send(now, entry, edit outbox)
}

pub fn Desk.confirm(edit self, now: Time, stream: StreamId, id: EntryId, edit outbox: Outbox) {
  claim if (old outbox).is_empty() { @justifies_all(outbox) }
  claim every other in old @confirmed { @confirmed.has(other) }

  // It takes only the word of the entry's own stream.
  claim every other in @confirmed {
    (old @confirmed).has(other)
      or (other == id
        and @submissions.get(id) is some(submission)
        and submission.entry.content.stream() == stream)
  }

  sent = @channels[stream].unconfirmed.remove(id) else return
  @confirmed.add(id)
  @channels[stream].confirmations += 1
  if sent.entry.content.switch() is some(switch) {
    @queues[switch].pop_front()
    match @queues[switch].first() {
      some(next) => @send(now, next, edit outbox)
      none => @queues.swap_remove(switch)
    }
  }
}

// Sends overdue entries again. A stream gets the oldest, and four more for each that it has just
// confirmed, so that one that's down or catching up isn't flooded.
pub fn Desk.tick(edit self, now: Time, edit outbox: Outbox) {
  claim if (old outbox).is_empty() { @justifies_all(outbox) }

  for stream, edit channel in @channels {
    invariant if (old outbox).is_empty() { (old self).justifies_all(outbox) }

    if now < channel.retry_at { continue }
    prove every each in channel.unconfirmed.entries() {
      channel.unconfirmed.get(each.key) == each.value
    }

    for entry in channel.overdue(now, 1 + 4 * channel.confirmations) {
      @settings.send_to_stream(stream, :submit(entry), edit outbox)
    }

    channel.retry_at = now + @settings.retry_after()
    channel.confirmations = 0
  }
}

// The oldest of the overdue entries.
fn Channel.overdue(self, now: Time, limit: Int) -> List<Entry> {
  proved require @unconfirmed.is_valid()
  claim every entry in result {
    any each in @unconfirmed.entries() { each.value.entry == entry }
  }

  var overdue = List<Entry>()
  for each in @unconfirmed.iter() {
    if now >= each.value.overdue_at { overdue.push(each.value.entry) }
    if overdue.size == limit { break }
  }

  overdue
}

fn Desk.send(edit self, now: Time, entry: Entry, edit outbox: Outbox) {
  proved require @may_send(entry), @is_at_front(entry)
  claim if (old outbox).is_empty() { @justifies_all(outbox) }

  stream = entry.content.stream()
  _ = @channels[stream].unconfirmed.put(entry.id, Sent {
    entry,
    overdue_at: now + @settings.retry_after(),
  })

  @settings.send_to_stream(stream, :submit(entry), edit outbox)
}
