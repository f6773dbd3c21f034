// The newspaper's front end. It sends each entry to its stream until the stream confirms it.
import sorted { SortedMap }
import ./entries { Entry, EntryId, StreamId, Switch, moderation }
import ./protocol { Outbox, Settings, Time }

part desk_rules

data Sent { entry: Entry, overdue_at: Time }

// The desk's dealings with one stream.
data Channel {
  unconfirmed: SortedMap<EntryId, Sent>,
  retry_at: Time = 0s,
  confirmations: Size = 0,  // Since the last retry.
}

pub type Desk {
  settings: Settings,
  channels: List<Channel>,

  // The entries for one switch go out one at a time, or a leave or a lifting could overtake the
  // subscribe or the ban that it was meant to end. The first in each queue has been sent, unless
  // it's a pardon that's waiting for a removal.
  queues: Map<Switch, Deque<Entry>> = Map(),

  // Each author's removals, from the oldest that isn't confirmed.
  removals: Map<Text, Deque<EntryId>> = Map(),
  pub readonly confirmed: Set<EntryId> = Set(),
  pub readonly submissions: ProofOnly<SpecMap<EntryId, Submission>> = proof_only(SpecMap()),
}
  claim every id, submission in @submissions { submission.entry.id == id }
  claim every id in @confirmed { @submissions.has(id) }
  claim every channel in @channels { channel.unconfirmed.is_valid() }
  claim @awaits_only_what_it_may_send()
  claim @queues_are_in_order()
  claim @queues_every_open_switch()
  claim @lists_every_open_removal()

pub fn Desk.new(settings: Settings, stream_count: Size) -> Desk {
  claim result.confirmed.is_empty() and every id: EntryId { not result.submissions.has(id) }

  Desk { settings, channels: List.filled(stream_count, Channel { unconfirmed: SortedMap.new() }) }
}

pub fn Desk.submit(edit self, now: Time, entry: Entry, edit outbox: Outbox) {
  proved require every id, _ in @submissions { id < entry.id }
  claim identical(@submissions, (old @submissions).with_entry(entry.id, Submission {
    entry,
    at: now,
  }))

  claim if (old outbox).is_empty() { @justifies_all(outbox) }

  @submissions = proof_only(@submissions.with_entry(entry.id, Submission { entry, at: now }))
  if entry.content is :removal(removal) {
    @removals.get_or_insert(removal.author, Deque()).push_back(entry.id)
  }

  if entry.content.switch() is some(switch) {
    @queues.get_or_insert(switch, Deque()).push_back(entry)
    @send_next(now, switch, edit outbox)
  } else {
    @send(now, entry, edit outbox)
  }
}

pub fn Desk.confirm(edit self, now: Time, stream: StreamId, id: EntryId, edit outbox: Outbox) {
  claim if (old outbox).is_empty() { @justifies_all(outbox) }
  claim every other in old @confirmed { @confirmed.has(other) }

  // It takes only the word of the entry's own stream.
  claim every other in @confirmed {
    (old @confirmed).has(other)
      or (other == id
        and @submissions.get(id) is some(submission)
        and submission.entry.content.stream() == stream)
  }

  sent = @channels[stream].unconfirmed.remove(id) else return
  @confirmed.add(id)
  @channels[stream].confirmations += 1
  if sent.entry.content.switch() is some(switch) {
    @queues[switch].pop_front()
    if @queues[switch].is_empty() { @queues.swap_remove(switch) }
    @send_next(now, switch, edit outbox)
  } else if sent.entry.content is :removal(removal) {
    @forget_confirmed_removals(removal.author)
    @send_next(now, :ban(removal.author), edit outbox)
  }
}

fn Desk.forget_confirmed_removals(edit self, author: Str) {
  edit removals = @removals.get(author) else return
  while removals.first() is some(oldest) and @confirmed.has(oldest) { removals.pop_front() }
}

// Sends the first entry in the switch's queue, unless it's on its way or has to wait.
fn Desk.send_next(edit self, now: Time, switch: Switch, edit outbox: Outbox) {
  claim if (old outbox).is_empty() { @justifies_all(outbox) }

  next = @queues.get(switch)?.first() else return
  if @channels[moderation].unconfirmed.has(next.id) or @awaits_removal(next) { return }
  @send(now, next, edit outbox)
}

// A pardon that overtook an earlier removal would put up what that's meant to keep down.
fn Desk.awaits_removal(self, entry: Entry) -> Bool {
  :pardon(author) = entry.content else return false
  @removals.get(author)?.first() is some(oldest) and oldest < entry.id
}

// Sends overdue entries again. A stream gets the oldest, and four more for each that it has just
// confirmed, so that one that's down or catching up isn't flooded.
pub fn Desk.tick(edit self, now: Time, edit outbox: Outbox) {
  claim if (old outbox).is_empty() { @justifies_all(outbox) }

  for stream, edit channel in @channels {
    invariant if (old outbox).is_empty() { (old self).justifies_all(outbox) }

    if now < channel.retry_at { continue }
    prove every each in channel.unconfirmed.entries() {
      channel.unconfirmed.get(each.key) == each.value
    }

    for entry in channel.overdue(now, 1 + 4 * channel.confirmations) {
      @settings.send_to_stream(stream, :submit(entry), edit outbox)
    }

    channel.retry_at = now + @settings.retry_after()
    channel.confirmations = 0
  }
}

// The oldest of the overdue entries.
fn Channel.overdue(self, now: Time, limit: Int) -> List<Entry> {
  proved require @unconfirmed.is_valid()
  claim every entry in result {
    any each in @unconfirmed.entries() { each.value.entry == entry }
  }

  var overdue = List<Entry>()
  for each in @unconfirmed.iter() {
    if now >= each.value.overdue_at { overdue.push(each.value.entry) }
    if overdue.size == limit { break }
  }

  overdue
}

fn Desk.send(edit self, now: Time, entry: Entry, edit outbox: Outbox) {
  proved require @may_send(entry), @is_at_front(entry)
  claim if (old outbox).is_empty() { @justifies_all(outbox) }

  stream = entry.content.stream()
  _ = @channels[stream].unconfirmed.put(entry.id, Sent {
    entry,
    overdue_at: now + @settings.retry_after(),
  })

  @settings.send_to_stream(stream, :submit(entry), edit outbox)
}
