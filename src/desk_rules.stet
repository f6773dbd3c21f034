// What the desk may send, and why its queues ensure that.
part of desk

pub data Submission { entry: Entry, at: Time }

// The entry was submitted, and every entry that has to precede it has been confirmed.
pub spec fn Desk.may_send(self, entry: Entry) -> Bool {
  @submissions.get(entry.id) is some(submission)
    and submission.entry == entry
    and every id, earlier in @submissions {
      if earlier.entry.must_precede(entry) { @confirmed.has(id) }
    }
}

pub spec fn Desk.justifies_all(self, outbox: Outbox) -> Bool {
  every packet in outbox {
    packet is :replica(stream, _, :submit(entry))
      and stream == entry.content.stream()
      and @may_send(entry)
  }
}

// An entry for a switch is in flight only while it's first in its queue.
spec fn Desk.is_at_front(self, entry: Entry) -> Bool {
  switch = entry.content.switch() else return true
  @queues.get(switch) is some(queue) and queue.items().first() == entry
}

spec fn Desk.awaits_only_what_it_may_send(self) -> Bool {
  every stream, channel in @channels {
    every id: EntryId {
      if channel.unconfirmed.get(id) is some(sent) {
        sent.entry.id == id
          and sent.entry.content.stream() == stream
          and @may_send(sent.entry)
          and @is_at_front(sent.entry)
      }
    }
  }
}

spec fn Desk.queues_are_in_order(self) -> Bool {
  every switch, queue in @queues {
    every i, entry in queue.items() {
      @submissions.get(entry.id) is some(submission)
        and submission.entry == entry
        and entry.content.switch() == switch
        and every j in 0..i { queue.items()[j].id < entry.id }
    }
  }
}

spec fn Desk.queues_every_open_switch(self) -> Bool {
  every id, submission in @submissions {
    if submission.entry.content.switch() is some(switch) and not @confirmed.has(id) {
      @queues.get(switch) is some(queue) and queue.items().has(submission.entry)
    }
  }
}

spec fn Desk.lists_every_open_removal(self) -> Bool {
  (every _, ids in @removals {
    every i, id in ids.items() {
      @submissions.has(id) and every j in 0..i { ids.items()[j] < id }
    }
  })
    and every id, submission in @submissions {
      if submission.entry.content is :removal(removal) and not @confirmed.has(id) {
        @removals.get(removal.author) is some(ids) and ids.items().has(id)
      }
    }
}
