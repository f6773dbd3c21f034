// Why the nodes keep the rules together: each packet in flight is true to the history of the stream
// that it's about, and no step of any node can make it false.
part of cluster

pub spec fn published(streams: [Stream]) -> History {
  claim result.logs.size == streams.size
  claim every id, stream in streams { identical(result.logs[id], stream.history.rounds) }

  last = streams.last() else return History { logs: [] }
  History { logs: published(streams[..streams.size - 1]).logs + [last.history.rounds] }
}

spec fn is_true_to(streams: [Stream], packet: Packet) -> Bool {
  match packet {
    :replica(_, _, :submit(_) | :fetch(_)) => true
    :replica(stream, _, :peer(_, _) | :bundle(_, _) | :roll_call(_) | :present(_))
      | :desk(stream, _) => stream < streams.size and streams[stream].history.justifies(packet)
    :server(_, answer) =>
      answer.stream < streams.size and streams[answer.stream].history.justifies(packet)
  }
}

// Nobody but the desk submits an entry.
spec fn is_desks_word(desk: Desk, packet: Packet) -> Bool {
  :replica(stream, _, :submit(entry)) = packet else return true
  stream == entry.content.stream() and desk.may_send(entry)
}

// The entry reached its own stream after it was submitted, and after every entry that has to
// precede it was published.
spec fn is_fair(
  offer: Offer,
  stream: StreamId,
  rounds: [Batch],
  desk: Desk,
  settings: Settings,
) -> Bool {
  offer.entry.content.stream() == stream
    and desk.submissions.get(offer.entry.id) is some(submission)
    and submission.entry == offer.entry
    and settings.is_before_close(submission.at, offer.arrived_in)
    and every id, earlier in desk.submissions {
      if earlier.entry.must_precede(offer.entry) { is_in_first(id, rounds, offer.published) }
    }
}

spec fn is_in_first(id: EntryId, rounds: [Batch], count: Int) -> Bool {
  any round, batch in rounds {
    round < count and any entry in batch { entry.id == id }
  }
}

// A replica of one stream has taken a step.
spec fn leads_to(streams: [Stream], later: [Stream], stream: StreamId, actor: PeerId) -> Bool {
  later.size == streams.size
    and stream < streams.size
    and streams[stream].history.leads_to(later[stream].history, actor)
    and every other in 0..streams.size {
      other == stream or identical(later[other].history, streams[other].history)
    }
}

proof fn packets_stay_true(streams: [Stream], later: [Stream], stream: StreamId, actor: PeerId) {
  require leads_to(streams, later, stream, actor)
  claim every packet: Packet {
    if is_true_to(streams, packet) { is_true_to(later, packet) }
  } by {
    if streams[stream].history.justifies(packet) {
      a_packet_lasts(streams[stream].history, later[stream].history, actor, packet)
    }
  }
}

proof fn feeds_stay_faithful(
  servers: [Display],
  streams: [Stream],
  later: [Stream],
  stream: StreamId,
  actor: PeerId,
) {
  require leads_to(streams, later, stream, actor)
  require every server in servers { server.merge.is_faithful(published(streams)) }
  claim published(streams).grows_to(published(later))
  claim every server in servers { server.merge.is_faithful(published(later)) } by {
    a_feed_stays_faithful(server.merge, published(streams), published(later))
  }
}

// The servers began as the scenario says, and the desk was given just the entries of its first
// events, each at its time.
pub spec fn Cluster.has_played(self, scenario: Scenario, event_count: Int) -> Bool {
  @settings.round == scenario.round
    and @streams.size == scenario.streams.size
    and @servers.size == scenario.servers.size
    and (every id, server in @servers {
      every section: StreamId {
        server.merge.first_sections.has(section) == scenario.servers[id].sections.has(section)
      }
    })
    and every id: EntryId {
      if id < event_count
          and scenario.events.get(id) is some(event)
          and event.action is :submit(content) {
        @desk.submissions.get(id) == Submission { entry: Entry { id, content }, at: event.at }
      } else {
        not @desk.submissions.has(id)
      }
    }
}

spec fn are_confirmed_entries_logged(desk: Desk, streams: [Stream]) -> Bool {
  every id, submission in desk.submissions {
    if desk.confirmed.has(id) {
      streams.get(submission.entry.content.stream()) is some(stream)
        and is_in(id, stream.history.rounds)
    }
  }
}

spec fn are_offers_fair(streams: [Stream], desk: Desk, settings: Settings) -> Bool {
  every id, stream in streams {
    every offer in stream.history.offers {
      is_fair(offer, id, stream.history.rounds, desk, settings)
    }
  }
}

// The desk waited until the earlier entries were confirmed, so they're in the log already.
proof fn a_new_offer_is_fair(
  streams: [Stream],
  desk: Desk,
  settings: Settings,
  stream: StreamId,
  offer: Offer,
  now: Time,
) {
  require are_confirmed_entries_logged(desk, streams), stream < streams.size
  require desk.may_send(offer.entry), offer.entry.content.stream() == stream
  require every _, submission in desk.submissions { submission.at <= now }
  require settings.is_before_close(now, offer.arrived_in)
  require offer.published >= streams[stream].history.rounds.size
  claim is_fair(offer, stream, streams[stream].history.rounds, desk, settings)
}

proof fn offers_stay_fair(
  streams: [Stream],
  later: [Stream],
  stream: StreamId,
  actor: PeerId,
  desk: Desk,
  settings: Settings,
) {
  require leads_to(streams, later, stream, actor), are_offers_fair(streams, desk, settings)
  require every offer in later[stream].history.offers {
    streams[stream].history.offers.has(offer)
      or is_fair(offer, stream, streams[stream].history.rounds, desk, settings)
  }

  claim are_offers_fair(later, desk, settings)
}
