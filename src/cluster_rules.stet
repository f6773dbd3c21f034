// Why the nodes keep the rules together: each packet in flight is true to the history of the stream
// that it's about, and no step of any node can make it false.
part of cluster

pub spec fn published(streams: [Stream]) -> History {
  History { logs: streams.map(stream => stream.history.rounds) }
}

spec fn is_true_to(streams: [Stream], packet: Packet) -> Bool {
  match packet {
    :replica(_, _, :submit(_) | :fetch(_)) => true
    :replica(stream, _, :peer(_, _)) | :desk(stream, _) =>
      stream < streams.size and streams[stream].history.justifies(packet)
    :server(_, answer) =>
      answer.stream < streams.size and streams[answer.stream].history.justifies(packet)
  }
}

// A replica of one stream has taken a step.
spec fn leads_to(streams: [Stream], later: [Stream], stream: StreamId, actor: PeerId) -> Bool {
  later.size == streams.size
    and stream < streams.size
    and streams[stream].history.leads_to(later[stream].history, actor)
    and every other in 0..streams.size {
      other == stream or identical(later[other].history, streams[other].history)
    }
}

proof fn packets_stay_true(streams: [Stream], later: [Stream], stream: StreamId, actor: PeerId) {
  require leads_to(streams, later, stream, actor)
  claim every packet: Packet {
    if is_true_to(streams, packet) { is_true_to(later, packet) }
  } by {
    if streams[stream].history.justifies(packet) {
      a_packet_lasts(streams[stream].history, later[stream].history, actor, packet)
    }
  }
}

proof fn feeds_stay_faithful(
  servers: [Display],
  streams: [Stream],
  later: [Stream],
  stream: StreamId,
  actor: PeerId,
) {
  require leads_to(streams, later, stream, actor)
  require every server in servers { server.merge.is_faithful(published(streams)) }
  claim published(streams).grows_to(published(later))
  claim every server in servers { server.merge.is_faithful(published(later)) } by {
    a_feed_stays_faithful(server.merge, published(streams), published(later))
  }
}

// The servers began as the scenario says, and the desk was given just the entries of its first
// events, each at its time.
pub spec fn Cluster.has_played(self, scenario: Scenario, event_count: Int) -> Bool {
  @streams.size == scenario.streams.size
    and @servers.size == scenario.servers.size
    and (every id, server in @servers {
      every section: StreamId {
        server.merge.first_sections.has(section) == scenario.servers[id].sections.has(section)
      }
    })
    and every id: EntryId {
      if id < event_count
          and scenario.events.get(id) is some(event)
          and event.action is :submit(content) {
        @desk.submissions.get(id) == Submission { entry: Entry { id, content }, at: event.at }
      } else {
        not @desk.submissions.has(id)
      }
    }
}
