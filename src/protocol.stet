// What the nodes have in common: their addresses, their messages and their pace.
import ./entries { Batch, Entry, EntryId, Round, ServerId, StreamId }
import ./paxos { PeerId }

pub type Time = Duration  // Since the start of the run.

// The desk is the newspaper's front end, which submits every entry.
pub type Address = desk | replica(StreamId, PeerId) | server(ServerId)

// Consecutive committed rounds of a stream.
pub data Rounds { stream: StreamId, first: Round, batches: List<Batch> }

// Asks for the committed rounds from `first` on. A probe asks for just a few, since it's repeated
// for as long as there's no answer.
pub data Fetch { server: ServerId, first: Round, is_probe: Bool }

pub const probe_rounds = 8

// Which replica sent a message to a peer, and when.
pub data Stamp { sender: PeerId, sent_at: Time }

pub type ToReplica =
  | submit(Entry)
  | fetch(Fetch)
  | peer(Stamp, paxos.Message)
  | bundle(Stamp, List<paxos.Message>)  // They all arrive, or none does.
  | roll_call(Stamp)                    // Asks who is within quick reach.
  | present(PeerId)                     // The answer, if the question came quickly.

// A message, and the node that it's for.
pub type Packet =
  | replica(StreamId, PeerId, ToReplica)
  | server(ServerId, Rounds)
  | desk(StreamId, confirmed: EntryId)

pub type Outbox = List<Packet>

pub fn Packet.destination(self) -> Address {
  match self {
    :replica(stream, peer, _) => :replica(stream, peer)
    :server(server, _) => :server(server)
    :desk(_, _) => :desk
  }
}

pub const max_replicas = 1000

pub type ReplicaCount = Int where 1 <= it <= max_replicas

// Only the pace depends on `longest_delay`. The rules hold even if messages take longer.
pub data Settings {
  replicas: ReplicaCount = 3,
  round: Duration = 100ms,
  longest_delay: Duration = 20ms,
} where round >= 1ms

// The round that's open at this time. Every earlier one is due.
pub fn Settings.round_at(self, time: Time) -> Round {
  claim @is_before_close(time, result)

  time / @round
}

pub spec fn Settings.is_before_close(self, time: Time, round: Int) -> Bool {
  time.micros() < @round.micros() * (round + 1)
}

// How long a node waits before it says something again. That's time for the round to close, and
// for a request, a proposal, a vote and an answer.
pub fn Settings.retry_after(self) -> Duration { @round + @longest_delay * 4 }

// How many rounds a replica is sent again while a full repair may still be on its way to it.
pub fn Settings.repair_window(self) -> Size { @retry_after() * 32 / @round }

// A replica that keeps up never lacks more messages than this. Any more travel as one packet.
pub fn Settings.most_sent_singly(self) -> Size { @retry_after() * 2 / @round }

pub fn Settings.send_to_stream(self, stream: StreamId, message: ToReplica, edit outbox: Outbox) {
  for peer in 0..@replicas { outbox.push(:replica(stream, peer, message)) }
}
