// What a run is made of: the streams, the servers, the network and what happens when.
import ./entries { Content, Entry, StreamId }
import ./network { Conditions, Fault }
import ./protocol { Address, ReplicaCount, Settings, Time }

pub data Server { name: Text, sections: List<StreamId> }  // The sections that it starts with.

pub type Target =
  | node(Address)
  | stream(StreamId)  // All of its replicas.
  | leader(StreamId)  // The replica that leads it, or that last did.

pub type Action = submit(Content) | fault(Fault, Target, lasts: Duration?)
pub data Event { at: Time, action: Action }

pub data Scenario {
  streams: List<Text> = ["moderation"],
  servers: List<Server> = [],
  replicas: ReplicaCount = 3,
  round: Duration = 100ms,
  conditions: Conditions = Conditions {},
  seed: Int = 1,
  events: List<Event> = [],  // In order of time. An entry's id is the index of its event.
}

pub fn Scenario.settings(self) -> Settings {
  Settings { replicas: @replicas, round: @round, longest_delay: @conditions.longest_delay }
}

// The entry that an event submits.
pub fn Scenario.entry(self, event: Size) -> Entry? {
  if @events.get(event)?.action is some(:submit(content)) {
    Entry { id: event, content }
  } else {
    none
  }
}
