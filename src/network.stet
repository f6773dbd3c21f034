// The simulated network. It delays, reorders, loses and duplicates packets, and the same seed
// always gives the same run.
import random { Rng }
import ./protocol { Address, Packet, Time }

pub type Percent = Int where 0 <= it <= 100

pub data Conditions {
  shortest_delay: Duration = 5ms,
  longest_delay: Duration = 20ms,
  loss: Percent = 0,
  duplicates: Percent = 0,
} where 0s <= shortest_delay <= longest_delay

pub type Fault = crash | cut | slow(extra: Duration)

data Flight { arrives_at: Time, from: Address, packet: Packet }

fn is_sooner(a: Flight, b: Flight) -> Bool { a.arrives_at < b.arrives_at }

pub type Network {
  conditions: Conditions,
  rng: Rng,
  flights: Heap<Flight> = Heap(),
  faults: Map<Address, List<Fault>> = Map(),  // They may overlap, even two of a kind.
}

pub spec fn Network.carries(self, packet: Packet) -> Bool {
  any flight in @flights.items() { identical(flight.packet, packet) }
}

pub fn Network.new(conditions: Conditions, seed: Int) -> Network {
  claim every packet: Packet { not result.carries(packet) }

  Network { conditions, rng: random.new(seed) }
}

pub fn Network.begin_fault(edit self, node: Address, fault: Fault) {
  @faults.get_or_insert(node, []).push(fault)
}

pub fn Network.end_fault(edit self, node: Address, fault: Fault) {
  index = @faults[node].find(fault) else panic("a fault ends only after it began")
  _ = @faults[node].remove(index)
  if @faults[node].is_empty() { @faults.swap_remove(node) }
}

pub fn Network.has_fault(self, node: Address, fault: Fault) -> Bool {
  @faults.get(node) is some(faults) and faults.has(fault)
}

pub fn Network.is_reachable(self, node: Address) -> Bool {
  not @has_fault(node, :crash) and not @has_fault(node, :cut)
}

// A node's packets to itself don't cross the network, and arrive at once.
pub fn Network.send(edit self, now: Time, from: Address, take packet: Packet) {
  // Whatever else it does, the network never makes up or alters a packet.
  claim every other: Packet {
    if @carries(other) { (old self).carries(other) or identical(other, old packet) }
  }

  to = packet.destination()
  if to == from {
    @flights.push(Flight { arrives_at: now, from, packet }, is_sooner)
  } else if @is_reachable(from) and @is_reachable(to) and not @happens(@conditions.loss) {
    if @happens(@conditions.duplicates) { @launch(now, from, packet) }
    @launch(now, from, packet)
  }
}

pub fn Network.next_arrival(self) -> Time? { @flights.peek()?.arrives_at }

// The next packet that has arrived by now, at a node that's there to take it.
pub fn Network.receive(edit self, now: Time) -> Packet? {
  claim if result is some(packet) { (old self).carries(packet) }
  claim every other: Packet {
    if @carries(other) { (old self).carries(other) }
  }

  while @next_arrival() is some(time) and time <= now and @flights.pop(is_sooner) is some(flight) {
    to = flight.packet.destination()
    if to == flight.from or @is_reachable(to) { return flight.packet }
  }

  none
}

fn Network.launch(edit self, now: Time, from: Address, take packet: Packet) {
  delay =
    @rng.between(@conditions.shortest_delay.micros(), @conditions.longest_delay.micros()) * 1us
  arrives_at = now + delay + @extra_delay(from) + @extra_delay(packet.destination())
  @flights.push(Flight { arrives_at, from, packet }, is_sooner)
}

fn Network.extra_delay(self, node: Address) -> Duration {
  faults = @faults.get(node) else return 0s
  var total = 0s
  for fault in faults {
    if fault is :slow(extra) { total += extra }
  }

  total
}

fn Network.happens(edit self, chance: Percent) -> Bool { @rng.below(100) < chance }
