import random
import ./entries { Entry }
import ./samples { comment }

data Letter { from: PeerId, to: PeerId, message: Message }

// Peers whose mail is delivered only when a test says so.
type Group { peers: List<Peer>, mail: List<Letter> = [] }

fn Group.new(size: Size) -> Group {
  Group { peers: List.filled_by(size, id => Peer.new(id, size, 8)) }
}

fn Group.broadcast(edit self, from: PeerId, message: Message) {
  for to in 0..@peers.size { @mail.push(Letter { from, to, message }) }
}

fn Group.deliver(edit self, letter: Letter) {
  (from, to) = (letter.to, letter.from)
  match @peers[from].receive(letter.message) {
    :nothing => {}
    :reply(message) => @mail.push(Letter { from, to, message })
    :broadcast(message) => @broadcast(from, message)
    :resend(messages) => for message in messages { @mail.push(Letter { from, to, message }) }
  }
}

// Delivers mail among these peers until there's none left, and loses the rest.
fn Group.settle(edit self, connected: [PeerId]) {
  while not @mail.is_empty() {
    letter = @mail.remove(0)
    if connected.has(letter.from) and connected.has(letter.to) { @deliver(letter) }
  }
}

fn Group.announce(edit self, id: PeerId) {
  if @peers[id].announcement() is some(message) { @broadcast(id, message) }
}

fn Group.elect(edit self, id: PeerId, connected: [PeerId]) {
  @peers[id].campaign()
  @announce(id)
  @settle(connected)
}

fn Group.propose(edit self, id: PeerId, entries: List<Entry>) {
  proposal = @peers[id].propose(Frozen.of(entries))
  @broadcast(id, :accept(proposal))
}

test "half of the peers can neither elect nor commit" {
  var group = Group.new(4)
  group.elect(0, [0, 1])
  expect group.peers[0].next_round() is none
  group.elect(0, [0, 1, 2])
  group.propose(0, [comment(0)])
  group.settle([0, 1])
  expect group.peers.all(peer => peer.committed.is_empty())
}

test "a new leader keeps a batch that may have been committed" {
  var group = Group.new(3)
  group.elect(0, [0, 1])
  group.propose(0, [comment(0)])
  group.deliver(group.mail[1])
  group.settle([])
  group.peers[1].crash()

  group.elect(2, [1, 2])
  group.propose(2, [])
  group.settle([1, 2])
  expect group.peers[2].committed[0].value == [comment(0)]
}

test "a deposed leader can't commit" {
  var group = Group.new(3)
  group.elect(0, [0, 1, 2])
  group.elect(2, [1, 2])
  group.propose(0, [comment(0)])
  group.settle([0, 1, 2])
  expect group.peers.all(peer => peer.committed.is_empty())
}

test "a peer whose bid nobody took up goes back to voting for the leader" {
  var group = Group.new(3)
  group.elect(0, [0, 1, 2])
  group.elect(2, [2])
  group.propose(0, [comment(0)])
  group.settle([0, 2])
  expect group.peers[2].committed[0].value == [comment(0)] and group.peers[2].is_follower()
}

test "a leader wins back a peer that backed a failed campaign" {
  var group = Group.new(5)
  group.elect(0, [0, 1, 2])
  group.elect(4, [3, 4])
  has_bid_since = each(false, true)
  if has_bid_since { group.elect(3, [3]) }
  group.propose(0, [comment(0)])
  group.settle([0, 1, 3])
  group.propose(0, [])
  group.settle([0, 1, 3])
  expect group.peers[3].committed[0].value == [comment(0)]
}

test "a heartbeat repairs lost proposals and lost commits" {
  var group = Group.new(3)
  group.elect(0, [0, 1])
  group.propose(0, [comment(0)])
  group.settle([0, 1])
  group.propose(0, [comment(1)])
  group.settle([])
  group.announce(0)
  group.settle([0, 1, 2])
  expect group.peers.all(peer => peer.first_open == 2)
}

test "a peer that's far behind is repaired a window at a time" {
  var group = Group.new(3)
  group.elect(0, [0, 1])
  for _ in 0..20 { group.propose(0, []) }
  group.settle([0, 1])
  for first_open in [8, 16, 20] {
    group.announce(0)
    group.settle([0, 1, 2])
    expect group.peers[2].first_open == first_open
  }
}

type GroupSize = Int where 1 <= it <= 5

test "peers agree though mail is lost, repeated and reordered" (seed: u32, size: GroupSize) {
  var rng = random.new(seed), group = Group.new(size), agreed = Map<Round, Batch>()
  for step in 0..1000 {
    id = rng.below(size)
    match rng.below(100) {
      0 => group.peers[id].crash()
      1..=2 => group.peers[id].campaign()
      3..=12 => group.announce(id)
      13..=25 => if group.peers[id].next_round() is not none { group.propose(id, [comment(step)]) }
      else => if not group.mail.is_empty() {
        letter = group.mail.swap_remove(rng.below(group.mail.size))
        if letter.message is :commit(round, batch) {
          expect agreed.get_or_insert(round, batch) == batch
        }

        if rng.chance(0.1) { group.mail.push(letter) }
        if rng.chance(0.9) { group.deliver(letter) }
      }
    }
  }
}
