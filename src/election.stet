// When a replica campaigns, and when it turns down another that does. Paxos is safe whatever is
// decided here, so these rules only serve to replace a dead leader soon and to leave a live one be.
//
// - The timeout. A follower campaigns once it has heard nothing for a while from the leader or the
//   candidate that it backs.
// - The loyalty. It turns down a rival who asked while that leader was still speaking. Otherwise
//   one replica that's slow or cut off could depose a leader that the others hear well.
// - The longer wait. Over slow links an election lasts long enough for a few requests in a row to
//   be lost, so once one has come to nothing, the next gets more time.
// - The roll call. The timeout goes by when messages arrive, so those left over from a slow spell
//   keep a dead leader alive, and the longer wait outlasts the slowness that called for it. So a
//   follower whose latest word was sent long ago asks who is within quick reach. If a majority is,
//   the links aren't slow, and it campaigns at once.
import ./paxos { Ballot, Peer, PeerId }
import ./protocol { Settings, Stamp, Time }

// One replica's view. A crash loses all of it.
pub type Election {
  settings: Settings,
  campaign_at: Time,             // When the timeout, or the longer wait, runs out.
  loyal_until: Time = 0s,        // A rival's bid from before this is turned down.
  fruitful_attempt: Size = 0,    // The promised one, as of the last start or new round.
  doubt_at: Time,                // When the latest word of the one that it backs is too old.
  roll_call_at: Time = 0s,       // The earliest time for the next roll call.
  present: Set<PeerId> = Set(),  // Who has answered since the last one.
}

// The first replica campaigns at once, so that a run doesn't begin with a timeout.
pub fn Election.at_start(settings: Settings, id: PeerId) -> Election {
  campaign_at = if id == 0 { 0s } else { timeout(settings) }
  Election { settings, campaign_at, doubt_at: doubt_after(settings) }
}

pub fn Election.after_crash(settings: Settings, now: Time, promised: Ballot) -> Election {
  Election {
    settings,
    campaign_at: now + timeout(settings),
    fruitful_attempt: promised.attempt,
    doubt_at: now + doubt_after(settings),
  }
}

pub fn Election.should_campaign(self, now: Time, peer: Peer) -> Bool {
  has_timed_out = peer.is_follower() and now >= @campaign_at
  has_timed_out or (@is_in_doubt(now, peer) and 2 * @present.size > @settings.replicas)
}

// The candidate or leader that this replica backs has shown that it's alive. The message took the
// replica's promise from `before` to `promised`, which may be the same.
pub fn Election.note_backing(
  edit self,
  now: Time,
  stamp: Stamp,
  message: paxos.Message,
  before: Ballot,
  promised: Ballot,
) {
  // What it heard from the last one, which may have been itself, says nothing for another.
  is_new = stamp.sender != before.owner
  if message is not :prepare(_, _) {
    loyal_until = stamp.sent_at + loyalty(@settings)
    if is_new or loyal_until > @loyal_until { @loyal_until = loyal_until }
  } else if stamp.sent_at < @loyal_until {
    // The leader is only raising its ballot, so no election has failed.
    @fruitful_attempt += promised.attempt - before.attempt
  }

  @campaign_at = now + @patience(promised)
  doubt_at = stamp.sent_at + doubt_after(@settings)
  if is_new or doubt_at > @doubt_at { @doubt_at = doubt_at }
}

// The timeout

// A leader speaks once in each retry period, so a lost heartbeat doesn't cost it its place.
pub fn timeout(settings: Settings) -> Duration { settings.retry_after() * 3 }

// The loyalty

// How long after its leader speaks a replica turns rivals down. The leader may have said more to
// one replica than to another, so this ends before the first of them can time out.
fn loyalty(settings: Settings) -> Duration { settings.retry_after() * 2 }

// Whether the message would replace a leader that was still speaking. That goes by when each of
// them was sent, so a slow replica's is no more convincing for being late.
pub fn Election.is_false_alarm(self, stamp: Stamp, message: paxos.Message, leader: PeerId) -> Bool {
  ballot = match message {
    :prepare(asked, _) => asked
    :promise(promise) => promise.ballot
    else => return false
  }

  // The leader may raise its own ballot, or step down by backing another.
  stamp.sent_at < @loyal_until and ballot.owner != leader and stamp.sender != leader
}

// The longer wait

// How long a silence it takes to give up on the candidate or leader that this replica backs. The
// first attempt after a fruitful one is the election itself, and any more mean that it failed.
fn Election.patience(self, promised: Ballot) -> Duration {
  has_failed = promised.attempt > @fruitful_attempt + 1
  timeout(@settings) * if has_failed { 5 } else { 1 }
}

// A new round in the log shows that the stream is working again, which ends the longer wait.
pub fn Election.note_new_round(edit self, promised: Ballot) { @fruitful_attempt = promised.attempt }

// The roll call

// How old its leader's latest word may be, from when it was sent, before a replica calls the roll.
// If nothing is late, the timeout comes first.
fn doubt_after(settings: Settings) -> Duration { timeout(settings) + settings.longest_delay }

// Whether this follower is waiting on one that may be gone.
fn Election.is_in_doubt(self, now: Time, peer: Peer) -> Bool {
  peer.is_follower() and @doubt_at <= now < @campaign_at
}

pub fn Election.should_call_roll(self, now: Time, peer: Peer) -> Bool {
  @is_in_doubt(now, peer) and now >= @roll_call_at
}

// A stream that stays slow goes on calling the roll, so in a large one each replica does so less
// often.
pub fn Election.begin_roll_call(edit self, now: Time) {
  @present.clear()
  @roll_call_at = now + @settings.retry_after() * max(@settings.replicas / 3, 1)
}

// A replica answers only over a link that allows a question and its answer within a retry period.
pub fn Election.should_answer(self, now: Time, call: Stamp) -> Bool {
  (now - call.sent_at) * 2 <= @settings.retry_after()
}

pub fn Election.note_present(edit self, peer: PeerId) { @present.add(peer) }
