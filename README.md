# streams

Simulates a newspaper's comment system. Each section has a replicated log of comments, and there's
one more for site-wide moderation. Display servers follow different sections, yet agree on whether
a ban came before a comment. The program plays a scenario of comments, delays and crashes, and
prints each server's merged feed and what held it up, or the comments that are still up there.

    stet build
    tmp/main run scenarios/match-day.txt
    tmp/main run scenarios/match-day.txt --seed 2   # the same events, with other delays
    tmp/main page scenarios/libel.txt --at 4s       # what's up on each server at that time
    tmp/main generate 7 | tmp/main run              # a random scenario, full of faults

This is part of the first run. The ban was committed on time, but `front` can't show it until sport
has a new leader, which commits skips for the rounds before it.

    == front, starting with moderation, sport, politics
    0.240s  round 1   sport       ann: What a goal!
    0.330s  round 2   politics    bob: The budget doesn't add up.
    0.536s  round 4   sport       troll: The referee was bribed.
    1.150s  round 9   sport       ... held up 0.340s: the stream has no leader
    1.490s  round 9   sport       ... held up 0.030s: the leader is waiting for votes
    1.520s  round 10  sport       ... held up 0.020s: committed, but not here yet
    1.538s  round 11  moderation  troll is banned
    1.538s  round 12  sport       [hidden] troll: And so were you.

A run ends as *settled* once every entry is confirmed and every server has caught up, or else as
*stalled*. That's a time limit on going without progress, so a run with a stream that's slow and
lossy as a whole can reach it though it would have finished. The exit code is 0 for either, 1 if the
audit at the end finds a broken rule, 2 for bad input and 3 if output was lost.

## Removals, pardons and pages
A comment is *up* on a server from when it's merged, unless it's hidden or already removed, until
that server merges its removal. Leaving a section takes nothing down. A removal's row says what it
took down on that server, and a comment that comes after its removal reads `[removed]`.

    4.570s  round 30  moderation  bob #2 is removed (1 taken down here, up for 2.440s)

A pardon lifts a ban, and puts up the author's comments that the server has marked `[hidden]` since
their previous lifting, except any whose removal it has merged. Their rows still read `[hidden]`.
They're up from when the server merges the pardon, each in its original place in the feed. A pardon
takes effect only after every removal of its author's comments that was asked for before it.

    5.130s  round 50  moderation  bob is pardoned (2 put up here)

`page [FILE] [--seed N] [--at TIME]` plays the same run, and prints only what's up on each server at
that time, or else at the end. Here `mobile` is down, so it has the page that it saved, with a
comment whose removal has been asked for.

    == front
    bob #1 in sport: What a goal!

    == mobile
    bob #1 in sport: What a goal!
    [removal pending] bob #2 in sport: The referee was bribed.

`page` audits the whole run, has the same exit codes, and names any broken rule on standard error.

## How it works
- **The desk** sends each entry to its stream until the stream confirms it (src/desk.stet). The
  changes to one subscription go out one at a time, and so do one author's bans and liftings.
  A pardon counts as a lifting, here and below, and also waits for its author's earlier removals.
- **Replicas** agree on one batch for each numbered round, by Multi-Paxos (src/paxos.stet). The
  leader closes rounds on time, and commits a skip for a quiet one (src/replica.stet). It
  keeps its place for as long as a majority hears from it, and sends a replica that's far behind all
  that it lacks in one packet. Elections get more time over slow links, so a follower with only old
  word of its leader calls the roll, and campaigns at once if a majority answers quickly.
- **Servers** merge round by round: moderation first, then their sections in the order that the
  scenario declares them (src/merge.stet).
- **A subscription change** is an entry of the moderation stream, and takes effect at its own
  position in the merged order. So do bans, liftings and removals.
- **A comment's mark, and whether it's up,** are worked out from the server's feed alone
  (src/fates.stet).

## Scenarios
Declarations come first, and then events. A line that begins with `#` is a remark.

| Declaration | Meaning |
|-|-|
| `section NAME` | A stream of comments. `moderation` is always there. |
| `server NAME [follows SECTION...]` | A display server. It always follows moderation. |
| `replicas 3` | Replicas in each stream, from 1 to 1000. This and those below show the defaults. |
| `round 100ms` | The length of a round, from 1ms. |
| `delay 5ms to 20ms` | The time that a message takes. `delay 10ms` fixes it. |
| `loss 0%`, `duplicates 0%` | How many messages are lost, and how many arrive twice. |
| `seed 1` | The same seed gives the same run. |

| Event | Meaning |
|-|-|
| `at TIME comment SECTION AUTHOR TEXT` | Post a comment. |
| `at TIME remove AUTHOR N` | Remove the author's Nth comment for good. It has to be written by then. |
| `at TIME remove AUTHOR all` | Remove all that the author has written by then, which has to be at least one. |
| `at TIME ban AUTHOR` | Hide the author's later comments. |
| `at TIME unban AUTHOR` | Lift the ban. What was hidden stays hidden. |
| `at TIME pardon AUTHOR` | Lift the ban, and put up what it hid, unless that's removed. |
| `at TIME subscribe SERVER SECTION` | Start following a section. |
| `at TIME leave SERVER SECTION` | Stop following it. |
| `at TIME crash TARGET [for TIME]` | It stops, and loses its memory. Without `for`, a fault never ends. |
| `at TIME cut TARGET [for TIME]` | It runs on, but no message gets in or out. |
| `at TIME slow TARGET by TIME [for TIME]` | Its messages take that much longer, both ways. |

Each author's comments are numbered from 1 across all sections, by time, with ties in file order.

**A ban can miss its author without warning.** Names are compared exactly, invisible characters and
the encoding of accents included. So `bob` followed by a no-break space isn't `bob`, and a `José`
whose accent is a separate character isn't one whose `é` is a single character.

A target is a server, a replica (`sport.2`), a stream's latest leader (`sport.leader`) or all of a
stream's replicas (`sport`).

Logs are kept whole, skips included, so time and memory grow with the number of rounds. A quiet hour
of three streams takes about a second and 60 MB. A rush of 50,000 comments takes about 110 MB, even
if a server is slow by minutes, since all the nodes and packets share a round's entries.

## What's proved
These hold of the real replicas, servers and desk, after every step of every run, whatever the
network loses, repeats or delays and whoever crashes. Most are stated in src/guarantees.stet,
the first in src/stream.stet, and those on what's up in src/fate_rules.stet.
- **Replicas agree.** No two hold different versions of a committed round, down to the order of its
  entries, and none changes or drops one. Servers get each round as it was committed, less any entry
  that the stream has carried already.
- **Any two servers order the entries they share identically.**
- **No stream is passed over.** A server gets past a round of a stream that it follows only once that
  round is committed, and it has all of the round's entries.
- **A subscriber has each entry once.** As far as its feed has got, it has every entry of the rounds
  in which it followed the section, exactly once, and no others. A feed never takes anything back.
- **Every server gives a comment the same mark.** It's `[removed]` just if a removal in its round or
  an earlier one names it. Otherwise it's `[hidden]` just if its author's last ban or lifting up to
  that round is a ban.
- **Once a server has merged a removal, the comments that it names are never up there again,** even
  after a pardon.
- **No other comment is taken down.** One that came unmarked, or that a pardon put up, is up until
  the server merges a removal that names it.
- **A pardon puts up nothing but comments hidden by the ban that it ends.** It puts up all of those
  that are in the server's feed, except any whose removal the server merged first.
- **A pardon never puts up a comment whose removal was asked for before it.** It's committed in a
  later round than every earlier removal of its author's comments.
- **A confirmed entry is never lost.** It's in its stream's log for good, and in that same round on
  every replica that gets so far.
- **The logs hold only the scenario's entries,** unaltered, each in its own stream, and none in a
  round that closed before it was sent.
- **The changes to a subscription keep their order, and so do one author's bans, liftings and
  pardons.** Each is committed in a later round than those that were asked for before it.

Where the proofs stop:
- A mark goes by the round in which an entry is committed, which can be long after it was asked for.
  So a comment that's written after a ban was asked for can still go up.
- They begin with the parsed scenario, and end with the logs, the feeds, each comment's mark and
  which comments a feed has up. Reading and printing are only tested. That includes sorting the
  events by time, numbering the comments, working out what `all` names, the counts and times in a
  row, and finding how far a feed had got at a page's time.
- They say that nothing wrong happens, and not that anything happens. A cluster that never
  committed or confirmed anything would meet them, so progress is only tested.
- They don't rule out a panic.
- They assume that no disk is lost, and that all nodes read one clock, as in the simulation.

## What's checked at run time
- The simulated clock never runs backwards, or the run panics. The proof that no entry is backdated
  relies on that.
- Every run is audited against the ten rules that it prints, by code of the audit's own
  (src/audit.stet). Whether a server passed a silent stream is checked after each of its steps,
  against the logs as they are then (src/lookout.stet). The rest is checked when the run ends. What
  a pardon put up is checked under the rule on hidden comments, and that it followed the earlier
  removals under the rule on bans and liftings.

## What's only tested
- Progress: once the faults end, a leader is elected, every entry is committed and every server
  catches up. That includes long outages under loss, streams that stay slow by a few seconds, and
  up to 70% loss.
- That a faulty minority without the leader holds up no feed when no messages are lost.
- That at the default settings, once a majority is healthy, a silent leader is replaced within a
  second, whatever faults came earlier. With more than three replicas, a contested election may
  occasionally take longer.
- That a comment is shown within three seconds after replicas return from a long absence, at up to
  5% loss, even if the leader crashes just then.
- That a long outage or a slow replica doesn't make a run take much longer than one with no faults
  (test/pace.sh), and that a rush of comments which meets a long fault takes about as long as the two
  do apart (test/rush.sh). Memory is only measured by hand.
- The printed report. On generated scenarios, each entry's line is compared with what the logs call
  for, including its mark and what it took down or put up, and each hold-up's line with the time
  that it lasted.
- The printed pages, with their order and `[removal pending]`. On generated scenarios, they're
  compared with a plain model at each moment when one may change, and just before.
- That a removal is sent at once, whatever else is waiting, and that a pardon waits for no later
  removal and no other author's.
- That the audit notices each broken rule.
- What a crash loses, and that the network delays, loses and repeats as the scenario asks.
- Reading scenarios, the reasons given for hold-ups, when a run counts as stalled, and the exit
  codes.
