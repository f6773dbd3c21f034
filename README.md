# streams

Simulates a newspaper's comment system. Each section has a replicated log of comments, and there's
one more for site-wide moderation. Display servers follow different sections, yet agree on whether
a ban came before a comment. The program plays a scenario of comments, delays and crashes, and
prints each server's merged feed and what held it up.

    stet build
    tmp/main run scenarios/match-day.txt
    tmp/main run scenarios/match-day.txt --seed 2   # the same events, with other delays
    tmp/main generate 7 | tmp/main run              # a random scenario, full of faults

This is part of the first run. The ban was committed on time, but `front` can't show it until sport
has a new leader, which commits skips for the rounds before it.

    == front, starting with moderation, sport, politics
    0.240s  round 1       sport       ann: What a goal!
    0.330s  round 2       politics    bob: The budget doesn't add up.
    0.536s  round 4       sport       troll: The referee was bribed.
    1.150s  round 9       sport       ... held up 0.340s: the stream has no leader
    1.490s  round 9       sport       ... held up 0.030s: the leader is waiting for votes
    1.520s  round 9       sport       ... held up 0.020s: committed, but not here yet
    1.536s  round 11      moderation  troll is banned
    1.536s  round 12      sport       [hidden] troll: And so were you.

A run ends as *settled* once every entry is confirmed and every server has caught up, or else as
*stalled*. The exit code is 0 for either, 1 if the audit at the end finds a broken rule, 2 for bad
input and 3 if output was lost.

## How it works
- **The desk** sends each entry to its stream until the stream confirms it (src/desk.stet).
- **Replicas** agree on one batch for each numbered round, by Multi-Paxos (src/paxos.stet). The
  leader closes rounds on time, and commits a skip for a quiet one (src/replica.stet).
- **Servers** merge round by round: moderation first, then their sections in the order that the
  scenario declares them (src/merge.stet).
- **A subscription change** is an entry of the moderation stream, and takes effect at its own
  position in the merged order.

## Scenarios
Declarations come first, and then events. A line that begins with `#` is a remark.

| Declaration | Meaning |
|-|-|
| `section NAME` | A stream of comments. `moderation` is always there. |
| `server NAME [follows SECTION...]` | A display server. It always follows moderation. |
| `replicas 3` | Replicas in each stream. This and those below show the defaults. |
| `round 100ms` | The length of a round, from 1ms. |
| `delay 5ms to 20ms` | The time that a message takes. `delay 10ms` fixes it. |
| `loss 0%`, `duplicates 0%` | How many messages are lost, and how many arrive twice. |
| `seed 1` | The same seed gives the same run. |

| Event | Meaning |
|-|-|
| `at TIME comment SECTION AUTHOR TEXT` | Post a comment. |
| `at TIME ban AUTHOR` | Hide the author's later comments. |
| `at TIME subscribe SERVER SECTION` | Start following a section. |
| `at TIME leave SERVER SECTION` | Stop following it. |
| `at TIME crash TARGET [for TIME]` | It stops, and loses its memory. Without `for`, a fault never ends. |
| `at TIME cut TARGET [for TIME]` | It runs on, but no message gets in or out. |
| `at TIME slow TARGET by TIME [for TIME]` | Its messages take that much longer, both ways. |

A target is a server, a replica (`sport.2`), a stream's latest leader (`sport.leader`) or all of a
stream's replicas (`sport`).

Logs are kept whole, skips included, so time and memory grow with the number of rounds. A quiet hour
of three streams takes about a second and 60 MB.

## What's proved
These hold for every input, of calls that return. Freedom from panics isn't proved.
- **Replicas agree** (src/agreement/). No two hold different versions of a committed round, and none
  changes one, however messages are lost, repeated or reordered, and whoever crashes or campaigns.
- **A log publishes each entry that it's given once,** even if it was committed in two rounds, and
  never changes an earlier round (src/stream_log.stet).
- **The merge keeps the three rules** (src/merge_rules.stet), through crashes and in any order of
  arrival, provided that it's given only committed rounds and that they hold no entry twice:
  - Any two servers order the entries they share identically.
  - A server never gets past a round of a stream that it follows unless that round was committed,
    and it shows nothing for the round only if it was a skip.
  - As far as its feed has got, a subscriber has every entry from its agreed start to its agreed end
    exactly once, and no others.

## What's only tested
- The code that joins those three parts, and so meets the merge's proviso: a replica publishing and
  serving its rounds, and a server fetching them. Also that no confirmed entry is lost. Every run
  ends with an audit of the real feeds against the real logs, which checks all of this
  (src/audit.stet).
- Progress: once the faults end, a leader is elected, every entry is committed and every server
  catches up.
- That no entry is backdated, and that changes to a subscription keep their order.
- Reading scenarios, the simulated network, the reasons given for hold-ups, and the printed report,
  including which comments it marks as hidden.
