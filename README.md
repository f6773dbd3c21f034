# streams

This program simulates a newspaper's comment system. Each section keeps its comments in a log of its
own, and one more log holds moderation for the whole site. The servers that display the comments
follow different sections, yet they all have to agree on whether a ban came before a comment. You
write a scenario of comments, bans and faults, and the program prints what each server showed, when
it did so, and what held it up.

## A first run
In scenarios/ban.txt, a troll is banned while the politics section is down.

    section sport
    section politics
    server front follows sport politics
    server terrace follows sport
    delay 10ms

    at 1s comment sport troll The referee was bribed.
    at 2s crash politics for 1s
    at 2.2s ban troll
    at 2.4s comment sport troll And so were you.

Build the program, and play the scenario.

    stet build
    tmp/main run scenarios/ban.txt

It prints this.

    == front, starting with moderation, sport, politics
    1.130s  round 10      sport       troll: The referee was bribed.
    2.080s  round 19      politics    ... held up 0.920s: no majority, with 0 of 3 replicas in reach
    3.000s  round 19      politics    ... held up 0.440s: the stream has no leader
    3.440s  round 19      politics    ... held up 0.030s: the leader is waiting for votes
    3.470s  round 19      politics    ... held up 0.010s: committed, but not here yet
    3.480s  round 22      moderation  troll is banned
    3.480s  round 24      sport       [hidden] troll: And so were you.
    3.480s  rounds 26-27  politics    ... held up 0.020s: committed, but not here yet

    == terrace, starting with moderation, sport
    1.130s  round 10  sport       troll: The referee was bribed.
    2.330s  round 22  moderation  troll is banned
    2.530s  round 24  sport       [hidden] troll: And so were you.

    Settled at 3.500s with seed 1. Entries confirmed: 3 of 3.
    ok: servers order the entries they share identically
    ok: no stream was passed over without a committed skip
    ok: each subscriber got its entries exactly once
    ok: the replicas of each stream agree
    ok: no confirmed entry was lost, and none was made up
    ok: a comment is hidden just if its author was banned when it came
    ok: no entry is in a round that closed before it was sent
    ok: the changes to each subscription kept their order
    ok: each author's bans and liftings kept their order
    ok: a comment is removed just if its removal has been merged

Both servers hide the second comment, though `front` gets to it a second later. These are the words
that the output uses.

- A *stream* is one of the logs, and an *entry* is a comment, a ban or anything else in it.
- Several machines, called *replicas*, each keep a copy of a stream. They elect one of their number
  as the *leader*.
- Time is divided into numbered *rounds*. When a round ends, the leader proposes the entries that
  have come in for it. The round is *committed* once a majority of the replicas have voted for it,
  and its entries are then *confirmed* to their sender.
- A round with no entries is committed too, as a *skip*. That's how a server tells a quiet stream
  from a dead one.
- A server's *feed* is its streams merged into one order. It goes round by round, taking moderation
  first and then its sections in the order that the scenario declares them.

So `front` is *held up* until politics has a new leader, which commits skips for the rounds that it
missed. `terrace` doesn't follow politics, and carries on.

A run ends as *settled* once its events are over, every entry is confirmed and every server has
caught up. It ends as *stalled* if it goes too long without progress, which can happen to a stream
that's slow and lossy as a whole even though it would have finished. The last ten lines are the
*audit*, which checks the run against the rules.

## Commands
| Command | Meaning |
|-|-|
| `tmp/main run [FILE] [--seed N]` | Print each server's feed, and the audit. |
| `tmp/main page [FILE] [--seed N] [--at TIME]` | Print the comments that readers can see on each server. |
| `tmp/main generate SEED` | Print a random scenario, full of faults. |

With no file, the scenario is read from standard input, as in `tmp/main generate 7 | tmp/main run`.
`--seed` plays the same events with other random delays and losses. scenarios/match-day.txt is a
longer example to try.

The exit code is 0 whether the run settles or stalls. It's 1 if the audit finds a broken rule, 2 for
bad input and 3 if output was lost.

## Writing a scenario
Declarations come first, and then events. A line that begins with `#` is a remark.

| Declaration | Meaning |
|-|-|
| `section NAME` | A stream of comments. `moderation` is always there. |
| `server NAME [follows SECTION...]` | A display server. It always follows moderation, and may not leave it. |
| `replicas 3` | Replicas in each stream, from 1 to 1000. This and those below show the defaults. |
| `round 100ms` | The length of a round, from 1ms. |
| `delay 5ms to 20ms` | The time that a message takes. `delay 10ms` fixes it. |
| `loss 0%`, `duplicates 0%` | How many messages are lost, and how many arrive twice. |
| `seed 1` | The same seed gives the same run. |

| Event | Meaning |
|-|-|
| `at TIME comment SECTION AUTHOR TEXT` | Post a comment. |
| `at TIME remove AUTHOR N` | Remove the author's Nth comment for good. It has to be written by then. |
| `at TIME remove AUTHOR all` | Remove all that the author has written by then, which has to be at least one. |
| `at TIME ban AUTHOR` | Hide the author's later comments. |
| `at TIME unban AUTHOR` | Lift the ban. What was hidden stays hidden. |
| `at TIME pardon AUTHOR` | Lift the ban, and put up what it hid, unless that's removed. |
| `at TIME subscribe SERVER SECTION` | Start following a section. |
| `at TIME leave SERVER SECTION` | Stop following it. |
| `at TIME crash TARGET [for TIME]` | It stops, and loses its memory but not its disk. Without `for`, a fault never ends. |
| `at TIME cut TARGET [for TIME]` | It runs on, but no message gets in or out. |
| `at TIME slow TARGET by TIME [for TIME]` | Its messages take that much longer, both ways. |

A target is a server, a replica (`sport.2`), a stream's latest leader (`sport.leader`) or all of a
stream's replicas (`sport`).

Each author's comments are numbered from 1 across all sections, by time, with ties in file order.

**A ban can miss its author without warning.** Names are compared exactly, invisible characters and
the encoding of accents included. So `bob` followed by a no-break space isn't `bob`, and a `José`
whose accent is a separate character isn't one whose `é` is a single character.

## Bans, removals and pardons
A comment is *up* on a server while its readers can see it. It goes up when the server merges it,
unless it has one of two *marks*: it's `[removed]` if its removal came first, and otherwise
`[hidden]` if its author is banned. Moderation goes first in a round, so a ban, a lifting or a
removal already applies to the comments of its own round. No mark changes afterward, and leaving a
section takes nothing down.

A removal takes a comment down when the server merges it. Its row says how many comments it took
down on that server, and the longest that one had been up, as in
`bob #2 is removed (1 taken down here, up for 2.440s)`.

A pardon lifts a ban, and counts as a lifting everywhere on this page. It also puts up the author's
comments that the server has marked `[hidden]` since their previous lifting, except any whose removal
it has merged. They're up from when the server merges the pardon, each in its original place in the
feed, and the pardon's row counts them, as in `bob is pardoned (2 put up here)`. A pardon takes
effect only after every removal of its author's comments that was asked for before it.

## Pages
`page` plays the same run as `run`, and prints only what's up on each server at the time that you
give, or else at the end. This shows the first run at 3s.

    tmp/main page scenarios/ban.txt --at 3s

It prints this.

    == front
    troll #1 in sport: The referee was bribed.

    == terrace
    troll #1 in sport: The referee was bribed.

A server that's down has the page that it saved. A comment that's still up though its removal has
been asked for begins with `[removal pending]`, as you can see with
`tmp/main page scenarios/libel.txt --at 4s`. `page` audits the whole run too, and names any broken
rule on standard error.

## Limits
- `page` doesn't say that a run stalled, so use `run` to find out.
- A bare carriage return doesn't end a line, so a file that has only those is read as one line.
- Time grows faster than the number of servers: 10,000 comments take under two seconds with 100
  servers, and about twenty with 500.
- Very heavy loss leaves a busy section far behind: at 70% loss, with a comment every 10ms for ten
  minutes, the last is shown over an hour late.
- Logs are kept whole, skips included, so time and memory grow with the number of rounds. A quiet
  hour of three streams takes about a second and 60 MB. A rush of 50,000 comments takes about
  110 MB, even if a server is slow by minutes.

## How it works
- **The desk** is the newspaper's front end, and sends each entry to its stream until the stream
  confirms it (src/desk.stet). The changes to one subscription go out one at a time, and so do one
  author's bans and liftings. A pardon also waits for its author's earlier removals.
- **Replicas** agree on each round's entries by Multi-Paxos (src/paxos.stet). The leader closes
  rounds on time, and sends a replica that's far behind all that it lacks in one packet
  (src/replica.stet).
- **A leader** keeps its place for as long as a majority hears from it, and src/election.stet
  explains when it's replaced.
- **Servers** fetch committed rounds (src/display.stet) and merge them (src/merge.stet).
- **A subscription change** is an entry of the moderation stream, and takes effect at its own
  position in the merged order. So do bans, liftings and removals.
- **A comment's mark, and whether it's up,** are worked out from the server's feed alone
  (src/fates.stet).

## What's proved
The compiler proves these of the real replicas, servers and desk, after every step of every run,
whatever the network loses, repeats or delays and whoever crashes. Most are stated in
src/guarantees.stet, the first in src/stream.stet, and those on what's up in src/fate_rules.stet.
- **Replicas agree.** No two hold different versions of a committed round, down to the order of its
  entries, and none changes or drops one. Servers get each round as it was committed, less any entry
  that the stream has carried already.
- **Any two servers order the entries they share identically.**
- **No stream is passed over.** A server gets past a round of a stream that it follows only once that
  round is committed, and it has all of the round's entries.
- **A subscriber has each entry once.** As far as its feed has got, it has every entry of the rounds
  in which it followed the section, exactly once, and no others. A feed never takes anything back.
- **Every server gives a comment the same mark.** It's `[removed]` just if a removal in its round or
  an earlier one names it. Otherwise it's `[hidden]` just if its author's last ban or lifting up to
  that round is a ban.
- **Once a server has merged a removal, the comments that it names are never up there again,** even
  after a pardon.
- **No other comment is taken down.** One that came unmarked, or that a pardon put up, is up until
  the server merges a removal that names it.
- **A pardon puts up nothing but comments hidden by the ban that it ends.** It puts up all of those
  that are in the server's feed, except any whose removal the server merged first.
- **A pardon never puts up a comment whose removal was asked for before it.** It's committed in a
  later round than every earlier removal of its author's comments.
- **A confirmed entry is never lost.** It's in its stream's log for good, and in that same round on
  every replica that gets so far.
- **The logs hold only the scenario's entries,** unaltered, each in its own stream, and none in a
  round that closed before it was sent.
- **The changes to a subscription keep their order, and so do one author's bans, liftings and
  pardons.** Each is committed in a later round than those that were asked for before it.

The proofs stop short in these ways.
- A mark goes by the round in which an entry is committed, which can be long after it was asked for.
  So a comment that's written after a ban was asked for can still go up, and so can one that's
  written under a ban and delayed past its lifting.
- They begin with the parsed scenario, and end with the logs, the feeds, each comment's mark and
  which comments a feed has up. Reading and printing are only tested. That includes sorting the
  events by time, numbering the comments, working out what `all` names, the counts and times in a
  row, and finding how far a feed had got at a page's time.
- They say that nothing wrong happens, and not that anything happens. A cluster that never
  committed or confirmed anything would meet them, so progress is only tested.
- They don't rule out a panic.
- They assume that no disk is lost, and that all nodes read one clock, as in the simulation.

## What's checked at run time
- The simulated clock never runs backwards, or the run panics. The proof that no entry is backdated
  relies on that.
- Every run is audited against the ten rules that it prints, by code of the audit's own
  (src/audit.stet). Whether a server passed a silent stream is checked after each of its steps,
  against the logs as they are then (src/lookout.stet). The rest is checked when the run ends. What
  a pardon put up is checked under the rule on hidden comments, and that it followed the earlier
  removals under the rule on bans and liftings.

## What's only tested
- Once the faults end, a leader is elected, every entry is committed and every server catches up.
  The tests include long outages under loss, streams that stay slow by a few seconds, and up to 70%
  loss.
- A faulty minority without the leader holds up no feed when no messages are lost.
- At the default settings, once a majority is healthy, a silent leader is replaced within a second,
  whatever faults came earlier. With more than three replicas, a contested election may occasionally
  take longer.
- A comment is shown within three seconds after replicas return from a long absence, at up to 5%
  loss, even if the leader crashes just then.
- A long outage or a slow replica doesn't make a run take much longer than one with no faults
  (test/pace.sh), and a rush of comments that meets a long fault takes about as long as the two do
  apart (test/rush.sh). Memory is only measured by hand.
- The printed feeds are right. On generated scenarios, each entry's row is compared with what the
  logs call for, including its mark and what it took down or put up, and each hold-up's row with the
  time that it lasted.
- The printed pages are right, with their order and `[removal pending]`. On generated scenarios,
  they're compared with a plain model at each moment when one may change, and just before.
- A removal is sent at once, whatever else is waiting, and a pardon waits for no later removal and
  no other author's.
- The audit notices each broken rule.
- A crash loses just what it should, and the network delays, loses and repeats as the scenario asks.
- Tests also cover reading scenarios, the reasons given for hold-ups, when a run counts as stalled,
  and the exit codes.

`stet prove --thorough` checks the proofs, and `stet test --thorough --scripts` runs the tests. A
module's tests are beside it, those of the whole program are in src/main.tests, src/failover.tests
and src/end_to_end/, and the scripts in test/ try the built program. NOTES.md lists the rules that
must always hold, and the finer points that this page leaves out.
