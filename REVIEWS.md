# Reviews

## 2027-01-08, at 1a61a81

### What was tried
- 2,000 random scenarios, dense with bans, pardons, removals, subscriptions and faults, with 1 to 7
  replicas, rounds of 1ms to 1s and up to 40% loss. Each mark, count, time up and page (at the end
  and at a random time) was compared with a model written for this review. All matched and settled.
- 16,000 scenarios with a faulty minority, or one faulty follower after another. None held up a feed.
- About 100,000 leader failures, alone and after other faults. These found the bugs below.
- Text that looks like a mark or a keyword, control characters, huge numbers and times, and files
  that are empty, cut short, doubled, linked or the program's own output. No panic or wrong answer.
- 1,000 replicas, 1,000 servers, 300 sections, and hours of slowness.

### Bugs
All three break rule 10 of NOTES.md: a leader that's down or cut off is replaced within a second at
the default settings, if a majority is healthy. None loses or reorders an entry. Give each input to
`tmp/main run`.

**1. A leader that crashes soon after a slow spell isn't replaced for many seconds, and the run can
end as stalled.**

    server x
    at 1s slow moderation by 15s for 40s
    at 42s ban ann
    at 43s crash moderation.leader
    at 44s ban bob

The slowness ends at 41s, and ann's ban is shown on time, at 42.137s. After the crash two of three
replicas are healthy and nothing is lost. So there should be a leader by 44s, and the run should
settle with bob banned, as it does without the `slow` line. With each of seeds 1 to 50 it stalls, and
bob is never banned:

    43.150s  round 429    moderation  ... held up to the end: the stream has no leader

    Stalled at 62.000s with seed 1. Entries confirmed: 1 of 2.

With `at 2m ban cleo` added to keep the run going, the stream has no leader until 71.490s. Milder
slowness does it too: after `at 1s slow moderation by 2s for 5s`, a leader that crashes at 7s is
replaced at 10.530s.

**2. When a newly elected leader crashes, replacing it can take 2.65s.**

    seed 13
    server x
    at 1s crash moderation.leader for 1.5s
    at 2s crash moderation.2 for 800ms
    at 2.8s crash moderation.leader
    at 10s ban bob

From 2.8s two of three replicas are healthy, so there should be a leader by 3.8s. There's none until
5.450s. It happens with 32 of seeds 1 to 200. NOTES.md allows a longer wait after an election that
came to nothing, but rule 10 makes no exception for it.

    2.950s  round 27      moderation  ... held up 2.500s: the stream has no leader

**3. With five or seven replicas, a single failure now and then takes just over a second.**

    seed 4645
    replicas 5
    server x
    at 1314ms cut moderation.leader
    at 9s ban bob

There should be a working leader by 2.314s. One is elected at 1.870s, but moves no feed, and the
stream then has none until 2.430s. With `seed 856`, `replicas 7` and a crash at 1s, there's none
until 2.030s. It's rare: 2 of 8,000 runs with seven replicas, and none of 8,000 with three.

### For the owner to decide
These follow from what README.md or NOTES.md says, or aren't ruled out, but could hurt a user. Each
example with comments begins with `section a`, `server x follows a` and `delay 10ms`.
- **A pardon can put up a comment whose removal was asked for first** (an open question in NOTES.md).
  With `at 1s ban bob`, `at 2s comment a bob libel`, `at 2.9s cut moderation for 150ms`,
  `at 3s remove bob 1` and `at 3.06s pardon bob`, the libel is up for 0.190s. Add
  `at 3.25s crash x for 1m`, and it's on x's page for 60.130s.
- **A ban that's asked for while moderation is down hides nothing written meanwhile.** With
  `at 1s crash moderation for 1m`, `at 2s ban bob` and `at 30s comment a bob abuse`, x waits for
  moderation, and then puts the comment up just before the ban.
- **A comment written under a ban goes up if it's delayed past the lifting.** Try `at 1s ban bob`,
  `at 2s crash a for 5s`, `at 3s comment a bob abuse` and `at 5s unban bob`.
- **A banned author can seem to post.** `bob` followed by the invisible U+200E is another author, but
  is printed as `bob`, so the feed has an unmarked `bob: ...` after `bob is banned`.
- **`page` doesn't say that a run stalled.** With `at 1s crash x` and `at 3s comment a bob hi`, it
  prints `(no comments)`, nothing on standard error, and exits with 0.
- **Time grows with the square of the servers.** 10,000 comments take 2s with 100 servers, 27s with
  500 and 89s with 1,000. Also, a ten-second run of 1,000 replicas takes 19s and 1.2 GB if the stream
  is slow by 1s for five seconds, against 0.3s and 26 MB if it isn't.

## 2027-01-08, second review, at 22c5cfe
The code is the same as in the review above, so its three bugs are still open.

### What was tried
- 5,000 random scenarios with rounds of 1ms to 5s, delays from 0, up to nine replicas and up to 100%
  duplicates, and 3,000 in which replicas stay unevenly slow by up to 30s. All settled.
- Rule 9, on 40,000 runs in which a minority leaves during an election and returns much later, with
  several lengths of round. No feed was held up once it was back.
- Rule 11, on 2,160 runs with absences of 5s to 10m and up to 25% loss. The wait didn't grow.
- The hold-up rows of 2,000 runs, compared with the scenario's faults. Every late entry had its
  hold-up, no reason contradicted the faults, and no server showed anything while down or cut off.
- The same 2,000, which have no pardon, on the program from before pardons (0f99bba). `run` and
  `page` printed the same. The cases in examples.jsonl and ticket.jsonl pass too.
- Odd arguments, ways to write a time, line endings and Unicode spaces.
- Time and memory when heavy traffic meets a long fault. This found bug 1.

### Bugs
Neither loses or reorders an entry.

**1. A rush of comments just as a long outage begins makes a run take minutes, not seconds.**

    { printf '%s\n' 'section a' 'server x follows a' 'at 1050ms cut a.leader for 1h'
      yes 'at 1s comment a ann Goal!' | head -n 50000; } | tmp/main run

It should take about a second, as it does with `crash` in place of `cut` (1.3s), or over an hour with
no fault (1.4s). README.md says that a long outage doesn't make a run take much longer than one with
no faults, and test/large.sh has both 50,000 comments at once and an hour's outage, though not
together. It took **five minutes**, and printed nothing until then. The output was right: the
comments are shown at 1.611s, and nothing happens in the rest of the hour.

The time grows with the size of the rush: 2s for 1,000 comments and 12s for 5,000. It also happens
when a stream loses its majority, and the comments needn't share an instant. With
`at 1s crash a.2 for 3h`, `at 1s crash a.3 for 3h` and 10,000 comments spread evenly from 1s to 6s,
a run takes 48s. With `at 1s crash a for 3h` in place of those two faults, it takes 2.4s.

**2. A leader that's slow but steady is replaced when a follower comes back from a cut.** This is
minor, and the feed is the better for it, so it may be NOTES.md that should change.

    server x
    at 1s slow moderation.1 by 400ms
    at 5s cut moderation.3 for 2s
    at 20s ban bob

NOTES.md says that "a leader that's slow but steady keeps its place". So replica 1 should go on
leading, and the ban should be shown at about 21.7s, as it is without the `cut` line or with `crash`
in its place. But the feed stops being late at 7.160s, just after replica 3 is back, and the ban is
shown at 20.135s, which is too soon for replica 1 to have led. It happens with each of seeds 1 to 50.

### For the owner to decide
Each example begins with `section a` and `server x follows a`.
- **A slow server and a rush of comments take gigabytes.** `at 1s slow x by 5m` and 10,000 lines of
  `at 1s comment a ann Goal!` take 4s and 5 GB, against 36 MB with `at 1s cut x for 10m`. Half as
  many take half as much, so 50,000 would need about 25 GB, which wasn't tried. README.md says only
  that memory grows with the number of rounds.
- **A ban can miss its author without warning.** A no-break space after `at 1s ban bob`, as text
  pasted from a web page may have, becomes part of the name. The feed says `bob  is banned`, and
  bob's later comments go up. Likewise a ban of `José` misses a `José` whose accent is a separate
  character. NOTES.md does say that names are compared exactly.
- **At 70% loss a busy section falls far behind.** With a comment every 10ms for ten minutes, the
  last to be shown waits 103 minutes. At 60% loss, none waits more than 12s. Both runs settle.
- **A file whose lines end in a bare carriage return is read as one line.** If it begins with a
  remark, the run reports `Settled` with 0 of 0 entries, and exits with 0.
