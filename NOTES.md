# Notes

## Open questions
None.

## Rules that must always hold
1. Any two servers order the entries they share identically, so they agree on whether a ban came
   before a comment.
2. A silent stream is never passed over without a committed skip.
3. A subscriber receives every entry from its agreed start to its agreed end exactly once, and
   none from outside, whatever crashes or is sent again.
4. A committed round is final: no two replicas of a stream hold different versions of it.
5. An entry that was confirmed to its sender is never lost.
6. An entry never goes in a round that closed before it was sent.
7. The changes to one server's subscription to one section take effect in the order that they were
   asked for.
8. Every server that shows a comment gives it the same mark. It's `[removed]` just if its removal
   came before it. Otherwise it's `[hidden]` just if its author's last ban or lifting before it is a
   ban. A pardon is a lifting, and changes no earlier mark.
9. While a stream's leader and a majority, counting the leader, are healthy and no messages are lost,
   the other replicas hold up no feed, whether they're slow, cut off, crashed or coming back.
10. At the default settings, once a majority is healthy, a leader that's down, cut off or silent is
    replaced within a second, whatever faults came earlier. That's for the default three replicas.
    With more, a contested election may occasionally take longer.
11. When a majority is healthy and one of them is up to date, a hold-up doesn't grow with the length
    of another replica's absence.
12. One author's bans, liftings and pardons take effect in the order that they were asked for.
13. Once a server has merged a removal, the comments that it names are never up there again,
    whichever came first and whatever crashes. No other comment is ever taken down.
14. A pardon puts up nothing but comments hidden by the ban that it ends.
15. A pardon never puts up a comment whose removal was asked for before it, on any server, whatever
    is lost or crashes. Requests of one instant go by their order in the file.
16. A rush of comments that meets a long outage or a slow server costs about what the two cost apart.

## Other rules
- A server may not leave moderation.
- A ban or a lifting doesn't reach back, and wins within its round. It counts from the round that
  it's committed in, not from when it was sent. A removal wins within its round too.
- A ban or a lifting isn't sent until its author's previous one is confirmed, so two that are asked
  for together go in different rounds.
- A pardon puts up the author's comments that the server has marked `[hidden]` since their previous
  lifting, even in a section that it has left, unless it has merged their removal. A hidden comment
  that's removed before the pardon stays down, and isn't counted in the pardon's row.
- A pardon isn't sent until its author's earlier removals are confirmed, so it goes in a later round
  than they do, and the author's later bans and liftings wait behind it. It waits for no later
  removal, and no other author's.
- A pardon and a later removal can share a round, and go by their order in it. If the pardon is
  first, its row counts the comment, and the removal's row says that it was up for 0.000s.
- A removal is never queued behind another entry. But one that's lost is sent again like any entry,
  oldest first and a few at a time, so after an outage it can come after older entries.
- A comment counts as written for a removal of the same instant only if its line comes first.
- Leaving a dead section doesn't free a server from the rounds up to its agreed end.
- An entry that's delayed goes in a later round, so entries can be merged in another order than they
  were written, even two by one author.
- Subscribing twice, or leaving a section that isn't followed, changes nothing.
- A ban is for the whole site, until it's lifted. One lifting ends any number of bans. Authors' names
  are compared exactly, invisible characters and the encoding of accents included.
- Hidden and removed comments keep their numbers, and `all` names them too.
- The clock counts microseconds, and printed times are rounded down to the millisecond. So with
  varying delays, `page --at` with a row's printed time may fall just before that row.
- A crash loses memory and never the disk. A replica keeps its promise, votes and log. A server
  keeps its feed, position and subscriptions, which are saved together. The desk never fails.
- All nodes read the same clock.
- Faults may overlap. A node is back when its last crash or cut has ended, and slowness adds up.
- A replica campaigns when its leader has been silent for three retry periods (540ms by default).
  After an election that came to nothing it waits five times as long, until its log grows again.
  Another replica backs it only if the leader had been silent to it too, for two retry periods,
  going by when the messages were sent.
- A replica doesn't wait any longer once its leader's latest message was sent three retry periods and
  a longest delay ago (560ms by default), if a majority answers its roll call. A replica answers
  only a call that took at most half a retry period.
- A leader that's slow but steady keeps its place, unless its messages get as old as that, when it
  can't be told from one that has crashed. It may also be replaced when a follower returns from a
  cut.
- A feed counts as held up once its next round is overdue by seven of the longest delays and a tenth
  of a round (150ms by default). Hold-ups are measured from then, to a tenth of a round.
- A hold-up that's still going when a run settles is measured up to that moment, and left out if
  that prints as 0.000s. Only a stalled run says "to the end".
- A run stalls if, after its last event, it makes no progress for 100 retry periods (18s by
  default), plus 30 times any slowness that never ends. Progress is an entry being confirmed, or a
  server or a replica catching up to the last event or confirmation. A run that would have finished
  in the end can still stall under very heavy loss, or under heavy loss if a stream also stays slow.
