# Notes

## Open questions
None.

## Rules that must always hold
1. Any two servers order the entries they share identically, so they agree on whether a ban came
   before a comment.
2. A silent stream is never passed over without a committed skip.
3. A subscriber receives every entry from its agreed start to its agreed end exactly once, and
   none from outside, whatever crashes or is sent again.
4. A committed round is final: no two replicas of a stream hold different versions of it.
5. An entry that was confirmed to its sender is never lost.
6. An entry never goes in a round that closed before it was sent.
7. The changes to one server's subscription to one section take effect in the order that they were
   asked for, and so do one author's bans, liftings and pardons.
8. Every server that shows a comment gives it the same mark. It's `[removed]` just if its removal
   came before it. Otherwise it's `[hidden]` just if its author's last ban or lifting before it is a
   ban. A pardon is a lifting, and changes no earlier mark.
9. Once a server has merged a removal, the comments that it names are never up there again,
   whichever came first and whatever crashes. No other comment is ever taken down.
10. A pardon puts up nothing but comments hidden by the ban that it ends, and never one whose removal
    was asked for before it, on any server, whatever is lost or crashes. Requests of one instant go
    by their order in the file.
11. While a stream's leader and a majority, counting the leader, are healthy and no messages are
    lost, the other replicas hold up no feed, whether they're slow, cut off, crashed or coming back.
12. At the default settings, once a majority is healthy, a leader that's down, cut off or silent is
    replaced within a second, whatever faults came earlier. That's for the default three replicas.
    With more, a contested election may occasionally take longer.
13. When a majority is healthy and one of them is up to date, a hold-up doesn't grow with the length
    of another replica's absence.
14. A rush of comments that meets a long outage or a slow server costs about what the two cost apart.

## Other rules
- A ban is for the whole site, and one lifting ends any number of bans.
- A pardon also puts up comments in a section that the server has left, and its row counts only
  those that it put up. While it waits for earlier removals, the author's later bans and liftings
  wait behind it. It can share a round with a later removal, and they go by their order in it: if
  the pardon is first, its row counts the comment, and the removal's row says that it was up for
  0.000s.
- A removal that's lost is sent again like any entry, oldest first and a few at a time, so after an
  outage it can come after older entries.
- Hidden and removed comments keep their numbers, and `all` names them too. A comment counts as
  written for a removal of the same instant only if its line comes first.
- An entry that's delayed goes in a later round, so entries can be merged in another order than they
  were written, even two by one author.
- Subscribing twice, or leaving a section that isn't followed, changes nothing. Leaving a dead
  section doesn't free a server from the rounds up to its agreed end.
- The clock counts microseconds, and printed times are rounded down to the millisecond. So with
  varying delays, `page --at` with a row's printed time may fall just before that row.
- In a crash, a replica keeps its promise, votes and log. A server keeps its feed, position and
  subscriptions, which are saved together. The desk never fails.
- Faults may overlap. A node is back when its last crash or cut has ended, and slowness adds up.
- Elections go by the retry period, which is a round and four of the longest delays (180ms by
  default).
  - A replica campaigns when its leader has been silent for three periods, or five times as long
    after an election that came to nothing, until its log grows again.
  - Another backs it only if the leader had been silent to it too for two periods, going by when
    the messages were sent.
  - It campaigns sooner if its leader's latest message was sent three periods and a longest delay
    ago (560ms by default) and a majority answers its roll call. A replica answers only a call that
    took at most half a period.
  - So a leader that's slow but steady keeps its place until its messages get that old, when it
    can't be told from one that has crashed. It may also be replaced when a follower returns from a
    cut.
- A feed counts as held up once its next round is overdue by seven of the longest delays and a tenth
  of a round (150ms by default). Hold-ups are measured from then, to a tenth of a round. One that's
  still going when a run settles is measured up to that moment, and left out if that prints as
  0.000s. Only a stalled run says "to the end".
- A run stalls if, after its last event, it makes no progress for 100 retry periods (18s by
  default), plus 30 times any slowness that never ends. Progress is an entry being confirmed, or a
  server or a replica catching up to the last event or confirmation. So very heavy loss alone can
  stall a run that would have finished.
