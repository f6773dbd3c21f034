# Notes

## Open questions
- **May a server leave moderation?** The spec doesn't say where subscription changes are agreed.
  Here they are entries of the moderation stream, so every server follows it and none can leave
  it. Only the sections are optional.
- **Does a ban reach back?** Here it hides only the comments that come after it in the merged
  order. Moderation goes first in a round, so a ban wins against a comment of the same round.

## Rules that must always hold
1. Any two servers order the entries they share identically, so they agree on whether a ban came
   before a comment.
2. A silent stream is never passed over without a committed skip.
3. A subscriber receives every entry from its agreed start to its agreed end exactly once, and
   none from outside, whatever crashes or is sent again.
4. A committed round is final: no two replicas of a stream hold different versions of it.
5. An entry that was confirmed to its sender is never lost.

## Other rules
