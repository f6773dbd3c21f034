// What a ban does to a feed: it hides the author's comments that come after it, until it's lifted.
import ./entries { Entry, EntryId, Round, moderation }
import ./merge { Delivery, History, Merge, Position, has_no_repeats }

// Whether the author is banned after these entries. The last ban or lifting decides.
spec fn is_banned_after(entries: [Entry], author: Str, before: Bool) -> Bool {
  last = entries.last() else return before
  if last.content is :ban(name) and name == author { return true }
  if last.content is :unban(name) and name == author { return false }
  is_banned_after(entries[..entries.size - 1], author, before)
}

// The same, after this many of a feed's deliveries.
spec fn is_banned_after_deliveries(feed: [Delivery], count: Int, author: Str) -> Bool {
  last = feed.get(count - 1) else return false
  is_banned_after(last.batch, author, is_banned_after_deliveries(feed, count - 1, author))
}

// The same, after the deliveries before this one and its first `index` entries.
spec fn is_banned_by(feed: [Delivery], delivery: Int, index: Int, author: Str) -> Bool {
  before = is_banned_after_deliveries(feed, delivery, author)
  current = feed.get(delivery) else return before
  if 0 <= index <= current.batch.size {
    is_banned_after(current.batch[..index], author, before)
  } else {
    before
  }
}

// Whether that part of the feed has a comment with this id, whose author was banned when it came.
spec fn is_hidden_by(feed: [Delivery], delivery: Int, index: Int, id: EntryId) -> Bool {
  any d, each in feed {
    any i, entry in each.batch {
      (d < delivery or (d == delivery and i < index))
        and entry.id == id
        and entry.content is :comment(comment)
        and is_banned_by(feed, d, i, comment.author)
    }
  }
}

pub fn hidden_comments(feed: [Delivery]) -> Set<EntryId> {
  claim every id: EntryId { result.has(id) == is_hidden_by(feed, feed.size, 0, id) }

  var banned = Set<Text>(), hidden = Set<EntryId>()
  for d, delivery in feed {
    for i, entry in delivery.batch {
      invariant every author: Text { banned.has(author) == is_banned_by(feed, d, i, author) }
      invariant every id: EntryId { hidden.has(id) == is_hidden_by(feed, d, i, id) }

      match entry.content {
        :ban(author) => banned.add(author)
        :unban(author) => banned.swap_remove(author)
        :comment(comment) => if banned.has(comment.author) { hidden.add(entry.id) }
        :removal(_) | :change(_) => {}
      }
    }
  }

  hidden
}

// Whether the author is banned after moderation's rounds up to and including this one.
pub spec fn is_banned_in(history: History, round: Int, author: Str) -> Bool {
  number = Round.of(round) else return false
  before = is_banned_in(history, round - 1, author)
  batch = history.get(Position { round: number, stream: moderation }) else return before
  is_banned_after(batch, author, before)
}

pub spec fn has_bans_only_in_moderation(history: History) -> Bool {
  every position: Position {
    if history.get(position) is some(batch) {
      every entry in batch {
        entry.content is not :ban(_) | :unban(_) or position.stream == moderation
      }
    }
  }
}

// The answer depends on the logs alone, so every server that shows the comment gives the same one.
pub proof fn hidden_just_if_banned_first(history: History, merge: Merge, d: Size, i: Size) {
  require has_no_repeats(history), has_bans_only_in_moderation(history), merge.is_faithful(history)
  require d < merge.feed.size, i < merge.feed[d].batch.size
  require merge.feed[d].position.stream != moderation
  claim if merge.feed[d].batch[i].content is :comment(comment) {
    hidden_comments(merge.feed).has(merge.feed[d].batch[i].id)
      == is_banned_in(history, merge.feed[d].position.round, comment.author)
  }

  if merge.feed[d].batch[i].content is :comment(comment) {
    a_feed_has_every_ban(history, merge, d, comment.author)
    comments_ban_nobody(
      merge.feed[d].batch[..i],
      comment.author,
      is_banned_after_deliveries(merge.feed, d, comment.author),
    )
  }
}

// The last of moderation's rounds that's merged before this turn.
spec fn moderated_through(position: Position) -> Int {
  if position.stream == moderation { position.round - 1 } else { position.round }
}

// Between two deliveries moderation only skipped, and a section's delivery has no ban or lifting.
proof fn a_feed_has_every_ban(history: History, merge: Merge, d: Size, author: Str) {
  require has_bans_only_in_moderation(history), merge.is_faithful(history), d < merge.feed.size
  claim is_banned_after_deliveries(merge.feed, d, author)
    == is_banned_in(history, moderated_through(merge.feed[d].position), author)

  spec through = moderated_through(merge.feed[d].position)
  if d == 0 {
    skips_ban_nobody(history, -1, through, author)
  } else {
    spec previous = merge.feed[d - 1]
    a_feed_has_every_ban(history, merge, d - 1, author)
    if previous.position.stream != moderation {
      comments_ban_nobody(
        previous.batch,
        author,
        is_banned_after_deliveries(merge.feed, d - 1, author),
      )
    }

    skips_ban_nobody(history, previous.position.round, through, author)
  }
}

proof fn comments_ban_nobody(entries: [Entry], author: Str, before: Bool) {
  require every entry in entries { entry.content is not :ban(_) | :unban(_) }
  claim is_banned_after(entries, author, before) == before
}

proof fn skips_ban_nobody(history: History, from: Int, through: Int, author: Str) {
  require from <= through, through < 0 or Round.of(through) is not none
  require every round: Round {
    if from < round <= through {
      history.get(Position { round, stream: moderation }) is some(batch) and batch.is_empty()
    }
  }

  claim is_banned_in(history, through, author) == is_banned_in(history, from, author)
  decreases through - from

  if from < through { skips_ban_nobody(history, from, through - 1, author) }
}
