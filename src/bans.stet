// What a ban does to a feed: it hides the author's comments that come after it, until it's lifted.
import ./entries { Comment, Entry, Round, moderation }
import ./merge { Delivery, History, Merge, Place, Position, comment_at }

// Whether the author is banned after these entries. The last ban or lifting decides.
spec fn is_banned_after(entries: [Entry], author: Str, before: Bool) -> Bool {
  last = entries.last() else return before
  if last.content is :ban(name) and name == author { return true }
  if last.content is :unban(name) | :pardon(name) and name == author { return false }
  is_banned_after(entries[..entries.size - 1], author, before)
}

// The same, after this many of a feed's deliveries.
spec fn is_banned_after_deliveries(feed: [Delivery], count: Int, author: Str) -> Bool {
  last = feed.get(count - 1) else return false
  is_banned_after(last.batch, author, is_banned_after_deliveries(feed, count - 1, author))
}

// The same, after the deliveries before this one and its first `index` entries.
pub spec fn is_banned_by(feed: [Delivery], delivery: Int, index: Int, author: Str) -> Bool {
  before = is_banned_after_deliveries(feed, delivery, author)
  current = feed.get(delivery) else return before
  if 0 <= index <= current.batch.size {
    is_banned_after(current.batch[..index], author, before)
  } else {
    before
  }
}

// Whether there's a comment at this place, whose author was banned when it came.
pub spec fn came_under_ban(feed: [Delivery], place: Place) -> Bool {
  comment_at(feed, place) is some(comment)
    and is_banned_by(feed, place.delivery, place.index, comment.author)
}

pub fn hidden_comments(feed: [Delivery]) -> Set<Place> {
  claim every place: Place { result.has(place) == came_under_ban(feed, place) }

  var banned = Set<Text>(), hidden = Set<Place>()
  for d, delivery in feed {
    for i, entry in delivery.batch {
      invariant every author: Text { banned.has(author) == is_banned_by(feed, d, i, author) }
      invariant every place: Place {
        hidden.has(place)
          == (place.is_before(Place { delivery: d, index: i }) and came_under_ban(feed, place))
      }

      match entry.content {
        :ban(author) => banned.add(author)
        :unban(author) | :pardon(author) => banned.swap_remove(author)
        :comment(comment) => if banned.has(comment.author) {
          hidden.add(Place { delivery: d, index: i })
        }
        :removal(_) | :change(_) => {}
      }
    }
  }

  hidden
}

// Whether the author is banned after moderation's rounds up to and including this one.
pub spec fn is_banned_in(history: History, round: Int, author: Str) -> Bool {
  number = Round.of(round) else return false
  before = is_banned_in(history, round - 1, author)
  batch = history.get(Position { round: number, stream: moderation }) else return before
  is_banned_after(batch, author, before)
}

pub spec fn has_bans_only_in_moderation(history: History) -> Bool {
  every position: Position {
    if history.get(position) is some(batch) {
      every entry in batch {
        entry.content is not :ban(_) | :unban(_) | :pardon(_) or position.stream == moderation
      }
    }
  }
}

// The answer depends on the logs alone, so every server that shows the comment gives the same one.
pub proof fn bans_go_by_the_logs(history: History, merge: Merge, place: Place, comment: Comment) {
  require has_bans_only_in_moderation(history), merge.is_faithful(history)
  require comment_at(merge.feed, place) == comment

  spec delivery = merge.feed[place.delivery]

  require delivery.position.stream != moderation

  claim came_under_ban(merge.feed, place)
    == is_banned_in(history, delivery.position.round, comment.author)

  a_feed_has_every_ban(history, merge, place.delivery, comment.author)
  spec before = is_banned_after_deliveries(merge.feed, place.delivery, comment.author)
  comments_ban_nobody(delivery.batch[..place.index], comment.author, before)
}

// The last of moderation's rounds that's merged before this turn.
spec fn moderated_through(position: Position) -> Int {
  if position.stream == moderation { position.round - 1 } else { position.round }
}

// Between two deliveries moderation only skipped, and a section's delivery has no ban or lifting.
proof fn a_feed_has_every_ban(history: History, merge: Merge, d: Size, author: Str) {
  require has_bans_only_in_moderation(history), merge.is_faithful(history), d < merge.feed.size
  claim is_banned_after_deliveries(merge.feed, d, author)
    == is_banned_in(history, moderated_through(merge.feed[d].position), author)

  spec through = moderated_through(merge.feed[d].position)
  if d > 0 {
    spec previous = merge.feed[d - 1]
    a_feed_has_every_ban(history, merge, d - 1, author)
    if previous.position.stream != moderation {
      comments_ban_nobody(
        previous.batch,
        author,
        is_banned_after_deliveries(merge.feed, d - 1, author),
      )
    }

    skips_ban_nobody(history, previous.position.round, through, author)
  }
}

proof fn comments_ban_nobody(entries: [Entry], author: Str, before: Bool) {
  require every entry in entries { entry.content is not :ban(_) | :unban(_) | :pardon(_) }
  claim is_banned_after(entries, author, before) == before
}

proof fn skips_ban_nobody(history: History, from: Int, through: Int, author: Str) {
  require from <= through, through < 0 or Round.of(through) is not none
  require every round: Round {
    if from < round <= through {
      history.get(Position { round, stream: moderation }) is some(batch) and batch.is_empty()
    }
  }

  claim is_banned_in(history, through, author) == is_banned_in(history, from, author)
  decreases through - from

  if from < through { skips_ban_nobody(history, from, through - 1, author) }
}
