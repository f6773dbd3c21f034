// What a ban does to a feed: it hides the author's comments that come after it.
import ./entries { EntryId, Round, moderation }
import ./merge { Delivery, History, Merge, Position, has_no_repeats }

// Whether the author is banned in the deliveries before this one, or in its first `index` entries.
spec fn is_banned_by(feed: [Delivery], delivery: Int, index: Int, author: Str) -> Bool {
  any d, each in feed {
    any i, entry in each.batch {
      (d < delivery or (d == delivery and i < index))
        and entry.content is :ban(name)
        and name == author
    }
  }
}

// Whether that part of the feed has a comment with this id, after a ban of its author.
spec fn is_hidden_by(feed: [Delivery], delivery: Int, index: Int, id: EntryId) -> Bool {
  any d, each in feed {
    any i, entry in each.batch {
      (d < delivery or (d == delivery and i < index))
        and entry.id == id
        and entry.content is :comment(comment)
        and is_banned_by(feed, d, i, comment.author)
    }
  }
}

pub fn hidden_comments(feed: [Delivery]) -> Set<EntryId> {
  claim every id: EntryId { result.has(id) == is_hidden_by(feed, feed.size, 0, id) }

  var banned = Set<Text>(), hidden = Set<EntryId>()
  for d, delivery in feed {
    for i, entry in delivery.batch {
      invariant every author: Text { banned.has(author) == is_banned_by(feed, d, i, author) }
      invariant every id: EntryId { hidden.has(id) == is_hidden_by(feed, d, i, id) }

      match entry.content {
        :ban(author) => banned.add(author)
        :comment(comment) => if banned.has(comment.author) { hidden.add(entry.id) }
        :change(_) => {}
      }
    }
  }

  hidden
}

// Whether moderation committed a ban of the author in this round or an earlier one.
pub spec fn is_banned_in(history: History, round: Round, author: Str) -> Bool {
  any earlier in 0..=round {
    history.get(Position { round: earlier, stream: moderation }) is some(batch)
      and any entry in batch { entry.content is :ban(name) and name == author }
  }
}

pub spec fn has_bans_only_in_moderation(history: History) -> Bool {
  every position: Position {
    if history.get(position) is some(batch) {
      every entry in batch {
        entry.content is not :ban(_) or position.stream == moderation
      }
    }
  }
}

// The answer depends on the logs alone, so every server that shows the comment gives the same one.
pub proof fn hidden_just_if_banned_first(history: History, merge: Merge, d: Size, i: Size) {
  require has_no_repeats(history), has_bans_only_in_moderation(history), merge.is_faithful(history)
  require d < merge.feed.size, i < merge.feed[d].batch.size
  require merge.feed[d].position.stream != moderation
  claim if merge.feed[d].batch[i].content is :comment(comment) {
    hidden_comments(merge.feed).has(merge.feed[d].batch[i].id)
      == is_banned_in(history, merge.feed[d].position.round, comment.author)
  }
}
