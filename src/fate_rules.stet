// What should become of a comment, given the feed that it's in.
part of fates

// Whether the entry at this place is a removal that names the comment.
spec fn removes(feed: [Delivery], place: Place, comment: Comment) -> Bool {
  entry_at(feed, place) is some(entry)
    and entry.content is :removal(removal)
    and removal.names(comment)
}

pub spec fn is_removed(feed: [Delivery], comment: Comment) -> Bool {
  any place: Place { removes(feed, place, comment) }
}

spec fn is_removed_before(feed: [Delivery], place: Place, comment: Comment) -> Bool {
  any earlier: Place { earlier.is_before(place) and removes(feed, earlier, comment) }
}

spec fn is_first_removal(feed: [Delivery], place: Place, comment: Comment) -> Bool {
  removes(feed, place, comment) and not is_removed_before(feed, place, comment)
}

// Whether the comment at this place came hidden, and the pardon puts it up.
spec fn is_put_up(feed: [Delivery], place: Place, pardon: Place) -> Bool {
  comment_at(feed, place) is some(comment)
    and came_under_ban(feed, place)
    and is_next_pardon(feed, place, pardon)
    and not is_removed_before(feed, pardon, comment)
}

spec fn has_fate(feed: [Delivery], place: Place, fate: Fate) -> Bool {
  comment = comment_at(feed, place) else return false
  is_banned = came_under_ban(feed, place)
  match fate {
    :up => not is_banned and not is_removed(feed, comment)
    :taken_down(by) => not is_banned and place.is_before(by) and is_first_removal(feed, by, comment)
    :hidden => is_banned
      and not is_removed_before(feed, place, comment)
      and not any pardon: Place { is_put_up(feed, place, pardon) }
    :put_up(pardon, none) => is_put_up(feed, place, pardon) and not is_removed(feed, comment)
    :put_up(pardon, some(by)) =>
      is_put_up(feed, place, pardon) and is_first_removal(feed, by, comment)
    :removed => is_removed_before(feed, place, comment)
  }
}

spec fn is_up(feed: [Delivery], comment: Comment) -> Bool {
  not is_removed(feed, comment) and any place: Place {
    comment_at(feed, place) == comment
      and (not came_under_ban(feed, place)
        or any pardon: Place { is_next_pardon(feed, place, pardon) })
  }
}

// `later` is the same server's feed at that time or any later one, since a feed only grows.
pub proof fn a_removed_comment_is_never_up_again(
  feed: [Delivery],
  later: [Delivery],
  comment: Comment,
) {
  require feed.is_prefix_of(later), is_removed(feed, comment)
  claim not comments_up(later).has(comment)
}

pub proof fn no_other_comment_is_taken_down(feed: [Delivery], later: [Delivery], comment: Comment) {
  require feed.is_prefix_of(later), not is_removed(later, comment)
  claim if comments_up(feed).has(comment) { comments_up(later).has(comment) }

  prove every place: Place {
    if comment_at(feed, place) == comment {
      comment_at(later, place) == comment
        and came_under_ban(later, place) == came_under_ban(feed, place)
    }
  }
}

pub proof fn a_pardon_puts_up_only_what_its_ban_hid(feed: [Delivery], place: Place, pardon: Place) {
  require fates(feed).get(place) is some(:put_up(by, _)) and by == pardon
  claim ends_the_ban_that_hid(feed, place, pardon)

  the_next_pardon_ends_the_ban(feed, place, pardon)
}

// Whether moderation committed a removal of the comment in this round or an earlier one.
pub spec fn is_removed_in(history: History, round: Round, comment: Comment) -> Bool {
  any earlier in 0..=round {
    history.get(Position { round: earlier, stream: moderation }) is some(batch)
      and any entry in batch {
        entry.content is :removal(removal) and removal.names(comment)
      }
  }
}

pub spec fn has_removals_only_in_moderation(history: History) -> Bool {
  every position: Position {
    if history.get(position) is some(batch) {
      every entry in batch {
        entry.content is not :removal(_) or position.stream == moderation
      }
    }
  }
}

pub proof fn removals_go_by_the_logs(
  history: History,
  merge: Merge,
  place: Place,
  comment: Comment,
) {
  require has_removals_only_in_moderation(history), merge.is_faithful(history)
  require comment_at(merge.feed, place) == comment

  spec position = merge.feed[place.delivery].position

  require position.stream != moderation

  claim is_removed_before(merge.feed, place, comment)
    == is_removed_in(history, position.round, comment)

  prove every d, delivery in merge.feed {
    every i, entry in delivery.batch {
      entry_at(merge.feed, Place { delivery: d, index: i }) == entry
    }
  }
}
