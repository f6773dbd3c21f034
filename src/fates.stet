// What has become of each comment in a feed. A server saves its feed and nothing else about them,
// so no crash can bring one back.
import ./bans { came_under_ban, hidden_comments }
import ./entries { Comment, Round, moderation }
import ./merge { Delivery, History, Merge, Place, Position, comment_at, entry_at }
import ./pardons {
  ends_the_ban_that_hid, is_next_pardon, next_pardons, the_next_pardon_ends_the_ban,
}
import ./removals { FirstRemovals }

part fate_rules

pub type Fate =
  | up
  | taken_down(by: Place)  // It was up, until this removal.
  | hidden
  | put_up(by: Place, taken_down_by: Place?)  // It was hidden, until this pardon.
  | removed                                   // Its removal came first.

// A pardon changes no mark.
pub fn Fate.is_marked_hidden(self) -> Bool { self is :hidden | :put_up(_, _) }

fn Fate.is_up(self) -> Bool { self is :up | :put_up(_, none) }

// The comments are in the order of the feed.
pub fn fates(feed: [Delivery]) -> Map<Place, Fate> {
  claim every place: Place { result.has(place) == (comment_at(feed, place) is not none) }
  claim every place, each in result { has_fate(feed, place, each) }

  hidden = hidden_comments(feed)
  pardons = next_pardons(feed)
  removals = first_removals(feed)
  var by_place = Map<Place, Fate>()
  for d, delivery in feed {
    for i, entry in delivery.batch {
      invariant every earlier: Place {
        by_place.has(earlier)
          == (earlier.is_before(Place { delivery: d, index: i })
            and comment_at(feed, earlier) is not none)
      }

      invariant every earlier, each in by_place { has_fate(feed, earlier, each) }

      :comment(comment) = entry.content else continue
      place = Place { delivery: d, index: i }
      by_place[place] = fate(place, hidden.has(place), pardons.get(place), removals.get(comment))
    }
  }

  by_place
}

// In the order of the feed.
pub fn comments_up(feed: [Delivery]) -> List<Comment> {
  claim every comment: Comment { result.has(comment) == is_up(feed, comment) }

  by_place = fates(feed)
  var comments = List<Comment>()
  for place, each in by_place {
    invariant every comment in comments { is_up(feed, comment) }
    invariant every done, its_fate in by_place {
      if its_fate.is_up() and not _rest.has(done) and comment_at(feed, done) is some(comment) {
        comments.has(comment)
      }
    }

    if each.is_up() and feed[place.delivery].batch[place.index].content is :comment(comment) {
      comments.push(comment)
    }
  }

  comments
}

fn fate(place: Place, is_banned: Bool, next_pardon: Place?, first_removal: Place?) -> Fate {
  if comes_before(first_removal, place) { return :removed }
  if not is_banned {
    return if first_removal is some(removal) { :taken_down(removal) } else { :up }
  }

  // A removal is for good, so a pardon doesn't put up a comment that was removed while hidden.
  pardon = next_pardon else return :hidden
  if comes_before(first_removal, pardon) { :hidden } else { :put_up(pardon, first_removal) }
}

fn comes_before(removal: Place?, place: Place) -> Bool {
  removal is some(at) and (at.delivery, at.index) < (place.delivery, place.index)
}

fn first_removals(feed: [Delivery]) -> FirstRemovals<Place> {
  claim every comment: Comment {
    match result.get(comment) {
      some(place) => is_first_removal(feed, place, comment)
      none => not is_removed(feed, comment)
    }
  }

  var removals = FirstRemovals<Place>()
  for d, delivery in feed {
    for i, entry in delivery.batch {
      invariant every comment: Comment {
        match removals.get(comment) {
          some(place) => is_first_removal(feed, place, comment)
          none => not is_removed_before(feed, Place { delivery: d, index: i }, comment)
        }
      }

      if entry.content is :removal(removal) {
        removals.add(removal, Place { delivery: d, index: i })
      }
    }
  }

  removals
}
