// What has become of each comment in a feed. A server saves its feed and nothing else about them,
// so no crash can bring one back.
import ./bans { came_under_ban, hidden_comments }
import ./entries { Comment, Round, moderation }
import ./merge { Delivery, History, Merge, Place, Position, comment_at, entry_at }
import ./removals { FirstRemovals }

part fate_rules

pub type Fate =
  | up
  | taken_down(by: Place)  // It was up, until this removal.
  | hidden
  | removed  // Its removal came first.

// The comments are in the order of the feed.
pub fn fates(feed: [Delivery]) -> Map<Place, Fate> {
  claim every place: Place { result.has(place) == (comment_at(feed, place) is not none) }
  claim every place, each in result { has_fate(feed, place, each) }

  hidden = hidden_comments(feed)
  removals = first_removals(feed)
  var by_place = Map<Place, Fate>()
  for d, delivery in feed {
    for i, entry in delivery.batch {
      invariant every earlier: Place {
        by_place.has(earlier)
          == (earlier.is_before(Place { delivery: d, index: i })
            and comment_at(feed, earlier) is not none)
      }

      invariant every earlier, each in by_place { has_fate(feed, earlier, each) }

      :comment(comment) = entry.content else continue
      place = Place { delivery: d, index: i }
      by_place[place] = fate(place, hidden.has(place), removals.get(comment))
    }
  }

  by_place
}

// In the order of the feed.
pub fn comments_up(feed: [Delivery]) -> List<Comment> {
  claim every comment: Comment { result.has(comment) == is_up(feed, comment) }

  by_place = fates(feed)
  var comments = List<Comment>()
  for place, each in by_place {
    invariant every comment in comments { is_up(feed, comment) }
    invariant every done, its_fate in by_place {
      if its_fate == :up and not _rest.has(done) and comment_at(feed, done) is some(comment) {
        comments.has(comment)
      }
    }

    if each == :up and feed[place.delivery].batch[place.index].content is :comment(comment) {
      comments.push(comment)
    }
  }

  comments
}

fn fate(place: Place, is_banned: Bool, first_removal: Place?) -> Fate {
  match first_removal {
    some(removal) if (removal.delivery, removal.index) < (place.delivery, place.index) => :removed
    _ if is_banned => :hidden
    some(removal) => :taken_down(removal)
    none => :up
  }
}

fn first_removals(feed: [Delivery]) -> FirstRemovals<Place> {
  claim every comment: Comment {
    match result.get(comment) {
      some(place) => is_first_removal(feed, place, comment)
      none => not is_removed(feed, comment)
    }
  }

  var removals = FirstRemovals<Place>()
  for d, delivery in feed {
    for i, entry in delivery.batch {
      invariant every comment: Comment {
        match removals.get(comment) {
          some(place) => is_first_removal(feed, place, comment)
          none => not is_removed_before(feed, Place { delivery: d, index: i }, comment)
        }
      }

      if entry.content is :removal(removal) {
        removals.add(removal, Place { delivery: d, index: i })
      }
    }
  }

  removals
}
