// What has become of each comment in a feed. A server saves its feed and nothing else about them,
// so no crash can bring one back.
import ./bans { hidden_comments }
import ./entries { Comment }
import ./merge { Delivery, Place }
import ./removals { FirstRemovals }

pub type Fate =
  | up
  | taken_down(by: Place)  // It was up, until this removal.
  | hidden
  | removed  // Its removal came first.

// The comments are in the order of the feed.
pub fn fates(feed: [Delivery]) -> Map<Place, Fate> {
  hidden = hidden_comments(feed)
  removals = first_removals(feed)
  var by_place = Map<Place, Fate>()
  for d, delivery in feed {
    for i, entry in delivery.batch {
      :comment(comment) = entry.content else continue
      place = Place { delivery: d, index: i }
      by_place[place] = fate(place, hidden.has(entry.id), removals.get(comment))
    }
  }

  by_place
}

// In the order of the feed.
pub fn comments_up(feed: [Delivery]) -> List<Comment> {
  var comments = List<Comment>()
  for place, each in fates(feed) {
    if each == :up and feed[place.delivery].batch[place.index].content is :comment(comment) {
      comments.push(comment)
    }
  }

  comments
}

fn fate(place: Place, is_banned: Bool, first_removal: Place?) -> Fate {
  match first_removal {
    some(removal) if removal.is_before(place) => :removed
    _ if is_banned => :hidden
    some(removal) => :taken_down(removal)
    none => :up
  }
}

fn first_removals(feed: [Delivery]) -> FirstRemovals<Place> {
  var removals = FirstRemovals<Place>()
  for d, delivery in feed {
    for i, entry in delivery.batch {
      if entry.content is :removal(removal) {
        removals.add(removal, Place { delivery: d, index: i })
      }
    }
  }

  removals
}
