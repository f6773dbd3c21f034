// Which pardon reaches back to each comment. None reaches past its author's previous lifting.
import ./bans { came_under_ban, is_banned_by }
import ./merge { Delivery, Place, comment_at, entry_at }

spec fn pardons(feed: [Delivery], place: Place, author: Str) -> Bool {
  entry_at(feed, place) is some(entry) and entry.content is :pardon(name) and name == author
}

spec fn lifts(feed: [Delivery], place: Place, author: Str) -> Bool {
  entry_at(feed, place) is some(entry)
    and entry.content is :unban(name) | :pardon(name)
    and name == author
}

// Whether the author's first lifting from this place on is a pardon, and is at `pardon`.
spec fn is_pardon_ahead(feed: [Delivery], from: Place, pardon: Place, author: Str) -> Bool {
  pardons(feed, pardon, author) and not pardon.is_before(from) and every other: Place {
    if lifts(feed, other, author) { other.is_before(from) or not other.is_before(pardon) }
  }
}

// Whether there's a comment at this place, whose author's next lifting is the pardon.
pub spec fn is_next_pardon(feed: [Delivery], place: Place, pardon: Place) -> Bool {
  comment_at(feed, place) is some(comment) and is_pardon_ahead(feed, place, pardon, comment.author)
}

// For each comment whose author's next lifting is a pardon, where that pardon is.
pub fn next_pardons(feed: [Delivery]) -> Map<Place, Place> {
  claim every place: Place {
    every pardon: Place {
      (result.get(place) == pardon) == is_next_pardon(feed, place, pardon)
    }
  }

  var ahead = Map<Text, Place>(), by_comment = Map<Place, Place>()
  for d, delivery in reverse feed {
    invariant every author: Text {
      every pardon: Place {
        (ahead.get(author) == pardon)
          == is_pardon_ahead(feed, Place { delivery: d, index: 0 }, pardon, author)
      }
    }

    invariant every done: Place {
      every pardon: Place {
        (by_comment.get(done) == pardon)
          == (not done.is_before(Place { delivery: d, index: 0 })
            and is_next_pardon(feed, done, pardon))
      }
    }

    for i, entry in reverse delivery.batch {
      invariant every author: Text {
        every pardon: Place {
          (ahead.get(author) == pardon)
            == is_pardon_ahead(feed, Place { delivery: d, index: i }, pardon, author)
        }
      }

      invariant every done: Place {
        every pardon: Place {
          (by_comment.get(done) == pardon)
            == (not done.is_before(Place { delivery: d, index: i })
              and is_next_pardon(feed, done, pardon))
        }
      }

      place = Place { delivery: d, index: i }
      match entry.content {
        :pardon(author) => ahead[author] = place
        :unban(author) => _ = ahead.swap_remove(author)
        :comment(comment) => if ahead.get(comment.author) is some(pardon) {
          by_comment[place] = pardon
        }
        :ban(_) | :removal(_) | :change(_) => {}
      }
    }
  }

  by_comment
}

// Whether the author of the comment at this place was banned when it came, and at every entry from
// there to this pardon of theirs.
pub spec fn ends_the_ban_that_hid(feed: [Delivery], place: Place, pardon: Place) -> Bool {
  comment = comment_at(feed, place) else return false
  pardons(feed, pardon, comment.author) and place.is_before(pardon) and every at: Place {
    if entry_at(feed, at) is not none and not at.is_before(place) and not pardon.is_before(at) {
      is_banned_by(feed, at.delivery, at.index, comment.author)
    }
  }
}

pub proof fn the_next_pardon_ends_the_ban(feed: [Delivery], place: Place, pardon: Place) {
  require came_under_ban(feed, place), is_next_pardon(feed, place, pardon)
  claim ends_the_ban_that_hid(feed, place, pardon)

  if comment_at(feed, place) is some(comment) {
    prove every at: Place {
      if entry_at(feed, at) is not none and not at.is_before(place) and not pardon.is_before(at) {
        is_banned_by(feed, at.delivery, at.index, comment.author)
      }
    } by {
      a_ban_lasts_until_lifted(feed, place, at, comment.author)
    }
  }
}

proof fn a_ban_lasts_until_lifted(feed: [Delivery], from: Place, to: Place, author: Str) {
  require entry_at(feed, from) is not none, not to.is_before(from)
  require to.delivery < feed.size, to.index <= feed[to.delivery].batch.size
  require is_banned_by(feed, from.delivery, from.index, author)
  require every at: Place {
    if lifts(feed, at, author) { at.is_before(from) or not at.is_before(to) }
  }

  claim is_banned_by(feed, to.delivery, to.index, author)
  decreases (to.delivery, to.index)

  if to != from {
    spec previous = if to.index > 0 {
      Place { ..to, index: to.index - 1 }
    } else {
      Place { delivery: to.delivery - 1, index: feed[to.delivery - 1].batch.size }
    }

    a_ban_lasts_until_lifted(feed, from, previous, author)
  }
}
