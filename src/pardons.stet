// Which pardon reaches back to each comment. None reaches past its author's previous lifting.
import ./merge { Delivery, Place }

// For each comment whose author's next lifting is a pardon, where that pardon is.
pub fn next_pardons(feed: [Delivery]) -> Map<Place, Place> {
  var ahead = Map<Text, Place>(), by_comment = Map<Place, Place>()
  for d, delivery in reverse feed {
    for i, entry in reverse delivery.batch {
      place = Place { delivery: d, index: i }
      match entry.content {
        :pardon(author) => ahead[author] = place
        :unban(author) => _ = ahead.swap_remove(author)
        :comment(comment) => if ahead.get(comment.author) is some(pardon) {
          by_comment[place] = pardon
        }
        :ban(_) | :removal(_) | :change(_) => {}
      }
    }
  }

  by_comment
}
