// Which comments some removals name, and which of them named each one first.
import ./entries { Comment, CommentNumber, Removal }

// `When` says which removal it was, such as by its place in a feed.
pub type FirstRemovals<When: Plain> { authors: Map<Text, Removed<When>> }

// One author's removed comments.
type Removed<When: Plain> {
  firsts: Map<CommentNumber, When>,

  // Every comment up to this one is removed. Without it, each `all` would go over them again.
  through: Size = 0,
}
  claim every number in 1..=@through { @firsts.has(number) }

pub fn FirstRemovals.new() -> FirstRemovals<When> {
  claim every comment: Comment { result.get(comment) is none }

  FirstRemovals { authors: Map() }
}

pub fn FirstRemovals.get(self, comment: Comment) -> When? {
  removed = try @authors.get(comment.author)
  removed.firsts.get(comment.number)
}

pub fn FirstRemovals.add(edit self, removal: Removal, when: When) {
  claim every comment: Comment {
    earlier = (old self).get(comment)
    if earlier is none and removal.names(comment) {
      identical(@get(comment), some(when))
    } else {
      identical(@get(comment), earlier)
    }
  }

  edit removed = @authors.get_or_insert(removal.author, Removed { firsts: Map() })
  removed.add(removal.first, removal.last, when)
}

fn Removed.add(edit self, first: CommentNumber, last: CommentNumber, when: When) {
  claim every number: CommentNumber {
    earlier = (old @firsts).get(number)
    if earlier is none and first <= number <= last {
      identical(@firsts.get(number), some(when))
    } else {
      identical(@firsts.get(number), earlier)
    }
  }

  for number in max(first, @through + 1)..=last {
    if not @firsts.has(number) { @firsts[number] = when }
  }

  if first <= @through + 1 { @through = max(@through, last) }
}
