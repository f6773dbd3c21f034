type Small = Int where 1 <= it <= 8

data Asked { is_ann: Bool, first: Small, last: Small }

fn name(is_ann: Bool) -> Text {
  if is_ann { "ann" } else { "Ann" }
}

test "a comment's first removal is the one that a plain search finds" (asked: List<Asked>) {
  var removals = FirstRemovals<Size>()
  for index, each in asked {
    removals.add(Removal { author: name(each.is_ann), first: each.first, last: each.last }, index)
  }

  for is_ann in [true, false] {
    for number in 1..=9 {
      comment = Comment { section: 1, author: name(is_ann), number, text: "hello" }
      expect removals.get(comment)
        == asked.find_where(each => each.is_ann == is_ann and each.first <= number <= each.last)
    }
  }
}
