import ./entries { EntryId }
import ./samples { ban, comment, pardon, sport, unban }

fn hidden_in(batches: [List<Entry>]) -> Set<EntryId> {
  hidden = hidden_comments(List.filled_by(batches.size, round => {
    Delivery { position: Position { round, stream: sport }, batch: Frozen.of(batches[round]) }
  }))

  Set.of(hidden.map(place => batches[place.delivery][place.index].id))
}

test "a ban hides the author's later comments in every section" {
  expect hidden_in([[comment(0)], [ban(1)], [comment(2)], [comment(3, 2)]]) == Set.of([2, 3])
}

test "a ban of a similar name hides nothing" {
  other = Entry { id: 0, content: :ban(each("Ann", "an", "anne", "")) }
  expect hidden_in([[other], [comment(1)]]).is_empty()
}

test "a lifting ends any number of bans, and what was hidden stays hidden" {
  expect hidden_in([[ban(0), ban(1)], [comment(2)], [unban(3)], [comment(4)]]) == Set.of([2])
}

test "lifting a ban that isn't there changes nothing" {
  expect hidden_in([[unban(0)], [comment(1)], [ban(2)], [comment(3)]]) == Set.of([3])
}

test "lifting the ban of a similar name shows nothing" {
  other = Entry { id: 1, content: :unban(each("Ann", "an", "anne", "")) }
  expect hidden_in([[ban(0), other], [comment(2)]]) == Set.of([2])
}

test "a pardon ends a ban too, and changes no earlier mark" {
  expect hidden_in([[ban(0), ban(1)], [comment(2)], [pardon(3)], [comment(4)]]) == Set.of([2])
}
