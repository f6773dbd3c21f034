import ./entries { Batch, Entry }
import ./samples { ban, comment, sport }

fn hidden_in(batches: [Batch]) -> Set<EntryId> {
  hidden_comments(List.filled_by(batches.size, round => {
    Delivery { position: Position { round, stream: sport }, batch: batches[round] }
  }))
}

test "a ban hides the author's later comments in every section, for good" {
  expect hidden_in([[comment(0)], [ban(1)], [comment(2)], [comment(3, 2)]]) == Set.of([2, 3])
}

test "a ban of a similar name hides nothing" {
  other = Entry { id: 0, content: :ban(each("Ann", "an", "anne", "")) }
  expect hidden_in([[other], [comment(1)]]).is_empty()
}
