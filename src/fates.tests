import ./entries { Entry }
import ./merge { Position }
import ./samples { arts, ban, comment, leave, removal, sport, unban }

// Each entry is a delivery of its own.
fn fates_in(entries: [Entry]) -> List<Fate> {
  fates(List.filled_by(entries.size, round => {
    Delivery { position: Position { round, stream: sport }, batch: [entries[round]] }
  })).values()
}

fn taken_down_by(delivery: Size) -> Fate { :taken_down(Place { delivery, index: 0 }) }

test "a comment is taken down by the first removal that names it, and by no other" {
  entries = [
    comment(0, number: 1),
    comment(1, arts, number: 2),
    comment(2, number: 3),
    removal(3, 2, 2),
    removal(4, 1, 2),
  ]
  expect fates_in(entries) == [taken_down_by(4), taken_down_by(3), :up]
}

test "a comment that comes after its removal is never up, and a later one is" {
  expect fates_in([removal(0, 1, 1), comment(1, number: 2), comment(2, number: 1)])
    == [:up, :removed]
}

test "a removal that comes first outranks a ban, and one that comes later leaves it hidden" {
  expect fates_in([ban(0), comment(1, number: 1), removal(2, 1, 2), comment(3, number: 2)])
    == [:hidden, :removed]
}

test "a lifting undoes no removal" {
  expect fates_in([ban(0), removal(1, 1, 1), unban(2), comment(3)]) == [:removed]
}

test "a ban or leaving the section takes nothing down" {
  expect fates_in([comment(0), ban(1), leave(2, sport)]) == [:up]
}
