import ./entries { Entry }
import ./merge { Position }
import ./samples { arts, ban, comment, leave, pardon, removal, sport, unban }

// Each entry is a delivery of its own.
fn fates_in(entries: [Entry]) -> List<Fate> {
  fates(List.filled_by(entries.size, round => {
    Delivery { position: Position { round, stream: sport }, batch: Frozen.of([entries[round]]) }
  })).values()
}

fn at(delivery: Size) -> Place { Place { delivery, index: 0 } }

fn taken_down_by(delivery: Size) -> Fate { :taken_down(at(delivery)) }

test "a comment is taken down by the first removal that names it, and by no other" {
  entries = [
    comment(0, number: 1),
    comment(1, arts, number: 2),
    comment(2, number: 3),
    removal(3, 2, 2),
    removal(4, 1, 2),
  ]
  expect fates_in(entries) == [taken_down_by(4), taken_down_by(3), :up]
}

test "a comment that comes after its removal is never up, and a later one is" {
  expect fates_in([removal(0, 1, 1), comment(1, number: 2), comment(2, number: 1)])
    == [:up, :removed]
}

test "a removal that comes first outranks a ban, and one that comes later leaves it hidden" {
  expect fates_in([ban(0), comment(1, number: 1), removal(2, 1, 2), comment(3, number: 2)])
    == [:hidden, :removed]
}

test "a lifting undoes no removal" {
  expect fates_in([ban(0), removal(1, 1, 1), unban(2), comment(3)]) == [:removed]
}

test "a ban or leaving the section takes nothing down" {
  expect fates_in([comment(0), ban(1), leave(2, sport)]) == [:up]
}

test "a pardon puts up what was hidden since the previous lifting, and nothing earlier" {
  expect fates_in([ban(0), comment(1), unban(2), comment(3), ban(4), comment(5), ban(6), pardon(7)])
    == [:hidden, :up, :put_up(at(7), none)]
  expect fates_in([ban(0), comment(1), pardon(2), ban(3), comment(4), pardon(5), pardon(6)])
    == [:put_up(at(2), none), :put_up(at(5), none)]
}

test "a pardon of a similar name puts nothing up, and a lifting of one doesn't stop a pardon" {
  name = each("Ann", "an", "anne", "")
  expect fates_in([ban(0), comment(1), Entry { id: 2, content: :pardon(name) }]) == [:hidden]
  expect fates_in([ban(0), comment(1), Entry { id: 2, content: :unban(name) }, pardon(3)])
    == [:put_up(at(3), none)]
}

test "a pardon undoes no removal, and a later removal takes down what it put up" {
  entries = [
    ban(0),
    comment(1, number: 1),
    removal(2, 1, 2),
    comment(3, number: 2),
    comment(4, number: 3),
    pardon(5),
    removal(6, 1, 3),
  ]
  expect fates_in(entries) == [:hidden, :removed, :put_up(at(5), at(6))]
}
