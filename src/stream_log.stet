// A stream as its subscribers see it. An entry that was sent twice can be committed in two rounds,
// and only the first counts. That has to be settled here, since a server that subscribes between
// the two would take the second for new.
import ./entries { Batch, Entry, EntryId }

pub type StreamLog { pub readonly rounds: List<Batch> = [], ids: Set<EntryId> = Set() }
  claim every batch in @rounds {
    every entry in batch { @ids.has(entry.id) }
  }
  claim every id in @ids {
    any batch in @rounds {
      any entry in batch { entry.id == id }
    }
  }

  // No entry is published twice.
  claim every round, batch in @rounds {
    every other_round, other_batch in @rounds {
      every i, entry in batch {
        every j, other in other_batch {
          if entry.id == other.id { round == other_round and i == j }
        }
      }
    }
  }

pub spec fn is_in(id: EntryId, rounds: [Batch]) -> Bool {
  any batch in rounds {
    any entry in batch { entry.id == id }
  }
}

// What's published of a committed batch: in its order, the entries that haven't been seen before.
pub spec fn first_copies(committed: [Entry], earlier: [Batch]) -> [Entry] {
  claim result.size <= committed.size and every entry in result { committed.has(entry) }

  last = committed.last() else return []
  kept = first_copies(committed[..committed.size - 1], earlier)
  if is_in(last.id, earlier) or any entry in kept { entry.id == last.id } {
    kept
  } else {
    kept + [last]
  }
}

pub fn StreamLog.new() -> StreamLog { StreamLog {} }

pub fn StreamLog.has(self, id: EntryId) -> Bool {
  claim result == any batch in @rounds {
    any entry in batch { entry.id == id }
  }

  @ids.has(id)
}

pub fn StreamLog.append(edit self, committed: Batch) {
  // Earlier rounds stay as they were, and no entry is lost or made up.
  claim @rounds.size == (old @rounds).size + 1 and (old @rounds).is_prefix_of(@rounds)
  claim every entry in committed { @has(entry.id) }
  claim every entry in @rounds[@rounds.size - 1] { committed.has(entry) }

  // Nothing is left free, so replicas that commit the same batches publish the same rounds.
  claim @rounds[@rounds.size - 1] == first_copies(committed, old @rounds)

  var fresh = List<Entry>()
  for index, entry in committed {
    invariant fresh == first_copies(committed[..index], @rounds)
    invariant every id: EntryId {
      @ids.has(id) == ((old @ids).has(id) or any kept in fresh { kept.id == id })
    }

    if @ids.add(entry.id) { fresh.push(entry) }
  }

  @rounds.push(Frozen.of(fresh))
}
