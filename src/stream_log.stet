// A stream as its subscribers see it. An entry that was sent twice can be committed in two rounds,
// and only the first counts. That has to be settled here, since a server that subscribes between
// the two would take the second for new.
import ./entries { Batch, EntryId }

pub type StreamLog { pub readonly rounds: List<Batch> = [], ids: Set<EntryId> = Set() }
  claim every batch in @rounds {
    every entry in batch { @ids.has(entry.id) }
  }
  claim every id in @ids {
    any batch in @rounds {
      any entry in batch { entry.id == id }
    }
  }

  // No entry is published twice.
  claim every round, batch in @rounds {
    every other_round, other_batch in @rounds {
      every i, entry in batch {
        every j, other in other_batch {
          if entry.id == other.id { round == other_round and i == j }
        }
      }
    }
  }

pub fn StreamLog.new() -> StreamLog { StreamLog {} }

pub fn StreamLog.has(self, id: EntryId) -> Bool {
  claim result == any batch in @rounds {
    any entry in batch { entry.id == id }
  }

  @ids.has(id)
}

pub fn StreamLog.append(edit self, committed: Batch) {
  // Earlier rounds stay as they were, and no entry is lost or made up.
  claim @rounds.size == (old @rounds).size + 1 and (old @rounds).is_prefix_of(@rounds)
  claim every entry in committed { @has(entry.id) }
  claim every entry in @rounds[@rounds.size - 1] { committed.has(entry) }

  var fresh: Batch = []
  for entry in committed {
    invariant every id: EntryId {
      @ids.has(id) == ((old @ids).has(id) or any kept in fresh { kept.id == id })
    }

    if @ids.add(entry.id) { fresh.push(entry) }
  }

  @rounds.push(fresh)
}
