// A stream as its subscribers see it. An entry that was sent twice can be committed in two rounds,
// and only the first counts. That has to be settled here, since a server that subscribes between
// the two would take the second for new.
import ./entries { Batch, EntryId }

pub type StreamLog { pub readonly rounds: List<Batch> = [], ids: Set<EntryId> = Set() }

pub fn StreamLog.new() -> StreamLog { StreamLog {} }

pub fn StreamLog.has(self, id: EntryId) -> Bool { @ids.has(id) }

pub fn StreamLog.append(edit self, committed: Batch) {
  var fresh: Batch = []
  for entry in committed {
    if @ids.add(entry.id) { fresh.push(entry) }
  }

  @rounds.push(fresh)
}
