// Entries for the tests of several modules.
import ./entries { Batch, Change, Comment, Entry, EntryId, Removal, ServerId, StreamId }

pub const sport = 1
pub const arts = 2

pub fn skip() -> Batch { Frozen.of([]) }

pub fn batches_of(rounds: [List<Entry>]) -> List<Batch> { rounds.map(round => Frozen.of(round)) }

pub fn comment(id: EntryId, section: StreamId = sport, number: Size = 1) -> Entry {
  Entry { id, content: :comment(Comment { section, author: "ann", number, text: "hello" }) }
}

pub fn ban(id: EntryId) -> Entry { Entry { id, content: :ban("ann") } }

pub fn unban(id: EntryId) -> Entry { Entry { id, content: :unban("ann") } }

pub fn pardon(id: EntryId) -> Entry { Entry { id, content: :pardon("ann") } }

pub fn removal(id: EntryId, first: Size, last: Size) -> Entry {
  Entry { id, content: :removal(Removal { author: "ann", first, last }) }
}

pub fn subscribe(id: EntryId, section: StreamId, server: ServerId = 0) -> Entry {
  Entry { id, content: :change(Change { server, section, subscribes: true }) }
}

pub fn leave(id: EntryId, section: StreamId, server: ServerId = 0) -> Entry {
  Entry { id, content: :change(Change { server, section, subscribes: false }) }
}
