// Entries for the tests of several modules.
import ./entries { Change, Comment, Entry, EntryId, ServerId, StreamId }

pub const sport = 1
pub const arts = 2

pub fn comment(id: EntryId, section: StreamId = sport) -> Entry {
  Entry { id, content: :comment(Comment { section, author: "ann", text: "hello" }) }
}

pub fn ban(id: EntryId) -> Entry { Entry { id, content: :ban("ann") } }

pub fn unban(id: EntryId) -> Entry { Entry { id, content: :unban("ann") } }

pub fn subscribe(id: EntryId, section: StreamId, server: ServerId = 0) -> Entry {
  Entry { id, content: :change(Change { server, section, subscribes: true }) }
}

pub fn leave(id: EntryId, section: StreamId, server: ServerId = 0) -> Entry {
  Entry { id, content: :change(Change { server, section, subscribes: false }) }
}
