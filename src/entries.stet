// What the streams carry.

pub type Round = Size
pub type StreamId = Size  // Streams are merged in the order of their ids.
pub type ServerId = Size
pub type EntryId = Size  // An entry keeps its id when it's sent again.

// The stream that every server follows. All the others are sections.
pub const moderation = 0

// Each author's comments are numbered from 1, across all sections, in the order of writing.
pub type CommentNumber = Size where it >= 1

pub data Comment { section: StreamId, author: Text, number: CommentNumber, text: Text }

// Names the author's comments from `first` to `last`, both included.
pub data Removal { author: Text, first: CommentNumber, last: CommentNumber }

pub spec fn Removal.names(self, comment: Comment) -> Bool {
  comment.author == @author and @first <= comment.number <= @last
}

// A server subscribes to a section, or leaves it.
pub data Change { server: ServerId, section: StreamId, subscribes: Bool }

pub type Content =
  | comment(Comment)
  | ban(author: Text)
  | unban(author: Text)
  | pardon(author: Text)  // A lifting too, which also puts up what the ban hid.
  | removal(Removal)
  | change(Change)

pub data Entry { id: EntryId, content: Content }

// What a stream commits for one round. A batch with no entries is a skip. It may hold a rush of
// entries and be sent again for hours, so every vote, log and packet shares it.
pub type Batch = Frozen<List<Entry>>

pub fn Content.stream(self) -> StreamId {
  match self {
    :comment(comment) => comment.section
    :ban(_) | :unban(_) | :pardon(_) | :removal(_) | :change(_) => moderation
  }
}

// Something that moderation switches on and off, so that the order of its entries matters.
pub type Switch = subscription(ServerId, StreamId) | ban(author: Text)

pub fn Content.switch(self) -> Switch? {
  match self {
    :comment(_) | :removal(_) => none
    :ban(author) | :unban(author) | :pardon(author) => :ban(author)
    :change(change) => :subscription(change.server, change.section)
  }
}

// Whether this was asked for before the other, and they're changes to one subscription, bans or
// liftings of one author, or a removal and a pardon of one author.
pub spec fn Entry.must_precede(self, other: Entry) -> Bool {
  @id < other.id and match (@content, other.content) {
    (:change(mine), :change(theirs)) =>
      mine.server == theirs.server and mine.section == theirs.section
    (:ban(mine) | :unban(mine) | :pardon(mine), :ban(theirs) | :unban(theirs) | :pardon(theirs)) =>
      mine == theirs
    (:removal(removal), :pardon(author)) => removal.author == author
    else => false
  }
}
