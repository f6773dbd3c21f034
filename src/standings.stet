// What moderation's log says about each comment. It's part of the audit, so it goes by the rounds
// in the logs and not by the order of any feed, and shares no logic with the fates.
import ./entries { Batch, CommentNumber, EntryId, Removal, Round, moderation }

// What should become of a comment, on any server that gets far enough.
pub data Standing {
  is_banned: Bool = false,     // Its author was banned when it came.
  pardoned_in: Round? = none,  // Its author's next lifting is a pardon, ahead of any removal of it.
  removal: FirstRemoval = :no_removal,
}

pub type FirstRemoval = no_removal | came_first | came_later(Round)

// Takes each stream's log. A comment is left out if moderation never names its author.
pub fn standings(logs: [[Batch]]) -> Map<EntryId, Standing> {
  records = author_records(logs[moderation])
  var by_id = Map<EntryId, Standing>()
  for log in logs {
    for round, batch in log {
      for entry in batch {
        :comment(comment) = entry.content else continue
        record = records.get(comment.author) else continue
        by_id.get_or_insert(entry.id, Standing {}).apply(record, comment.number, round)
      }
    }
  }

  by_id
}

// Moderation goes first in a round, so all of its entries in the comment's round come before it.
fn Standing.apply(edit self, record: AuthorRecord, number: CommentNumber, came_in: Round) {
  so_far = record.rulings.partition_point(ruling => ruling.spot.0 <= came_in)
  if record.rulings[..so_far].last()?.kind == :ban { @is_banned = true }

  removal = record.first_removal(number)
  if removal is some((round, _)) {
    @removal = if round <= came_in { :came_first } else { :came_later(round) }
  }

  lifting = record.rulings[so_far..].first_where(ruling => ruling.kind != :ban) else return
  is_too_late = removal is some(spot) and spot < lifting.spot
  if lifting.kind == :pardon and not is_too_late { @pardoned_in = lifting.spot.0 }
}

// An entry's round in moderation's log, and its index in that round.
type Spot = (Round, Size)

type RulingKind = ban | unban | pardon

data Ruling { kind: RulingKind, spot: Spot }

// A removal of an author's comments from the first to this one.
data Sweep { last: CommentNumber, spot: Spot }

// All that moderation has committed about one author, in the order of the log.
type AuthorRecord {
  rulings: List<Ruling> = [],
  singles: Map<CommentNumber, Spot> = Map(),  // The first removal of just that comment.
  sweeps: List<Sweep> = [],                   // Each reaches further than the one before it.
}

fn author_records(log: [Batch]) -> Map<Text, AuthorRecord> {
  var records = Map<Text, AuthorRecord>()
  for round, batch in log {
    for index, entry in batch {
      spot: Spot = (round, index)
      match entry.content {
        :ban(author) => record_of(edit records, author).add_ruling(:ban, spot)
        :unban(author) => record_of(edit records, author).add_ruling(:unban, spot)
        :pardon(author) => record_of(edit records, author).add_ruling(:pardon, spot)
        :removal(removal) => record_of(edit records, removal.author).add_removal(removal, spot)
        :comment(_) | :change(_) => {}
      }
    }
  }

  records
}

fn record_of(edit records: Map<Text, AuthorRecord>, author: Str) -> edit AuthorRecord {
  records.get_or_insert(author, AuthorRecord {})
}

// A ban on top of a ban changes nothing. Leaving it out keeps the search for a lifting short.
fn AuthorRecord.add_ruling(edit self, kind: RulingKind, spot: Spot) {
  if kind == :ban and @rulings.last()?.kind == :ban { return }
  @rulings.push(Ruling { kind, spot })
}

// A range's `first` isn't needed, since a scenario can ask for a range only by `all`, which begins
// at 1. Any other range in a log was made up, and the audit reports it under that rule.
fn AuthorRecord.add_removal(edit self, removal: Removal, spot: Spot) {
  if removal.first == removal.last {
    _ = @singles.get_or_insert(removal.last, spot)
    return
  }

  if @sweeps.last() is some(furthest) and furthest.last >= removal.last { return }
  @sweeps.push(Sweep { last: removal.last, spot })
}

fn AuthorRecord.first_removal(self, number: CommentNumber) -> Spot? {
  single = @singles.get(number)
  sweep = @sweeps.get(@sweeps.partition_point(each => each.last < number)) else return single
  if single is some(spot) and spot < sweep.spot { spot } else { sweep.spot }
}
