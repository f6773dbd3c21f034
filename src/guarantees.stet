// The rules of SPEC.md and NOTES.md, stated of the replicas' logs and the servers' feeds. Each is
// proved of any Cluster, so it holds after every step of every run.
import ./bans { has_bans_only_in_moderation, bans_go_by_the_logs, is_banned_in }
import ./cluster { Cluster, published }
import ./entries { Comment, Entry, EntryId, Round, ServerId, StreamId, moderation }
import ./fates { fates, has_removals_only_in_moderation, is_removed_in, removals_go_by_the_logs }
import ./merge { Place, Position, comment_at, entry_at, has_no_repeats }

// Some replica has published the entry in this stream and round.
spec fn is_logged(cluster: Cluster, entry: Entry, position: Position) -> Bool {
  cluster.streams.get(position.stream) is some(stream) and any replica in stream.replicas {
    replica.log.rounds.get(position.round) is some(batch) and batch.has(entry)
  }
}

// No entry is made up, altered, put in the wrong stream or backdated.
pub proof fn logs_hold_only_what_was_sent(cluster: Cluster, entry: Entry, position: Position) {
  require is_logged(cluster, entry, position)
  claim position.stream
    == if entry.content is :comment(comment) { comment.section } else { moderation }
  claim cluster.desk.submissions.get(entry.id) is some(sent)
    and sent.entry == entry
    and sent.at.micros() < cluster.settings.round.micros() * (position.round + 1)
}

// This is what the proofs about feeds and marks take for granted: no id is in the logs twice, and
// only moderation has bans, liftings and removals.
proof fn entries_are_published_once_in_their_own_stream(cluster: Cluster) {
  claim has_no_repeats(published(cluster.streams))
  claim has_bans_only_in_moderation(published(cluster.streams))
  claim has_removals_only_in_moderation(published(cluster.streams))

  prove every stream, log in published(cluster.streams).logs {
    every batch in log {
      every entry in batch {
        entry.content.stream() == stream
          and cluster.desk.submissions.get(entry.id) is some(sent)
          and sent.entry == entry
      }
    }
  }
}

// Two servers agree on whether a ban came before a comment, or any entry before any other.
pub proof fn servers_order_entries_alike(
  cluster: Cluster,
  a: ServerId,
  b: ServerId,
  x: EntryId,
  y: EntryId,
  x_in_a: Place,
  y_in_a: Place,
  x_in_b: Place,
  y_in_b: Place,
) {
  require a < cluster.servers.size, b < cluster.servers.size
  require cluster.servers[a].merge.shows(x, x_in_a), cluster.servers[a].merge.shows(y, y_in_a)
  require cluster.servers[b].merge.shows(x, x_in_b), cluster.servers[b].merge.shows(y, y_in_b)
  claim x_in_a.is_before(y_in_a) == x_in_b.is_before(y_in_b)

  entries_are_published_once_in_their_own_stream(cluster)
}

// The turn is in the server's subscription, and the server has got past it.
spec fn has_passed(cluster: Cluster, server: ServerId, position: Position) -> Bool {
  cluster.servers.get(server) is some(display)
    and position.is_before(display.merge.next)
    and display.merge.is_owed(published(cluster.streams), position)
}

// The round is published already, and the server showed all of it. So if it showed nothing, the
// round is a skip.
pub proof fn no_stream_is_passed_over(cluster: Cluster, server: ServerId, position: Position) {
  require has_passed(cluster, server, position)
  claim any replica in cluster.streams[position.stream].replicas {
    replica.log.rounds.get(position.round) is some(batch)
      and (batch.is_empty() or any delivery in cluster.servers[server].merge.feed {
        delivery.position == position and delivery.batch == batch
      })
  }
}

pub proof fn subscribers_get_each_entry_once(
  cluster: Cluster,
  server: ServerId,
  entry: Entry,
  position: Position,
) {
  require server < cluster.servers.size, is_logged(cluster, entry, position)
  claim has_passed(cluster, server, position)
    == any place: Place { cluster.servers[server].merge.shows(entry.id, place) }
  claim every here: Place {
    every there: Place {
      if cluster.servers[server].merge.shows(entry.id, here)
          and cluster.servers[server].merge.shows(entry.id, there) {
        here == there
      }
    }
  } by {
    merge.nothing_is_shown_twice(
      published(cluster.streams),
      cluster.servers[server].merge,
      entry.id,
      here,
      there,
    )
  }

  entries_are_published_once_in_their_own_stream(cluster)
  if has_passed(cluster, server, position) {
    merge.a_delivered_entry_is_shown(cluster.servers[server].merge, entry)
  }
}

pub proof fn feeds_hold_only_what_was_logged(cluster: Cluster) {
  claim every server in cluster.servers {
    every delivery in server.merge.feed {
      every entry in delivery.batch { is_logged(cluster, entry, delivery.position) }
    }
  }
}

proof fn an_id_names_one_entry(cluster: Cluster, entry: Entry) {
  require cluster.desk.submissions.get(entry.id) is some(sent) and sent.entry == entry
  require entry.content.stream() < cluster.streams.size

  spec stream = entry.content.stream()
  claim every round, batch in cluster.streams[stream].history.rounds {
    if any other in batch { other.id == entry.id } {
      batch.has(entry)
        and Round.of(round) is some(number)
        and is_logged(cluster, entry, Position { round: number, stream })
    }
  }
}

// It's in a log just as it was sent, and in that round of every replica that has got so far. A
// Stream's claims add that no log ever drops or changes a round.
pub proof fn no_confirmed_entry_is_lost(cluster: Cluster, id: EntryId) {
  require cluster.desk.confirmed.has(id)
  claim cluster.desk.submissions.get(id) is some(sent) and any round: Round {
    is_logged(cluster, sent.entry, Position { round, stream: sent.entry.content.stream() })
      and every replica in cluster.streams[sent.entry.content.stream()].replicas {
        if replica.log.rounds.get(round) is some(batch) { batch.has(sent.entry) }
      }
  }

  if cluster.desk.submissions.get(id) is some(sent) { an_id_names_one_entry(cluster, sent.entry) }
}

// When a change is logged, each earlier one to that subscription is in an earlier round. So it is
// with one author's bans and liftings, and with a pardon and its author's earlier removals.
pub proof fn an_entry_comes_after_all_that_must_precede_it(
  cluster: Cluster,
  earlier: Entry,
  later: Entry,
  round: Round,
) {
  require cluster.desk.submissions.get(earlier.id) is some(sent) and sent.entry == earlier
  require earlier.must_precede(later),
    is_logged(cluster, later, Position { round, stream: moderation })
  claim any before: Round {
    before < round and is_logged(cluster, earlier, Position { round: before, stream: moderation })
  }

  an_id_names_one_entry(cluster, earlier)
  spec log = cluster.streams[moderation].history.rounds
  prove log[round].has(later)
  prove any before, batch in log {
    before < round and any entry in batch { entry.id == earlier.id }
  }
}

// Whichever server shows a section's comment, its mark depends only on what moderation committed up
// to the comment's round.
pub proof fn servers_mark_comments_alike(
  cluster: Cluster,
  server: ServerId,
  place: Place,
  comment: Comment,
) {
  require server < cluster.servers.size

  spec feed = cluster.servers[server].merge.feed

  require comment_at(feed, place) == comment, feed[place.delivery].position.stream != moderation

  spec history = published(cluster.streams)
  spec round = feed[place.delivery].position.round
  spec is_too_late = is_removed_in(history, round, comment)

  claim (fates(feed).get(place) == :removed) == is_too_late
  claim (fates(feed).get(place) is some(fate) and fate.is_marked_hidden())
    == (not is_too_late and is_banned_in(history, round, comment.author))

  entries_are_published_once_in_their_own_stream(cluster)
  bans_go_by_the_logs(history, cluster.servers[server].merge, place, comment)
  removals_go_by_the_logs(history, cluster.servers[server].merge, place, comment)
}

// Every server follows moderation, so a delivery comes after all of its earlier rounds' entries.
proof fn moderation_is_shown_in_order(
  cluster: Cluster,
  server: ServerId,
  entry: Entry,
  later: Place,
) {
  require server < cluster.servers.size

  spec feed = cluster.servers[server].merge.feed

  require later.delivery < feed.size,
    any round: Round {
      round < feed[later.delivery].position.round
        and is_logged(cluster, entry, Position { round, stream: moderation })
    }

  claim any place: Place { place.is_before(later) and entry_at(feed, place) == entry }

  prove any d, delivery in feed { d < later.delivery and delivery.batch.has(entry) }
  if feed[..later.delivery].find_where(each => each.batch.has(entry)) is some(delivery)
      and feed[delivery].batch.find(entry) is some(index) {
    prove entry_at(feed, Place { delivery, index }) == entry
  }
}

// This goes by when the removal was asked for, and not by whether it has got anywhere yet.
pub proof fn a_pardon_puts_up_nothing_asked_to_be_removed(
  cluster: Cluster,
  server: ServerId,
  place: Place,
  comment: Comment,
  pardon_place: Place,
  pardon: Entry,
  earlier: Entry,
) {
  require server < cluster.servers.size

  spec feed = cluster.servers[server].merge.feed

  require comment_at(feed, place) == comment, entry_at(feed, pardon_place) == pardon
  require cluster.desk.submissions.get(earlier.id) is some(sent) and sent.entry == earlier
  require earlier.id < pardon.id, earlier.content is :removal(removal) and removal.names(comment)

  claim not (fates(feed).get(place) is some(:put_up(by, _)) and by == pardon_place)

  if pardon.content == :pardon(comment.author) {
    spec position = feed[pardon_place.delivery].position
    logs_hold_only_what_was_sent(cluster, pardon, position)
    an_entry_comes_after_all_that_must_precede_it(cluster, earlier, pardon, position.round)
    moderation_is_shown_in_order(cluster, server, earlier, pardon_place)
  }
}
