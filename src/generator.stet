// Makes up a rough ten seconds for a cluster. Every fault ends, so the run should settle.
import random { Rng }

const sections: List<Text> = ["sport", "politics", "arts"]
const servers: List<Text> = ["north", "south", "east", "west"]
const authors: List<Text> = ["ann", "bob", "cleo", "dev", "eve", "finn", "gus", "hana"]

// Returns the text of a scenario file.
pub fn generate(seed: Int) -> Text {
  var rng = random.new(seed)
  replicas = rng.between(1, 5)
  var lines: List<Text> = [
    "seed {seed}",
    "replicas {replicas}",
    "delay {rng.between(0, 10)}ms to {rng.between(10, 120)}ms",
    "loss {rng.between(0, 25)}%",
    "duplicates {rng.between(0, 15)}%",
  ]
  for section in sections { lines.push("section {section}") }
  for server in servers {
    followed = sections.filter(_ => rng.chance(0.5)).join(" ")
    lines.push(
      if followed.is_empty() { "server {server}" } else { "server {server} follows {followed}" }
    )
  }

  var ms = 0, past = Past {}
  for number in 1..=81 {
    ms += rng.below(247)
    lines.push("at {ms}ms {action(edit rng, edit past, number, replicas)}")
  }

  lines.join("\n") + "\n"
}

// The author of each comment and of each ban so far.
data Past { comments: List<Text> = [], bans: List<Text> = [] }

fn action(edit rng: Rng, edit past: Past, number: Int, replicas: Int) -> Text {
  match rng.below(27) {
    0..=8 => {
      author = pick(edit rng, authors)
      past.comments.push(author)
      "comment {pick(edit rng, sections)} {author} Comment {number}."
    }
    9..=10 => {
      author = pick(edit rng, authors)
      past.bans.push(author)
      "ban {author}"
    }
    11..=12 => "subscribe {pick(edit rng, servers)} {pick(edit rng, sections)}"
    13..=14 => "leave {pick(edit rng, servers)} {pick(edit rng, sections)}"
    15 => "unban {pick_lately(edit rng, past.bans)}"
    16..=17 => "pardon {pick_lately(edit rng, past.bans)}"
    18..=20 if not past.comments.is_empty() => removal(edit rng, past.comments)
    else => "{fault(edit rng, replicas)} for {rng.between(1, 2500)}ms"
  }
}

fn removal(edit rng: Rng, comments: [Text]) -> Text {
  author = pick_lately(edit rng, comments)
  written = comments.count(other => other == author)
  match rng.below(3) {
    0 => "remove {author} all"
    1 => "remove {author} {written}"
    else => "remove {author} {rng.between(1, written)}"
  }
}

fn fault(edit rng: Rng, replicas: Int) -> Text {
  stream = pick(edit rng, sections + ["moderation"])
  target = match rng.below(6) {
    0..=1 => pick(edit rng, servers)
    2..=3 => "{stream}.leader"
    4 => "{stream}.{rng.between(1, replicas)}"
    else => stream
  }

  match rng.below(3) {
    0 => "crash {target}"
    1 => "cut {target}"
    else => "slow {target} by {rng.between(50, 1500)}ms"
  }
}

fn pick(edit rng: Rng, names: [Text]) -> Text { names[rng.below(names.size)] }

// Favors the latest, whose entry may still be on its way. With none yet, any author will do.
fn pick_lately(edit rng: Rng, names: [Text]) -> Text {
  latest = names.last() else return pick(edit rng, authors)
  if rng.chance(0.5) { latest } else { pick(edit rng, names) }
}
