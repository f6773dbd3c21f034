// Makes up a rough ten seconds for a cluster. Every fault ends, so the run should settle.
import random { Rng }

const sections: List<Text> = ["sport", "politics", "arts"]
const servers: List<Text> = ["north", "south", "east", "west"]
const authors: List<Text> = ["ann", "bob", "cleo", "dev", "eve", "finn", "gus", "hana"]

// Returns the text of a scenario file.
pub fn generate(seed: Int) -> Text {
  var rng = random.new(seed)
  replicas = rng.between(1, 5)
  var lines: List<Text> = [
    "seed {seed}",
    "replicas {replicas}",
    "delay {rng.between(0, 10)}ms to {rng.between(10, 120)}ms",
    "loss {rng.between(0, 25)}%",
    "duplicates {rng.between(0, 15)}%",
  ]
  for section in sections { lines.push("section {section}") }
  for server in servers {
    followed = sections.filter(_ => rng.chance(0.5)).join(" ")
    lines.push(
      if followed.is_empty() { "server {server}" } else { "server {server} follows {followed}" }
    )
  }

  var ms = 0
  for number in 1..=60 {
    ms += rng.below(333)
    lines.push("at {ms}ms {action(edit rng, number, replicas)}")
  }

  lines.join("\n") + "\n"
}

fn action(edit rng: Rng, number: Int, replicas: Int) -> Text {
  match rng.below(20) {
    0..=8 => "comment {pick(edit rng, sections)} {pick(edit rng, authors)} Comment {number}."
    9 => "ban {pick(edit rng, authors)}"
    10..=11 => "subscribe {pick(edit rng, servers)} {pick(edit rng, sections)}"
    12..=13 => "leave {pick(edit rng, servers)} {pick(edit rng, sections)}"
    else => "{fault(edit rng, replicas)} for {rng.between(1, 2500)}ms"
  }
}

fn fault(edit rng: Rng, replicas: Int) -> Text {
  stream = pick(edit rng, sections + ["moderation"])
  target = match rng.below(6) {
    0..=1 => pick(edit rng, servers)
    2..=3 => "{stream}.leader"
    4 => "{stream}.{rng.between(1, replicas)}"
    else => stream
  }

  match rng.below(3) {
    0 => "crash {target}"
    1 => "cut {target}"
    else => "slow {target} by {rng.between(50, 1500)}ms"
  }
}

fn pick(edit rng: Rng, names: [Text]) -> Text { names[rng.below(names.size)] }
