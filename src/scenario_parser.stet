// Reads a scenario file, which README.md describes.
import time
import ./entries {
  Change, Comment, CommentNumber, Content, Removal, ServerId, StreamId, moderation,
}
import ./network { Conditions, Fault, Percent }
import ./protocol { ReplicaCount, Time, max_replicas }
import ./scenario { Action, Event, Scenario, Server, Target }

pub data Invalid { line: Size, problem: Text }

// An event as it's written. Comments can't be numbered until the events are in order of time.
data Draft { line: Size, at: Time, request: Request }

// The first three depend on how many comments their author has written by then.
type Request =
  | comment(section: StreamId, author: Text, text: Text)
  | remove_one(author: Text, number: CommentNumber)
  | remove_all(author: Text)
  | submit(Content)
  | fault(Fault, Target, lasts: Duration?)

pub fn parse(text: Str) -> Scenario {
  var scenario = Scenario {}, drafts = List<Draft>()
  for index, raw in text.trim_prefix("\u{feff}").lines() {
    var line = Line { number: index + 1, rest: raw.trim() }
    if line.is_done() or line.rest.starts_with("#") { continue }
    if line.skip("at") {
      at = line.duration()
      drafts.push(Draft { line: line.number, at, request: read_request(edit line, scenario) })
    } else if drafts.is_empty() {
      read_declaration(edit line, edit scenario)
    } else {
      fail line.invalid("after the first event, every line begins with \"at\"")
    }

    if not line.is_done() { fail line.unexpected("the end of the line", line.rest) }
  }

  drafts.sort_by(draft => draft.at)
  var written = Map<Text, Size>()
  for draft in take drafts { scenario.events.push(draft.into_event(edit written)) }

  scenario
}

// `written` counts each author's comments in the events before this one.
fn Draft.into_event(take self, edit written: Map<Text, Size>) -> Event {
  Draft { line, at, request } = take self
  action: Action = match take request {
    :comment(section, author, text) => {
      edit count = written.get_or_insert(author, 0)
      count += 1
      :submit(:comment(Comment { section, author, number: count, text }))
    }
    :remove_one(author, number) => {
      if number > (written.get(author) else 0) {
        fail Invalid { line, problem: "{author} #{number} isn't written yet" }
      }

      :submit(:removal(Removal { author, first: number, last: number }))
    }
    :remove_all(author) => {
      last = written.get(author)
        else fail Invalid { line, problem: "{author} has written no comments yet" }
      :submit(:removal(Removal { author, first: 1, last }))
    }
    :submit(content) => :submit(content)
    :fault(fault, target, lasts) => :fault(fault, target, lasts)
  }

  Event { at, action }
}

pub const time_wanted = "a time such as 250ms or 1.5s"

// A time is one word, and isn't negative.
pub fn parse_time(text: Str) -> Time? {
  if text.starts_with("-") or text.bytes.any(byte => byte.is_space()) { return none }
  time.parse_duration(text)
}

fn read_declaration(edit line: Line, edit scenario: Scenario) {
  expected = "section, server, replicas, round, delay, loss, duplicates, seed or at"
  match line.word(expected) {
    "section" => {
      name = line.new_name(scenario)
      scenario.streams.push(name)
    }
    "server" => {
      var server = Server { name: line.new_name(scenario), sections: [] }
      if line.skip("follows") {
        server.sections.push(line.section(scenario))
        while not line.is_done() { server.sections.push_unique(line.section(scenario)) }
      }

      scenario.servers.push(server)
    }
    "replicas" => scenario.replicas = line.replica_count()
    "round" => {
      scenario.round = line.duration()
      if scenario.round < 1ms { fail line.invalid("a round lasts at least 1ms") }
    }
    "delay" => {
      shortest_delay = line.duration()
      longest_delay = if line.skip("to") { line.duration() } else { shortest_delay }
      if longest_delay < shortest_delay { fail line.invalid("the shorter delay comes first") }
      scenario.conditions = Conditions { ..scenario.conditions, shortest_delay, longest_delay }
    }
    "loss" => scenario.conditions.loss = line.percent()
    "duplicates" => scenario.conditions.duplicates = line.percent()
    "seed" => scenario.seed = line.number()
    other => fail line.unexpected(expected, other)
  }
}

const verbs = "comment, remove, ban, unban, pardon, subscribe, leave, crash, cut or slow"

fn read_request(edit line: Line, scenario: Scenario) -> Request {
  verb = line.word(verbs)
  match verb {
    "comment" => {
      section = line.section(scenario)
      author = line.word("an author")
      if line.is_done() { fail line.invalid("expected the comment's text") }
      :comment(section, author, replace(edit line.rest, ""))
    }
    "remove" => {
      author = line.word("an author")
      if line.skip("all") {
        :remove_all(author)
      } else {
        :remove_one(author, line.comment_number())
      }
    }
    "ban" => :submit(:ban(line.word("an author")))
    "unban" => :submit(:unban(line.word("an author")))
    "pardon" => :submit(:pardon(line.word("an author")))
    "subscribe" | "leave" => {
      name = line.word("a server")
      server = find_server(scenario, name) else fail line.unexpected("a server", name)
      section = line.section(scenario)
      :submit(:change(Change { server, section, subscribes: verb == "subscribe" }))
    }
    "crash" => :fault(:crash, line.target(scenario), line.lasts())
    "cut" => :fault(:cut, line.target(scenario), line.lasts())
    "slow" => {
      target = line.target(scenario)
      if not line.skip("by") { fail line.invalid("expected \"by\" and the extra delay") }
      :fault(Fault.slow(line.duration()), target, line.lasts())
    }
    else => fail line.unexpected(verbs, verb)
  }
}

fn find_server(scenario: Scenario, name: Str) -> ServerId? {
  scenario.servers.find_where(server => server.name == name)
}

// What's left of a line, with no space at either end.
type Line { number: Size, rest: Str }

const blanks = ascii_set(" \t")

fn Line.invalid(self, problem: Str) -> Invalid { Invalid { line: @number, problem } }

fn Line.unexpected(self, expected: Str, found: Str) -> Invalid {
  @invalid("expected {expected}, but found \"{found}\"")
}

fn Line.is_done(self) -> Bool { @rest.is_empty() }

fn first_word(text: Str) -> Str { text[..text.find_in(blanks) else text.size] }

fn Line.word(edit self, expected: Str) -> Text {
  if @is_done() { fail @invalid("expected {expected}") }
  word: Text = first_word(@rest)
  @rest = @rest[word.size..].trim_start()
  word
}

fn Line.skip(edit self, keyword: Str) -> Bool {
  if first_word(@rest) != keyword { return false }
  @rest = @rest[keyword.size..].trim_start()
  true
}

fn Line.value<T: Owned>(edit self, expected: Str, convert: fn(Str) -> T?) -> T {
  word = @word(expected)
  convert(word) else fail @unexpected(expected, word)
}

fn Line.number(edit self) -> Int { @value("a whole number", word => word.to_int()) }

fn Line.comment_number(edit self) -> CommentNumber {
  @value("a comment's number, from 1, or \"all\"", word => CommentNumber.of(try word.to_int()))
}

fn Line.replica_count(edit self) -> ReplicaCount {
  too_many = @invalid("a stream has at most {max_replicas} replicas")

  // `number` would say that this isn't a whole number, when it's just far over the limit.
  if is_too_large_for_int(first_word(@rest)) { fail too_many }

  count = @number()
  if count < 1 { fail @invalid("a stream needs a replica") }
  ReplicaCount.of(count) else fail too_many
}

fn is_too_large_for_int(word: Str) -> Bool {
  word.to_int() is none and not word.is_empty() and word.bytes.all(byte => byte.is_digit())
}

fn Line.percent(edit self) -> Percent {
  @value("0% to 100%", word => Percent.of(try word.strip_suffix("%")?.to_int()))
}

fn Line.duration(edit self) -> Duration { @value(time_wanted, parse_time) }

fn Line.lasts(edit self) -> Duration? {
  if @skip("for") { @duration() } else { none }
}

// Streams and servers share their names, since a fault can strike either.
fn Line.new_name(edit self, scenario: Scenario) -> Text {
  name = @word("a name")
  if name.contains(".") { fail @unexpected("a name with no dot", name) }
  if scenario.streams.has(name) or find_server(scenario, name) is not none {
    fail @invalid("the name \"{name}\" is taken")
  }

  name
}

fn Line.section(edit self, scenario: Scenario) -> StreamId {
  stream = @value("a section", word => scenario.streams.find(word))
  if stream == moderation {
    fail @invalid("moderation isn't a section: every server follows it")
  }

  stream
}

fn Line.target(edit self, scenario: Scenario) -> Target {
  expected = "a server, STREAM, STREAM.leader or STREAM.1 to STREAM.{scenario.replicas}"
  @value(expected, word => find_target(scenario, word))
}

fn find_target(scenario: Scenario, word: Str) -> Target? {
  if find_server(scenario, word) is some(server) { return :node(:server(server)) }
  (name, suffix) = word.cut('.')
  stream = try scenario.streams.find(name)
  replica = suffix else return :stream(stream)
  if replica == "leader" { return :leader(stream) }
  number = try replica.to_int()
  if 1 <= number <= scenario.replicas { :node(:replica(stream, number - 1)) } else { none }
}
