import ./samples { comment }

test "only the first copy of an entry is published, and its round stays" {
  var log = StreamLog.new()
  log.append([comment(1), comment(2), comment(1)])
  log.append([comment(2)])
  log.append([comment(1), comment(0)])
  expect log.rounds == [[comment(1), comment(2)], [], [comment(0)]]
  expect log.has(2) and not log.has(3)
}
