import ./samples { batches_of, comment }

test "only the first copy of an entry is published, and its round stays" {
  var log = StreamLog.new()
  log.append(Frozen.of([comment(1), comment(2), comment(1)]))
  log.append(Frozen.of([comment(2)]))
  log.append(Frozen.of([comment(1), comment(0)]))
  expect log.rounds == batches_of([[comment(1), comment(2)], [], [comment(0)]])
  expect log.has(2) and not log.has(3)
}
