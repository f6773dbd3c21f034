import ./samples { batches_of, comment, leave, sport }

fn Lookout.follow_to(edit self, round: Size, logs: [List<List<Entry>>]) -> ignorable List<Entry> {
  published = logs.map(log => batches_of(log))
  @follow(Position { round, stream: moderation }, turn => published[turn.stream].get(turn.round))
}

test "a skip that's committed later doesn't excuse passing a silent stream" {
  var lookout = Lookout.new(0, 2, [sport])
  lookout.follow_to(1, [[[], []], [[]]])
  expect not lookout.has_passed_early
  lookout.follow_to(2, [[[], []], [[]]])
  lookout.follow_to(2, [[[], []], [[], []]])
  expect lookout.has_passed_early
}

test "a server needn't wait for a section that it has left" {
  var lookout = Lookout.new(0, 2, [sport])
  owed = lookout.follow_to(2, [[[], [leave(1, sport)]], [[comment(0)]]])
  expect not lookout.has_passed_early and owed == [comment(0), leave(1, sport)]
}
