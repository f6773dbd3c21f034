import ./samples { comment, leave, sport }

fn Lookout.follow_to(edit self, round: Size, logs: [List<Batch>]) -> ignorable List<Entry> {
  @follow(Position { round, stream: moderation }, turn => logs[turn.stream].get(turn.round))
}

test "a skip that's committed later doesn't excuse passing a silent stream" {
  var lookout = Lookout.new(0, 2, [sport])
  lookout.follow_to(1, [[[], []], [[]]])
  expect not lookout.has_passed_early
  lookout.follow_to(2, [[[], []], [[]]])
  lookout.follow_to(2, [[[], []], [[], []]])
  expect lookout.has_passed_early
}

test "a server needn't wait for a section that it has left" {
  var lookout = Lookout.new(0, 2, [sport])
  owed = lookout.follow_to(2, [[[], [leave(1, sport)]], [[comment(0)]]])
  expect not lookout.has_passed_early and owed == [comment(0), leave(1, sport)]
}
