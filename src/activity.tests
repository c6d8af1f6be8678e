fn Activity.record_many(edit self, count: Int, tags: [Text]) {
  for _ in 0..count { @record(Content(tags, "")) }
}

fn Activity.pass(edit self, twelfths: Int) { @advance_to(@twelfths + twelfths) }

fn exactly(recent: Size, usual: Size) -> Counts {
  Counts { recent: Bounds { low: recent, high: recent }, usual: Bounds { low: usual, high: usual } }
}

test "a post is recent for five periods, and usual until it's sixty periods old" {
  var activity = Activity(8)
  activity.record_many(3, ["a/x", "a/x"])
  activity.pass(5 * 12 - 1)
  expect activity.counts("a/x") == exactly(recent: 3, usual: 0)
  activity.pass(1)
  expect activity.counts("a/x") == exactly(recent: 0, usual: 3)
  activity.pass(55 * 12 - 1)
  expect activity.counts("a/x") == exactly(recent: 0, usual: 3)
  activity.pass(1)
  expect activity.counts("a/x") == exactly(recent: 0, usual: 0)
}
