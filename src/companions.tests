import ./posts { Content }

test "posts that a tag's counter missed still count against a companion" {
  var activity = Activity(2)
  (loner, partner) = each(("a/x", "a/y"), ("a/y", "a/x"))
  for _ in 0..10 {
    for tag in [loner, "b/noise", "c/noise"] { activity.record(Content([tag], "")) }
  }

  for _ in 0..10 { activity.record(Content([loner, partner], "")) }

  // By its lower bound, the loner is never seen without its partner. In truth it's half the time.
  expect activity.recent(loner).low == 10
  expect find(activity).is_empty()

  for _ in 0..80 { activity.record(Content([loner, partner], "")) }
  expect find(activity).get(loner) == [partner]
}
