import ./posts { Content }

test "posts that a tag's counter missed still count against a companion" {
  var activity = Activity(2)
  (loner, partner) = each(("a/x", "a/y"), ("a/y", "a/x"))
  for _ in 0..10 {
    for tag in [loner, "b/noise", "c/noise"] { activity.record(Content([tag], "")) }
  }

  for _ in 0..10 { activity.record(Content([loner, partner], "")) }

  // By its lower bound, the loner is never seen without its partner. In truth it's half the time.
  expect activity.recent(loner).low == 10
  expect find(activity, Map()).is_empty()

  for _ in 0..80 { activity.record(Content([loner, partner], "")) }
  expect find(activity, Map()).get(loner) == [partner]
}

test "posts that a tag's counter missed also count against staying together" {
  (loner, partner) = each(("a/x", "a/y"), ("a/y", "a/x"))
  before: Companions = Map.of_pairs([("a/x", ["a/y"]), ("a/y", ["a/x"])])
  var activity = Activity(2)
  for _ in 0..10 {
    for tag in [loner, "b/noise", "c/noise"] { activity.record(Content([tag], "")) }
  }

  for _ in 0..29 { activity.record(Content([loner, partner], "")) }

  expect activity.recent(loner).low == 29
  expect find(activity, before).is_empty()

  activity.record(Content([loner, partner], ""))
  expect find(activity, before) == before
}
