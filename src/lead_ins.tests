import ./posts { Content }

test "a flood of one-off tags takes bounded room, and doesn't push out a busy tag's posts" {
  var activity = Activity(10), lead_ins = LeadIns()
  for id in 1..=2000 {
    tag = if id <= 500 { "a/busy" } else { "a/{id}" }
    post = Frozen.of(Post { id, content: Content([tag], "") })
    activity.record(post.content)
    lead_ins.remember(post, activity)
    expect lead_ins.by_tag.size <= 60
  }

  expect lead_ins.posts("a/busy").map(post => post.id) == [498, 499, 500]
}
