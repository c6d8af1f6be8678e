import ./posts { Content }

fn post(id: Size, text: Str = "") -> Frozen<Post> {
  Frozen.of(Post { id, content: Content(["a/x"], text) })
}

test "a subscriber that keeps up never overflows, and one that doesn't gets no gap" {
  var outbox = Outbox()
  text = "x".repeat(1000)
  for id in 1..=2000 {
    outbox.push(:live(post(id, text)))
    expect outbox.take_batch() == Batch { messages: [:live(post(id, text))] }
  }

  for id in 2001..=4000 { outbox.push(:live(post(id, text))) }
  outbox.push(:live(post(4001)))
  batch = outbox.take_batch()
  expect batch.is_last and 800 < batch.messages.size < 1048
  for at, message in batch.messages { expect message.post_id() == 2001 + at }
}

test "a lead-in is sent if it's new, unless more than 4096 later posts have been sent" {
  var outbox = Outbox()
  later = each(4096, 4097)
  for id in 2..2 + later {
    outbox.push(:live(post(id)))
    _ = outbox.take_batch()
  }

  for id in [1, 1, 2, 3, 1 + later] { outbox.push(:lead_in(post(id))) }

  ids = outbox.take_batch().messages.filter_map(message => message.post_id())
  expect if later == 4096 { ids == [1] } else { ids == [] }
}
