import /test/samples { kilobyte_text }
import ./helpers { post }
import ./posts { Content }
import ./protocol
import ./subscription { Topic }

test "a subscriber that keeps up never overflows, and one that doesn't gets no gap" {
  var outbox = Outbox(1)
  text = "x".repeat(1000)
  for id in 1..=2000 {
    outbox.push(:live(post(id, text)))
    expect outbox.take_batch() == Batch { messages: [:live(post(id, text))] }
  }

  for id in 2001..=4000 { outbox.push(:live(post(id, text))) }
  outbox.push(:live(post(4001)))
  batch = outbox.take_batch()
  expect batch.goodbye == :too_slow and 800 < batch.messages.size < 1048
  for at, message in batch.messages { expect message.post_id() == 2001 + at }
}

test "a lead-in is sent if it's new, unless more than 4096 later posts have been sent" {
  var outbox = Outbox(1)
  later = each(4096, 4097)
  for id in 2..2 + later {
    outbox.push(:live(post(id)))
    _ = outbox.take_batch()
  }

  for id in [1, 1, 2, 3, 1 + later] { outbox.push(:lead_in(post(id))) }

  ids = outbox.take_batch().messages.filter_map(message => message.post_id())
  expect if later == 4096 { ids == [1] } else { ids == [] }
}

test "a queue holds just as many MB as its limit" {
  limit = each(1, 8, 64)
  var outbox = Outbox(limit)
  for id in 1..=limit * 1024 { outbox.push(:live(post(id, kilobyte_text))) }

  expect outbox.link == :open
  outbox.push(:live(post(limit * 1024 + 1)))
  expect outbox.link == :overflowed and outbox.waiting.size == limit * 1024
}

fn largest_tags(count: Int) -> List<Text> { List.filled_by(count, i => "a/{i.zero_pad(94)}") }

test "whatever is sent, a subscriber that doesn't read has at most 1 MB queued" {
  topic = Topic { name: largest_tags(1)[0], companions: largest_tags(each(0, 16)), is_pinned: true }
  content = Content(largest_tags(16), "x".repeat(1024))
  kind = each(0..5)
  var outbox = Outbox(1)
  for id in 1..=6000 {
    largest = Frozen.of(Post { id: (1 << 55) + id, content })
    outbox.push(match kind {
      0 => notice(:attached(topic))
      1 => notice(:updated(topic))
      2 => notice(:detached(topic.name, :displaced))
      3 => :lead_in(largest)
      else => :live(largest)
    })
  }

  batch = outbox.take_batch()
  bytes = batch.messages.sum(message => protocol.format_message(message).size + 1)
  expect batch.goodbye == :too_slow and 1 << 19 < bytes <= 1 << 20
}

test "a journal is given each message once, even after the queue overflows or is disconnected" {
  var outbox = Outbox(1, has_journal: true)
  for id in 1..=1030 { outbox.push(:live(post(id, kilobyte_text))) }

  expect outbox.link == :overflowed and outbox.waiting.size == 1024
  outbox.disconnect()
  for id in 1020..=1040 { outbox.push(:live(post(id, kilobyte_text))) }

  expect outbox.waiting == []
  expect outbox.journal?.catch_up(none).messages
    == List.filled_by(1024, at => Message.live(post(17 + at, kilobyte_text)))
}
