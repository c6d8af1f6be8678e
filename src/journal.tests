import /test/samples { kilobyte_text }
import ./helpers { post }
import ./outbox { notice }

fn topic(name: Str, is_pinned: Bool = false) -> Topic { Topic { name, companions: [], is_pinned } }

fn live_posts(first: Size, last: Size) -> List<Message> {
  List.filled_by(last - first + 1, at => :live(post(first + at, kilobyte_text)))
}

fn journal_of(messages: [Message], limit: QueueLimit = 1) -> Journal {
  var journal = Journal(limit)
  for message in messages { journal.keep(message) }
  journal
}

test "an empty journal has a gap only for a client that says it has had a post" {
  expect Journal(1).catch_up(none) == CatchUp { has_gap: false, topics: [], messages: [] }
  expect Journal(1).catch_up(1) == CatchUp { has_gap: true, topics: [], messages: [] }
}

test "a journal keeps just as many MB as its limit, and forgets the oldest first" {
  limit = each(1, 8, 64)
  count = limit * 1024
  var journal = journal_of(live_posts(1, count), limit)
  expect not journal.catch_up(none).has_gap and journal.kept.size == count
  journal.keep(:live(post(count + 1, kilobyte_text)))
  expect journal.catch_up(none)
    == CatchUp { has_gap: true, topics: [], messages: live_posts(2, count + 1) }
}

test "a catch-up starts with the topics as they stood then, in byte order" {
  messages: List<Message> = [
    notice(:attached(topic("a/é"))),
    notice(:attached(topic("a/z"))),
    notice(:attached(topic("a/gone"))),
    notice(:detached("a/gone", :faded)),
    notice(:updated(topic("a/z", is_pinned: true))),
    :live(post(7, kilobyte_text)),
    notice(:detached("a/é", :displaced)),
  ]
  journal = journal_of(messages)
  topics = [topic("a/z", is_pinned: true), topic("a/é")]
  expect journal.catch_up(7) == CatchUp { has_gap: false, topics, messages: copy messages[6..] }
  expect journal.catch_up(none) == CatchUp { has_gap: false, topics: [], messages }
}

test "forgetting only notices leaves no gap, and what they said isn't lost" {
  journal = journal_of([notice(:attached(topic("a/x")))] + live_posts(1, 1024))
  expect journal.catch_up(none)
    == CatchUp { has_gap: false, topics: [topic("a/x")], messages: live_posts(1, 1024) }
}

test "the last that was forgotten goes by the order of the lines, and not by the highest id" {
  journal = journal_of(
    [Message.live(post(9, kilobyte_text)), :lead_in(post(3, kilobyte_text))] + live_posts(10, 1033)
  )
  for last_id in [none, 2, 3, 4, 9, 1034, 999_999_999_999_999_999] {
    expect journal.catch_up(last_id)
      == CatchUp { has_gap: last_id != 3, topics: [], messages: live_posts(10, 1033) }
  }
}
