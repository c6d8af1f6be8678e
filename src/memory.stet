// Estimates whether there's memory for more. What a post leads to can't be refused, such as a
// journal's growth or a catch-up, so a post is only accepted while there's room for all of that.
//
// Each check adds these to the memory that's in use now:
// - for a post, `room_for_outboxes` and `room_for_trends`
// - for a tick's new topics, `room_for_outboxes` and `room_for_new_topics`
part of broker

// Percentages of the process's memory. Ticks have more, so that a tag can still rise while posts
// are being refused. Above 75, the runtime begins to stop connections.
const share_for_posts = 70
const share_for_ticks = 75

// The runtime counts memory in pages.
const page_size = 4096

// What a message takes in a queue or a journal, apart from the post or change that it points to.
const slot_size = 16

// What a post's id takes in the list of those that were sent.
const id_size = 8

// This allows for two copies of a pair of the longest tags.
const room_per_counter = 512

// A new topic is kept in its place, in its notice and in the index.
const copies_of_a_topic = 3

// A post has 16 tags, and a companion is on 75% of a tag's posts, so a tag has at most 20.
const max_companions = 20

// The most that one more message adds to an outbox's room.
const room_per_message = room_for_lists(queued: 1, kept: 1, ids: 1)

// The most that one subscription's new topics can take.
const max_room_per_review =
  subscription.max_places * subscription.topic_size(max_companions) * copies_of_a_topic

fn fits_in(percent: Int, bytes: Int) -> Bool { not serving.lasts_past(percent, bytes / page_size) }

// Counts one more post in the room that's kept for the outboxes, and returns whether it all fits.
pub fn Broker.reserve_room_for_post(edit self) -> Bool {
  claim identical(self, Broker { ..old self, outbox_room: @outbox_room })

  // Adding up the outboxes would slow every post, so first try as if this one went to them all.
  @outbox_room = @outbox_room.plus_capped(@subscribers.size * room_per_message)
  trend_room = room_for_trends(@activity)
  if fits_in(share_for_posts, @outbox_room + trend_room) { return true }
  @outbox_room = room_for_outboxes(@subscribers)
  fits_in(share_for_posts, @outbox_room + trend_room)
}

// A few posts can give every subscription dozens of new topics, each with its companions.
fn has_room_to_follow(subscribers: Subscribers, trends: Trends) -> Bool {
  outbox_room = room_for_outboxes(subscribers)

  // Finding the new topics takes as long as the review itself, and is seldom needed.
  most = i128(subscribers.size) * max_room_per_review + outbox_room
  if Size.of(most) is some(bytes) and fits_in(share_for_ticks, bytes) { return true }

  topic_room = room_for_new_topics(subscribers, trends)
  topic_room == 0 or fits_in(share_for_ticks, topic_room + outbox_room)
}

// Followers of one topic all fill up at the same message, so all of them may grow at once.
fn room_for_outboxes(subscribers: Subscribers) -> Size {
  var bytes: Size = 0
  for _, subscriber in subscribers {
    Outbox { waiting, journal, sent, .. } = subscriber.outbox
    ids = if sent.is_full() { 0 } else { sent.count() }
    bytes = bytes.plus_capped(room_for_lists(waiting.size, journal?.kept.size else 0, ids))
  }

  bytes
}

// Each of an outbox's lists doubles when it's full, and a catch-up also copies the journal.
fn room_for_lists(queued: Size, kept: Size, ids: Size) -> Int {
  (queued + 2 * kept) * slot_size + ids * id_size
}

// Working out the risers and companions copies the key of each recent counter.
fn room_for_trends(activity: Activity) -> Int {
  var counters = 0
  for age in 0..recent_periods {
    counters += activity.tags.tallies[age].counters.size + activity.pairs.tallies[age].counters.size
  }

  counters * room_per_counter
}

fn room_for_new_topics(subscribers: Subscribers, trends: Trends) -> Int {
  var bytes: Size = 0
  for _, subscriber in subscribers {
    for topic in subscriber.subscription.new_topics(trends) {
      bytes = bytes.plus_capped(subscription.topic_size(topic.companions.size))
    }
  }

  bytes * copies_of_a_topic
}
