// Decides whether there's memory for more. What a post leads to can't be refused, such as a
// journal's growth or a catch-up, so a post is only accepted while there's room for all of that.
part of broker

// Percentages of the process's memory. Ticks have more, so that a tag can still rise while posts
// are being refused. Above 75, the runtime begins to stop connections.
const share_for_posts = 70
const share_for_ticks = 75

// A new topic is kept in its place, in its notice and in the index.
const copies_of_a_topic = 3

fn fits_in(percent: Int, bytes: Int) -> Bool { not serving.lasts_past(percent, bytes / 4096) }

pub fn Broker.has_room_for_post(edit self) -> Bool {
  claim identical(self, Broker { ..old self, outbox_room: @outbox_room })

  // Adding up the outboxes would slow every post, so first try as if this one went to them all.
  @outbox_room = @outbox_room.plus_capped(@subscribers.size * outbox.room_per_message)
  room_for_trends = @activity.room_for_trends()
  if fits_in(share_for_posts, @outbox_room + room_for_trends) { return true }
  @outbox_room = room_for_outboxes(@subscribers)
  fits_in(share_for_posts, @outbox_room + room_for_trends)
}

fn room_for_outboxes(subscribers: Subscribers) -> Size {
  var bytes: Size = 0
  for _, subscriber in subscribers { bytes = bytes.plus_capped(subscriber.outbox.room_needed()) }
  bytes
}

// A few posts can give every subscription dozens of new topics, each with its companions.
fn has_room_to_follow(subscribers: Subscribers, trends: Trends) -> Bool {
  outbox_room = room_for_outboxes(subscribers)

  // Finding the new topics takes as long as the review itself, and is seldom needed.
  most = i128(subscribers.size) * subscription.max_size_of_topics * copies_of_a_topic + outbox_room
  if Size.of(most) is some(bytes) and fits_in(share_for_ticks, bytes) { return true }

  var size: Size = 0
  for _, subscriber in subscribers {
    size = size.plus_capped(subscriber.subscription.size_of_new_topics(trends))
  }

  size == 0 or fits_in(share_for_ticks, size * copies_of_a_topic + outbox_room)
}
