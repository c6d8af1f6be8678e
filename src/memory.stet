// Decides whether there's memory for more. What a post leads to can't be refused, such as a
// journal's growth or a catch-up, so a post is only accepted while there's room for all of that.
part of broker

// A percentage of the process's memory. At 75 the runtime begins to stop connections.
const share_for_posts = 70

fn fits_in(percent: Int, bytes: Size) -> Bool { not serving.lasts_past(percent, bytes / 4096) }

pub fn Broker.has_room_for_post(edit self) -> Bool {
  claim identical(self, Broker { ..old self, outbox_room: @outbox_room })

  // Adding up the outboxes would slow every post, so first try as if this one went to them all.
  @outbox_room = @outbox_room.plus_capped(@subscribers.size * outbox.room_per_message)
  room_for_trends = @activity.room_for_trends()
  if fits_in(share_for_posts, @outbox_room.plus_capped(room_for_trends)) { return true }
  @outbox_room = room_for_outboxes(@subscribers)
  fits_in(share_for_posts, @outbox_room.plus_capped(room_for_trends))
}

fn room_for_outboxes(subscribers: Subscribers) -> Size {
  var bytes: Size = 0
  for _, subscriber in subscribers { bytes = bytes.plus_capped(subscriber.outbox.room_needed()) }
  bytes
}
