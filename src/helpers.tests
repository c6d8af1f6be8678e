import ./broker { Broker }
import ./posts { Content, Post }
import ./protocol
import ./subscriber { ClientId }
import ./timetable { Timetable }

pub const twelfths_per_period = 12
pub const minutes = Timetable { started: MonotonicTime.distant_past(), period: 1m }

pub fn post(id: Size, text: Str = "") -> Frozen<Post> {
  Frozen.of(Post { id, content: Content(["a/x"], text) })
}

// What a follower is sent for the posts with these ids, if they all have the same tags and text.
pub fn post_lines(first: Int, last: Int, content: Str) -> Text {
  List.filled_by(last - first + 1, at => "post {first + at} {content}\n").join("")
}

// Returns a broker that has run for long enough to know that every tag is usually silent.
pub fn warm_broker() -> Broker {
  var hub = Broker(minutes, 64, queue: 8)
  pass(edit hub, 60 * twelfths_per_period)
  hub
}

// Lets time pass, with a tick at the start of each twelfth.
pub fn pass(edit hub: Broker, twelfths: Int) {
  for _ in 0..twelfths {
    miss_ticks(edit hub, 1)
    hub.tick()
  }
}

// Lets time pass while the broker is too busy to tick.
pub fn miss_ticks(edit hub: Broker, twelfths: Int) {
  hub.set_time(hub.timetable.start_of(hub.activity.twelfths + twelfths))
}

pub fn publish(edit hub: Broker, count: Int, tags: [Text]) {
  for _ in 0..count { _ = hub.publish(Content(tags, "")) }
}

pub fn lines(edit hub: Broker, id: ClientId) -> List<Text> {
  hub.take_output(id).messages.map(message => protocol.format_message(message))
}

// Lets some time pass, and returns what the subscriber has been told, apart from posts.
pub fn notices(edit hub: Broker, id: ClientId, twelfths: Int = 1) -> List<Text> {
  pass(edit hub, twelfths)
  lines(edit hub, id)
    .filter(line => not line.starts_with("post ") and not line.starts_with("lead "))
}
