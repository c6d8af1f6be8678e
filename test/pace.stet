// Sends one feed's posts to 500 subscribers that read them as they arrive.
import net
import tasks
import ./client {
  Client, given_port, pin, publish_one_batch, publish_steadily, start_broker, stop_broker,
}

const post_count = 30_000

fn expect_every_post(edit subscribers: [Client]) {
  posts = List.filled_by(post_count, at => "post {at + 1} a/x\n").join("")
  tasks.each(edit subscribers, (_, subscriber) => {
    var rest = posts.bytes
    while not rest.is_empty() {
      rest = rest.strip_prefix(subscriber.connection.read_some(1 << 16)) else panic("wrong post")
    }
  })
}

fn keep_pace_with_a_batch(port: net.Port) {
  server = start_broker(port, "4G")
  var subscribers = List.filled_by(500, _ => pin(port, "a/x"))
  outcome = tasks.within(15s, () => {
    _ = tasks.all(
      () => expect_every_post(edit subscribers),
      () => publish_one_batch(port, "a/x", post_count),
    )
  })

  if outcome is not :whole(_) { panic("the batch took too long") }
  stop_broker(server)
}

fn keep_pace_with_1000_posts_a_second(port: net.Port) {
  server = start_broker(port, "4G")
  var subscribers = List.filled_by(500, _ => pin(port, "a/x")), bob = pin(port, "b/sale")
  bob.connection.idle_timeout = 40s
  batches = List.filled(post_count / 10, "publish a/x\n".repeat(10)) + ["publish b/sale\n"]
  started = Clock.monotonic()
  _ = tasks.all(
    () => {
      expect_every_post(edit subscribers)
      bob.expect_line("post {post_count + 1} b/sale")
    },
    () => publish_steadily(port, started, batches),
  )
  if Clock.monotonic() > started + 32s { panic("another area's post came late") }
  stop_broker(server)
}

fn main() {
  keep_pace_with_a_batch(given_port())
  keep_pace_with_1000_posts_a_second(given_port())
}
