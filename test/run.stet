// Runs the built server over real sockets, with many clients and the largest sizes that it allows.
import net
import tasks
import ./client { Client, Feed, connect, given_port, pin, start_broker, stop_broker }
import ./samples { kilobyte_text }

const subscriber_count = 100

// Sixteen tags of 96 bytes each.
fn largest_tags(topic: Int, area: Str = "a") -> List<Text> {
  List.filled_by(16, i => "{area}/{(topic * 16 + i).zero_pad(94)}")
}

fn fill_every_place_with_the_largest_posts(port: net.Port, edit feed: Feed) {
  var subscribers = List.filled_by(subscriber_count, _ => connect(port))
  for edit subscriber in subscribers {
    subscriber.send("subscribe a 32\n")
    subscriber.expect_line("ok")
  }

  text = "x".repeat(1024)
  contents = List.filled_by(320, at => "{largest_tags(at / 10).join(",")} {text}")
  ids = feed.publish_all(contents)
  for topic in 0..32 {
    tags = largest_tags(topic)
    for edit subscriber in subscribers {
      subscriber.expect_line("attach {tags[0]} rising {tags[1..].join(",")}")
      for at in topic * 10 + 7..topic * 10 + 10 {
        subscriber.expect_line("lead {ids[at]} {contents[at]}")
      }
    }
  }
}

// Each mute is of a companion, so 1600 rising tags are passed over to reach the last topic.
fn mute_100_of_the_largest_topics(port: net.Port, edit feed: Feed) {
  var subscribers = List.filled_by(subscriber_count, _ => connect(port))
  topics = List.filled_by(101, topic => largest_tags(topic, "m"))
  for edit subscriber in subscribers {
    subscriber.send("subscribe m 32\n" + topics.map(tags => "mute {tags[15]}\n").join(""))
    for _ in 0..101 { subscriber.expect_line("ok") }
    subscriber.expect_line("error too-many-mutes")
  }

  ids = feed.publish_all(topics.flat_map(tags => List.filled(10, tags.join(","))))

  // The topics fade after eight seconds, so the subscribers don't wait for each other's replies.
  for edit subscriber in subscribers {
    expect_attachment(edit subscriber, topics[100], last_id: ids[ids.size - 1])
    subscriber.send("unmute {topics[0][15]}\nmute {topics[100][15]}\n")
  }

  for edit subscriber in subscribers {
    expect_attachment(edit subscriber, topics[0], last_id: ids[9])
    for line in ["ok", "detach {topics[100][0]} muted", "ok"] { subscriber.expect_line(line) }
  }
}

fn expect_attachment(edit subscriber: Client, tags: [Text], last_id: Int) {
  subscriber.expect_line("attach {tags[0]} rising {tags[1..].join(",")}")
  for id in last_id - 2..=last_id { subscriber.expect_line("lead {id} {tags.join(",")}") }
}

fn follow_a_pin_through_a_flood_of_tags(port: net.Port, edit feed: Feed) {
  var subscriber = pin(port, "b/x")
  for batch in 0..200 {
    contents = List.filled_by(500, at => "b/x,b/{batch * 500 + at}")
    for at, id in feed.publish_all(contents) { subscriber.expect_line("post {id} {contents[at]}") }
  }
}

// The other tags are in areas of their own, so that they don't become companions.
fn ride_out_a_batch_with_500_subscribers(port: net.Port, edit feed: Feed) {
  var subscribers = List.filled_by(500, _ => pin(port, "c/x"))
  content = "c/x,d/x,e/x,f/x,g/x {"x".repeat(200)}"
  ids = feed.publish_all(List.filled(5000, content))
  for edit subscriber in subscribers {
    for id in ids { subscriber.expect_line("post {id} {content}") }
  }
}

// Each of these posts counts as 1024 bytes, so the default queue holds 8192.
fn resume_after_being_dropped(port: net.Port, edit feed: Feed) {
  var ann = pin(port, "h/x", "ann"), last_id = feed.last_id
  content = "h/x {kilobyte_text}"
  for _ in 0..80 { _ = feed.publish_all(List.filled(500, content)) }

  loop {
    line = ann.connection.read_line(4096)
    if line == "bye too-slow" { break }
    last_id += 1
    if line != "post {last_id} {content}" { panic("a post is missing before the goodbye") }
  }

  var again = connect(port)
  again.send("resume ann {last_id}\n")
  for line in ["gap", "attach h/x pinned"] { again.expect_line(line) }
  for id in feed.last_id - 8191..=feed.last_id { again.expect_line("post {id} {content}") }

  again.send("forget\n")
  for line in ["ok", "ok"] { again.expect_line(line) }
}

fn take_every_name(port: net.Port, next_id: Int) {
  for n in 0..10_000 { _ = pin(port, "i/x", n.zero_pad(96)) }

  var late = connect(port)
  late.send("subscribe i 1 late\npublish i/x\nresume {"0".repeat(96)} 0\n")
  for line in ["error too-many-names", "ok {next_id}"] { late.expect_line(line) }
  for line in ["attach i/x pinned", "post {next_id} i/x", "ok"] { late.expect_line(line) }
}

fn main() {
  port = given_port()
  server = start_broker(port, "2G", ["--period", "2s", "--names", "10000"])
  _ = tasks.sleep(11s)  // Nothing rises in the first five periods.

  var feed = Feed { client: connect(port) }
  fill_every_place_with_the_largest_posts(port, edit feed)
  mute_100_of_the_largest_topics(port, edit feed)
  follow_a_pin_through_a_flood_of_tags(port, edit feed)
  ride_out_a_batch_with_500_subscribers(port, edit feed)
  resume_after_being_dropped(port, edit feed)
  take_every_name(port, next_id: feed.last_id + 1)
  stop_broker(server)
}
