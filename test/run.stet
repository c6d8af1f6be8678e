// Runs the built server over real sockets, with many clients and the largest sizes that it allows.
import net
import tasks
import ./client { Client, connect, free_port, start_broker, stop_broker }

const subscriber_count = 100

// Sixteen tags of 96 bytes each.
fn largest_tags(topic: Int, area: Str = "a") -> List<Text> {
  List.filled_by(16, i => "{area}/{(topic * 16 + i).zero_pad(94)}")
}

fn fill_every_place_with_the_largest_posts(port: net.Port) {
  var subscribers = List.filled_by(subscriber_count, _ => connect(port)), feed = connect(port)
  for edit subscriber in subscribers {
    subscriber.send("subscribe a 32\n")
    subscriber.expect_line("ok")
  }

  text = "x".repeat(1024)
  for topic in 0..32 {
    feed.send("publish {largest_tags(topic).join(",")} {text}\n".repeat(10))
  }

  for id in 1..=320 { feed.expect_line("ok {id}") }

  for topic in 0..32 {
    tags = largest_tags(topic)
    for edit subscriber in subscribers {
      subscriber.expect_line("attach {tags[0]} rising {tags[1..].join(",")}")
      for n in 8..=10 {
        subscriber.expect_line("lead {topic * 10 + n} {tags.join(",")} {text}")
      }
    }
  }
}

// Each mute is of a companion, so 1600 rising tags are passed over to reach the last topic.
fn mute_100_of_the_largest_topics(port: net.Port, first_id: Int) {
  var subscribers = List.filled_by(subscriber_count, _ => connect(port)), feed = connect(port)
  topics = List.filled_by(101, topic => largest_tags(topic, "m"))
  for edit subscriber in subscribers {
    subscriber.send("subscribe m 32\n" + topics.map(tags => "mute {tags[15]}\n").join(""))
    for _ in 0..101 { subscriber.expect_line("ok") }
    subscriber.expect_line("error too-many-mutes")
  }

  for tags in topics { feed.send("publish {tags.join(",")}\n".repeat(10)) }
  for id in first_id..first_id + 1010 { feed.expect_line("ok {id}") }

  // The topics fade after eight seconds, so the subscribers don't wait for each other's replies.
  for edit subscriber in subscribers {
    expect_attachment(edit subscriber, topics[100], last_id: first_id + 1009)
    subscriber.send("unmute {topics[0][15]}\nmute {topics[100][15]}\n")
  }

  for edit subscriber in subscribers {
    expect_attachment(edit subscriber, topics[0], last_id: first_id + 9)
    for line in ["ok", "detach {topics[100][0]} muted", "ok"] { subscriber.expect_line(line) }
  }
}

fn expect_attachment(edit subscriber: Client, tags: [Text], last_id: Int) {
  subscriber.expect_line("attach {tags[0]} rising {tags[1..].join(",")}")
  for id in last_id - 2..=last_id { subscriber.expect_line("lead {id} {tags.join(",")}") }
}

fn follow_a_pin_through_a_flood_of_tags(port: net.Port, first_id: Int) {
  var subscriber = connect(port), feed = connect(port)
  subscriber.send("subscribe b 1\npin b/x\n")
  for line in ["ok", "attach b/x pinned", "ok"] { subscriber.expect_line(line) }

  for start in first_id..first_id + 100_000 by 500 {
    feed.send(List.filled_by(500, i => "publish b/x,b/{start + i}\n").join(""))
    for id in start..start + 500 {
      feed.expect_line("ok {id}")
      subscriber.expect_line("post {id} b/x,b/{id}")
    }
  }
}

// The other tags are in areas of their own, so that they don't become companions.
fn ride_out_a_batch_with_500_subscribers(port: net.Port, first_id: Int) {
  var subscribers = List.filled_by(500, _ => connect(port)), feed = connect(port)
  for edit subscriber in subscribers {
    subscriber.send("subscribe c 1\npin c/x\n")
    for line in ["ok", "attach c/x pinned", "ok"] { subscriber.expect_line(line) }
  }

  content = "c/x,d/x,e/x,f/x,g/x {"x".repeat(200)}"
  feed.send("publish {content}\n".repeat(5000))
  for id in first_id..first_id + 5000 { feed.expect_line("ok {id}") }

  for edit subscriber in subscribers {
    for id in first_id..first_id + 5000 { subscriber.expect_line("post {id} {content}") }
  }
}

// Each of these posts counts as 1024 bytes, so the default queue holds 8192.
fn resume_after_being_dropped(port: net.Port, first_id: Int) {
  var ann = connect(port), feed = connect(port)
  ann.send("subscribe h 1 ann\npin h/x\n")
  for line in ["ok", "attach h/x pinned", "ok"] { ann.expect_line(line) }

  content = "h/x {"x".repeat(832)}"
  end = first_id + 40_000
  for start in first_id..end by 500 {
    feed.send("publish {content}\n".repeat(500))
    for id in start..start + 500 { feed.expect_line("ok {id}") }
  }

  var last_id = first_id - 1
  loop {
    line = ann.connection.read_line(4096)
    if line == "bye too-slow" { break }
    last_id += 1
    if line != "post {last_id} {content}" { panic("a post is missing before the goodbye") }
  }

  var again = connect(port)
  again.send("resume ann {last_id}\n")
  for line in ["gap", "attach h/x pinned"] { again.expect_line(line) }
  for id in end - 8192..end { again.expect_line("post {id} {content}") }

  again.send("forget\n")
  for line in ["ok", "ok"] { again.expect_line(line) }
}

fn take_every_name(port: net.Port, id: Int) {
  for n in 0..10_000 {
    var subscriber = connect(port)
    subscriber.send("subscribe i 1 {n.zero_pad(96)}\npin i/x\n")
    for line in ["ok", "attach i/x pinned", "ok"] { subscriber.expect_line(line) }
  }

  var late = connect(port)
  late.send("subscribe i 1 late\npublish i/x\nresume {"0".repeat(96)} 0\n")
  for line in ["error too-many-names", "ok {id}", "attach i/x pinned", "post {id} i/x", "ok"] {
    late.expect_line(line)
  }
}

fn main() {
  port = free_port()
  server = start_broker(port, "2G", ["--period", "2s", "--names", "10000"])
  _ = tasks.sleep(11s)  // Nothing rises in the first five periods.
  fill_every_place_with_the_largest_posts(port)
  mute_100_of_the_largest_topics(port, first_id: 321)
  follow_a_pin_through_a_flood_of_tags(port, first_id: 1331)
  ride_out_a_batch_with_500_subscribers(port, first_id: 101_331)
  resume_after_being_dropped(port, first_id: 106_331)
  take_every_name(port, id: 146_331)
  stop_broker(server)
}
