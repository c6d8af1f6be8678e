// Mutes a flood from far behind it, over real sockets, whose buffers hold much that hasn't been
// read.
import net
import tasks
import ./client {
  Feed, connect, given_port, publish_steadily, sleep_until, start_broker, stop_broker,
}

const spam: Text = "a/spam {"x".repeat(1000)}"

fn mute_a_flood_that_outruns_the_link(port: net.Port) {
  server = start_broker(port, "2G", ["--period", "1s"])
  var ann = connect(port)
  ann.send("subscribe a 1\n")
  ann.expect_line("ok")

  start = Clock.monotonic() + 5s
  _ = tasks.all(
    () => {
      ann.expect_line("attach a/spam rising")
      var line = ann.read_line()
      var id = line.words().get(1)?.to_int() else panic("no lead-in")

      // She reads 300 lines a second for 15 seconds, and sends the mute ten seconds in.
      var count = 0
      while line != "detach a/spam muted" {
        if line != "{if count < 3 { "lead" } else { "post" }} {id} {spam}" { panic("wrong line") }
        if id > 12_100 { panic("the mute was run too late") }
        id += 1
        count += 1
        if count <= 4500 { sleep_until(start + 1s * count / 300) }
        if count == 3000 { ann.send("mute a/spam\n") }
        line = ann.read_line()
      }

      ann.expect_line("ok")
    },
    () => publish_steadily(port, start, List.filled(1500, "publish {spam}\n".repeat(10))),
  )

  ann.send("mute a/spam\n")
  ann.expect_line("ok")
  stop_broker(server)
}

fn mute_during_a_catch_up(port: net.Port) {
  server = start_broker(port, "2G", ["--period", "2s", "--queue", "64"])
  var feed = Feed { client: connect(port) }, first = connect(port)
  first.send("subscribe a 1 ann\n")
  first.expect_line("ok")
  Net.close(first.socket)

  _ = tasks.sleep(10s + 1s / 12)  // This is halfway between two ticks.
  _ = feed.publish(List.filled(10, "a/spam"))
  _ = tasks.sleep(1s)
  for _ in 0..300 { _ = feed.publish(List.filled(100, spam)) }

  var ann = connect(port)
  ann.send("resume ann 0\nmute a/spam\n")
  _ = tasks.sleep(3s)
  _ = feed.publish(List.filled(100, spam))

  ann.expect_line("attach a/spam rising")
  for id in 8..=10 { ann.expect_line("lead {id} a/spam") }
  for id in 11..=30_010 { ann.expect_line("post {id} {spam}") }
  ann.send("mute a/spam\n")
  for line in ["ok", "detach a/spam muted", "ok", "ok"] { ann.expect_line(line) }
  stop_broker(server)
}

fn main() {
  mute_a_flood_that_outruns_the_link(given_port())
  mute_during_a_catch_up(given_port())
}
