// Pauses the built broker for eight periods, which have to pass all the same.
import exec
import tasks
import ./client { connect, given_port, sleep_until, start_broker, stop_broker }

fn main() {
  port = given_port()
  server = start_broker(port, "2G", ["--period", "1s"])
  started = Clock.monotonic()
  var feed = connect(port), ann = connect(port)
  sleep_until(started + 6.5s)
  feed.send("publish a/x\n".repeat(20))
  for id in 1..=20 { feed.expect_line("ok {id}") }

  // By now it's rising, but it won't be when the broker reads that Ann has subscribed.
  _ = tasks.sleep(200ms)
  if Exec.signal(server, :stop, false) is not :done { panic("the server wasn't paused") }
  _ = tasks.sleep(4s)
  feed.send("count a/x\n" + "publish a/y\n".repeat(7))
  ann.send("subscribe a 1\n")
  _ = tasks.sleep(4s)
  if Exec.signal(server, :cont, false) is not :done { panic("the server didn't go on") }

  feed.expect_line("ok recent 0 0 usual 20 20")
  for id in 21..=27 { feed.expect_line("ok {id}") }
  ann.expect_line("ok")
  _ = tasks.sleep(1s)
  feed.send("count a/y\n")
  feed.expect_line("ok recent 7 7 usual 0 0")
  stop_broker(server)
}
