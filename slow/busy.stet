// Counts a steady tag beside a flood that leaves no time for twelve ticks a period. It takes a
// minute:
//
//     stet build && PROGRAM=tmp/main PORT=9417 stet run slow/busy.stet
import net
import random
import tasks
import ../test/client {
  connect, given_port, publish_steadily, sleep_until, start_broker, stop_broker,
}

fn flood_batch(edit rng: random.Rng) -> Text {
  List
    .filled_by(200, _ => {
      "publish {List.filled_by(5, _ => "a/t{rng.below(3000)}").join(",")}\n"
    })
    .join("")
}

// Returns when each reply came, and its recent count.
fn count_each_period(port: net.Port, started: MonotonicTime) -> List<(MonotonicTime, Int)> {
  var counter = connect(port)
  List.filled_by(52, at => {
    sleep_until(started + 8.5s + 1s * at)
    counter.send("count s/steady\n")
    reply = counter.read_line()
    ["ok", "recent", low, high, ..] = reply.words().list() else panic("wrong reply to a count")
    if low != high { panic("a count isn't exact") }
    (Clock.monotonic(), low.to_int() else panic("bad count"))
  })
}

fn main() {
  var rng = random.new(1)
  flood = List.filled_by(3000, _ => flood_batch(edit rng))
  port = given_port()
  server = start_broker(port, "2G", ["--period", "1s", "--counters", "100000"])
  started = Clock.monotonic()
  var ann = connect(port)
  ann.send("subscribe s 1\n")
  ann.expect_line("ok")

  (replies, counts, _) = tasks.all(
    () => publish_steadily(port, started, List.filled(6000, "publish s/steady\n")),
    () => count_each_period(port, started),
    () => publish_steadily(port, started + 10s, flood),
  )

  var worst = 0
  for (time, count) in counts {
    recent_start = started + 1s * ((time - started) / 1s - 4)
    worst = max(worst, (count - replies.count(reply => recent_start <= reply <= time)).abs())
  }

  Console.print("the counts were within {worst} of the replies")
  if worst > 100 { panic("a count is wrong") }

  // A notice would come before this reply.
  ann.send("subscribe s 1\n")
  ann.expect_line("ok")
  stop_broker(server)
}
