// Fills 100 named subscriptions, first with too little memory and then with what README.md advises.
// It takes about a minute:
//
//     stet build && PROGRAM=tmp/main PORT=9417 stet run slow/memory_advised.stet
import net
import ../test/client { Feed, connect, given_port, pin, start_broker, stop_broker }

const post_count = 5_000_000

// How many such posts a subscription keeps.
const kept_count = 43_464

// Returns how many posts were accepted.
fn fill_and_catch_up(port: net.Port, memory: Setting) -> Int {
  server = start_broker(port, memory)
  for n in 0..100 { _ = pin(port, "a/x{n}", "n{n}") }

  var feed = Feed { client: connect(port) }, ids = List<Int>()
  batch = List.filled_by(1000, at => "a/x{at % 100} y")
  for _ in 0..post_count / batch.size {
    var id = feed.last_id
    for at, is_accepted in feed.publish(batch) {
      id += Int(is_accepted)
      if is_accepted and at % 100 == 0 { ids.push(id) }
    }
  }

  var first = connect(port)
  first.send("resume n0 0\n")
  if ids.size > kept_count { first.expect_line("gap") }
  first.expect_line("attach a/x0 pinned")
  for id in ids.last_items(kept_count) { first.expect_line("post {id} a/x0 y") }
  first.expect_line("ok")
  first.send("forget\n")
  first.expect_line("ok")
  stop_broker(server)
  feed.last_id
}

fn main() {
  port = given_port()
  Console.print("1G took {fill_and_catch_up(port, "1G")} posts")
  if fill_and_catch_up(port, "2G") != post_count { panic("2G refused a post") }
  Console.print("2G took them all")
}
