// Drops a subscriber that reads at 0.25 Mbit/s and keeps sending. It takes about a minute, since
// real sockets hold much that hasn't been read:
//
//     stet build && PROGRAM=tmp/main PORT=9417 stet run slow/goodbye.stet
import net
import tasks
import ../test/client { given_port, pin, publish_one_batch, start_broker, stop_broker }

const post_count = 10_000

fn read_slowly_to_the_end(socket: net.Conn) -> Text {
  var heard = List<u8>()
  loop {
    _ = tasks.sleep(250ms)
    _ = Net.write(socket, "count a/x\n")
    match Net.read(socket, edit heard, 250_000 / 8 / 4) {
      :ok(_) => {}
      :closed => return heard.utf8_lossy()
      else => panic("the connection was reset")
    }
  }
}

fn main() {
  port = given_port()
  server = start_broker(port, "2G", ["--queue", "1"])
  ann = pin(port, "a/x")

  content = "a/x {"x".repeat(1000)}"
  (heard, _) = tasks.all(
    () => read_slowly_to_the_end(ann.socket),
    () => publish_one_batch(port, content, post_count),
  )
  if not heard.ends_with("\nbye too-slow\n") { panic("there was no goodbye") }

  posts = heard.lines().filter(line => line.starts_with("post "))
  if not (880 <= posts.size < post_count) { panic("wrong number of posts") }
  for at, line in posts {
    if line != "post {at + 1} {content}" { panic("a post is missing or cut short") }
  }

  stop_broker(server)
  Console.print("got {posts.size} posts, and then the goodbye")
}
