// Drops a subscriber that reads at 0.25 Mbit/s and keeps sending. It takes about a minute, since
// real sockets hold much that hasn't been read:
//
//     stet build && stet run slow/goodbye.stet -- tmp/main
import exec
import net
import tasks

const port: net.Port = 9417
const post_count = 10_000

fn send(socket: net.Conn, text: Str) {
  if Net.write(socket, text) is not :sent { panic("the broker stopped listening") }
}

fn publish_batch(text: Str) {
  feed = net.connect("127.0.0.1", port)
  tasks.all(
    () => send(feed, "publish a/x {text}\n".repeat(post_count)),
    () => {
      var replies = List<u8>()
      while not replies.ends_with("ok {post_count}\n") {
        if Net.read(feed, edit replies, 1 << 16) is not :ok(_) { panic("the feed was cut off") }
      }
    },
  )
}

fn read_slowly_to_the_end(socket: net.Conn) -> Text {
  var heard = List<u8>()
  loop {
    _ = tasks.sleep(250ms)
    _ = Net.write(socket, "count a/x\n")
    match Net.read(socket, edit heard, 250_000 / 8 / 4) {
      :ok(_) => {}
      :closed => return heard.utf8_lossy()
      else => panic("the connection was reset")
    }
  }
}

fn main() {
  [program] = Env.args() else panic("give the built program's path")
  command = exec.any_program(program, ["--listen", "127.0.0.1:{port}", "--queue", "1"])
  :started(server) = exec.start(command, exec.Start { output: :pipe, error: :inherit })
    else panic("the server didn't start")
  if Exec.stream(server, :output)?.next() is none { panic("the server didn't start") }

  ann = net.connect("127.0.0.1", port)
  send(ann, "subscribe a 1\npin a/x\n")
  _ = tasks.sleep(1s)

  text = "x".repeat(1000)
  (heard, _) = tasks.all(() => read_slowly_to_the_end(ann), () => publish_batch(text))
  if not heard.ends_with("\nbye too-slow\n") { panic("there was no goodbye") }

  posts = heard.lines().filter(line => line.starts_with("post "))
  if not (880 <= posts.size < post_count) { panic("wrong number of posts") }
  for at, line in posts {
    if line != "post {at + 1} a/x {text}" { panic("a post is missing or cut short") }
  }

  _ = exec.stop(server, :term, 10s)
  Console.print("got {posts.size} posts, and then the goodbye")
}
