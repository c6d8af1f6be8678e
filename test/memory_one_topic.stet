// Gives the named followers of one topic more posts than the built broker's memory can hold.
import net
import tasks
import ./client { Feed, connect, given_port, pin, start_broker, stop_broker }

fn overfill_one_topic(port: net.Port, memory: Setting, names: Int, content: Str, posts: Int) {
  server = start_broker(port, memory, ["--names", "{names}"])
  for n in 0..names { _ = pin(port, "a/x", "n{n}") }

  var feed = Feed { client: connect(port) }
  for _ in 0..posts / 100 { _ = feed.publish(List.filled(100, copy content)) }
  accepted = feed.last_id
  if accepted < 10_000 { panic("posts were refused too soon") }

  var first = connect(port)
  tasks.limit_waits(5s, () => {
    first.send("count a/x\n")
    first.expect_line("ok recent {accepted} {accepted} usual 0 0")
  })

  first.send("resume n0 0\n")
  first.expect_line("attach a/x pinned")
  for id in 1..=accepted { first.expect_line("post {id} {content}") }
  first.expect_line("ok")

  for n in 0..names {
    var subscriber = connect(port)
    subscriber.send("resume n{n} {accepted}\nforget\n")
    for line in ["attach a/x pinned", "ok", "ok"] { subscriber.expect_line(line) }
  }

  _ = tasks.sleep(1s)
  if feed.publish([copy content]) != [true] { panic("there's room, but a post was refused") }
  stop_broker(server)
}

fn refuse_every_post_but_serve_a_newcomer(port: net.Port) {
  server = start_broker(port, "256M")
  for n in 0..100 { _ = pin(port, "a/x", "n{n}") }

  var feed = Feed { client: connect(port) }, outcomes = List<Bool>()
  for _ in 0..400 { outcomes = feed.publish(List.filled(100, "a/x")) }
  if outcomes.last() != false { panic("the last post wasn't refused") }
  if feed.publish(["b/y"]) != [false] { panic("a post that nobody follows wasn't refused") }

  var newcomer = connect(port)
  newcomer.send("subscribe a 1\npin a/x\nmute a/z\n")
  for line in ["ok", "attach a/x pinned"] { newcomer.expect_line(line) }
  for id in feed.last_id - 2..=feed.last_id { newcomer.expect_line("lead {id} a/x") }
  for line in ["ok", "ok"] { newcomer.expect_line(line) }
  stop_broker(server)
}

fn main() {
  port = given_port()
  refuse_every_post_but_serve_a_newcomer(port)
  overfill_one_topic(port, "256M", names: 100, content: "a/x", posts: 40_000)
  overfill_one_topic(port, "2G", names: 1500, content: "a/x {"x".repeat(200)}", posts: 20_000)
  overfill_one_topic(port, "2G", names: 1000, content: "a/x", posts: 20_000)
}
