// These tests run the real main on a simulated network and clock. The helpers come first, and then
// the tests of each rule. Where talk.tests has more on a rule, it uses the same heading.
import net
import runtime
import tasks
import server/scenarios { checkpoint, close, send_sigterm, wait, write_bytes, write_bytes_until }
import /test/samples { kilobyte_text }
import ./helpers { post_lines }

with scenarios

fn with_server(scenario: fn(), flags: [Str] = []) {
  scenarios.run(main, settings: ["--listen", "127.0.0.1:8090"] + flags, scenario)
}

// The first five periods pass in silence, and the next tick is nearly five seconds away.
fn with_warm_server(scenario: fn()) {
  with_server(() => {
    wait(5m)
    scenario()
  })
}

// Sends text on the named connection, which stays open, and returns what arrives within a second.
fn send(connection: Str, text: Str) -> Text {
  write_bytes(connection, text, 1s).bytes().utf8_lossy()
}

fn receive(connection: Str) -> Text { send(connection, "") }

fn resume(connection: Str, name_and_id: Str) -> Text {
  write_bytes_until(
    connection,
    "resume {name_and_id}\n",
    10s,
    so_far => so_far.bytes().ends_with("ok\n"),
  )
    .bytes()
    .utf8_lossy()
}

// Publishes a run of posts at once, and lets a tick pass.
fn publish_and_tick(runs: [(Int, Str)]) {
  _ = send("feed", runs.map(((count, tags)) => "publish {tags}\n".repeat(count)).join(""))
  wait(5s)
}

fn attachment(tag: Str, last_id: Int) -> Text {
  "attach {tag} rising\n" + [2, 1, 0].map(back => "lead {last_id - back} {tag}\n").join("")
}

const kilobyte_post: Text = "a/x {kilobyte_text}"

fn publish_kilobyte_posts(count: Int) {
  for _ in 0..count / 50 {
    expect send("feed", "publish {kilobyte_post}\n".repeat(50)).lines().size == 50
  }
}

// ---- Lines and connections ----

test "posts are numbered, and a mistake leaves the connection open" {
  with_server(() => {
    expect send("feed", "publish a/x hi\npublish x\npublish a/x\n") == "ok 1\nerror bad-tag\nok 2\n"
  })
}

test "a line that isn't a command closes the connection" {
  with_server(() => {
    reply = write_bytes("a", "hello\npublish a/x\n", 1s)
    expect reply.bytes() == "bye not-a-command\n" and reply.is_closed()
    expect send("b", "x".repeat(5000)) == "bye line-too-long\n"
    expect send("c", "publish a/x\n") == "ok 1\n"
  })
}

test "a line that looks like HTTP closes the connection with no reply, but only if it's the first" {
  with_server(() => {
    reply = write_bytes("page", "publish a/x HTTP/2\n", 1s)
    expect reply.bytes() == "" and reply.is_closed()
    expect send("feed", "count a/x\n") == "ok recent 0 0 usual 0 0\n"
    expect send("feed", "publish a/x HTTP/2\n") == "ok 1\n"
  })
}

test "a line may end in CR LF, and a last one with no line feed isn't run" {
  with_server(() => {
    _ = send("ann", "subscribe a 1\npin a/x\n")
    feed = net.connect("127.0.0.1", scenarios.port)
    _ = Net.write(feed, "publish a/x one\r\npublish a/x two")
    Net.shutdown(feed)
    wait(1s)

    var replies = List<u8>()
    expect Net.read(feed, edit replies, 100) is :ok(_) and replies == "ok 1\n"
    expect tasks.limit_waits(1s, () => Net.read(feed, edit replies, 100)) is :closed
    expect receive("ann") == "post 1 a/x one\n"
    expect send("ann", "count a/x\n") == "ok recent 1 1 usual 0 0\n"
  })
}

test "a subscriber may stay silent, and one that leaves doesn't disturb the rest" {
  with_server(() => {
    for name in ["ann", "bob"] { _ = send(name, "subscribe a 1\npin a/x\n") }
    _ = send("idler", "count a/x\n")
    close("bob")
    wait(10m)
    expect send("feed", "publish a/x\n") == "ok 1\n"
    expect receive("ann") == "post 1 a/x\n"
    expect receive("idler") == "bye idle\n"
  })
}

test "a named subscriber may stay silent, but one that was refused may not" {
  with_server(() => {
    expect send("ann", "subscribe a 1 ann\n") == "ok\n"
    expect send("bob", "subscribe a 1 ann\n") == "error name-taken\n"
    wait(2m)
    expect receive("bob") == "bye idle\n"
    expect send("ann", "forget\n") == "ok\n"
  })
}

test "a refused request, or half a line from a subscriber, doesn't keep a connection open" {
  with_server(() => {
    _ = send("ann", "pin a/x\n")
    _ = send("bob", "subscribe a 1\n")
    _ = send("bob", "pin a/")
    wait(2m)
    for name in ["ann", "bob"] { expect write_bytes(name, "", 1s).is_closed() }
  })
}

test "a shutdown doesn't wait for an idle client" {
  with_server(() => {
    expect send("a", "publish a/x\n") == "ok 1\n"
    since = checkpoint()
    send_sigterm()
    expect since.exit_codes() == [0]
    elapsed_ms = checkpoint().at - since.at
    expect elapsed_ms < 1000
    expect receive("a") == "bye shutting-down\n"
  })
}

// ---- Spelling ----

test "a post's text can't pass for a line of the broker's" {
  separator = each("\u{2028}", "\u{2029}")
  with_server(() => {
    _ = send("ann", "subscribe a 1\npin a/x\n")
    reply = send("feed", "publish a/x hi{separator}detach a/x displaced\n")
    expect receive("ann") == "" and reply == "error bad-text\n"
  })
}

test "spellings that differ by an invisible character are one tag, but a joiner counts" {
  with_server(() => {
    expect send("ann", "subscribe a 2\npin a/sale\u{200b}\n") == "ok\nattach a/sale pinned\nok\n"
    expect send("feed", "publish a/sa\u{ad}le,a/SALE,a/love❤\u{fe0f} Hi\n") == "ok 1\n"
    expect receive("ann") == "post 1 a/sale,a/love❤ Hi\n"
    expect send("feed", "count a/sale\ncount a/love❤\n") == "ok recent 1 1 usual 0 0\n".repeat(2)
    expect send("feed", "count a/sa\u{200d}le\n") == "ok recent 0 0 usual 0 0\n"
  })
}

test "invisible characters can't make a name, or keep an accent from its letter" {
  with_server(() => {
    expect send("a", "publish a/\u{200b}\n") == "error bad-tag\n"
    expect send("a", "subscribe \u{feff} 1\n") == "error bad-area\n"
    expect send("a", "publish a/cafe\u{200b}\u{301}\n") == "ok 1\n"
    expect send("a", "count a/café\n") == "ok recent 1 1 usual 0 0\n"
  })
}

// ---- Counts ----

test "counts move from recent to usual as time passes, and then expire" {
  with_server(() => {
    expect send("a", "publish a/x,a/X\ncount a/x\n") == "ok 1\nok recent 1 1 usual 0 0\n"
    wait(298s)
    expect send("b", "count a/x\n") == "ok recent 1 1 usual 0 0\n"
    wait(3s)
    expect send("b", "count a/x\n") == "ok recent 0 0 usual 1 1\n"
    wait(55m)
    expect send("c", "count a/x\n") == "ok recent 0 0 usual 0 0\n"
  })
}

test "the bounds widen when there are more tags than counters" {
  with_server(flags: ["--counters", "2"], scenario: () => {
    _ = send("a", "publish a/x,a/y,a/z\npublish a/z\n")
    expect send("a", "count a/z\n") == "ok recent 1 2 usual 0 0\n"
    wait(5m)
    expect send("b", "count a/z\n") == "ok recent 0 0 usual 1 2\n"
  })
}

// ---- Places, pins and risers ----

test "pins have to fit the subscriber's area and places" {
  with_server(() => {
    expect send("ann", "pin a/x\n") == "error not-subscribed\n"
    _ = send("ann", "subscribe a 2\npin a/x\npin a/y\n")
    expect send("ann", "pin a/x\n") == "ok\n"
    expect send("ann", "pin a/z\nsubscribe a 1\n") == "error too-many-pins\n".repeat(2)
    expect send("ann", "pin ab/x\nsubscribe b 2\n") == "error wrong-area\n".repeat(2)
    expect send("ann", "unpin a/z\n") == "error not-pinned\n"
    expect send("ann", "subscribe a 3\npin a/z\n") == "ok\nattach a/z pinned\nok\n"
  })
}

test "a listening subscriber is attached to a riser, led in, sent its posts and detached" {
  with_server(() => {
    expect send("ann", "subscribe a 2\n") == "ok\n"
    wait(5m)
    _ = send("feed", "publish a/x hi\n".repeat(10))
    wait(5s)
    expect receive("ann") == "attach a/x rising\nlead 8 a/x hi\nlead 9 a/x hi\nlead 10 a/x hi\n"
    _ = send("feed", "publish a/x live\n")
    wait(5m)
    expect receive("ann") == "post 11 a/x live\ndetach a/x faded\n"
  })
}

// ---- Delivery ----

test "clients that publish at once each get a different id" {
  with_server(() => {
    replies = simulate(only: [], () => tasks.map_index(3, i => send("feed-{i}", "publish a/x\n")))
    expect replies.sorted() == ["ok 1\n", "ok 2\n", "ok 3\n"]
  })
}

test "a post with two pinned tags arrives once, and others don't arrive" {
  with_server(() => {
    expect send("ann", "subscribe a 2\npin a/x\npin a/y\n")
      == "ok\nattach a/x pinned\nok\nattach a/y pinned\nok\n"
    _ = send("feed", "publish a/x,a/y both\npublish a/z,b/x neither\npublish a/y\n")
    expect receive("ann") == "post 1 a/x,a/y both\npost 3 a/y\n"

    expect send("ann", "unpin a/y\n") == "detach a/y faded\nok\n"
    _ = send("feed", "publish a/y\n")
    expect receive("ann") == ""
  })
}

test "a post reaches its followers in each of its areas with all its tags, even its own publisher" {
  with_server(() => {
    _ = send("ann", "subscribe a 1\npin a/x\n")
    _ = send("bob", "subscribe b 1\npin b/y\n")
    expect send("ann", "publish b/y,a/x Hi\n") == "post 1 b/y,a/x Hi\nok 1\n"
    expect receive("bob") == "post 1 b/y,a/x Hi\n"
  })
}

test "posts that race with pins each arrive once, live or as a lead-in" {
  with_server(() => {
    replies = simulate(only: [], () => tasks.map_index(5, i => {
      text = if i < 2 { "subscribe a 2\npin a/x\npin a/y\n" } else { "publish a/x,a/y\n" }
      send("client-{i}", text) + receive("client-{i}")
    }))

    for heard in replies[..2] {
      for id in 1..=3 { expect heard.count(" {id} a/x,a/y\n") == 1 }
    }
  })
}

// ---- Falling behind ----

test "the queue is a whole number of MB from 1 to 64" {
  with_server(flags: ["--queue", each("1", "64")], scenario: () => {
    expect send("feed", "publish a/x\n") == "ok 1\n"
    for bad in ["0", "65", "1.5", "-1", "8MB"] {
      expect scenarios.run_command("--listen 127.0.0.1:8091 --queue {bad}").exit_code == 2
    }
  })
}

test "a subscriber that pauses and catches up misses nothing" {
  with_server(() => {
    _ = send("ann", "subscribe a 1\npin a/x\n")
    text = "x".repeat(100)
    for _ in 0..6 { _ = send("feed", "publish a/x {text}\n".repeat(500)) }

    reply = write_bytes_until("ann", "count a/x\n", 10s, so_far => so_far.bytes().contains("ok "))
    posts = post_lines(1, 3000, "a/x {text}")
    expect reply.bytes() == "{posts}ok recent 3000 3000 usual 0 0\n"
  })
}

test "by default, a subscriber rides out a batch of 10,000 five-tag posts" {
  with_server(() => {
    _ = send("ann", "subscribe a 1\npin a/x\n")
    content = "a/x,a/b,a/c,a/d,a/e {"x".repeat(200)}"
    for _ in 0..10 {
      expect send("feed", "publish {content}\n".repeat(1000)).lines().size == 1000
    }

    // The tags become companions at the next tick.
    heard = write_bytes_until("ann", "", 10s, _ => false)
    posts = post_lines(1, 10_000, content)
    expect heard.bytes().replace("update a/x pinned a/b,a/c,a/d,a/e\n", "") == posts
    expect send("ann", "count a/x\n") == "ok recent 10000 10000 usual 0 0\n"
  })
}

test "a subscriber that stops reading is told so and dropped, and doesn't delay a publisher" {
  with_server(flags: ["--queue", "1"], scenario: () => {
    _ = send("ann", "subscribe a 1\npin a/x\n")
    posts = "publish a/x {"x".repeat(1000)}\n".repeat(50)
    for _ in 0..25 { expect send("feed", posts).lines().size == 50 }

    reply = write_bytes_until("ann", "", 10s, _ => false)
    expect reply.is_closed() and reply.bytes().ends_with("x\nbye too-slow\n")

    // It got all of the megabyte that was queued, with no gaps.
    lines = reply.bytes().utf8_lossy().lines().map(line => copy line)
    expect lines.size > 860
    for at, line in lines[..lines.size - 1] {
      expect line == "post {at + 1} a/x {"x".repeat(1000)}"
    }
  })
}

test "a named subscriber that's dropped as too slow carries on, and can resume" {
  set_time_limit(120s)
  with_server(flags: ["--queue", "1"], scenario: () => {
    _ = send("ann", "subscribe a 1 ann\npin a/x\n")
    for _ in 0..60 {
      expect send("feed", "publish {kilobyte_post}\n".repeat(500)).lines().size == 500
    }

    heard = write_bytes_until("ann", "", 10s, _ => false)
    last_id = heard.bytes().utf8_lossy().lines().size - 1
    expect heard.is_closed()
      and heard.bytes() == "{post_lines(1, last_id, kilobyte_post)}bye too-slow\n"
    expect resume("again", "ann {last_id}")
      == "gap\nattach a/x pinned\n{post_lines(28977, 30000, kilobyte_post)}ok\n"
  })
}

// ---- Mutes ----

test "a subscriber may mute 100 tags of its area, and unmute just those" {
  with_server(() => {
    expect send("ann", "mute x\nunmute x\nmute\nmute a/x,a/y\n") == "error bad-tag\n".repeat(4)
    expect send("ann", "mute a/x\nunmute a/x\n") == "error not-subscribed\n".repeat(2)
    expect send("ann", "subscribe a 1\n") == "ok\n"
    expect send("ann", List.filled_by(100, i => "mute a/t{i + 1}\n").join("")) == "ok\n".repeat(100)
    expect send("ann", "mute a/t101\nmute b/x\nmute a/T1\n")
      == "error too-many-mutes\nerror wrong-area\nok\n"
    expect send("ann", "unmute b/x\nunmute a/t101\n") == "error not-muted\n".repeat(2)
    expect send("ann", "unmute a/t1\nmute a/t101\n") == "ok\nok\n"
    expect send("ann", "unmute a/t1\nmute a/t1\n") == "error not-muted\nerror too-many-mutes\n"

    // They use no places.
    expect send("ann", "pin a/x\n") == "attach a/x pinned\nok\n"
  })
}

test "a muted topic gives its place to the next riser, for that subscriber only, until it's unmuted" {
  with_warm_server(() => {
    for name in ["ann", "bob"] { expect send(name, "subscribe a 1\n") == "ok\n" }

    publish_and_tick([(30, "a/spam"), (12, "a/sale")])
    for name in ["ann", "bob"] { expect receive(name) == attachment("a/spam", 30) }

    expect send("ann", "mute A/Spam\n") == "detach a/spam muted\n{attachment("a/sale", 42)}ok\n"
    _ = send("feed", "publish a/spam\npublish a/spam,a/sale\n")
    expect receive("ann") == "post 44 a/spam,a/sale\n"
    expect receive("bob") == "post 43 a/spam\npost 44 a/spam,a/sale\n"
    expect send("ann", "count a/spam\n") == "ok recent 32 32 usual 0 0\n"

    wait(5s)
    expect send("ann", "unmute a/spam\n")
      == "detach a/sale displaced\nattach a/spam rising\nlead 43 a/spam\nok\n"
    expect send("ann", "unmute a/spam\n") == "error not-muted\n"
  })
}

test "a muted tag's companion is muted too, until the two part" {
  with_warm_server(() => {
    expect send("ann", "subscribe a 2\nmute a/y\n") == "ok\nok\n"
    publish_and_tick([(20, "a/x,a/y")])
    expect receive("ann") == ""
    publish_and_tick([(10, "a/x")])
    expect receive("ann") == attachment("a/x", 30)
  })
}

test "a topic gives up its place at the tick when it gains a muted companion" {
  with_warm_server(() => {
    expect send("ann", "subscribe a 1\nmute a/y\n") == "ok\nok\n"
    publish_and_tick([(10, "a/x")])
    expect receive("ann") == attachment("a/x", 10)
    publish_and_tick([(90, "a/x,a/y")])
    expect receive("ann") == "{post_lines(11, 100, "a/x,a/y")}detach a/x muted\n"
  })
}

test "a muted topic returns under a tag that's on only 88% of its posts, until that's muted too" {
  with_server(flags: ["--period", "2s"], scenario: () => {
    expect send("ann", "subscribe a 1\nmute a/giveaway\n") == "ok\nok\n"
    wait(10s)
    _ = send("feed", "publish a/giveaway\n".repeat(12) + "publish a/giveaway,a/win\n".repeat(88))
    wait(2s / 12)
    lead_ins = [98, 99, 100].map(id => "lead {id} a/giveaway,a/win\n").join("")
    expect receive("ann") == "attach a/win rising\n{lead_ins}"
    expect send("ann", "mute a/win\n") == "detach a/win muted\nok\n"
  })
}

test "mutes last while a subscriber is away, and through forget and a change of places" {
  with_warm_server(() => {
    expect send("ann", "subscribe a 1 ann\n") == "ok\n"
    publish_and_tick([(10, "a/x")])
    expect receive("ann") == attachment("a/x", 10)
    expect send("ann", "mute a/x\n") == "detach a/x muted\nok\n"
    close("ann")
    publish_and_tick([(50, "a/x")])
    expect resume("again", "ann 10") == "attach a/x rising\ndetach a/x muted\nok\n"
    expect send("again", "forget\nsubscribe a 2\n") == "ok\nok\n"
    expect send("again", "unmute a/x\n") == "{attachment("a/x", 60)}ok\n"
  })
}

test "mutes end with their subscription, and don't pass to whoever takes its name" {
  with_server(flags: ["--keep", "1m"], scenario: () => {
    expect send("ann", "subscribe a 1 ann\nmute a/x\n") == "ok\nok\n"
    close("ann")
    wait(5m)
    publish_and_tick([(10, "a/x")])
    expect send("bob", "subscribe a 1 ann\nunmute a/x\n")
      == "{attachment("a/x", 10)}ok\nerror not-muted\n"
  })
}

test "a mute that races with posts stops them at its detach, and only for that subscriber" {
  with_warm_server(() => {
    publish_and_tick([(10, "a/x")])
    for i in 0..3 {
      expect send("client-{i}", "subscribe a 1\n") == "{attachment("a/x", 10)}ok\n"
    }

    replies = simulate(only: [], () => tasks.map_index(6, i => {
      send("client-{i}", if i == 0 { "" } else if i < 3 { "mute a/x\n" } else { "publish a/x\n" })
    }))

    posts = "post 11 a/x\npost 12 a/x\npost 13 a/x\n"
    heard = List.filled_by(3, i => replies[i] + receive("client-{i}"))
    expect heard[0] == posts
    for text in heard[1..] {
      expect text.strip_suffix("detach a/x muted\nok\n") is some(got) and posts.starts_with(got)
    }
  })
}

// ---- Names ----

test "there may be 1 to 10000 names, which are kept for 1s to 168h" {
  with_server(flags: ["--names", "10000", "--keep", each("1s", "168h")], scenario: () => {
    expect send("ann", "subscribe a 1 ann\n") == "ok\n"
    for bad in [
      "names 0", "names 10001", "names 1.5", "keep 0s", "keep 999ms", "keep 169h", "keep 5",
    ] {
      expect scenarios.run_command("--listen 127.0.0.1:8091 --{bad}").exit_code == 2
    }
  })
}

test "by default there are 100 names, which are kept for 72 hours" {
  with_server(flags: ["--period", "1h"], scenario: () => {
    for n in 0..=100 {
      expect send("client", "subscribe a 1 {n}\n")
        == if n < 100 { "ok\n" } else { "error too-many-names\n" }
      close("client")
    }

    wait(72h - 1m, jumps: 2000)  // With fewer, the simulator would skip some of the checks.
    expect send("early", "resume 0 0\n") == "ok\n"
    wait(11m)
    expect send("late", "resume 99 0\n") == "error no-such-name\n"
  })
}

test "a name is refused, given, kept through a change of places and forgotten on one connection" {
  with_server(() => {
    expect send("ann", "subscribe a 1 a/b\n") == "error bad-name\n"
    expect send("ann", "resume ann\nresume ann -1\n") == "error bad-id\n".repeat(2)
    expect send("ann", "forget\n") == "error not-named\n"
    expect send("ann", "subscribe a 1 ann\nsubscribe a 2\n") == "ok\nok\n"
    expect send("ann", "resume ann 0\nresume bob 0\nsubscribe a 2 ann\n")
      == "error already-subscribed\n".repeat(3)
    expect send("ann", "pin a/x\n") == "attach a/x pinned\nok\n"
    expect send("ann", "forget\nforget\n") == "ok\nerror not-named\n"
    expect send("bob", "resume ann 0\n") == "error no-such-name\n"
    _ = send("feed", "publish a/x Hi\n")
    expect receive("ann") == "post 1 a/x Hi\n"
    wait(2m)
    expect receive("bob") == "bye idle\n"
  })
}

test "a name is unique, and is held until it's forgotten, even once its connection has ended" {
  with_server(flags: ["--names", "2"], scenario: () => {
    for name in ["ann", "bob"] { expect send(name, "subscribe a 1 {name}\n") == "ok\n" }

    close("bob")
    expect send("ann", "subscribe b 1 bob\n") == "error already-subscribed\n"
    expect send("cy", "subscribe b 1 BOB\n") == "error name-taken\n"
    expect send("cy", "subscribe b 1 cy\npin b/x\n")
      == "error too-many-names\nerror not-subscribed\n"
    expect send("ann", "subscribe a 2\nforget\nforget\n") == "ok\nok\nerror not-named\n"
    expect send("ann", "subscribe a 2 ann\n") == "error already-subscribed\n"
    expect send("cy", "subscribe b 1 ann\n") == "ok\n"
  })
}

test "of clients that take a name at once, one gets it" {
  with_server(() => {
    replies =
      simulate(only: [], () => tasks.map_index(3, i => send("client-{i}", "subscribe a 1 ann\n")))
    expect replies.sorted() == ["error name-taken\n", "error name-taken\n", "ok\n"]
  })
}

test "a forgotten name resumes whoever took it next, and the subscription that had it carries on" {
  with_server(() => {
    _ = send("ann", "subscribe a 1 ann\npin a/x\n")
    _ = send("feed", "publish a/x\n")
    expect receive("ann") == "post 1 a/x\n"
    expect send("ann", "forget\n") == "ok\n"
    _ = send("bob", "subscribe b 1 ann\npin b/y\n")
    close("bob")
    _ = send("feed", "publish b/y\n")
    expect resume("again", "ann 1") == "gap\nattach b/y pinned\npost 2 b/y\nok\n"
    _ = send("feed", "publish a/x\n")
    expect receive("ann") == "post 3 a/x\n"
  })
}

test "a subscription ends once it has been away for --keep at a stretch, which frees its name" {
  with_server(flags: ["--period", "1s", "--keep", "2s", "--names", "1"], scenario: () => {
    expect send("ann", "subscribe a 1 ann\n") == "ok\n"
    expect send("bob", "subscribe b 1 Ann\nsubscribe b 1 bob\npin b/x\n")
      == "error name-taken\nerror too-many-names\nerror not-subscribed\n"
    wait(3s)
    for _ in 0..3 {
      close("ann")
      wait(1s)
      expect send("ann", "resume ann 0\n") == "ok\n"
    }

    close("ann")
    wait(3s)
    expect send("ann", "resume ann 0\n") == "error no-such-name\n"
    expect send("bob", "subscribe b 1 bob\n") == "ok\n"
  })
}

test "a subscription never ends sooner than --keep, or more than a sixth of a period later" {
  keep = each(1s, 10s, 12s)
  phase = each(0..10) * 500ms
  is_late = each(false, true)
  with_server(flags: ["--period", "1m", "--keep", "{keep}"], scenario: () => {
    _ = send("ann", "subscribe a 1 ann\n")
    wait(phase)
    close("ann")
    wait(if is_late { keep + 2 * 5s } else { keep - 200ms })
    expect send("ann", "resume ann 0\n") == if is_late { "error no-such-name\n" } else { "ok\n" }
  })
}

// ---- Resuming ----

test "a resume catches up from the last id, and replaces any connection that has the name" {
  with_server(() => {
    _ = send("ann", "subscribe a 2 ann\npin a/x\n")
    _ = send("feed", "publish a/x one\npublish a/x,a/w two\n")
    close("ann")
    _ = send("feed", "publish a/w three\npublish a/x four\n")
    expect resume("first", "ANN 1")
      == "attach a/x pinned\npost 2 a/x,a/w two\npost 4 a/x four\nok\n"
    expect send("first", "pin a/w\n") == "attach a/w pinned\nlead 3 a/w three\nok\n"

    expect resume("second", "ann 3") == "attach a/w pinned\nattach a/x pinned\nok\n"
    first = write_bytes("first", "", 1s)
    expect first.bytes() == "bye replaced\n" and first.is_closed()
    expect resume("third", "ann 4")
      == "attach a/x pinned\nattach a/w pinned\nlead 3 a/w three\nok\n"
    _ = send("feed", "publish a/x five\n")
    expect receive("second") == "bye replaced\n" and receive("third") == "post 5 a/x five\n"
  })
}

test "a riser that came and went while a subscriber was away is in its catch-up" {
  with_server(() => {
    _ = send("ann", "subscribe a 1 ann\n")
    close("ann")
    wait(5m)
    _ = send("feed", "publish a/x\n".repeat(10))
    wait(5s)
    _ = send("feed", "publish a/x\n")
    wait(6m)
    all =
      "attach a/x rising\nlead 8 a/x\nlead 9 a/x\nlead 10 a/x\npost 11 a/x\ndetach a/x faded\nok\n"
    expect resume("first", "ann 0") == all
    expect resume("second", "ann 11") == "attach a/x rising\ndetach a/x faded\nok\n"
    expect resume("third", "ann 5") == "gap\n{all}"
  })
}

test "a subscription keeps as much as its queue holds, and says if a post that's needed is gone" {
  with_server(flags: ["--queue", "1"], scenario: () => {
    _ = send("ann", "subscribe a 1 ann\npin a/x\n")
    close("ann")
    publish_kilobyte_posts(2000)
    all = "attach a/x pinned\n{post_lines(977, 2000, kilobyte_post)}ok\n"
    expect resume("first", "ann 976") == all
    wait(2m)
    expect send("first", "pin a/x\n") == "ok\n"
    expect resume("second", "ann 975") == "gap\n{all}"
    expect resume("third", "ann 0") == "gap\n{all}"
    expect resume("fourth", "ann 2000") == "attach a/x pinned\nok\n"
  })
}

test "a full catch-up leaves room for a full queue, which comes after its ok" {
  with_server(flags: ["--queue", "1"], scenario: () => {
    _ = send("ann", "subscribe a 1 ann\npin a/x\n")
    close("ann")
    publish_kilobyte_posts(1000)
    socket = net.connect("127.0.0.1", scenarios.port)
    _ = Net.write(socket, "resume ann 0\n")
    wait(1s)
    publish_kilobyte_posts(1000)

    expected = "attach a/x pinned\n{post_lines(1, 1000, kilobyte_post)}ok\n{post_lines(1001, 2000, kilobyte_post)}"
    var heard = List<u8>()
    while heard.size < expected.size { expect Net.read(socket, edit heard, 1 << 16) is :ok(_) }
    expect heard == expected
  })
}

test "of clients that resume at once while posts arrive, one is left, and it has every post once" {
  with_server(() => {
    _ = send("client-0", "subscribe a 1 ann\npin a/x\n")
    replies = simulate(only: [], () => tasks.map_index(6, i => {
      send(
        "client-{i}",
        if i == 0 { "" } else if i < 4 { "resume ann 0\n" } else { "publish a/x\n" },
      )
    }))

    _ = send("feed", "publish a/x\n")
    heard = List.filled_by(4, i => replies[i] + receive("client-{i}"))
    [left] = heard.filter(text => not text.ends_with("bye replaced\n")) else panic("not just one")
    expect left.replace("ok\n", "") == "attach a/x pinned\npost 1 a/x\npost 2 a/x\npost 3 a/x\n"
    expect heard.count(text => text.contains("post 3 ")) == 1
  })
}

// ---- Memory ----

test "a post that there's no memory for changes nothing and takes no id, and all else still works" {
  with_server(() => {
    _ = send("ann", "subscribe a 1 ann\npin a/x\n")
    expect send("feed", "publish a/x one\n") == "ok 1\n"
    runtime.simulate_memory_shortage(true)
    expect send("feed", "publish a/x two\npublish x\ncount a/x\n")
      == "error full\nerror bad-tag\nok recent 1 1 usual 0 0\n"
    wait(10s)
    expect receive("ann") == "post 1 a/x one\n"
    expect resume("again", "ann 0") == "attach a/x pinned\npost 1 a/x one\nok\n"
    expect send("again", "forget\n") == "ok\n"

    runtime.simulate_memory_shortage(false)
    expect send("feed", "publish a/x three\n") == "ok 2\n"
    expect receive("again") == "post 2 a/x three\n"
  })
}

test "a tick with no memory for new topics attaches none and parts companions, until there's room" {
  with_warm_server(() => {
    expect send("ann", "subscribe a 2\n") == "ok\n"
    publish_and_tick([(10, "a/x,a/y")])
    expect receive("ann").starts_with("attach a/x rising a/y\n")
    _ = send("feed", "publish a/z\n".repeat(10))
    runtime.simulate_memory_shortage(true)
    wait(20s)
    expect receive("ann") == "update a/x rising\n"

    runtime.simulate_memory_shortage(false)
    wait(5s)
    expect receive("ann") == "update a/x rising a/y\n{attachment("a/z", 20)}"
  })
}
