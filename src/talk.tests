// These tests hold the broker themselves, so they can see what a connection leaves behind in it.
// The helpers come first, and then the tests of each rule, under the headings of main.tests.
import tasks
import server/scenarios { checkpoint, close, send_sigterm, wait, write_bytes, write_bytes_until }
import ./broker { Broker }
import ./helpers { post_lines }
import ./posts { Content }
import ./timetable { Timetable }

with scenarios, Hub = Broker(Timetable { started: Clock.monotonic(), period: 1m }, 4, queue: 1)

fn serve() -> u8 { serve_up_to(2) }

fn serve_up_to(max_connections: Int) -> u8 {
  _ = listener.serve(
    "127.0.0.1",
    scenarios.port,
    listener.Options { ..options, max_connections },
    _ => {},
    connection => handle_connection(edit connection),
    report_end_reason,
    background: rounds.run,
  )
  0
}

// Returns the new subscriber's id.
fn pin(connection: Str) -> ClientId {
  reply = write_bytes(connection, "subscribe a 1\npin a/x\n", 1s)
  expect reply.bytes() == "ok\nattach a/x pinned\nok\n"
  Hub.connect.calls.last()?.result else panic("nobody connected")
}

// A scene's own connections read all that has arrived, so a slow reader needs a plain socket.
fn pin_on_socket(subscribe: Str = "subscribe a 1") -> net.Conn {
  socket = net.connect("127.0.0.1", scenarios.port)
  _ = Net.write(socket, "{subscribe}\npin a/x\n")
  _ = tasks.sleep(1s)
  var reply = List<u8>()
  _ = Net.read(socket, edit reply, 100)
  expect reply == "ok\nattach a/x pinned\nok\n"
  socket
}

// Returns what the new connection gets at once.
fn resume_ann(last_id: Int) -> Text {
  write_bytes("resumed", "resume ann {last_id}\n", 1s).bytes().utf8_lossy()
}

fn replace_ann(last_id: Int) { expect resume_ann(last_id) == "attach a/x pinned\nok\n" }

fn is_sent_posts(id: ClientId) -> Bool {
  _ = Hub.take_output(id)
  _ = Hub.publish(Content(["a/x"], ""))
  Hub.has_output(id)
}

// Each such post counts for 17 * 96 bytes, so 642 of them fit in a queue of 1 MB. Their lines are
// short enough for the simulated socket to hold them all.
const many_tags: List<Text> = "abcdefghijklmnox".char_list().map(letter => "a/{letter}")
const full_queue = 642

fn publish_many_tags(count: Int) {
  for _ in 0..count { _ = Hub.publish(Content(many_tags, "")) }
}

const long_text: Text = "x".repeat(1000)
const long_post: Text = "a/x {long_text}"

fn publish_long(count: Int) {
  for _ in 0..count { _ = Hub.publish(Content(["a/x"], long_text)) }
}

// What a subscriber may send once it's been dropped, when it doesn't know that yet.
type Chatter = count | publish | not_a_command | long_line | half_line | flood | hang_up

fn say(socket: net.Conn, chatter: Chatter) {
  _ = Net.write(socket, match chatter {
    :count => "count a/x\n"
    :publish => "publish a/x\n"
    :not_a_command => "hello\n"
    :long_line => "x".repeat(5000)
    :half_line => "count a/"
    :flood => "count a/x\n".repeat(3000)
    :hang_up => return Net.shutdown(socket)
  })
}

// Five of these take just under five minutes.
type Seconds = Int where 0 <= it <= 59
data Turn { pause: Seconds, chatter: Chatter? }

// Reads a little at each turn, and after the last one reads to a clean end.
fn read_in_turns(socket: net.Conn, turns: [Turn]) -> List<u8> {
  var heard = List<u8>()
  for turn in turns {
    _ = tasks.sleep(1s * turn.pause)
    if turn.chatter is some(chatter) { say(socket, chatter) }
    expect Net.read(socket, edit heard, 1000) is :ok(_)
  }

  loop {
    read = tasks.limit_waits(1s, () => Net.read(socket, edit heard, 1 << 16))
    if read is :closed { return heard }
    expect read is :ok(_)
  }
}

fn read_lines(socket: net.Conn, count: Int) -> Text {
  var heard = List<u8>(), lines = 0
  while lines < count {
    :ok(size) = Net.read(socket, edit heard, 1 << 16) else panic("the connection ended")
    lines += heard.last_items(size).count(byte => byte == '\n')
  }

  heard.utf8_lossy()
}

fn read_slowly(socket: net.Conn, edit heard: List<u8>, pace: Int, time: Duration) {
  for _ in 0..time / 100ms {
    _ = Net.read_some(socket, edit heard, pace / 10)
    _ = tasks.sleep(100ms)
  }
}

// Returns how many posts were heard, from 1 on and with no gaps, and whatever came after them.
fn split_posts(heard: [u8]) -> (Int, Text) {
  text = heard.utf8_lossy()
  var count = 0, rest = text[..]
  while rest.strip_prefix("post {count + 1} {many_tags.join(",")}\n") is some(after) {
    count += 1
    rest = after
  }

  (count, copy rest)
}

// A write costs far more than a line does.
fn expect_burst_in_few_writes(feeds: Int, text_size: Int, has_many_tags: Bool) {
  tags = many_tags.last_items(if has_many_tags { 16 } else { 1 })
  content = "{tags.join(",")} {"x".repeat(text_size)}".trim()
  weight = text_size + 96 * (tags.size + 1)

  // A feed takes no time here, so nobody keeps up with a burst that's more than both the queue and
  // the socket hold.
  most = max((1 << 20) / weight, (64 << 10) / "post 1000 {content}\n".size)
  count = min(1000, most) / feeds * feeds
  scenarios.run(
    () => serve_up_to(100),
    () => {
      ann = pin_on_socket()
      (heard, _) = tasks.all(
        () => read_lines(ann, count),
        () => tasks.each_index(feeds, _ => {
          feed = net.connect("127.0.0.1", scenarios.port)
          _ = Net.write(feed, "publish {content}\n".repeat(count / feeds))
          _ = read_lines(feed, count / feeds)
        }),
      )

      expect heard == post_lines(1, count, content)
      writes = Hub.take_output.calls.count(call => call.result?.messages.is_empty() == false)
      expect writes <= 5 + count * weight / (32 << 10)
    },
  )
}

table Order | line: Str   | answer: Str {
  pin       | "pin a/x"   | "ok\n"
  unpin     | "unpin a/x" | "detach a/x faded\nok\n"
  count     | "count a/z" | "ok recent 0 0 usual 0 0\n"
  forget    | "forget\r"  | "ok\n"
  refused   | "mute b/x"  | "error wrong-area\n"
  mistaken  | "mute x"    | "error bad-tag\n"
}

type Minutes = Int where 0 <= it <= 61
type Few = Int where 0 <= it <= 3

type FeedCount = Int where 1 <= it <= 40
type TextSize = Int where 0 <= it <= 1024

// Two of these and a little more fit in the queue.
type Backlog = Int where 0 <= it <= 430
type BytesPerSecond = Int where 0 <= it <= 100_000

// ---- Lines and connections ----

test "a connection gives up its own places, however it ends" {
  last_words = each("", "publish a/", "hello\n", "x".repeat(5000))
  scenarios.run(serve, () => {
    ann = pin("ann")
    bob = pin("bob")
    _ = write_bytes("ann", last_words, 1s)
    close("ann")
    wait(5s)
    expect not is_sent_posts(ann) and is_sent_posts(bob)
  })
}

test "a client that finds the server full is told so, and takes nobody's places" {
  scenarios.run(serve, () => {
    ann = pin("ann")
    bob = pin("bob")
    expect write_bytes_until("cy", "subscribe a 1\n", 10s, _ => false).bytes() == "bye full\n"
    expect is_sent_posts(ann) and is_sent_posts(bob)
  })
}

test "a subscriber that's behind gets what was queued before a line that ends its connection" {
  (last_words, goodbye) =
    each(("hello\n", "not-a-command"), ("x".repeat(5000) + "\n", "line-too-long"))
  scenarios.run(serve, () => {
    ann = pin_on_socket()
    publish_long(400)
    _ = tasks.sleep(1s)
    _ = Net.write(ann, "{last_words}publish a/x\n")
    _ = tasks.sleep(3s)
    expect read_in_turns(ann, []) == "{post_lines(1, 400, long_post)}bye {goodbye}\n"
    expect Hub.publish.calls.size == 400
  })
}

// ---- Counts ----

// This server never ticks, which is as late as ticks can be.
test "a post or a count belongs to the period in which it's read, however late the ticks are" (
  visits: [(Minutes, Few); 6],
) {
  scenarios.run(serve, () => {
    var minute = 0, posted_at = List<Int>()
    wait(30s)
    for (pause, posts) in visits {
      wait(1m * pause, jumps: 1)
      minute += pause
      posted_at.append(List.filled(posts, minute))
      reply = write_bytes("feed", "publish a/x\n".repeat(posts) + "count a/x\n", 1s)
      close("feed")

      recent = posted_at.count(then => minute - then < 5)
      usual = posted_at.count(then => 5 <= minute - then < 60)
      expect reply.bytes().utf8_lossy().lines().last()
        == "ok recent {recent} {recent} usual {usual} {usual}"
    }
  })
}

// ---- Delivery ----

test "a burst reaches a subscriber that keeps up in a few large writes, from one feed or many" (
  feeds: FeedCount,
  text_size: TextSize,
  has_many_tags: Bool,
) {
  set_time_limit(120s)
  expect_burst_in_few_writes(feeds, text_size, has_many_tags)
}

test "a burst of long posts, or of short ones that count for more than the queue, isn't held back" {
  (text_size, has_many_tags) = each((993, false), (0, true))
  expect_burst_in_few_writes(each(1, 40), text_size, has_many_tags)
}

// ---- Falling behind ----

// Where the reply stands among the posts shows when the command was run.
test "a command is run within two seconds however far behind its subscriber is, and answered in order" (
  order: Order,
  is_resuming: Bool,
  being_written: Backlog,
  queued: Backlog,
  pace: BytesPerSecond,
) {
  set_time_limit(120s)
  scenarios.run(serve, () => {
    var ann = pin_on_socket("subscribe a 1 ann"), heard = List<u8>()
    var expected = post_lines(1, being_written, long_post)
    if is_resuming { Net.close(ann) }
    publish_long(being_written)
    if is_resuming {
      ann = net.connect("127.0.0.1", scenarios.port)
      _ = Net.write(ann, "resume ann 0\n")
      expected = "attach a/x pinned\n{expected}ok\n"
    }

    // The command comes in two halves, with more posts between them.
    read_slowly(ann, edit heard, pace, 100ms)
    _ = Net.write(ann, order.line.first_bytes(3))
    publish_long(queued)
    read_slowly(ann, edit heard, pace, 500ms)
    _ = Net.write(ann, "{order.line.bytes[3..].utf8_lossy()}\n")
    read_slowly(ann, edit heard, pace, 2s)
    publish_long(10)

    last_queued = being_written + queued
    expected += post_lines(being_written + 1, last_queued, long_post) + order.answer
    if order != :unpin {
      expected += post_lines(last_queued + 1, last_queued + 10, long_post)
    }

    while heard.size < expected.size { expect Net.read(ann, edit heard, 1 << 16) is :ok(_) }
    expect heard == expected
    _ = Net.write(ann, "subscribe a 1\n")
    expect read_lines(ann, 1) == "ok\n"
  })
}

test "a subscriber that never reads again gives up its places after a minute" {
  scenarios.run(serve, () => {
    ann = pin("ann")
    publish_long(200)
    wait(55s)
    expect is_sent_posts(ann)
    wait(15s)
    expect not is_sent_posts(ann)
  })
}

test "a dropped subscriber that keeps sending gets its queue, and then the goodbye" {
  scenarios.run(serve, () => {
    ann = pin_on_socket()
    publish_many_tags(full_queue + 1)
    var heard = List<u8>()
    while Net.read(ann, edit heard, 100) is :ok(_) {
      _ = Net.write(ann, "count a/x\n")
      _ = tasks.sleep(250ms)
    }

    expect split_posts(heard) == (full_queue, "bye too-slow\n")
  })
}

test "a dropped subscriber has five minutes to read its queue and the goodbye, whatever it sends" (
  turns: [Turn; 5],
) {
  scenarios.run(serve, () => {
    ann = pin_on_socket()
    publish_many_tags(full_queue + 1)
    expect split_posts(read_in_turns(ann, turns)) == (full_queue, "bye too-slow\n")
    expect Hub.publish.calls.size == full_queue + 1
  })
}

test "a subscriber that sent anything before it was dropped still gets its queue and the goodbye" {
  chatter = each(Chatter.all)
  scenarios.run(serve, () => {
    ann = pin_on_socket()
    for _ in 0..2 {
      publish_many_tags(full_queue)
      _ = tasks.sleep(1s)
    }

    // She's behind by now, and whatever can be run is run before the queue overflows.
    say(ann, chatter)
    _ = tasks.sleep(3s)
    publish_many_tags(full_queue + 1)
    heard = read_in_turns(ann, []).utf8_lossy().lines().map(line => copy line)
    ids = heard.filter_map(line => line.strip_prefix("post ")?.cut(' ').0.to_int())
    expect ids.size >= 3 * full_queue and ids == List.filled_by(ids.size, at => at + 1)
    expect heard.last() == "bye too-slow"
    expect heard.size - ids.size - 1 == Int(chatter is :count | :publish | :flood)
  })
}

test "nothing that it sends matters if it's dropped while an earlier batch is being written" {
  chatter = each(Chatter.all)
  scenarios.run(serve, () => {
    ann = pin_on_socket()

    // The socket takes the first batch, the second has to wait for it, and the third overflows.
    for count in [full_queue, full_queue, full_queue + 1] {
      publish_many_tags(count)
      _ = tasks.sleep(1s)
    }

    heard = read_in_turns(ann, [Turn { pause: 0, chatter }])
    expect split_posts(heard) == (3 * full_queue, "bye too-slow\n")
    expect Hub.publish.calls.size == 3 * full_queue + 1
  })
}

test "a dropped subscriber still gets its queue and its goodbye if it's resumed before it reads them" {
  scenarios.run(serve, () => {
    ann = pin_on_socket("subscribe a 1 ann")
    for count in [full_queue, full_queue, full_queue + 2] {
      publish_many_tags(count)
      _ = tasks.sleep(1s)
    }

    missed = post_lines(3 * full_queue + 1, 3 * full_queue + 2, many_tags.join(","))
    expect resume_ann(3 * full_queue) == "attach a/x pinned\n{missed}ok\n"
    expect split_posts(read_in_turns(ann, [])) == (3 * full_queue, "bye too-slow\n")
  })
}

test "a dropped subscriber that never hangs up keeps its connection for only five minutes" {
  chatter = each(Chatter.count, Chatter.half_line)
  scenarios.run(serve, () => {
    ann = pin_on_socket()
    publish_many_tags(full_queue + 1)
    expect write_bytes("bob", "subscribe b 1\n", 1s).bytes() == "ok\n"
    for _ in 0..29 {
      wait(10s)
      say(ann, chatter)
    }

    expect write_bytes("cy", "subscribe b 1\n", 1s).bytes() == "bye full\n"
    wait(15s)
    expect write_bytes("di", "subscribe b 1\n", 1s).bytes() == "ok\n"
  })
}

test "a shutdown doesn't wait for a dropped subscriber, or say goodbye to it twice" {
  scenarios.run(serve, () => {
    ann = pin_on_socket()
    publish_many_tags(full_queue + 1)
    wait(each(1s, 20s))
    since = checkpoint()
    send_sigterm()
    expect since.exit_codes() == [0] and checkpoint().at - since.at < 1000
    expect split_posts(read_in_turns(ann, [])) == (full_queue, "bye too-slow\n")
  })
}

// ---- Names ----

test "a named subscription is kept however its connection ends" {
  last_words = each("", "publish a/", "hello\n", "x".repeat(5000))
  scenarios.run(serve, () => {
    _ = write_bytes("ann", "subscribe a 1 ann\npin a/x\n{last_words}", 1s)
    if each(true, false) { close("ann") }
    wait(2m)
    _ = Hub.publish(Content(["a/x"], ""))
    expect resume_ann(0) == "attach a/x pinned\npost 1 a/x\nok\n"
  })
}

// ---- Resuming ----

test "a resume doesn't wait for a stalled connection, which then has no more commands run" {
  is_behind_reply = each(false, true)
  chatter = each(Chatter.all)
  scenarios.run(serve, () => {
    ann = pin_on_socket("subscribe a 1 ann")

    // The socket takes the first batch, the second has to wait for it, and the third stays queued.
    for _ in 0..3 {
      publish_many_tags(full_queue)
      _ = tasks.sleep(1s)
    }

    // She speaks once she's replaced, or before that but behind a reply that she hasn't been sent.
    if is_behind_reply { _ = Net.write(ann, "count a/x\n") } else { replace_ann(3 * full_queue) }
    say(ann, chatter)
    _ = Net.write(ann, "unpin a/x\nforget\n")
    _ = tasks.sleep(3s)
    if is_behind_reply { replace_ann(3 * full_queue) }
    expect split_posts(read_in_turns(ann, [])) == (2 * full_queue, "bye replaced\n")
    expect Hub.publish.calls.size == 3 * full_queue

    _ = Hub.publish(Content(["a/x"], ""))
    expect write_bytes("resumed", "forget\n", 1s).bytes() == "post {3 * full_queue + 1} a/x\nok\n"
  })
}

test "a command that arrives just as its connection is replaced isn't run" {
  scenarios.run(serve, () => {
    ann = pin_on_socket("subscribe a 1 ann")
    _ = Net.write(ann, "publish b/x\n")
    _ = Hub.resume(Hub.connect(), "ann", none) catch _ { panic("refused") }
    published = Hub.publish.calls.size
    expect read_in_turns(ann, []).ends_with("bye replaced\n")
    expect Hub.publish.calls.size == published
  })
}

test "a replaced connection isn't sent the rest of a long batch, and has time to read its goodbye" (
  turns: [Turn; 5],
) {
  scenarios.run(serve, () => {
    ann = pin_on_socket("subscribe a 1 ann")
    publish_long(800)
    _ = tasks.sleep(1s)
    expect resume_ann(800) == "attach a/x pinned\nok\n"

    // The first piece has 65 posts, which is just more than the socket holds. Until that
    // write is over, the limit is the usual 60 seconds.
    var heard = List<u8>()
    expect Net.read(ann, edit heard, 2000) is :ok(_)
    piece = post_lines(1, 65, long_post)
    expect heard + read_in_turns(ann, turns) == "{piece}bye replaced\n"
  })
}

test "a client that closes its sending side after a resume gets its whole catch-up" {
  scenarios.run(serve, () => {
    Net.close(pin_on_socket("subscribe a 1 ann"))
    publish_long(400)
    ann = net.connect("127.0.0.1", scenarios.port)
    _ = Net.write(ann, "resume ann 0\nforget\n")
    Net.shutdown(ann)
    _ = tasks.sleep(3s)
    expect read_in_turns(ann, []) == "attach a/x pinned\n{post_lines(1, 400, long_post)}ok\nok\n"
  })
}
