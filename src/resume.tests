// Cuts a named subscriber off at random, and judges it by an ordinary one that makes the same
// requests and stays. The model of a catch-up follows README.md's words, on the lines as printed.
import random
import ./broker { Broker }
import ./helpers { lines, minutes, pass }
import ./outbox { notice }
import ./posts { Content }
import ./protocol
import ./subscriber { ClientId }
import ./subscription { Request }

const megabyte = 1 << 20
const tags: List<Text> = ["a/w", "a/x", "a/y", "a/z"]

fn id_of(line: Str) -> Int? {
  rest = try (line.strip_prefix("post ") else line.strip_prefix("lead "))
  rest.cut(' ').0.to_int()
}

fn posts_in(heard: [Text]) -> List<Text> { heard.filter(line => id_of(line) is not none) }

fn last_id(heard: [Text]) -> Int {
  id_of(heard.last_where(line => id_of(line) is not none) else return 0) else never
}

fn size_of(line: Str) -> Int {
  words = line.words().list()
  match words[0] {
    "post" | "lead" => 96 + 96 * (words[2].count(",") + 1) + (words.get(3)?.size else 0)
    "detach" => 96 + 96
    else => 96 + 96 + 96 * (words.get(3)?.split(',').count() else 0)
  }
}

fn attachments_after(heard: [Text]) -> List<Text> {
  var topics = List<Text>()
  for line in heard {
    if id_of(line) is not none { continue }
    words = line.words().list()
    topics.retain(topic => not topic.starts_with("attach {words[1]} "))
    if words[0] != "detach" { topics.push("attach {words[1..].join(" ")}") }
  }

  topics.sorted()
}

fn expected_catch_up(pushed: [Text], id: Int) -> List<Text> {
  var oldest = pushed.size, size = 0
  while oldest > 0 and size + size_of(pushed[oldest - 1]) <= megabyte {
    oldest -= 1
    size += size_of(pushed[oldest])
  }

  found = pushed[oldest..].find_where(line => id_of(line) == id)
  start = if found is some(at) { oldest + at + 1 } else { oldest }
  gap: List<Text> = if found is none and id != last_id(pushed[..oldest]) { ["gap"] } else { [] }
  gap + attachments_after(pushed[..start]) + pushed[start..]
}

type Trial {
  hub: Broker,
  stayer: ClientId,
  roamer: ClientId,
  is_connected: Bool = true,
  pushed: List<Text> = [],  // all that the stayer got
  got: List<Text> = [],     // the posts and lead-ins that reached the roamer, since any gap
  gaps: Int = 0,
  whole_resumes: Int = 0,
  drops: Int = 0,
}

fn Trial.new() -> Trial {
  var hub = Broker(minutes, 64, queue: 1)
  pass(edit hub, 59)
  stayer = hub.connect()
  roamer = hub.connect()
  hub.request(stayer, :subscribe("a", 2))
  hub.subscribe_as(roamer, "a", 2, "ann")
  Trial { hub, stayer, roamer }
}

fn Trial.publish(edit self, content: Content, count: Int) {
  for _ in 0..count {
    _ = @hub.publish(content)
    @pushed.append(lines(edit @hub, @stayer))
  }
}

fn Trial.request(edit self, request: Request) {
  if not @is_connected or @hub.is_dropped(@roamer) { return }
  for id in [@stayer, @roamer] {
    @hub.request(id, request) catch _ {}
  }
}

// Unless it's told of a gap, the roamer gets the stayer's posts and lead-ins with none left out.
fn Trial.hear(edit self, heard: [Text]) {
  new_posts = posts_in(heard)
  stayed = posts_in(@pushed)
  expect stayed[@got.size..@got.size + new_posts.size] == new_posts
  @got.append(new_posts)
}

// The roamer only gets so many percent of what's written to it, and is then cut off.
fn Trial.read_queue(edit self, percent: Int) {
  if not @is_connected { return }
  is_dropped = @hub.is_dropped(@roamer)
  @drops += Int(is_dropped)
  heard = lines(edit @hub, @roamer)
  @hear(heard[..heard.size * percent / 100])
  if is_dropped or percent < 100 {
    @hub.disconnect(@roamer)
    @is_connected = false
  } else {
    expect @got == posts_in(@pushed) and @pushed.ends_with(heard)
  }
}

fn Trial.resume(edit self, id: Int) -> List<Text> {
  earlier = replace(edit @roamer, @hub.connect())
  catch_up = @hub.resume(@roamer, "ann", if id == 0 { none } else { id })
  expect @hub.is_dropped(earlier) == @is_connected
  @hub.disconnect(earlier)
  @is_connected = true

  gap: List<Text> = if catch_up.has_gap { ["gap"] } else { [] }
  messages = catch_up.topics.map(topic => notice(:attached(topic))) + catch_up.messages
  heard = gap + messages.map(message => protocol.format_message(message))
  expect heard == expected_catch_up(@pushed, id)
  heard
}

fn Trial.come_back(edit self, percent: Int) {
  heard = @resume(last_id(@got))
  stayed = posts_in(@pushed)
  missing = stayed.size - @got.size - posts_in(heard).size
  expect heard.has("gap") == (missing > 0)
  if missing > 0 {
    @gaps += 1
    @got = copy stayed[..@got.size + missing]
  } else {
    @whole_resumes += 1
  }

  @hear(heard[..heard.size * percent / 100])
  if percent < 100 { @read_queue(0) }
}

// With mutes, half of the steps are a `mute` or an `unmute`.
fn Trial.step(edit self, edit rng: random.Rng, has_mutes: Bool) {
  tag = tags[rng.below(4)]
  percent = if rng.below(2) == 0 { 100 } else { rng.below(100) }
  match rng.below(if has_mutes { 40 } else { 20 }) {
    0..=4 => @publish(Content([tag, tags[rng.below(4)]], "x".repeat(rng.below(3))), rng.below(30))
    5..=6 => @publish(Content(tags[..1 + rng.below(4)], "x".repeat(1024)), rng.below(1200))
    7..=9 => pass(edit @hub, [1, 1, 12, 60][rng.below(4)])
    10 => @request(:subscribe("a", 1 + rng.below(3)))
    11..=12 => @request(:pin(tag))
    13..=14 => @request(:unpin(tag))
    15..=16 => @read_queue(percent)
    17..=18 => @come_back(percent)
    19 => {
      // Any other id gets what README.md says too, and costs the next try nothing.
      _ = @resume(rng.below(last_id(@pushed) + 5))
      @read_queue(0)
    }
    20..=24 => @request(:mute(tag))
    else => @request(:unmute(tag))
  }

  @pushed.append(lines(edit @hub, @stayer))
}

test "however it's cut off, a subscriber gets what it would have by staying, or is told of a gap" {
  set_time_limit(120s)
  var rng = random.new(u64(each(0..2))), gaps = 0, whole_resumes = 0, drops = 0
  has_mutes = each(false, true)
  steps = if has_mutes { 160 } else { 80 }
  for _ in 0..30 {
    var trial = Trial()
    for _ in 0..steps { trial.step(edit rng, has_mutes) }

    trial.come_back(100)
    expect trial.got == posts_in(trial.pushed)
    gaps += trial.gaps
    whole_resumes += trial.whole_resumes
    drops += trial.drops
  }

  expect gaps >= 10 and whole_resumes >= 50 and drops >= 3
}
