// Runs the built broker short of memory in each way that posts can. Whatever the load, it has to
// stay up, answer every post, keep every named subscription and catch them up side by side.
//
// The gate tries the loads in `worst_loads`. To try some that are drawn at random, give a few
// seeds:
//
//     stet build && PROGRAM=tmp/main PORT=9417 stet run test/memory_worst_loads.stet -- 1 2 3
import net
import random
import tasks
import ./client { Client, Feed, connect, given_port, sleep_until, start_broker, stop_broker }

data Load {
  names: Int = 1,
  stalled: Int = 0,  // ordinary subscribers that never read, of the 32 clients that are let in
  places: Int = 1,
  is_pinned: Bool = false,  // whether the first topics are pinned, or have to rise
  topics: Int = 1,
  tags: Int = 1,  // in each topic
  tag_size: Int = 8,
  text_size: Int = 0,
  queue: Int = 8,
  counters: Int = 4096,
}

const worst_loads: List<Load> = [
  // Every journal has to grow at once, for a post or for the notice that its topic has faded.
  Load { names: 50, queue: 64 },
  Load { names: 1, stalled: 25, is_pinned: true, queue: 64 },

  // A few posts make one tick add much to every subscription.
  Load { names: 2000, places: 32, topics: 32, tags: 16, tag_size: 96 },
  Load { names: 2000, places: 32, is_pinned: true, topics: 32, tags: 16, tag_size: 96 },

  // Working out the companions takes more than counting them did.
  Load { topics: 6000, tags: 16, tag_size: 96, counters: 100_000 },
]

fn draw_load(seed: u64) -> Load {
  var rng = random.new(seed)
  places = [1, 4, 32][rng.below(3)]
  Load {
    names: [1, 30, 300, 3000][rng.below(4)],
    stalled: [0, 10][rng.below(2)],
    places,
    is_pinned: rng.below(2) == 0,
    topics: [1, places, 200, 6000][rng.below(4)],
    tags: [1, 2, 16][rng.below(3)],
    tag_size: [8, 96][rng.below(2)],
    text_size: [0, 100, 1024][rng.below(3)],
    queue: [1, 8, 64][rng.below(3)],
    counters: [4096, 100_000][rng.below(2)],
  }
}

fn Load.tag(self, topic: Int, at: Int) -> Text { "a/{(topic * 16 + at).zero_pad(@tag_size - 2)}" }

fn Load.content(self, topic: Int) -> Text {
  "{List.filled_by(@tags, at => @tag(topic, at)).join(",")} {"x".repeat(@text_size)}".trim()
}

// Returns the ids of the live posts that came before the next `ok`.
fn read_to_ok(edit subscriber: Client) -> List<Int> {
  var ids = List<Int>()
  loop {
    line = subscriber.read_line()
    match line.words().list() {
      ["ok"] => return ids
      ["post", id, ..] => ids.push(id.to_int() else panic("bad id"))
      ["gap" | "attach" | "update" | "detach" | "lead", ..] => {}
      else => panic("a subscriber was refused or dropped")
    }
  }
}

fn subscribe(port: net.Port, load: Load, name: Str) -> Client {
  pins = List.filled_by(load.places * Int(load.is_pinned), topic => "pin {load.tag(topic, 0)}\n")
  var subscriber = connect(port)
  subscriber.send("{"subscribe a {load.places} {name}".trim()}\n{pins.join("")}")
  for _ in 0..=pins.size { _ = read_to_ok(edit subscriber) }
  subscriber
}

// Each topic gets ten posts in turn, which is enough to rise.
fn flood(edit feed: Feed, load: Load) {
  end = Clock.monotonic() + 4s
  var turn = 0
  while Clock.monotonic() < end {
    _ = feed.publish(List.filled_by(100, at => load.content((turn + at / 10) % load.topics)))
    turn += 10
  }
}

fn catch_up_and_forget(port: net.Port, load: Load, last_id: Int) {
  var subscribers = List.filled_by(min(load.names, 20), _ => connect(port))
  for n, edit subscriber in subscribers { subscriber.send("resume n{n} 0\n") }
  for edit subscriber in subscribers {
    ids = read_to_ok(edit subscriber)
    is_whole = ids.last() == last_id and last_id - ids[0] + 1 == ids.size
    if load.is_pinned and load.topics == 1 and not is_whole { panic("a post is missing") }
  }

  for n in 0..load.names {
    var subscriber = connect(port)
    subscriber.send("resume n{n} {last_id}\nforget\n")
    for _ in 0..2 { _ = read_to_ok(edit subscriber) }
  }
}

fn try_load(port: net.Port, load: Load) {
  flags = "--period 1s --names {load.names} --queue {load.queue} --counters {load.counters}"
  server = start_broker(port, "128M", flags.words().map(word => copy word))
  warm = Clock.monotonic() + 5s
  for n in 0..load.names { _ = subscribe(port, load, "n{n}") }
  var stalled = List.filled_by(load.stalled, _ => subscribe(port, load, ""))
  sleep_until(warm)

  var feed = Feed { client: connect(port) }
  flood(edit feed, load)
  _ = tasks.sleep(6s)  // The topics fade.
  catch_up_and_forget(port, load, feed.last_id)
  stalled.clear()
  _ = tasks.sleep(1s)
  if feed.publish(["a/x"]) != [true] { panic("there's room, but a post was refused") }
  stop_broker(server)
}

fn main() {
  seeds = Env.args().map(seed => seed.to_u64() else panic("give whole numbers"))
  loads = if seeds.is_empty() { worst_loads } else { seeds.map(draw_load) }
  outcomes = tasks.map_index(loads.size, at => {
    tasks.isolated(() => try_load(net.Port(Int(given_port()) + at), loads[at])) catch _ {
      Console.print("failed: {loads[at]}")
      return false
    }

    true
  })

  if outcomes.has(false) { panic("a load failed") }
}
