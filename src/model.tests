// Runs random histories through the broker, and judges them by a model that keeps every post. The
// model follows README.md and NOTES.md, and calls none of the broker's code.
import random
import ./broker { Broker }
import ./helpers { lines, minutes, miss_ticks, pass, publish }

// One area's name begins with the other's, and they have tags of the same names.
table Name | area: Str | tag: Str {
  x        | "a"       | "a/x"
  y        | "a"       | "a/y"
  z        | "a"       | "a/z"
  w        | "a"       | "a/w"
  other_x  | "ab"      | "ab/x"
  other_y  | "ab"      | "ab/y"
}

const client_areas: List<Text> = ["a", "a", "ab"]

type Client = Int where 0 <= it <= 2
type Few = Int where 1 <= it <= 3
type Burst = Int where 1 <= it <= 25

table Pause     | twelfths: Int {
  twelfth       | 1
  period        | 12
  nearly_recent | 47
  recent        | 60
  nearly_all    | 650
}

type Action = subscribe(Few) | pin(Name) | unpin(Name) | mute(Name) | unmute(Name) | leave

// Each step does a little of everything, so that even a short history has risers and rivals.
data Step {
  client: Client,
  action: Action?,
  first: Name,
  others: List<Name>,
  count: Burst,
  pause: Pause?,
  is_busy: Bool = false,  // whether the broker misses all the ticks of that pause
}

fn tags_in(area: Str) -> List<Text> {
  Name.all.filter(name => name.area == area).map(name => copy name.tag).sorted()
}

data Logged { id: Int, tags: List<Text>, period: Int }
data Seat { name: Text, kind: Text, companions: List<Text> }
data Candidate { tag: Text, score: Int, is_held: Bool }

data Viewer {
  area: Text,
  places: Int = 0,
  pins: List<Text> = [],
  mutes: List<Text> = [],
  seats: List<Seat> = [],
  seen: List<Int> = [],
  lines: List<Text> = [],
}

data Model {
  twelfths: Int = 0,
  log: List<Logged> = [],
  strengths: Map<Text, Int> = Map(),  // at the last tick
  faded: List<Text> = [],  // the tags that weren't rising when a period began, since that tick
  pairs: List<(Text, Text)> = [],  // the companions at the last tick, both ways round
  viewers: List<Viewer> = new_viewers(),
  ties: Int = 0,  // how often a followed topic has tied with a rival whose name comes first
  stays: Int = 0,  // how often a tick has left a pair together at less than 90%
  muted_by_companion: Int = 0,  // how often a topic has lost its place for a companion's mute
}

fn new_viewers() -> List<Viewer> { client_areas.map(area => Viewer { area }) }

fn Seat.covers(self, tag: Str) -> Bool { @name == tag or @companions.has(tag) }

fn Seat.words(self) -> Text { "{@name} {@kind} {@companions.join(",")}".trim() }

fn Viewer.has_muted(self, seat: Seat) -> Bool { @mutes.any(tag => seat.covers(tag)) }

fn Viewer.show(edit self, verb: Str, post: Logged) {
  if @seen.has(post.id) { return }
  @seen.push(post.id)
  @lines.push("{verb} {post.id} {post.tags.join(",")}")
}

fn Model.is_recent(self, post: Logged) -> Bool { @twelfths / 12 - post.period < 5 }

fn Model.is_usual(self, post: Logged) -> Bool { 5 <= @twelfths / 12 - post.period < 60 }

fn Model.recent_with(self, tag: Str, other: Str) -> Int {
  @log.count(post => @is_recent(post) and post.tags.has(tag) and post.tags.has(other))
}

fn Model.strength(self, tag: Str) -> Int { @strengths.get(tag) else 0 }

fn Model.strength_now(self, tag: Str) -> Int {
  recent_start = max(@twelfths / 12 - 4, 0) * 12
  usual_time = min(recent_start, 55 * 12)
  recent = @recent_with(tag, tag)
  if usual_time == 0 or recent == 0 { return 0 }
  usual = @log.count(post => @is_usual(post) and post.tags.has(tag))
  100 * recent * usual_time / (usual * (@twelfths - recent_start) + 5 * usual_time)
}

fn Model.are_companions(self, name: Str, other: Str) -> Bool {
  both = @recent_with(name, other)
  (parts, whole) = if @pairs.has((name, other)) { (3, 4) } else { (9, 10) }
  both >= 5 and [name, other].all(tag => both * whole >= @recent_with(tag, tag) * parts)
}

fn Model.next_pairs(self) -> List<(Text, Text)> {
  var pairs = List<(Text, Text)>()
  for name in Name.all {
    for other in Name.all {
      if other != name and other.area == name.area and @are_companions(name.tag, other.tag) {
        pairs.push((name.tag, other.tag))
      }
    }
  }

  pairs
}

fn Model.seat(self, area: Str, name: Str, kind: Str) -> Seat {
  Seat { name, kind, companions: tags_in(area).filter(other => @pairs.has((name, other))) }
}

fn Model.candidates(self, viewer: Viewer) -> List<Candidate> {
  tags_in(viewer.area)
    .filter(tag => not viewer.has_muted(@seat(viewer.area, tag, "rising")))
    .map(tag => {
      is_held = viewer.seats.any(seat => seat.name == tag)
      Candidate { tag, score: @strength(tag) * (if is_held { 3 } else { 2 }) / 2, is_held }
    })
    .filter(candidate => candidate.score >= 200)
    .filter(candidate => candidate.is_held or not @faded.has(candidate.tag))
    .sorted_by(candidate => (-candidate.score, not candidate.is_held, candidate.tag[..]))
}

fn Model.seats_for(edit self, viewer: Viewer) -> List<Seat> {
  candidates = @candidates(viewer)
  var seats = viewer.pins.map(pin => @seat(viewer.area, pin, "pinned"))
  for candidate in candidates {
    if seats.any(seat => seat.covers(candidate.tag)) { continue }
    if seats.size < viewer.places {
      seats.push(@seat(viewer.area, candidate.tag, "rising"))
    } else if seats.last() is some(last) and last.kind == "rising" and last.name > candidate.tag {
      @ties += candidates.count(held => held.tag == last.name and held.score == candidate.score)
    }
  }

  seats
}

// The tag's last three posts, but none from before a time when it had no recent posts.
fn Model.lead_ins(self, tag: Str) -> List<Logged> {
  var found = List<Logged>(), later_period = @twelfths / 12
  for post in reverse @log.filter(logged => logged.tags.has(tag)) {
    if found.size == 3 or later_period - post.period >= 5 { break }
    later_period = post.period
    found.push(post)
  }

  found.reversed()
}

fn Model.reseat(edit self, client: Client) {
  var viewer = replace(edit @viewers[client], Viewer { area: "" })
  seats = @seats_for(viewer)
  before = replace(edit viewer.seats, seats)
  for lost in before.filter(earlier => not seats.any(seat => seat.name == earlier.name)) {
    reason = if seats.any(seat => seat.covers(lost.name)) {
      "merged"
    } else if viewer.has_muted(@seat(viewer.area, lost.name, lost.kind)) {
      @muted_by_companion += Int(not viewer.mutes.has(lost.name))
      "muted"
    } else if @strength(lost.name) >= 134 {
      "displaced"
    } else {
      "faded"
    }

    viewer.lines.push("detach {lost.name} {reason}")
  }

  for seat in seats {
    if not before.any(earlier => earlier.name == seat.name) {
      viewer.lines.push("attach {seat.words()}")
      for post in @lead_ins(seat.name) { viewer.show("lead", post) }
    } else if not before.has(seat) {
      viewer.lines.push("update {seat.words()}")
    }
  }

  @viewers[client] = viewer
}

fn Model.act(edit self, client: Client, action: Action) {
  edit viewer = @viewers[client]
  match action {
    :subscribe(places) => if places >= viewer.pins.size { viewer.places = places }
    :pin(name) => if name.area == viewer.area and viewer.pins.size < viewer.places {
      viewer.pins.push_unique(name.tag)
    }
    :unpin(name) => viewer.pins.retain(pin => pin != name.tag)
    :mute(name) => {
      if viewer.places == 0 or name.area != viewer.area or viewer.mutes.has(name.tag) { return }
      viewer.mutes.push(name.tag)
    }
    :unmute(name) => {
      if not viewer.mutes.has(name.tag) { return }
      viewer.mutes.retain(tag => tag != name.tag)
    }
    :leave => viewer = Viewer { area: client_areas[client] }
  }

  @reseat(client)
}

fn Step.tags(self) -> List<Text> {
  Name.all
    .filter(name => name == @first or @others.first_items(2).has(name))
    .map(name => copy name.tag)
}

fn Model.run(edit self, step: Step) {
  for _ in 0..step.count {
    post = Logged { id: @log.size + 1, tags: step.tags(), period: @twelfths / 12 }
    for edit viewer in @viewers {
      if post.tags.any(tag => viewer.seats.any(seat => seat.covers(tag))) {
        viewer.show("post", post)
      }
    }

    @log.push(post)
  }

  if step.action is some(action) { @act(step.client, action) }
  twelfths = step.pause?.twelfths else 0
  if step.is_busy { return @miss_ticks(twelfths) }
  for _ in 0..twelfths {
    @twelfths += 1
    @strengths = Map.of(Name.all, name => (copy name.tag, @strength_now(name.tag)))
    @faded = []
    @pairs = @next_pairs()
    @stays += @pairs.count(
      ((tag, other)) => @recent_with(tag, other) * 10 < @recent_with(tag, tag) * 9
    )
    for client in 0..client_areas.size { @reseat(client) }
  }
}

fn Model.miss_ticks(edit self, twelfths: Int) {
  is_new_period = (@twelfths + twelfths) / 12 > @twelfths / 12
  @twelfths += twelfths
  if not is_new_period { return }
  for name in Name.all {
    if @strength_now(name.tag) < 200 { @faded.push_unique(name.tag) }
  }
}

fn run(edit hub: Broker, step: Step) {
  publish(edit hub, step.count, step.tags())
  if step.action is some(action) {
    // A request that's wrongly refused or allowed shows in what the client is sent.
    act(edit hub, step.client, action) catch _ {}
  }

  twelfths = step.pause?.twelfths else 0
  if step.is_busy { miss_ticks(edit hub, twelfths) } else { pass(edit hub, twelfths) }
}

fn act(edit hub: Broker, client: Client, action: Action) {
  match action {
    :subscribe(places) => hub.request(client, :subscribe(client_areas[client], places))
    :pin(name) => hub.request(client, :pin(name.tag))
    :unpin(name) => hub.request(client, :unpin(name.tag))
    :mute(name) => hub.request(client, :mute(name.tag))
    :unmute(name) => hub.request(client, :unmute(name.tag))
    :leave => hub.disconnect(client)
  }
}

// Both start with three subscribers, a twelfth before anything can rise.
fn start(edit hub: Broker) -> Model {
  var model = Model { twelfths: 59 }
  pass(edit hub, model.twelfths)
  for client in 0..client_areas.size {
    model.act(client, :subscribe(client % 2 + 1))
    act(edit hub, client, :subscribe(client % 2 + 1))
  }

  model
}

fn expect_same_as_model(steps: [Step]) -> Model {
  var hub = Broker(minutes, Name.all.size, queue: 8)
  var model = start(edit hub)
  for step in steps {
    run(edit hub, step)
    model.run(step)
    for client in 0..client_areas.size {
      expect lines(edit hub, client) == replace(edit model.viewers[client].lines, [])
    }
  }

  model
}

// Keeps a viewer's seats as a client would, from a line that the broker sent.
fn Viewer.hear(edit self, line: Str) {
  words = line.words().list()
  match words {
    ["post" | "lead", id, _] => {
      number = id.to_int() else panic("bad id")
      expect not @seen.has(number)
      @seen.push(number)
    }
    [verb, name, kind, ..] => {
      expect @seats.any(seat => seat.name == name) == (verb != "attach")
      @seats.retain(seat => seat.name != name)
      companions = (words.get(3) else "").split(',').map(tag => copy tag)
      if verb != "detach" { @seats.push(Seat { name, kind, companions }) }
    }
    else => panic("bad line")
  }
}

fn expect_rules_to_hold(counters: Few, steps: [Step]) {
  var hub = Broker(minutes, counters, queue: 8), viewers = new_viewers()
  var model = start(edit hub)
  for step in steps {
    run(edit hub, step)
    model.run(step)
    if step.action == :leave { viewers[step.client] = new_viewers()[step.client] }
    for client in 0..client_areas.size {
      edit viewer = viewers[client]
      is_followed = step.tags().any(tag => viewer.seats.any(seat => seat.covers(tag)))
      heard = lines(edit hub, client)
      expect heard.count(line => line.starts_with("post "))
        == if is_followed { step.count } else { 0 }
      for line in heard {
        viewer.hear(line)
        if line.starts_with("attach ") { expect viewer.seats.size <= model.viewers[client].places }
      }

      for pin in model.viewers[client].pins { expect viewer.seats.any(seat => seat.name == pin) }
      for seat in viewer.seats {
        expect seat.kind == "pinned" or not model.viewers[client].has_muted(seat)
      }
    }

    for name in Name.all {
      counts = hub.counts(name.tag)
      tagged = model.log.filter(post => post.tags.has(name.tag))
      expect counts.recent.low <= tagged.count(post => model.is_recent(post)) <= counts.recent.high
      expect counts.usual.low <= tagged.count(post => model.is_usual(post)) <= counts.usual.high
    }
  }
}

test "with enough counters, subscribers get exactly what the model says" (steps: [Step]) {
  set_time_limit(120s)
  _ = expect_same_as_model(steps)
}

test "with too few counters, the rules still hold" (counters: Few, steps: [Step]) {
  set_time_limit(120s)
  expect_rules_to_hold(counters, steps)
}

// Generated steps seldom leave a subscriber alone for long enough to see close rivals or a merge.
fn calm_step(edit rng: random.Rng) -> Step {
  names = List.filled_by(3, _ => Name.all[rng.below(Name.all.size)])
  action: Action? = match rng.below(20) {
    0..=1 => :subscribe(1 + rng.below(3))
    2 => :pin(names[2])
    3..=8 => :unpin(names[2])
    else => none
  }

  pause: Pause? = match rng.below(40) {
    0 => :nearly_all
    1..=4 => :nearly_recent
    5..=12 => :period
    13..=32 => :twelfth
    else => none
  }

  others = copy names[1..1 + rng.below(3)]
  Step { client: rng.below(3), action, first: names[0], others, count: 1 + rng.below(25), pause }
}

test "long histories pass too, with enough counters and with too few" {
  var rng = random.new(u64(each(0..20)))
  steps = List.filled_by(50, _ => calm_step(edit rng))
  _ = expect_same_as_model(steps)
  expect_rules_to_hold(2, steps)
}

fn burst(first: Name, count: Burst) -> Step {
  Step { client: 0, action: none, first, others: [], count, pause: :twelfth }
}

test "a followed topic wins a tie against an earlier name" {
  expect expect_same_as_model([burst(:y, 10), burst(:x, 15)]).ties == 1
}

// A tie takes counts in the ratio of 2 to 3, and tags that had no posts in the usual periods.
fn round_step(edit rng: random.Rng) -> Step {
  Step { ..calm_step(edit rng), others: [], count: 10 + 5 * rng.below(2), pause: :twelfth }
}

test "histories of round numbers pass, and they do reach ties" {
  var rng = random.new(u64(each(0..4))), ties = 0
  for _ in 0..15 {
    ties += expect_same_as_model(List.filled_by(12, _ => round_step(edit rng))).ties
  }

  expect ties >= 5
}

// Mostly the same two tags together, so that their share wanders about the two thresholds.
fn paired_step(edit rng: random.Rng) -> Step {
  step = calm_step(edit rng)
  if rng.below(2) == 0 { return Step { ..step, first: :x, others: [:y] } }
  Step { ..step, others: [], count: 1 + rng.below(12) }
}

test "histories of close companions pass, and some do stay together below 90%" {
  var rng = random.new(u64(each(0..4))), stays = 0
  for _ in 0..15 {
    steps = List.filled_by(12, _ => paired_step(edit rng))
    stays += expect_same_as_model(steps).stays
    expect_rules_to_hold(2, steps)
  }

  expect stays >= 20
}

// Mutes come and go among risers, pins and close companions.
fn muting_step(edit rng: random.Rng) -> Step {
  step = if rng.below(2) == 0 { paired_step(edit rng) } else { calm_step(edit rng) }
  name = Name.all[rng.below(Name.all.size)]
  match rng.below(4) {
    0 => Step { ..step, action: :mute(name) }
    1 => Step { ..step, action: :unmute(name) }
    else => step
  }
}

test "histories with mutes pass, and some topics are muted by a companion" {
  set_time_limit(120s)
  var rng = random.new(u64(each(0..4))), muted_by_companion = 0
  for _ in 0..20 {
    steps = List.filled_by(25, _ => muting_step(edit rng))
    muted_by_companion += expect_same_as_model(steps).muted_by_companion
    expect_rules_to_hold(2, steps)
  }

  expect muted_by_companion >= 3
}

test "without one subscriber's mutes, the counts and the others' lines would be just the same" {
  var rng = random.new(u64(each(0..10)))
  counters = each(2, 6)
  var hub = Broker(minutes, counters, queue: 8), twin = Broker(minutes, counters, queue: 8)
  _ = start(edit hub)
  _ = start(edit twin)
  for _ in 0..50 {
    step = muting_step(edit rng)
    is_left_out = step.client == 0 and step.action is some(:mute(_) | :unmute(_))
    run(edit hub, step)
    run(edit twin, if is_left_out { Step { ..step, action: none } } else { step })
    for other in [1, 2] { expect lines(edit hub, other) == lines(edit twin, other) }
    for name in Name.all { expect hub.counts(name.tag) == twin.counts(name.tag) }
  }
}

test "histories pass in which the broker misses half of its ticks" {
  set_time_limit(120s)
  var rng = random.new(u64(each(0..20)))
  steps = List.filled_by(50, _ => Step { ..muting_step(edit rng), is_busy: rng.below(2) == 0 })
  _ = expect_same_as_model(steps)
  expect_rules_to_hold(2, steps)
}
