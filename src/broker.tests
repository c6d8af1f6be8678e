import ./helpers {
  lines, minutes, miss_ticks, notices, pass, publish, twelfths_per_period, warm_broker,
}
import ./subscription { Places }

const ann = 1
const bob = 2

fn with_subscriber(places: Places) -> Broker {
  var hub = warm_broker()
  hub.request(ann, :subscribe("a", places))
  hub
}

test "a silent tag rises at its tenth post, is forwarded, and fades" {
  var hub = with_subscriber(2)
  publish(edit hub, 9, ["a/x"])
  expect notices(edit hub, ann) == []
  publish(edit hub, 1, ["a/x"])
  expect notices(edit hub, ann) == ["attach a/x rising"]
  publish(edit hub, 1, ["a/x"])
  expect lines(edit hub, ann) == ["post 11 a/x"]
  expect notices(edit hub, ann, 5 * twelfths_per_period) == ["detach a/x faded"]
  publish(edit hub, 1, ["a/x"])
  expect lines(edit hub, ann) == []
}

test "the strongest risers in the area get the places, and names settle a tie" {
  var hub = with_subscriber(2)
  for (tag, count) in [("a/w", 10), ("a/y", 20), ("a/x", 20), ("a/z", 30), ("ab/x", 90)] {
    publish(edit hub, count, [tag])
  }

  expect notices(edit hub, ann) == ["attach a/z rising", "attach a/x rising"]
  hub.request(ann, :subscribe("a", 1))
  expect notices(edit hub, ann, 0) == ["detach a/x displaced"]
}

test "a large, steady tag never rises, from the broker's start on, until its rate jumps" {
  var hub = Broker(minutes, 64, queue: 8)
  hub.request(ann, :subscribe("a", 1))
  for _ in 0..70 * twelfths_per_period {
    publish(edit hub, 20, ["a/steady"])
    expect notices(edit hub, ann) == []
  }

  publish(edit hub, 1500, ["a/steady"])
  expect notices(edit hub, ann) == ["attach a/steady rising"]
}

test "a rival has to be more than half as strong again to take a place" {
  var hub = with_subscriber(1)
  publish(edit hub, 20, ["a/y"])
  expect notices(edit hub, ann) == ["attach a/y rising"]
  publish(edit hub, 30, ["a/x"])
  expect notices(edit hub, ann) == []
  publish(edit hub, 1, ["a/x"])
  expect notices(edit hub, ann) == ["detach a/y displaced", "attach a/x rising"]
}

test "a pin takes the weakest riser's place, and keeps it against anything" {
  var hub = with_subscriber(2)
  publish(edit hub, 20, ["a/x"])
  publish(edit hub, 10, ["a/y"])
  _ = notices(edit hub, ann)
  hub.request(ann, :pin("a/quiet"))
  expect notices(edit hub, ann, 0) == ["detach a/y displaced", "attach a/quiet pinned"]
  hub.request(ann, :pin("a/x"))
  publish(edit hub, 500, ["a/z"])
  expect notices(edit hub, ann) == ["update a/x pinned"]
  expect notices(edit hub, ann, 70 * twelfths_per_period) == []
}

test "an unpinned tag stays if it's rising" {
  var hub = with_subscriber(1)
  hub.request(ann, :pin("a/x"))
  publish(edit hub, 10, ["a/x"])
  _ = notices(edit hub, ann)
  hub.request(ann, :unpin("a/x"))
  expect lines(edit hub, ann) == ["update a/x rising"]
}

test "a newcomer is attached at once, and nothing is kept of it when it leaves" {
  var hub = warm_broker()
  publish(edit hub, 10, ["a/x"])
  pass(edit hub, 1)
  hub.request(ann, :subscribe("a", 1))
  expect notices(edit hub, ann, 0) == ["attach a/x rising"]
  hub.disconnect(ann)
  expect hub.subscribers.is_empty() and hub.followers.by_tag.is_empty()
}

test "an attachment is led in by the tag's last three posts, apart from any that were sent" {
  var hub = with_subscriber(2)
  hub.request(ann, :pin("a/p"))
  publish(edit hub, 8, ["a/x"])
  publish(edit hub, 1, ["a/x", "a/p"])
  publish(edit hub, 1, ["a/x"])
  pass(edit hub, 1)
  expect lines(edit hub, ann)
    == ["attach a/p pinned", "post 9 a/x,a/p", "attach a/x rising", "lead 8 a/x", "lead 10 a/x"]
}

test "coming back to a tag doesn't repeat its lead-ins" {
  var hub = with_subscriber(1)
  publish(edit hub, 2, ["a/x"])
  hub.request(ann, :pin("a/x"))
  hub.request(ann, :unpin("a/x"))
  _ = lines(edit hub, ann)
  publish(edit hub, 1, ["a/x"])
  hub.request(ann, :pin("a/x"))
  expect lines(edit hub, ann) == ["attach a/x pinned", "lead 3 a/x"]
}

test "a tag that has gone quiet has no lead-ins" {
  var hub = with_subscriber(1)
  publish(edit hub, 2, ["a/x"])
  pass(edit hub, 5 * twelfths_per_period)
  hub.request(ann, :pin("a/x"))
  expect lines(edit hub, ann) == ["attach a/x pinned"]
}

test "tags that appear together take one place, and a post on any of them arrives" {
  var hub = with_subscriber(2)
  publish(edit hub, 30, ["a/z", "a/y", "a/x", "b/x"])
  publish(edit hub, 10, ["a/other"])
  expect notices(edit hub, ann) == ["attach a/x rising a/y,a/z", "attach a/other rising"]
  for tag in ["a/z", "b/x"] { publish(edit hub, 1, [tag]) }

  expect lines(edit hub, ann) == ["post 41 a/z"]
}

test "two topics merge at nine posts in ten, and split below three in four" {
  var hub = with_subscriber(2)
  publish(edit hub, 2, ["a/x"])
  publish(edit hub, 17, ["a/x", "a/y"])
  expect notices(edit hub, ann) == ["attach a/x rising", "attach a/y rising"]
  publish(edit hub, 1, ["a/x", "a/y"])
  expect notices(edit hub, ann) == ["detach a/y merged", "update a/x rising a/y"]
  publish(edit hub, 4, ["a/x"])
  expect notices(edit hub, ann) == []
  publish(edit hub, 1, ["a/x"])
  expect notices(edit hub, ann) == ["update a/x rising", "attach a/y rising"]
}

test "companions stay together for a latecomer too, and once parted they need 90% again" {
  var hub = with_subscriber(2)
  publish(edit hub, 30, ["a/x", "a/y"])
  pass(edit hub, 1)
  expect lines(edit hub, ann)
    == ["attach a/x rising a/y", "lead 28 a/x,a/y", "lead 29 a/x,a/y", "lead 30 a/x,a/y"]

  publish(edit hub, 10, ["a/x"])
  pass(edit hub, 1)
  expect lines(edit hub, ann) == List.filled_by(10, at => "post {31 + at} a/x")
  hub.request(bob, :subscribe("a", 2))
  expect lines(edit hub, bob)
    == ["attach a/x rising a/y", "lead 38 a/x", "lead 39 a/x", "lead 40 a/x"]

  publish(edit hub, 1, ["a/x"])
  pass(edit hub, 1)
  expect lines(edit hub, ann) == ["post 41 a/x", "update a/x rising", "attach a/y rising"]
  publish(edit hub, 68, ["a/x", "a/y"])
  expect notices(edit hub, ann) == []
  publish(edit hub, 1, ["a/x", "a/y"])
  expect notices(edit hub, ann) == ["detach a/y merged", "update a/x rising a/y"]
}

test "tags that were only together between two ticks don't count as companions" {
  var hub = warm_broker()
  hub.request(ann, :subscribe("b", 2))
  publish(edit hub, 30, ["b/p", "b/q"])
  publish(edit hub, 10, ["b/p"])
  pass(edit hub, 1)
  expect lines(edit hub, ann) == [
    "attach b/p rising", "lead 38 b/p", "lead 39 b/p", "lead 40 b/p",
    "attach b/q rising", "lead 28 b/p,b/q", "lead 29 b/p,b/q", "lead 30 b/p,b/q",
  ]
}

test "a pair that hovers around 90% merges once, and causes no more notices" {
  var hub = with_subscriber(1), heard = List<Text>()
  hub.request(ann, :pin("a/x"))
  for at in 0..30 * twelfths_per_period {
    publish(edit hub, 9, ["a/x", "a/y"])
    publish(edit hub, [0, 3, 0, 1][at % 4], ["a/x"])
    heard.append(notices(edit hub, ann))
  }

  expect heard == ["attach a/x pinned", "update a/x pinned a/y"]
}

test "companions part when fewer than five of their shared posts are recent" {
  var hub = with_subscriber(1)
  hub.request(ann, :pin("a/x"))
  publish(edit hub, 1, ["a/x", "a/y"])
  pass(edit hub, twelfths_per_period)
  publish(edit hub, 4, ["a/x", "a/y"])
  expect notices(edit hub, ann, 4 * twelfths_per_period - 1)
    == ["attach a/x pinned", "update a/x pinned a/y"]
  expect notices(edit hub, ann) == ["update a/x pinned"]
}

test "pins gain companions after five shared posts, and each keeps its own place" {
  var hub = with_subscriber(2)
  for tag in ["a/x", "a/y"] { hub.request(ann, :pin(tag)) }

  publish(edit hub, 4, ["a/x", "a/y", "a/z"])
  expect notices(edit hub, ann) == ["attach a/x pinned", "attach a/y pinned"]
  publish(edit hub, 1, ["a/x", "a/y", "a/z"])
  expect notices(edit hub, ann) == ["update a/x pinned a/y,a/z", "update a/y pinned a/x,a/z"]
  hub.disconnect(ann)
  expect hub.followers.by_tag.is_empty()
}

test "a tag that wakes up isn't led in by posts from before it went quiet" {
  var hub = with_subscriber(1)
  publish(edit hub, 1, ["a/x"])
  pass(edit hub, 650)
  publish(edit hub, 1, ["a/x", "b/x"])
  hub.request(ann, :pin("a/x"))
  expect lines(edit hub, ann) == ["attach a/x pinned", "lead 2 a/x,b/x"]
}

test "shared posts count even if there's only one in each recent period" {
  var hub = with_subscriber(1)
  hub.request(ann, :pin("a/x"))
  for _ in 0..4 {
    publish(edit hub, 1, ["a/x", "a/y"])
    pass(edit hub, twelfths_per_period)
  }

  publish(edit hub, 1, ["a/x", "a/y"])
  expect notices(edit hub, ann) == ["attach a/x pinned", "update a/x pinned a/y"]
}

test "a named newcomer is attached at once, and once it forgets its name nothing is kept of it" {
  var hub = warm_broker()
  publish(edit hub, 10, ["a/x"])
  pass(edit hub, 1)
  hub.subscribe_as(ann, "a", 1, "ann")
  hub.forget(ann)
  expect lines(edit hub, ann) == ["attach a/x rising", "lead 8 a/x", "lead 9 a/x", "lead 10 a/x"]
  expect hub.subscribers[ann].outbox.journal is none
  hub.disconnect(ann)
  expect hub.subscribers.is_empty() and hub.followers.by_tag.is_empty() and hub.names.is_empty()
}

test "a dropped subscriber is away at once, and is still owed its queue when its subscription ends" {
  var hub = Broker(minutes, 64, queue: 1, keep: 10s)
  start = Clock.monotonic()
  hub.subscribe_as(ann, "a", 1, "ann")
  hub.request(ann, :pin("a/x"))
  _ = lines(edit hub, ann)
  hub.expire(start)
  publish(edit hub, 6000, ["a/x"])
  for seconds in [20, 29] { hub.expire(start + 1s * seconds) }

  expect hub.names.has("ann")
  hub.expire(start + 30s)
  expect hub.subscribers.is_empty() and hub.followers.by_tag.is_empty() and hub.names.is_empty()

  // The name is free, and the old connection's end doesn't disturb whoever takes it.
  hub.subscribe_as(bob, "a", 1, "ann")
  batch = hub.take_output(ann)
  expect batch.messages.size == (1 << 20) / 192 and batch.goodbye == :too_slow
  hub.disconnect(ann)
  for seconds in [40, 60] { hub.expire(start + 1s * seconds) }

  expect hub.farewells.is_empty() and hub.names.has("ann")
}

test "a pin holds a muted topic, whichever came first, and the mute takes effect at unpin" {
  var hub = with_subscriber(1)
  muted = each("a/x", "a/y")
  requests: List<Request> = [:pin("a/x"), :mute(muted)]
  for request in if each(true, false) { requests } else { requests.reversed() } {
    hub.request(ann, request)
  }

  publish(edit hub, 20, ["a/x", "a/y"])
  publish(edit hub, 10, ["a/z"])
  expect notices(edit hub, ann) == ["attach a/x pinned", "update a/x pinned a/y"]
  publish(edit hub, 1, [muted])
  expect lines(edit hub, ann) == ["post 31 {muted}"]
  hub.request(ann, :unpin("a/x"))
  expect notices(edit hub, ann, 0) == ["detach a/x muted", "attach a/z rising"]
}

test "a companion's companion isn't muted, and merged goes before muted" {
  var hub = with_subscriber(1)
  publish(edit hub, 80, ["a/x", "a/y", "a/z"])
  for tag in ["a/x", "a/z"] { publish(edit hub, 10, [tag, "a/y"]) }

  expect notices(edit hub, ann) == ["attach a/y rising a/x,a/z"]
  hub.request(ann, :mute("a/z"))
  expect notices(edit hub, ann, 0) == ["detach a/y merged", "attach a/x rising a/y"]
}

test "muted goes before faded, when a topic fades just as it gains a muted companion" {
  var hub = with_subscriber(1)
  hub.request(bob, :subscribe("a", 1))
  hub.request(ann, :mute("a/y"))
  publish(edit hub, 10, ["a/x"])
  pass(edit hub, twelfths_per_period)
  publish(edit hub, 5, ["a/x", "a/y"])
  expect notices(edit hub, ann, 4 * twelfths_per_period)
    == ["attach a/x rising", "detach a/x muted"]
  expect notices(edit hub, bob, 0) == ["attach a/x rising", "detach a/x faded"]
}

test "a topic that's unmuted has lost its advantage to the one that took its place" {
  var hub = with_subscriber(1)
  publish(edit hub, 30, ["a/x"])
  publish(edit hub, 20, ["a/y"])
  expect notices(edit hub, ann) == ["attach a/x rising"]
  hub.request(ann, :mute("a/x"))
  hub.request(ann, :unmute("a/x"))
  expect notices(edit hub, ann) == ["detach a/x muted", "attach a/y rising"]
}

test "a topic with two muted tags stays muted until both are unmuted" {
  var hub = with_subscriber(1)
  for tag in ["a/x", "a/y"] { hub.request(ann, :mute(tag)) }

  publish(edit hub, 5000, ["a/x", "a/y"])
  pass(edit hub, 1)
  hub.request(ann, :unmute("a/x"))
  expect notices(edit hub, ann) == []
  hub.request(ann, :unmute("a/y"))
  expect notices(edit hub, ann, 0) == ["attach a/x rising a/y"]
}

test "while ticks are missed, a tag that has stopped rising can't win a place or be led in" {
  var hub = with_subscriber(1)
  publish(edit hub, 20, ["a/x"])
  miss_ticks(edit hub, twelfths_per_period)
  publish(edit hub, 10, ["a/y"])
  expect notices(edit hub, ann) == ["attach a/x rising"]

  miss_ticks(edit hub, 4 * twelfths_per_period)
  publish(edit hub, 1, ["a/x"])
  hub.request(bob, :subscribe("a", 2))
  expect notices(edit hub, bob, 0) == ["attach a/y rising"]
  hub.request(bob, :pin("a/x"))
  expect lines(edit hub, bob) == ["attach a/x pinned", "lead 31 a/x"]
  expect notices(edit hub, ann) == ["detach a/x faded", "attach a/y rising"]
}
