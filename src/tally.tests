type Few = Int where 1 <= it <= 6

test "the bounds hold, and are exact while every key has a counter" (capacity: Few, keys: [Few]) {
  var tally = Tally(capacity)
  for key in keys { tally.add("{key}") }

  for key in 1..=6 {
    bounds = tally.bounds("{key}")
    expect bounds.low <= keys.count(other => other == key) <= bounds.high
    if Set.of(keys).size <= capacity { expect bounds.low == bounds.high }
  }
}

test "a busy key that starts late stands out from a flood of others" {
  var tally = Tally(99)
  for i in 0..10_000 {
    tally.add("noise-{i}")
    if i >= 5000 and i % 10 == 0 { tally.add("busy") }
    expect tally.counters.size <= 99
  }

  expect tally.bounds("busy") == Bounds { low: 500, high: 550 }
  expect tally.bounds("noise-0") == Bounds { low: 0, high: 100 }
}
