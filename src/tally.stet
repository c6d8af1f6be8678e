// Counts any number of different keys with a fixed number of counters (the Misra-Gries summary).

pub type Capacity = Int where 1 <= it <= 1_000_000

// Both ends are included.
pub data Bounds { low: Int, high: Int } where low >= 0, high >= 0

// The bounds are close enough to be of use, given that `total` keys were counted in all.
pub spec fn Bounds.is_tight(self, capacity: Int, total: Int) -> Bool {
  (@high - @low) * (capacity + 1) <= total
}

// `seen` counts from when the key was given this counter. `at_most` also allows for earlier ones.
pub data Counter { seen: Size, at_most: Size }

pub type Tally {
  pub readonly capacity: Capacity,
  pub readonly counters: Map<Text, Counter> = Map(),
  max_missed: Size = 0,  // how often a key that has no counter may have been added
  pub readonly added: ProofOnly<List<Text>> = proof_only([]),
}
  claim @counters.size <= @capacity
  claim every key: Text {
    if @counters.get(key) is some(counter) {
      counter.seen <= occurrences(@added, key) <= counter.at_most
    } else {
      occurrences(@added, key) <= @max_missed
    }
  }
  claim every _, counter in @counters {
    @max_missed < counter.at_most <= counter.seen + @max_missed
  }
  claim surplus(@counters, @max_missed) + @max_missed * (@capacity + 1) == @added.size
  claim every method { @capacity == old @capacity }

pub spec fn occurrences(keys: [Text], key: Str) -> Int { keys.count(other => other == key) }

spec fn surplus(counters: Map<Text, Counter>, level: Int) -> Int {
  counters.values().sum(counter => counter.at_most - level)
}

pub fn Tally.new(capacity: Capacity) -> Tally {
  claim result.capacity == capacity and result.added == []

  Tally { capacity }
}

pub fn Tally.add(edit self, key: Str) {
  claim @added == old @added + [key]

  @added = proof_only(@added + [key])
  if @counters.size < @capacity or @counters.has(key) {
    edit counter = @counters.get_or_insert(key, Counter { seen: 0, at_most: @max_missed })
    counter.seen += 1
    counter.at_most += 1
  } else {
    // This visits every counter, but on average only once in `capacity` calls.
    @max_missed += 1
    level = @max_missed
    @counters.retain((_, counter) => counter.at_most > level)
  }
}

pub fn Tally.bounds(self, key: Str) -> Bounds {
  claim result.low <= occurrences(@added, key) <= result.high
  claim result.is_tight(@capacity, @added.size)

  counter = @counters.get(key) else return Bounds { low: 0, high: @max_missed }
  Bounds { low: counter.seen, high: counter.at_most }
}

// Returns the keys whose lower bound is at least `min_count`.
pub fn Tally.frequent(self, min_count: Int) -> List<Text> {
  require min_count >= 1

  @counters.filter_map((key, counter) => if counter.seen >= min_count { key } else { none })
}
