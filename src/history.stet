// Keeps a tally for each of the last few periods, so that old counts expire exactly.
import ./tally { Bounds, Capacity, Tally, occurrences }

// A number of periods. The current period's age is 0.
pub type Age = Int where 0 <= it <= 60

pub data Sighting { key: Text, period: Size }

pub type History {
  pub readonly tallies: List<Tally>,  // by age
  pub readonly capacity: Capacity,
  pub readonly period: Size = 0,
  pub readonly sightings: ProofOnly<List<Sighting>> = proof_only([]),
}
  claim @tallies.size >= 1
  claim every tally in @tallies { tally.capacity == @capacity }
  claim every sighting in @sightings { sighting.period <= @period }
  claim every age, tally in @tallies {
    every key: Text {
      occurrences(tally.added, key) == count_between(@sightings, key, @period - age, @period - age)
    }
  }
  claim every age, tally in @tallies {
    tally.added.size == total_between(@sightings, @period - age, @period - age)
  }
  claim every method {
    @tallies.size == old @tallies.size and @capacity == old @capacity
  }

// The true count, from the start of period `first` to the end of period `last`.
pub spec fn count_between(sightings: [Sighting], key: Str, first: Int, last: Int) -> Int {
  sightings.count(sighting => sighting.key == key and first <= sighting.period <= last)
}

// The same for all keys together.
pub spec fn total_between(sightings: [Sighting], first: Int, last: Int) -> Int {
  sightings.count(sighting => first <= sighting.period <= last)
}

pub spec fn History.counters_in_use(self) -> Int {
  claim result <= @tallies.size * @capacity

  @tallies.sum(tally => tally.counters.size)
}

// The keys that have a counter in the last few periods.
pub spec fn History.counted_keys(self, periods: Int) -> [Text] {
  claim result.size <= max(periods, 0) * @capacity

  if not (0 < periods <= @tallies.size) { return [] }
  @counted_keys(periods - 1) + @tallies[periods - 1].counters.keys()
}

pub fn History.new(periods: Age, capacity: Capacity) -> History {
  require periods >= 1
  claim result.tallies.size == periods and result.period == 0 and result.sightings == []
  claim result.capacity == capacity

  History { tallies: List.filled(periods, Tally(capacity)), capacity }
}

pub fn History.add(edit self, key: Str) {
  claim @sightings == old @sightings + [Sighting { key, period: @period }]
  claim @period == old @period

  @tallies[0].add(key)
  @sightings = proof_only(@sightings + [Sighting { key, period: @period }])
}

pub fn History.begin_period(edit self) {
  claim @period == old @period + 1 and @sightings == old @sightings

  @tallies.pop()
  @tallies.insert(0, Tally(@capacity))
  @period += 1
}

// Bounds the key's count over the periods whose ages are in `from..to`.
pub fn History.bounds(self, key: Str, from: Age, to: Age) -> Bounds {
  require from <= to <= @tallies.size
  claim result.low
    <= count_between(@sightings, key, @period - to + 1, @period - from)
    <= result.high
  claim result.is_tight(@capacity, total_between(@sightings, @period - to + 1, @period - from))
  claim if result.low > 0 { @counted_keys(to).has(key) }

  var low = 0, high = 0
  for age in from..to {
    invariant low <= count_between(@sightings, key, @period - age + 1, @period - from) <= high
    invariant (high - low) * (@capacity + 1)
      <= total_between(@sightings, @period - age + 1, @period - from)
    invariant if low > 0 { @counted_keys(age).has(key) }

    proof counts_add_up(@sightings, key, @period - age, @period - from)
    bounds = @tallies[age].bounds(key)
    low += bounds.low
    high += bounds.high
  }

  Bounds { low, high }
}

proof fn counts_add_up(sightings: [Sighting], key: Str, first: Int, last: Int) {
  require first <= last
  claim count_between(sightings, key, first, last)
    == count_between(sightings, key, first, first) + count_between(sightings, key, first + 1, last)
  claim total_between(sightings, first, last)
    == total_between(sightings, first, first) + total_between(sightings, first + 1, last)
}

// Returns the keys that were surely added `min_count` times in the last few periods, with their
// lower bounds.
pub fn History.frequent(self, periods: Age, min_count: Int) -> Map<Text, Int> {
  require periods <= @tallies.size, min_count >= 1
  claim every key, count in result {
    min_count <= count <= count_between(@sightings, key, @period - periods + 1, @period)
  }

  var totals = Map<Text, Int>()
  for recent in @tallies[..periods] {
    // A key that reaches the total has to have at least its share in some period.
    for key in recent.frequent(min_count.ceil_div(periods)) {
      if totals.has(key) { continue }
      low = @bounds(key, 0, periods).low
      if low >= min_count { totals[key] = low }
    }
  }

  totals
}
