// How busy each tag is now, and how busy it usually is.
//
// Time passes in ticks, and twelve ticks make a period. The current period and the four before it
// are "recent", and the 55 before those are "usual".
import ./history { History, Sighting, count_between }
import ./posts { Content }
import ./tally { Bounds, Capacity }

pub const ticks_per_period = 12
const recent_periods = 5
const all_periods = 60

pub data Counts { recent: Bounds, usual: Bounds }

pub type Activity { pub readonly ticks: Size = 0, pub readonly tags: History }
  claim @tags.tallies.size == all_periods
  claim @tags.period == @ticks / ticks_per_period

pub spec fn Activity.true_recent(self, tag: Str) -> Int {
  count_between(@tags.sightings, tag, @tags.period - 4, @tags.period)
}

pub spec fn Activity.true_usual(self, tag: Str) -> Int {
  count_between(@tags.sightings, tag, @tags.period - 59, @tags.period - 5)
}

pub fn Activity.new(counters: Capacity) -> Activity {
  Activity { tags: History(all_periods, counters) }
}

pub fn Activity.record(edit self, content: Content) {
  claim @tags.sightings
    == old @tags.sightings + content.tags.map(key => Sighting { key, period: old @tags.period })

  for at, tag in content.tags {
    invariant @tags.period == old @tags.period
    invariant @tags.sightings
      == old @tags.sightings
        + content.tags[..at].map(key => Sighting { key, period: old @tags.period })

    @tags.add(tag)
  }
}

pub fn Activity.tick(edit self) {
  @ticks += 1
  if @ticks % ticks_per_period == 0 { @tags.begin_period() }
}

pub fn Activity.counts(self, tag: Str) -> Counts {
  claim result.recent.low <= @true_recent(tag) <= result.recent.high
  claim result.usual.low <= @true_usual(tag) <= result.usual.high

  Counts { recent: @recent(tag), usual: @tags.bounds(tag, recent_periods, all_periods) }
}

fn Activity.recent(self, tag: Str) -> Bounds { @tags.bounds(tag, 0, recent_periods) }
