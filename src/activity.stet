// How busy each tag is now, and how busy it usually is.
//
// Time is measured in twelfths of a period. The current period and the four before it are "recent",
// and the 55 before those are "usual".
import ./history { History, Sighting, count_between, total_between }
import ./posts { Content, Tag, area_of }
import ./tally { Bounds }

pub const twelfths_per_period = 12
pub const recent_periods = 5
const all_periods = 60

const pair_counters_per_tag = 4

// How many tags each period can count exactly.
pub type Counters = Int where 1 <= it <= 100_000

pub data Counts { recent: Bounds, usual: Bounds }

pub data Recorded { tags: List<Tag>, period: Size }

pub type Activity {
  pub readonly counters: Counters,
  pub readonly twelfths: Size = 0,  // since the broker started
  pub readonly tags: History,
  pub readonly pairs: History,
  pub readonly log: ProofOnly<List<Recorded>> = proof_only([]),  // every post so far
}
  claim @tags.tallies.size == all_periods and @pairs.tallies.size == recent_periods
  claim @tags.period == @twelfths / twelfths_per_period
  claim @tags.capacity == @counters and @pairs.capacity == 4 * @counters
  claim @pairs.period == @tags.period
  claim counts_tags(@tags.sightings, @log) and counts_pairs(@pairs.sightings, @log)
  claim every from: Int, to: Int {
    total_between(@tags.sightings, from, to) == tags_posted(@log, from, to)
  }
  claim every method { @counters == old @counters }

// How many posts had both tags, from the start of period `from` to the end of period `to`.
pub spec fn posts_with(log: [Recorded], tag: Str, other: Str, from: Int, to: Int) -> Int {
  log.count(post => post.tags.has(tag) and post.tags.has(other) and from <= post.period <= to)
}

// How many tags were posted in those periods, with repeats.
spec fn tags_posted(log: [Recorded], from: Int, to: Int) -> Int {
  log.sum(post => if from <= post.period <= to { post.tags.size } else { 0 })
}

spec fn counts_tags(sightings: [Sighting], log: [Recorded]) -> Bool {
  every tag: Tag, from: Int, to: Int {
    count_between(sightings, tag, from, to) == posts_with(log, tag, tag, from, to)
  }
}

// A pair's key is its two tags with a comma between.
spec fn first_of(key: Str) -> Str { key.cut(',').0 }

spec fn second_of(key: Str) -> Str { key.cut(',').1 else "" }

spec fn is_pair(key: Str) -> Bool {
  key.cut(',').1 is not none
    and first_of(key) != second_of(key)
    and area_of(first_of(key)) == area_of(second_of(key))
}

// No pair is counted more often than it was posted.
spec fn counts_pairs(sightings: [Sighting], log: [Recorded]) -> Bool {
  every key: Text, from: Int, to: Int {
    count_between(sightings, key, from, to)
      <= if is_pair(key) { posts_with(log, first_of(key), second_of(key), from, to) } else { 0 }
  }
}

pub spec fn Activity.true_shared(self, tag: Str, other: Str) -> Int {
  posts_with(@log, tag, other, @tags.period - 4, @tags.period)
}

pub spec fn Activity.counters_in_use(self) -> Int {
  @tags.counters_in_use() + @pairs.counters_in_use()
}

// The tags that have a counter in a recent period.
pub spec fn Activity.recently_counted(self) -> [Tag] {
  claim result.size <= 5 * @counters

  @tags.counted_keys(recent_periods)
}

pub spec fn Activity.true_recent(self, tag: Str) -> Int {
  posts_with(@log, tag, tag, @tags.period - 4, @tags.period)
}

pub spec fn Activity.true_usual(self, tag: Str) -> Int {
  posts_with(@log, tag, tag, @tags.period - 59, @tags.period - 5)
}

pub spec fn Activity.are_tight(self, counts: Counts) -> Bool {
  counts.recent.is_tight(@counters, tags_posted(@log, @tags.period - 4, @tags.period))
    and counts.usual.is_tight(@counters, tags_posted(@log, @tags.period - 59, @tags.period - 5))
}

// It's so for the rest of this period, even if it gets no more posts.
pub spec fn Activity.is_truly_busier_than_usual(self, tag: Str) -> Bool {
  opaque

  @true_recent(tag) * @usual_twelfths() > @true_usual(tag) * 5 * 12
}

pub fn Activity.new(counters: Counters) -> Activity {
  claim result.counters == counters and result.twelfths == 0 and result.log == []

  Activity {
    counters,
    tags: History(all_periods, counters),
    pairs: History(recent_periods, pair_counters_per_tag * counters),
  }
}

pub fn Activity.record(edit self, content: Content) {
  claim @log == old @log + [Recorded { tags: content.tags, period: @tags.period }]
  claim @twelfths == old @twelfths
  claim every tag: Tag {
    if (old self).is_truly_busier_than_usual(tag) { @is_truly_busier_than_usual(tag) }
  }

  @log = proof_only(@log + [Recorded { tags: content.tags, period: @tags.period }])
  add_tags(edit @tags, content)
  add_pairs(edit @pairs, content)
}

// The key is that of one of the `firsts` and one of the `seconds`.
spec fn joins(key: Str, firsts: [Tag], seconds: [Tag]) -> Bool {
  is_pair(key) and firsts.has(first_of(key)) and seconds.has(second_of(key))
}

fn add_pairs(edit history: History, content: Content) {
  claim history.period == old history.period
  claim every key: Text, from: Int, to: Int {
    count_between(history.sightings, key, from, to)
      <= count_between(old history.sightings, key, from, to)
        + Int(joins(key, content.tags, content.tags) and from <= history.period <= to)
  }

  tags = content.tags
  for i, first in tags {
    invariant every key: Text, from: Int, to: Int {
      count_between(history.sightings, key, from, to)
        <= count_between(old history.sightings, key, from, to)
          + Int(joins(key, tags[..i], tags) and from <= history.period <= to)
    }

    for j, second in tags {
      invariant every key: Text, from: Int, to: Int {
        count_between(history.sightings, key, from, to)
          <= count_between(old history.sightings, key, from, to) + Int(
            (joins(key, tags[..i], tags) or joins(key, [first], tags[..j]))
              and from <= history.period <= to
          )
      }

      if first < second and area_of(first) == area_of(second) { history.add("{first},{second}") }
    }
  }
}

fn add_tags(edit history: History, content: Content) {
  claim history.period == old history.period
  claim every tag: Tag, from: Int, to: Int {
    count_between(history.sightings, tag, from, to)
      == count_between(old history.sightings, tag, from, to)
        + Int(content.tags.has(tag) and from <= history.period <= to)
  }

  claim every from: Int, to: Int {
    total_between(history.sightings, from, to)
      == total_between(old history.sightings, from, to)
        + if from <= history.period <= to { content.tags.size } else { 0 }
  }

  for added in content.tags { history.add(added) }
}

pub fn Activity.advance_to(edit self, twelfths: Size) {
  proved require twelfths >= @twelfths
  claim @twelfths == twelfths and @log == old @log
  claim if @tags.period == old @tags.period {
    every tag: Tag {
      @is_truly_busier_than_usual(tag) == (old self).is_truly_busier_than_usual(tag)
    }
  }

  @twelfths = twelfths
  while @tags.period < twelfths / twelfths_per_period {
    @tags.begin_period()
    @pairs.begin_period()
  }
}

pub fn Activity.counts(self, tag: Str) -> Counts {
  claim result.recent.low <= @true_recent(tag) <= result.recent.high
  claim result.usual.low <= @true_usual(tag) <= result.usual.high
  claim @are_tight(result)

  Counts { recent: @recent(tag), usual: @tags.bounds(tag, recent_periods, all_periods) }
}

pub fn Activity.recent(self, tag: Str) -> Bounds {
  claim result.low <= @true_recent(tag) <= result.high
  claim result.is_tight(@counters, tags_posted(@log, @tags.period - 4, @tags.period))
  claim if result.low > 0 { @recently_counted().has(tag) }

  @tags.bounds(tag, 0, recent_periods)
}

// The tags that are surely on at least `min_count` recent posts.
pub fn Activity.frequent_tags(self, min_count: Int) -> List<Tag> {
  require min_count >= 1

  @tags.frequent(recent_periods, min_count).keys()
}

// The same for pairs of tags, each with a lower bound on the posts that they share.
pub fn Activity.frequent_pairs(self, min_count: Int) -> List<(Tag, Tag, Int)> {
  require min_count >= 1
  claim every (first, second, count) in result {
    first != second
      and area_of(first) == area_of(second)
      and min_count <= count <= @true_shared(first, second)
  }

  @pairs.frequent(recent_periods, min_count).map((key, count) => {
    (first, second) = key.cut(',')
    (copy first, copy (second else never), count)
  })
}

// How long the recent counts have been running. The current period is only partly over.
pub fn Activity.recent_twelfths(self) -> u16 {
  claim result == @twelfths - 12 * max(@tags.period - 4, 0)

  u16(min(@tags.period, recent_periods - 1) * twelfths_per_period + @twelfths % twelfths_per_period)
}

// How long the usual counts ran for, which is less than 55 periods while the broker is new.
pub fn Activity.usual_twelfths(self) -> u16 {
  claim result == 12 * (max(@tags.period - 4, 0) - max(@tags.period - 59, 0))

  u16(max(min(@tags.period + 1, all_periods) - recent_periods, 0) * twelfths_per_period)
}
