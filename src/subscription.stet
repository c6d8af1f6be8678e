// One subscriber's places, and the topics that hold them.
import ./posts { Area, Tag, area_of }
import ./refusal { Refusal }
import ./trends { Riser, Trends, all_have_strength, all_in_area, stronger }

pub const max_places = 32
const max_mutes = 100

pub type Places = Int where 1 <= it <= max_places

// A tag, and the others that nearly always appear with it.
pub data Topic { name: Tag, companions: List<Tag>, is_pinned: Bool }

fn Topic.tags(self) -> List<Tag> { [@name] + @companions }

// About how many bytes a topic with so many companions takes, in memory or on the wire.
pub fn topic_size(companions: Size) -> Int { (companions + 2) * posts.max_tag_size }

pub spec fn covers(topics: [Topic], tag: Str) -> Bool {
  any topic in topics { topic.name == tag or topic.companions.has(tag) }
}

// Two topics may have a companion in common.
pub fn tags_of(topics: [Topic]) -> Set<Tag> {
  claim every tag: Tag { result.has(tag) == covers(topics, tag) }

  Set.of(topics.flat_map(topic => topic.tags()))
}

pub type Request =
  | subscribe(area: Area, places: Places)
  | pin(Tag)
  | unpin(Tag)
  | mute(Tag)
  | unmute(Tag)

pub type Subscription {
  pub readonly area: Area,
  pub readonly places: Places,
  pub readonly pins: List<Tag> = [],
  pub readonly mutes: Set<Tag> = Set(),
  pub readonly topics: List<Topic> = [],
}
  claim @pins.size <= @topics.size <= @places
  claim every at, pin in @pins { @topics[at].name == pin and @topics[at].is_pinned }
  claim are_in_area(@topics, @area) and have_own_names(@topics)
  claim @mutes.size <= 100

  // Only a pin can bring a muted tag into a place, whether as a topic's name or as a companion.
  claim every topic in @topics { @pins.has(topic.name) or is_free_of(topic, @mutes) }

pub spec fn is_free_of(topic: Topic, mutes: Set<Tag>) -> Bool {
  not mutes.has(topic.name) and every other in topic.companions { not mutes.has(other) }
}

pub spec fn have_own_names(topics: [Topic]) -> Bool {
  every i, topic in topics {
    every j in 0..i { topics[j].name != topic.name }
  }
}

pub spec fn topic_named(topics: [Topic], name: Str) -> Topic? {
  topics.first_where(topic => topic.name == name)
}

spec fn are_in_area(topics: [Topic], area: Str) -> Bool {
  every topic in topics {
    area_of(topic.name) == area and every other in topic.companions { area_of(other) == area }
  }
}

// Each topic is a pin or a riser, and has the companions that were found for it.
pub spec fn Subscription.agrees_with(self, trends: Trends) -> Bool {
  every topic in @topics { is_deserved(topic, @pins, trends) }
}

spec fn is_deserved(topic: Topic, pins: [Tag], trends: Trends) -> Bool {
  topic.is_pinned == pins.has(topic.name)
    and (topic.is_pinned or trends.strengths.has(topic.name))
    and topic.companions == (trends.companions.get(topic.name) else [])
}

// Each topic is a pin, had a place already, or is one of the tags that could win one.
pub spec fn are_fairly_won(topics: [Topic], before: [Topic], challengers: [Riser]) -> Bool {
  every topic in topics {
    topic.is_pinned
      or (any held in before { held.name == topic.name })
      or any riser in challengers { riser.tag == topic.name }
  }
}

pub spec fn Subscription.allows(self, request: Request) -> Bool {
  match request {
    :subscribe(area, places) => area == @area and places >= @pins.size
    :pin(tag) => area_of(tag) == @area and (@pins.has(tag) or @pins.size < @places)
    :unpin(tag) => @pins.has(tag)
    :mute(tag) => area_of(tag) == @area and (@mutes.has(tag) or @mutes.size < 100)
    :unmute(tag) => @mutes.has(tag)
  }
}

pub spec fn was_applied(before: Subscription, after: Subscription, request: Request) -> Bool {
  after.area == before.area
    and after.places == (if request is :subscribe(_, places) { places } else { before.places })
    and every tag: Tag {
      after.pins.has(tag) == match request {
        :subscribe(_, _) | :mute(_) | :unmute(_) => before.pins.has(tag)
        :pin(pinned) => before.pins.has(tag) or tag == pinned
        :unpin(unpinned) => before.pins.has(tag) and tag != unpinned
      }
        and after.mutes.has(tag) == match request {
          :subscribe(_, _) | :pin(_) | :unpin(_) => before.mutes.has(tag)
          :mute(muted) => before.mutes.has(tag) or tag == muted
          :unmute(unmuted) => before.mutes.has(tag) and tag != unmuted
        }
    }
}

pub spec fn has_same_wishes(before: Subscription, after: Subscription) -> Bool {
  after.area == before.area
    and after.places == before.places
    and after.pins == before.pins
    and identical(after.mutes, before.mutes)
}

pub fn Subscription.new(area: Str, places: Places) -> Subscription { Subscription { area, places } }

pub fn Subscription.apply(edit self, request: Request, trends: Trends) {
  // Nothing but its own unpin removes a pin.
  claim every pin in old @pins { @pins.has(pin) or request == :unpin(pin) }
  claim if fails { identical(self, old self) }
  claim if request is :mute(tag) and (old @mutes).has(tag) { identical(self, old self) }
  claim succeeds == (old self).allows(request)
  claim if succeeds { was_applied(old self, self, request) }
  claim if (old self).agrees_with(trends) { @agrees_with(trends) }
  claim are_fairly_won(@topics, old @topics, trends.challengers(@area))

  match request {
    :subscribe(area, places) => {
      if area != @area { fail Refusal.wrong_area }
      if places < @pins.size { fail Refusal.too_many_pins }
      @places = places
    }
    :pin(tag) => {
      if area_of(tag) != @area { fail Refusal.wrong_area }
      if @pins.has(tag) { return }
      if @pins.size == @places { fail Refusal.too_many_pins }
      @pins.push(tag)
    }
    :unpin(tag) => {
      if not @pins.has(tag) { fail Refusal.not_pinned }
      @pins.retain(pin => pin != tag)
    }
    :mute(tag) => {
      if area_of(tag) != @area { fail Refusal.wrong_area }
      if @mutes.has(tag) { return }
      if @mutes.size == max_mutes { fail Refusal.too_many_mutes }
      @mutes.add(tag)
    }
    :unmute(tag) => {
      if not @mutes.has(tag) { fail Refusal.not_muted }
      @mutes.swap_remove(tag)
    }
  }

  @topics = choose_topics(@area, @places, @pins, @mutes, @topics, trends)
}

pub fn Subscription.review(edit self, trends: Trends) {
  claim has_same_wishes(old self, self)
  claim @agrees_with(trends) and are_fairly_won(@topics, old @topics, trends.challengers(@area))

  @topics = choose_topics(@area, @places, @pins, @mutes, @topics, trends)
}

// The topics that a review with these trends would attach or update.
pub fn Subscription.new_topics(self, trends: Trends) -> List<Topic> {
  var topics = choose_topics(@area, @places, @pins, @mutes, @topics, trends)
  topics.retain(topic => not @topics.has(topic))
  topics
}

// Gives each pin a place, even if it's muted, and the rest to the strongest risers that aren't.
fn choose_topics(
  area: Str,
  places: Places,
  pins: [Tag],
  mutes: Set<Tag>,
  current: [Topic],
  trends: Trends,
) -> List<Topic> {
  require pins.size <= places
  proved require are_in_area(current, area) and every pin in pins { area_of(pin) == area }
  proved require pins.all_distinct(pin => pin)
  claim pins.size <= result.size <= places
  claim every at, pin in pins { result[at].name == pin and result[at].is_pinned }
  claim every topic in result { is_deserved(topic, pins, trends) }
  claim are_fairly_won(result, current, trends.challengers(area))
  claim are_in_area(result, area) and have_own_names(result)
  claim every topic in result { topic.is_pinned or is_free_of(topic, mutes) }

  // Mutes leave no place empty that a riser which isn't muted could have.
  claim result.size == places or every riser in trends.challengers(area) {
    covers(result, riser.tag) or trends.is_muted(riser.tag, mutes)
  }

  pinned = pins.map(name => Topic { name, companions: trends.companions_of(name), is_pinned: true })
  held = trends.holders(current.map(topic => topic.name))
  var holders = held[..], challengers = trends.challengers(area)
  var rising = List<Topic>(), taken = tags_of(pinned)
  while pinned.size + rising.size < places {
    invariant all_in_area(holders, area) and all_have_strength(holders, trends.strengths)
    invariant all_in_area(challengers, area) and all_have_strength(challengers, trends.strengths)
    invariant are_in_area(rising, area)
    invariant every riser in holders { held.has(riser) }
    invariant every riser in challengers { trends.challengers(area).has(riser) }
    invariant are_fairly_won(rising, current, trends.challengers(area))
    invariant every tag: Tag {
      taken.has(tag) == (covers(pinned, tag) or covers(rising, tag))
    }

    invariant every riser in trends.challengers(area) {
      challengers.has(riser) or taken.has(riser.tag) or trends.is_muted(riser.tag, mutes)
    }

    // Mutes can rule out over a thousand risers, so each is only passed over once.
    holders = from_first_eligible(holders, taken, mutes, trends)
    challengers = from_first_eligible(challengers, taken, mutes, trends)
    name = stronger(holders.first(), challengers.first()) else break
    topic = Topic { name, companions: trends.companions_of(name), is_pinned: false }
    taken.extend(topic.tags())
    rising.push(topic)
  }

  pinned + rising
}

// Skips to the first riser that isn't muted, or part of a topic that already has a place.
fn from_first_eligible(
  risers: [Riser],
  taken: Set<Tag>,
  mutes: Set<Tag>,
  trends: Trends,
) -> [Riser] {
  from risers
  claim every riser in result { risers.has(riser) }
  claim every riser in risers {
    result.has(riser) or taken.has(riser.tag) or trends.is_muted(riser.tag, mutes)
  }

  claim if result.first() is some(first) {
    not taken.has(first.tag) and not trends.is_muted(first.tag, mutes)
  }

  at = risers.find_where(
    riser => not taken.has(riser.tag) and not trends.is_muted(riser.tag, mutes)
  )
  risers[(at else risers.size)..]
}

pub type Reason = faded | displaced | muted | merged
pub type Change = attached(Topic) | updated(Topic) | detached(name: Tag, reason: Reason)

pub spec fn Change.subject(self) -> Tag {
  match self {
    :attached(topic) | :updated(topic) => topic.name
    :detached(name, _) => name
  }
}

// What the change says its subject now is.
pub spec fn Change.outcome(self) -> Topic? {
  match self {
    :attached(topic) | :updated(topic) => topic
    :detached(_, _) => none
  }
}

pub spec fn mentions(changes: [Change], name: Str) -> Bool {
  any change in changes { change.subject() == name }
}

// Detachments come first, so a client that applies these in order never exceeds its places.
pub fn Subscription.changes_since(self, before: [Topic], trends: Trends) -> List<Change> {
  proved require have_own_names(before)

  // Every change is true, and none is left out.
  claim every change in result { change.outcome() == topic_named(@topics, change.subject()) }
  claim every name: Tag {
    topic_named(before, name) == topic_named(@topics, name) or mentions(result, name)
  }

  var changes = List<Change>()
  for at, topic in before {
    invariant every done in before[..at] {
      topic_named(@topics, done.name) is not none or mentions(changes, done.name)
    }

    if @topics.any(kept => kept.name == topic.name) { continue }
    changes.push(:detached(topic.name, @reason_for_losing(topic.name, trends)))
  }

  for at, topic in @topics {
    invariant every done in before {
      topic_named(@topics, done.name) is not none or mentions(changes, done.name)
    }

    invariant every done in @topics[..at] {
      topic_named(before, done.name) == done or mentions(changes, done.name)
    }

    if before.has(topic) { continue }
    is_new = not before.any(earlier => earlier.name == topic.name)
    changes.push(if is_new { :attached(topic) } else { :updated(topic) })
  }

  changes
}

fn Subscription.reason_for_losing(self, name: Str, trends: Trends) -> Reason {
  if @topics.any(topic => topic.companions.has(name)) { return :merged }
  if trends.is_muted(name, @mutes) { return :muted }
  if trends.strengths.has(name) { :displaced } else { :faded }
}
