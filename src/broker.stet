// The state that all connections share. It reads no clock and touches no socket.
part memory, names

import serving
import ./activity { Activity, Counters, Counts, Recorded, recent_periods }
import ./companions
import ./followers { Followers }
import ./journal { CatchUp }
import ./lead_ins { LeadIns }
import ./outbox {
  Batch, Outbox, QueueLimit, is_farewell, live_count, was_offered, was_only_notified,
}
import ./posts { Area, Content, Post, Tag }
import ./refusal { Refusal }
import ./subscriber { ClientId, Name, Subscriber, carries_on, has_received, was_reviewed }
import ./subscription { Places, Request, is_free_of, was_applied }
import ./timetable { Timetable }
import ./trends { Trends }

pub shared port Hub = Broker {
  connect,
  disconnect,
  reserve_room_for_post,
  publish,
  counts,
  request,
  subscribe_as,
  resume,
  forget,
  set_time,
  tick,
  expire,
  has_output,
  queued_count,
  can_wait_for_round,
  is_dropped,
  is_replaced,
  take_output,
}

type Subscribers = Map<ClientId, Subscriber>

pub type Broker {
  pub readonly timetable: Timetable,
  pub readonly activity: Activity,
  pub readonly queue: QueueLimit,
  pub readonly name_limit: NameLimit,
  pub readonly keep: Keep,
  trends: Trends,  // as of the last tick
  last_tick_period: ProofOnly<Size> = proof_only(0),
  lead_ins: LeadIns,
  subscribers: Subscribers = Map(),
  followers: Followers = Followers(),
  names: Map<Name, Holder> = Map(),
  farewells: Map<ClientId, Batch> = Map(),  // for connections whose subscriptions were taken away
  post_count: Size = 0,
  client_count: Size = 0,
  outbox_room: Size = 0,  // the bytes to keep free for the outboxes, which may be too many
}
  // The memory for counting depends on `--counters` alone.
  claim @activity.counters_in_use() <= 80 * @activity.counters
  claim @lead_ins.by_tag.size <= 6 * @activity.counters
  claim every method { @activity.counters == old @activity.counters }

  // Every subscriber may fall just as far behind as `--queue` says.
  claim every _, subscriber in @subscribers { subscriber.outbox.limit == @queue }
  claim every method { @queue == old @queue }

  // A name and its subscription lead to each other, so only one connection can have it.
  claim are_names_of(@names, @subscribers) and @names.size <= @name_limit
  claim every method { @name_limit == old @name_limit and @keep == old @keep }

  // Only `expire` counts time away, and only it or a client's command changes who has a name.
  claim every method except [subscribe_as, resume, forget, expire, remove_named] {
    identical(@names, old @names)
  }

  // Only `set_time` moves the periods on, so no tick can make them early or late.
  claim every method { @timetable == old @timetable }
  claim every method except [set_time] { @activity.twelfths == old @activity.twelfths }

  // Only a tag that's truly busier than usual can win a place. From a period's first tick to its
  // end, only such a tag or a pin holds one.
  claim @trends.has_true_risers(@activity)
  claim @last_tick_period <= @activity.tags.period
  claim if @last_tick_period == @activity.tags.period {
    every _, subscriber in @subscribers {
      every topic in subscriber.subscription.topics {
        subscriber.subscription.pins.has(topic.name)
          or @activity.is_truly_busier_than_usual(topic.name)
      }
    }
  }

  // However strongly a muted topic rises, only a pin gives it a place.
  claim every _, subscriber in @subscribers {
    every topic in subscriber.subscription.topics {
      subscriber.subscription.pins.has(topic.name)
        or is_free_of(topic, subscriber.subscription.mutes)
    }
  }

  // The trends, the subscriptions and the index stay in step.
  claim if @last_tick_period == @activity.tags.period { @trends.is_true_of(@activity) }
  claim every _, subscriber in @subscribers { subscriber.subscription.agrees_with(@trends) }
  claim is_index_of(@followers, @subscribers)

  // So a new post is never mistaken for one that was sent.
  claim have_none_after(@subscribers, @post_count) and @lead_ins.has_none_after(@post_count)

spec fn have_none_after(subscribers: Subscribers, id: Int) -> Bool {
  every _, subscriber in subscribers { subscriber.has_none_after(id) }
}

spec fn is_on_topic(subscriber: Subscriber, tags: [Tag]) -> Bool {
  any tag in tags { subscriber.follows(tag) }
}

// Each follower of the post was offered it once, and nothing else about any subscriber changed.
spec fn was_forwarded(before: Subscribers, after: Subscribers, post: Frozen<Post>) -> Bool {
  every id: ClientId {
    after.has(id) == before.has(id)
      and if before.has(id) {
        if is_on_topic(before[id], post.content.tags) {
          after[id].subscription == before[id].subscription
            and after[id].name == before[id].name
            and was_offered(before[id].outbox, after[id].outbox, :live(post))
        } else {
          identical(after[id], before[id])
        }
      }
  }
}

spec fn is_index_of(followers: Followers, subscribers: Subscribers) -> Bool {
  (every id, subscriber in subscribers { subscriber.id == id }) and every tag: Tag, id: ClientId {
    followers.has(tag, id) == (subscribers.get(id) is some(subscriber) and subscriber.follows(tag))
  }
}

spec fn keeps_counts(before: Broker, after: Broker) -> Bool {
  identical(after.activity, before.activity)
    and identical(after.trends, before.trends)
    and identical(after.lead_ins, before.lead_ins)
    and after.post_count == before.post_count
    and after.client_count == before.client_count
}

spec fn is_untouched(before: Broker, after: Broker, id: ClientId) -> Bool {
  identical(after.subscribers.get(id), before.subscribers.get(id))
    and after.farewells.get(id) == before.farewells.get(id)
}

// However late the ticks are, a command only attaches a pin or a tag that's truly busier than
// usual.
spec fn attaches_only_risers(before: Broker, after: Broker, id: ClientId) -> Bool {
  subscriber = after.subscribers.get(id) else return true
  every topic in subscriber.subscription.topics {
    topic.is_pinned
      or after.activity.is_truly_busier_than_usual(topic.name)
      or (before.subscribers.get(id) is some(earlier)
        and any held in earlier.subscription.topics { held.name == topic.name })
  }
}

// No other subscriber changed, and nor did the counts, the trends or the lead-ins.
spec fn changes_only(before: Broker, after: Broker, id: ClientId) -> Bool {
  keeps_counts(before, after)
    and every other: ClientId { other == id or is_untouched(before, after, other) }
}

pub fn Broker.new(
  timetable: Timetable,
  counters: Counters,
  queue: QueueLimit,
  name_limit: NameLimit = 100,
  keep: Keep = 72h,
) -> Broker {
  claim result.activity.counters == counters and result.activity.log == []
  claim result.subscribers.is_empty() and result.post_count == 0 and result.queue == queue
  claim result.trends.companions.is_empty() and result.timetable == timetable
  claim result.activity.twelfths == 0
  claim result.name_limit == name_limit and result.keep == keep and result.farewells.is_empty()

  Broker {
    timetable,
    activity: Activity(counters),
    queue,
    name_limit,
    keep,
    trends: Trends(),
    lead_ins: LeadIns(),
  }
}

pub fn Broker.connect(edit self) -> ClientId {
  // No id is given out twice, since no other method changes this count.
  claim result == old @client_count + 1
  claim identical(self, Broker { ..old self, client_count: result })

  @client_count += 1
  @client_count
}

// A named subscription carries on, under the id of the connection that last had it.
pub fn Broker.disconnect(edit self, id: ClientId) {
  claim changes_only(old self, self, id) and not @farewells.has(id)
  claim if (old @subscribers).get(id) is some(before) and before.name is not none {
    @subscribers.get(id) is some(after)
      and carries_on(before, after)
      and after.outbox.link == :disconnected
      and after.outbox.waiting == []
  } else {
    not @subscribers.has(id)
  }

  @farewells.swap_remove(id)
  if edit @subscribers.get(id) is some(named) and named.name is not none {
    return named.disconnect()
  }

  subscriber = @subscribers.swap_remove(id) else return
  @followers.remove(id, subscriber.subscription.topics)
}

// Returns the post's id. Ids count up from 1.
pub fn Broker.publish(edit self, take content: Content) -> Size {
  claim result == old @post_count + 1 and @post_count == result
  claim was_forwarded(old @subscribers, @subscribers, Frozen.of(Post { id: result, content }))
  claim @activity.log
    == old @activity.log + [Recorded { tags: content.tags, period: @activity.twelfths / 12 }]
  claim @activity.twelfths == old @activity.twelfths and @client_count == old @client_count
  claim identical(@trends, old @trends) and identical(@farewells, old @farewells)

  @activity.record(content)
  @post_count += 1
  post = Frozen.of(Post { id: @post_count, content })
  @lead_ins.remember(post, @activity)
  forward(edit @subscribers, @followers, post)
  post.id
}

pub fn Broker.counts(self, tag: Str) -> Counts {
  claim result.recent.low <= @activity.true_recent(tag) <= result.recent.high
  claim result.usual.low <= @activity.true_usual(tag) <= result.usual.high
  claim @activity.are_tight(result)

  @activity.counts(tag)
}

pub fn Broker.request(edit self, id: ClientId, request: Request) fails Refusal {
  claim changes_only(old self, self, id) and attaches_only_risers(old self, self, id)
  claim if fails { identical(@subscribers.get(id), (old @subscribers).get(id)) }

  // Every valid request is carried out, and a newcomer has to subscribe first.
  claim if (old @subscribers).get(id) is some(before) {
    succeeds == before.subscription.allows(request)
      and @subscribers.get(id) is some(after)
      and (fails or was_applied(before.subscription, after.subscription, request))
      and was_only_notified(before.outbox, after.outbox)
      and after.name == before.name
  } else if request is :subscribe(area, places) {
    succeeds
      and @subscribers.get(id) is some(after)
      and after.name is none
      and after.subscription.area == area
      and after.subscription.places == places
      and (every tag: Tag { not after.subscription.pins.has(tag) })
      and (every tag: Tag { not after.subscription.mutes.has(tag) })
      and after.outbox.taken == []
      and live_count(after.outbox.waiting) == 0
  } else {
    fails
  }

  if not @subscribers.has(id) {
    :subscribe(area, places) = request else fail Refusal.not_subscribed
    @subscribers[id] = Subscriber(id, area, places, @queue)
  }

  @subscribers[id].apply(request, @trends, @lead_ins, edit @followers)
}

// Moves the counts on, however many ticks were missed. Places wait for the next `tick`.
pub fn Broker.set_time(edit self, now: MonotonicTime) {
  claim @activity.twelfths == max(old @activity.twelfths, @timetable.twelfths_at(now))
  claim @activity.log == old @activity.log
  claim identical(@trends.companions, old @trends.companions)
  claim identical(self, Broker {
    ..old self,
    activity: @activity,
    lead_ins: @lead_ins,
    trends: @trends,
  })

  twelfths = @timetable.twelfths_at(now)
  if twelfths <= @activity.twelfths { return }
  period = @activity.tags.period
  @activity.advance_to(twelfths)
  if @activity.tags.period == period { return }
  @lead_ins.forget_quiet_tags(@activity)
  @trends.drop_faded_risers(@activity)
}

// Works out the risers, and fills everyone's places.
pub fn Broker.tick(edit self) {
  claim companions.are_all_true(@activity, old @trends.companions, @trends.companions)
  claim identical(@activity, old @activity) and @last_tick_period == @activity.tags.period
  claim @post_count == old @post_count and @client_count == old @client_count
  claim identical(@farewells, old @farewells)

  // A tick takes away no subscriber, pin, mute, place or queued post.
  claim every id: ClientId {
    @subscribers.has(id) == (old @subscribers).has(id)
      and if @subscribers.has(id) { was_reviewed((old @subscribers)[id], @subscribers[id]) }
  }

  @last_tick_period = proof_only(@activity.tags.period)
  @lead_ins.forget_quiet_tags(@activity)
  @trends = @trends.next(@activity)
  if not has_room_to_follow(@subscribers, @trends) { @trends.keep_only_holders() }

  ids = @subscribers.keys()
  for at, id in ids {
    invariant is_index_of(@followers, @subscribers) and have_none_after(@subscribers, @post_count)
    invariant every other: ClientId {
      @subscribers.has(other) == (old @subscribers).has(other)
        and if @subscribers.has(other) {
          if ids[..at].has(other) {
            was_reviewed((old @subscribers)[other], @subscribers[other])
              and @subscribers[other].subscription.agrees_with(@trends)
          } else {
            identical((old @subscribers)[other], @subscribers[other])
          }
        }
    }

    prove @subscribers.has(id) and not ids[..at].has(id)
    @subscribers[id].review(@trends, @lead_ins, edit @followers)
  }

  prove every id, _ in @subscribers { ids.has(id) }
  prove every _, subscriber in @subscribers { subscriber.subscription.agrees_with(@trends) }
  prove @trends.is_true_of(@activity)
  @outbox_room = room_for_outboxes(@subscribers)
}

pub fn Broker.has_output(self, id: ClientId) -> Bool {
  subscriber = @subscribers.get(id) else return @farewells.has(id)
  not subscriber.outbox.waiting.is_empty()
}

pub fn Broker.queued_count(self, id: ClientId) -> Size {
  @subscribers.get(id)?.outbox.waiting.size else 0
}

pub fn Broker.can_wait_for_round(self, id: ClientId) -> Bool {
  @subscribers.get(id) is some(subscriber) and not subscriber.outbox.is_worth_writing()
}

// It has fallen too far behind, or another connection has taken its subscription.
pub fn Broker.is_dropped(self, id: ClientId) -> Bool {
  claim if not @subscribers.has(id) and @farewells.has(id) { result }

  subscriber = @subscribers.get(id) else return @farewells.has(id)
  subscriber.outbox.link == :overflowed
}

pub fn Broker.is_replaced(self, id: ClientId) -> Bool { @farewells.get(id)?.goodbye == :replaced }

// It's frozen so that it still counts as the broker's memory. A connection that owned the messages
// would take several times as much, and be stopped for it when memory is short.
pub fn Broker.take_output(edit self, id: ClientId) -> Frozen<Batch> {
  claim changes_only(old self, self, id)

  // It hands over the whole queue, and says whether anything after that was dropped.
  claim if (old @subscribers).get(id) is some(before) {
    result.messages == before.outbox.waiting
      and result.goodbye == before.outbox.goodbye()
      and @subscribers.get(id) is some(after)
      and carries_on(before, after)
      and after.outbox.waiting == []
      and after.outbox.taken == before.outbox.taken + result.messages
      and after.outbox.link == before.outbox.link
  } else {
    result.value == ((old @farewells).get(id) else Batch {}) and not @subscribers.has(id)
  }

  if edit @subscribers.get(id) is some(subscriber) { return Frozen.of(subscriber.take_output()) }
  edit farewell = @farewells.get(id) else return Frozen.of(Batch {})
  Frozen.of(Batch { messages: replace(edit farewell.messages, []), goodbye: farewell.goodbye })
}

fn forward(edit subscribers: Subscribers, followers: Followers, post: Frozen<Post>) {
  proved require is_index_of(followers, subscribers) and have_none_after(subscribers, post.id - 1)
  claim is_index_of(followers, subscribers) and have_none_after(subscribers, post.id)
  claim was_forwarded(old subscribers, subscribers, post)

  spec before = subscribers
  tags = post.content.tags
  for at, tag in tags {
    invariant is_index_of(followers, subscribers)
    invariant every id: ClientId {
      subscribers.has(id) == before.has(id)
        and if before.has(id) {
          is_at_stage(before[id], subscribers[id], post, is_on_topic(before[id], tags[..at]))
        }
    }

    ids = followers.by_tag.get(tag) else continue
    for follower in ids {
      invariant is_index_of(followers, subscribers)
      invariant every id: ClientId {
        subscribers.has(id) == before.has(id)
          and if before.has(id) {
            is_at_stage(
              before[id],
              subscribers[id],
              post,
              is_on_topic(before[id], tags[..at]) or (ids.has(id) and not _rest.has(id)),
            )
          }
      }

      prove followers.has(tag, follower)
      prove before.has(follower) and before[follower].has_none_after(post.id - 1)
      subscribers[follower].forward(post)
      prove has_received(before[follower], subscribers[follower], post)
    }
  }
}

// A post that's partway through being forwarded has either reached a subscriber or left it alone.
spec fn is_at_stage(
  before: Subscriber,
  after: Subscriber,
  post: Frozen<Post>,
  is_reached: Bool,
) -> Bool {
  if is_reached { has_received(before, after, post) } else { identical(after, before) }
}
