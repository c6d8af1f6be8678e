// The state that all connections share. It reads no clock and touches no socket.
import ./activity { Activity, Counters, Counts }
import ./followers { Followers }
import ./lead_ins { LeadIns }
import ./outbox { Batch }
import ./posts { Content, Post, Tag }
import ./subscriber { ClientId, Subscriber }
import ./subscription { Refusal, Request }
import ./trends { Trends }

pub shared port Hub = Broker {
  connect,
  disconnect,
  publish,
  counts,
  request,
  tick,
  has_output,
  take_output,
}

type Subscribers = Map<ClientId, Subscriber>

pub type Broker {
  pub readonly activity: Activity,
  trends: Trends,  // as of the last tick
  lead_ins: LeadIns,
  subscribers: Subscribers = Map(),
  followers: Followers = Followers(),
  post_count: Size = 0,
  client_count: Size = 0,
}
  // The memory for counting depends on `--counters` alone.
  claim @activity.counters_in_use() <= 80 * @activity.counters
  claim @lead_ins.by_tag.size <= 6 * @activity.counters
  claim every method { @activity.counters == old @activity.counters }

  claim is_index_of(@followers, @subscribers)

spec fn is_index_of(followers: Followers, subscribers: Subscribers) -> Bool {
  (every id, subscriber in subscribers { subscriber.id == id }) and every tag: Tag, id: ClientId {
    followers.has(tag, id) == (subscribers.get(id) is some(subscriber) and subscriber.follows(tag))
  }
}

pub fn Broker.new(counters: Counters) -> Broker {
  claim result.activity.counters == counters

  activity = Activity(counters)
  Broker { trends: Trends.of(activity), activity, lead_ins: LeadIns() }
}

pub fn Broker.connect(edit self) -> ClientId {
  @client_count += 1
  @client_count
}

pub fn Broker.disconnect(edit self, id: ClientId) {
  subscriber = @subscribers.swap_remove(id) else return
  @followers.remove(id, subscriber.subscription.topics)
}

// Returns the post's id. Ids count up from 1.
pub fn Broker.publish(edit self, take content: Content) -> Size {
  @activity.record(content)
  @post_count += 1
  post = Frozen.of(Post { id: @post_count, content })
  @lead_ins.remember(post, @activity)
  forward(edit @subscribers, @followers, post)
  post.id
}

fn forward(edit subscribers: Subscribers, followers: Followers, post: Frozen<Post>) {
  proved require is_index_of(followers, subscribers)
  claim is_index_of(followers, subscribers)

  for tag in post.content.tags {
    invariant is_index_of(followers, subscribers)

    ids = followers.by_tag.get(tag) else continue
    for id in ids {
      invariant is_index_of(followers, subscribers)

      prove followers.has(tag, id)
      subscribers[id].forward(post)
    }
  }
}

pub fn Broker.counts(self, tag: Str) -> Counts { @activity.counts(tag) }

pub fn Broker.request(edit self, id: ClientId, request: Request) fails Refusal {
  if not @subscribers.has(id) {
    :subscribe(area, places) = request else fail Refusal.not_subscribed
    @subscribers[id] = Subscriber(id, area, places)
  }

  @subscribers[id].apply(request, @trends, @lead_ins, edit @followers)
}

pub fn Broker.tick(edit self) {
  @activity.tick()
  @lead_ins.forget_quiet_tags(@activity)
  @trends = Trends.of(@activity)
  for id in @subscribers.keys() {
    invariant is_index_of(@followers, @subscribers)
    invariant every other: ClientId { @subscribers.has(other) == (old @subscribers).has(other) }

    @subscribers[id].review(@trends, @lead_ins, edit @followers)
  }
}

pub fn Broker.has_output(self, id: ClientId) -> Bool {
  @subscribers.get(id) is some(subscriber) and not subscriber.outbox.waiting.is_empty()
}

pub fn Broker.take_output(edit self, id: ClientId) -> Batch {
  edit subscriber = @subscribers.get(id) else return Batch {}
  subscriber.take_output()
}
