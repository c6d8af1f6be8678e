// The state that all connections share. It reads no clock and touches no socket.
import tasks
import ./activity { Activity, Counters, Counts }
import ./lead_ins { LeadIns }
import ./outbox { Batch, Message, Outbox }
import ./posts { Content, Post, Tag }
import ./subscription { Refusal, Request, Subscription, Topic, tags_of }
import ./trends { Trends }

const output_added = tasks.Notify.new()

pub shared port Hub = Broker {
  connect,
  disconnect,
  publish,
  counts,
  request,
  tick,
  has_output,
  take_output,
}

pub type ClientId = Size

type Subscriber { id: ClientId, subscription: Subscription, outbox: Outbox = Outbox() }

pub type Broker {
  pub readonly activity: Activity,
  trends: Trends,  // as of the last tick
  lead_ins: LeadIns,
  subscribers: Map<ClientId, Subscriber> = Map(),
  followers: Map<Tag, Set<ClientId>> = Map(),  // an index of the subscribers' topics
  post_count: Size = 0,
  client_count: Size = 0,
}
  // The memory for counting depends on `--counters` alone.
  claim @activity.counters_in_use() <= 80 * @activity.counters
  claim @lead_ins.by_tag.size <= 6 * @activity.counters
  claim every method { @activity.counters == old @activity.counters }

pub fn Broker.new(counters: Counters) -> Broker {
  claim result.activity.counters == counters

  activity = Activity(counters)
  Broker { trends: Trends.of(activity), activity, lead_ins: LeadIns() }
}

pub fn Broker.connect(edit self) -> ClientId {
  @client_count += 1
  @client_count
}

pub fn Broker.disconnect(edit self, id: ClientId) {
  subscriber = @subscribers.swap_remove(id) else return
  @remove_follower(id, subscriber.subscription.topics)
}

// Returns the post's id. Ids count up from 1.
pub fn Broker.publish(edit self, take content: Content) -> Size {
  @activity.record(content)
  @post_count += 1
  post = Frozen.of(Post { id: @post_count, content })
  @lead_ins.remember(post, @activity)
  for tag in post.content.tags {
    ids = @followers.get(tag) else continue
    for id in ids { subscriber_at(edit @subscribers, id).send(:live(post)) }
  }

  post.id
}

pub fn Broker.counts(self, tag: Str) -> Counts { @activity.counts(tag) }

pub fn Broker.request(edit self, id: ClientId, request: Request) fails Refusal {
  if not @subscribers.has(id) {
    :subscribe(area, places) = request else fail Refusal.not_subscribed
    @subscribers[id] = Subscriber { id, subscription: Subscription(area, places) }
  }

  edit subscriber = subscriber_at(edit @subscribers, id)
  before = subscriber.subscription.topics
  subscriber.subscription.apply(request, @trends)
  @announce_changes(id, before)
}

pub fn Broker.tick(edit self) {
  @activity.tick()
  @lead_ins.forget_quiet_tags(@activity)
  @trends = Trends.of(@activity)
  for id in @subscribers.keys() {
    edit subscriber = subscriber_at(edit @subscribers, id)
    before = copy subscriber.subscription.topics
    subscriber.subscription.review(@trends)
    @announce_changes(id, before)
  }
}

// This is woken whenever `has_output(id)` becomes true.
pub fn output_signal(id: ClientId) -> tasks.Notify { output_added.derive(id) }

pub fn Broker.has_output(self, id: ClientId) -> Bool {
  @subscribers.get(id) is some(subscriber) and not subscriber.outbox.waiting.is_empty()
}

pub fn Broker.take_output(edit self, id: ClientId) -> Batch {
  edit subscriber = @subscribers.get(id) else return Batch {}
  subscriber.outbox.take_batch()
}

// Brings the subscriber and the index up to date, after its topics may have changed.
fn Broker.announce_changes(edit self, id: ClientId, before: [Topic]) {
  edit subscriber = subscriber_at(edit @subscribers, id)
  after = subscriber.subscription.topics
  if after == before { return }

  for change in subscriber.subscription.changes_since(before, @trends) {
    subscriber.send(:change(change))
    if change is :attached(topic) {
      for post in @lead_ins.posts(topic.name) { subscriber.send(:lead_in(post)) }
    }
  }

  @remove_follower(id, before)
  @add_follower(id, after)
}

fn Broker.add_follower(edit self, id: ClientId, topics: [Topic]) {
  for tag in tags_of(topics) { @followers.get_or_insert(tag, Set()).add(id) }
}

fn Broker.remove_follower(edit self, id: ClientId, topics: [Topic]) {
  for tag in tags_of(topics) {
    edit ids = @followers.get(tag) else panic("every followed tag is in the index")
    ids.swap_remove(id)
    if ids.is_empty() { @followers.swap_remove(tag) }
  }
}

fn subscriber_at(subscribers: Map<ClientId, Subscriber>, id: ClientId) -> edit Subscriber {
  subscribers.get(id) else panic("a subscriber's id isn't kept after it leaves")
}

fn Subscriber.send(edit self, take message: Message) {
  if @outbox.waiting.is_empty() { output_signal(@id).wake_all() }
  @outbox.push(message)
}
