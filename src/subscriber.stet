// One subscriber: what it follows, and what it has yet to be told.
import tasks
import ./followers { Followers }
import ./journal { CatchUp, is_seamless }
import ./lead_ins { LeadIns }
import ./outbox {
  Batch, Message, Outbox, QueueLimit, is_farewell, keeps_history, notice, was_offered,
  was_only_notified,
}
import ./posts { Area, Post, Tag }
import ./refusal { Refusal }
import ./subscription {
  Places, Request, Subscription, Topic, are_fairly_won, covers, has_same_wishes, have_own_names,
  mentions, topic_named, was_applied,
}
import ./trends { Trends }

const output_added = tasks.Notify.new()

pub type ClientId = Size

// What a subscription is called, if it's to outlast its connection.
pub type Name = Text

pub type Subscriber {
  pub readonly id: ClientId,
  pub readonly name: Name?,
  pub readonly subscription: Subscription,
  pub readonly outbox: Outbox,
}
  claim every method { @id == old @id and @outbox.limit == old @outbox.limit }
  claim every method except [forget_name] { @name == old @name }
  claim (@name is none) == (@outbox.journal is none)

  // The notices tell it just what it follows, unless it has no name and is being dropped.
  claim is_told(@outbox, @subscription.topics)

spec fn is_told(outbox: Outbox, topics: [Topic]) -> Bool {
  outbox.is_shut() or every name: Tag { outbox.announced(name) == topic_named(topics, name) }
}

pub spec fn Subscriber.follows(self, tag: Str) -> Bool { covers(@subscription.topics, tag) }

pub spec fn is_indexed(followers: Followers, id: ClientId, topics: [Topic]) -> Bool {
  every tag: Tag { followers.has(tag, id) == covers(topics, tag) }
}

// The index has these topics for this subscriber, and is as it was for the others.
pub spec fn was_reindexed(
  before: Followers,
  after: Followers,
  id: ClientId,
  topics: [Topic],
) -> Bool {
  is_indexed(after, id, topics) and every tag: Tag, other: ClientId {
    other == id or after.has(tag, other) == before.has(tag, other)
  }
}

// No post with a higher id has been offered to it.
pub spec fn Subscriber.has_none_after(self, id: Int) -> Bool { @outbox.sent.newest <= id }

pub spec fn Subscriber.has_had(self, id: Size) -> Bool {
  @outbox.is_shut() or not @outbox.sent.is_unsent(id)
}

pub spec fn has_received(before: Subscriber, after: Subscriber, post: Frozen<Post>) -> Bool {
  opaque

  claim if result { after.has_had(post.id) and after.has_none_after(post.id) }

  after.subscription == before.subscription
    and after.name == before.name
    and was_offered(before.outbox, after.outbox, :live(post))
    and after.has_none_after(post.id)
    and after.has_had(post.id)
}

// Its topics were fairly won. It was only sent notices and lead-ins, and none newer than these.
pub spec fn was_reseated(
  before: Subscriber,
  after: Subscriber,
  trends: Trends,
  lead_ins: LeadIns,
) -> Bool {
  are_fairly_won(
    after.subscription.topics,
    before.subscription.topics,
    trends.challengers(after.subscription.area),
  )
    and was_only_notified(before.outbox, after.outbox)
    and every last: Size {
      if before.has_none_after(last) and lead_ins.has_none_after(last) {
        after.has_none_after(last)
      }
    }
}

pub spec fn was_reviewed(before: Subscriber, after: Subscriber) -> Bool {
  has_same_wishes(before.subscription, after.subscription)
    and after.name == before.name
    and was_only_notified(before.outbox, after.outbox)
}

// It follows the same topics, and has the same name and journal.
pub spec fn carries_on(before: Subscriber, after: Subscriber) -> Bool {
  after.subscription == before.subscription
    and after.name == before.name
    and keeps_history(before.outbox, after.outbox)
}

pub fn Subscriber.new(
  id: ClientId,
  area: Area,
  places: Places,
  queue: QueueLimit,
  name: Name? = none,
) -> Subscriber {
  Subscriber {
    id,
    name,
    subscription: Subscription(area, places),
    outbox: Outbox(queue, has_journal: name is not none),
  }
}

pub fn Subscriber.apply(
  edit self,
  request: Request,
  trends: Trends,
  lead_ins: LeadIns,
  edit followers: Followers,
) fails Refusal {
  proved require is_indexed(followers, @id, @subscription.topics)
  claim was_reindexed(old followers, followers, @id, @subscription.topics)
  claim was_reseated(old self, self, trends, lead_ins)
  claim succeeds == (old @subscription).allows(request)
  claim if fails {
    identical(self, old self) and identical(followers, old followers)
  }

  claim if succeeds { was_applied(old @subscription, @subscription, request) }
  claim if (old @subscription).agrees_with(trends) { @subscription.agrees_with(trends) }

  before = copy @subscription.topics
  @subscription.apply(request, trends)
  switch_topics(@id, edit @outbox, @subscription, before, trends, lead_ins, edit followers)
}

pub fn Subscriber.review(edit self, trends: Trends, lead_ins: LeadIns, edit followers: Followers) {
  proved require is_indexed(followers, @id, @subscription.topics)
  claim was_reindexed(old followers, followers, @id, @subscription.topics)
  claim was_reseated(old self, self, trends, lead_ins)
  claim was_reviewed(old self, self) and @subscription.agrees_with(trends)

  before = copy @subscription.topics
  @subscription.review(trends)
  switch_topics(@id, edit @outbox, @subscription, before, trends, lead_ins, edit followers)
}

// Brings the outbox and the index up to date with a subscription whose topics were `before`. It
// isn't a method, since a Subscriber's claims don't hold until it's done.
fn switch_topics(
  id: ClientId,
  edit outbox: Outbox,
  subscription: Subscription,
  before: [Topic],
  trends: Trends,
  lead_ins: LeadIns,
  edit followers: Followers,
) {
  proved require is_told(outbox, before) and have_own_names(before)
  proved require is_indexed(followers, id, before)
  claim was_reindexed(old followers, followers, id, subscription.topics)
  claim is_told(outbox, subscription.topics) and was_only_notified(old outbox, outbox)
  claim every last: Size {
    if old outbox.sent.newest <= last and lead_ins.has_none_after(last) {
      outbox.sent.newest <= last
    }
  }

  if subscription.topics == before { return }

  changes = subscription.changes_since(before, trends)
  for at, change in changes {
    invariant outbox.is_shut() or every name: Tag {
      outbox.announced(name)
        == if mentions(changes[..at], name) {
          topic_named(subscription.topics, name)
        } else {
          topic_named(before, name)
        }
    }

    send(id, edit outbox, notice(change))
    if change is :attached(topic) { lead_in(id, edit outbox, lead_ins.posts(topic.name)) }
  }

  followers.replace(id, before, subscription.topics)
}

fn lead_in(id: ClientId, edit outbox: Outbox, posts: [Frozen<Post>]) {
  claim was_only_notified(old outbox, outbox)
  claim outbox.is_shut()
    or every name: Tag { outbox.announced(name) == (old outbox).announced(name) }
  claim every last: Size {
    if old outbox.sent.newest <= last and (every post in posts { post.id <= last }) {
      outbox.sent.newest <= last
    }
  }

  for post in posts { send(id, edit outbox, :lead_in(post)) }
}

pub fn Subscriber.forward(edit self, post: Frozen<Post>) {
  claim @subscription == old @subscription
  claim if (old self).has_none_after(post.id - 1) { has_received(old self, self, post) }
  claim if (old self).has_had(post.id) { identical(self, old self) }

  send(@id, edit @outbox, :live(post))
}

pub fn Subscriber.take_output(edit self) -> Batch {
  claim carries_on(old self, self)
  claim result.messages == old @outbox.waiting and result.goodbye == (old @outbox).goodbye()
  claim @outbox.waiting == [] and @outbox.taken == old @outbox.taken + result.messages
  claim @outbox.link == old @outbox.link

  @outbox.take_batch()
}

pub fn Subscriber.disconnect(edit self) {
  claim carries_on(old self, self) and @outbox.link == :disconnected and @outbox.waiting == []

  @outbox.disconnect()
}

// Returns what's left for the connection that had it, if that's still there.
pub fn Subscriber.release(edit self) -> Batch? {
  proved require @name is not none
  claim carries_on(old self, self) and @outbox.link == :open and @outbox.waiting == []
  claim is_farewell(old @outbox, result)

  @outbox.reopen()
}

pub spec fn Subscriber.is_caught_up_by(self, last_id: Int?, catch_up: CatchUp) -> Bool {
  @outbox.journal is some(kept)
    and kept.calls_for(last_id, catch_up)
    and is_seamless(@outbox.pushed, last_id, catch_up)
}

pub fn Subscriber.catch_up(self, last_id: Int?) -> CatchUp {
  proved require @name is not none
  claim @is_caught_up_by(last_id, result)

  kept = @outbox.journal else never
  catch_up = kept.catch_up(last_id)
  proof journal.loses_nothing_unsaid(kept, last_id, catch_up)
  catch_up
}

pub fn Subscriber.with_id(take self, id: ClientId) -> Subscriber { Subscriber { ..self, id } }

pub fn Subscriber.forget_name(edit self) {
  @name = none
  @outbox.drop_journal()
}

// This is woken whenever the subscriber's outbox stops being empty, or becomes worth writing.
pub fn output_signal(id: ClientId) -> tasks.Notify { output_added.derive(id) }

fn send(id: ClientId, edit outbox: Outbox, take message: Message) {
  was_empty = outbox.link == :open and outbox.waiting.is_empty()
  was_worth_writing = outbox.is_worth_writing()
  outbox.push(message)
  if was_empty or outbox.is_worth_writing() != was_worth_writing { output_signal(id).wake_all() }
}
