// Named subscriptions, which outlast their connections.
part of broker

// How many named subscriptions may exist.
pub type NameLimit = Int where 1 <= it <= 10_000

// How long one may be away at a stretch.
pub type Keep = Duration where 1s <= it <= 168h, "has to be from 1s to 168h"

data Holder {
  id: ClientId,
  away_since: MonotonicTime? = none,  // when `expire` first found it away
}

pub fn Broker.subscribe_as(edit self, id: ClientId, area: Area, places: Places, name: Name)
    fails Refusal {
  if @subscribers.has(id) { fail Refusal.already_subscribed }
  if @names.has(name) { fail Refusal.name_taken }
  if @names.size >= @name_limit { fail Refusal.too_many_names }

  @names[name] = Holder { id }
  @subscribers[id] = Subscriber(id, area, places, @queue, name)
  @subscribers[id].review(@trends, @lead_ins, edit @followers)
}

// Moves the subscription to this connection's id, so the one that had it can't reach it again.
pub fn Broker.resume(edit self, id: ClientId, name: Name, last_id: Int?) -> CatchUp fails Refusal {
  if @subscribers.has(id) { fail Refusal.already_subscribed }
  if not @names.has(name) { fail Refusal.no_such_name }

  resumed = @remove_named(name).with_id(id)
  catch_up = resumed.outbox.journal?.catch_up(last_id) else never
  @names[name] = Holder { id }
  @followers.add(id, resumed.subscription.topics)
  @subscribers[id] = resumed
  catch_up
}

// Time away counts from the first call that finds it so. A late call can't end one too soon, as
// a count of ticks could when they catch up.
pub fn Broker.expire(edit self, now: MonotonicTime) {
  for name in @names.keys() {
    edit holder = @names[name]
    if @subscribers[holder.id].outbox.link == :open { continue }
    since = holder.away_since else now
    holder.away_since = since
    if now - since >= @keep { _ = @remove_named(name) }
  }
}

// Takes the subscription out of the broker, and away from any connection that has it.
fn Broker.remove_named(edit self, name: Name) -> Subscriber {
  id = @names.swap_remove(name)?.id else never
  var removed = @subscribers.swap_remove(id) else never
  @followers.remove(id, removed.subscription.topics)
  if removed.release() is some(farewell) {
    @farewells[id] = farewell
    subscriber.output_signal(id).wake_all()
  }

  removed
}

pub fn Broker.forget(edit self, id: ClientId) fails Refusal {
  name = @subscribers.get(id)?.name else fail Refusal.not_named
  @names.swap_remove(name)
  @subscribers[id].forget_name()
}
