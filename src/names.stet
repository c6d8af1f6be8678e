// Named subscriptions, which outlast their connections.
part of broker

// How many named subscriptions may exist.
pub type NameLimit = Int where 1 <= it <= 10_000

// How long one may be away at a stretch.
pub type Keep = Duration where 1s <= it <= 168h, "has to be from 1s to 168h"

data Holder {
  id: ClientId,
  away_since: MonotonicTime? = none,  // when `expire` first found it away
}

spec fn are_names_of(names: Map<Name, Holder>, subscribers: Subscribers) -> Bool {
  (every name, holder in names {
    subscribers.has(holder.id) and subscribers[holder.id].name == name
  })
    and every id, subscriber in subscribers {
      if subscriber.name is some(name) { names.has(name) and names[name].id == id }
    }
}

spec fn keeps_other_names(before: Broker, after: Broker, name: Name) -> Bool {
  every other: Name {
    other == name or after.names.get(other) == before.names.get(other)
  }
}

// The connection with this id has lost its subscription, and is told why if it's still there.
spec fn was_released(before: Broker, after: Broker, id: ClientId) -> Bool {
  before.subscribers.get(id) is some(subscriber)
    and not after.subscribers.has(id)
    and (subscriber.outbox.link == :disconnected
      or is_farewell(subscriber.outbox, after.farewells.get(id)))
}

pub fn Broker.subscribe_as(edit self, id: ClientId, area: Area, places: Places, name: Name)
    fails Refusal {
  claim changes_only(old self, self, id) and keeps_other_names(old self, self, name)
  claim attaches_only_risers(old self, self, id)
  claim if fails { identical(self, old self) }
  claim succeeds
    == (not (old @subscribers).has(id)
      and not (old @names).has(name)
      and old @names.size < @name_limit)
  claim if succeeds {
    @names.get(name) == Holder { id }
      and @subscribers.get(id) is some(after)
      and after.subscription.area == area
      and after.subscription.places == places
      and after.subscription.pins == []
      and after.subscription.mutes.is_empty()
      and after.outbox.taken == []
      and live_count(after.outbox.pushed) == 0
  }

  if @subscribers.has(id) { fail Refusal.already_subscribed }
  if @names.has(name) { fail Refusal.name_taken }
  if @names.size >= @name_limit { fail Refusal.too_many_names }

  @names[name] = Holder { id }
  @subscribers[id] = Subscriber(id, area, places, @queue, name)
  @subscribers[id].review(@trends, @lead_ins, edit @followers)
}

// Moves the subscription to this connection's id, so the one that had it can't reach it again. The
// catch-up is frozen for the same reason as the result of `take_output`.
pub fn Broker.resume(edit self, id: ClientId, name: Name, last_id: Int?) -> Frozen<CatchUp>
    fails Refusal {
  claim keeps_counts(old self, self) and keeps_other_names(old self, self, name)
  claim if fails { identical(self, old self) }
  claim succeeds == (not (old @subscribers).has(id) and (old @names).has(name))
  claim if succeeds {
    earlier = (old @names)[name].id
    before = (old @subscribers)[earlier]
    before.is_caught_up_by(last_id, result.value)
      and was_released(old self, self, earlier)
      and @names.get(name) == Holder { id }
      and @subscribers.get(id) is some(after)
      and carries_on(before, after)
      and after.outbox.link == :open
      and after.outbox.waiting == []
      and every other: ClientId {
        other == id or other == earlier or is_untouched(old self, self, other)
      }
  }

  if @subscribers.has(id) { fail Refusal.already_subscribed }
  if not @names.has(name) { fail Refusal.no_such_name }

  resumed = @remove_named(name).with_id(id)
  catch_up = resumed.catch_up(last_id)
  @names[name] = Holder { id }
  @followers.add(id, resumed.subscription.topics)
  @subscribers[id] = resumed
  Frozen.of(catch_up)
}

spec fn Broker.is_away(self, holder: Holder) -> Bool {
  @subscribers.get(holder.id) is some(subscriber) and subscriber.outbox.link != :open
}

// It ended if it was first found away `keep` ago or more, and is otherwise just as it was.
spec fn was_aged(before: Broker, after: Broker, name: Name, now: MonotonicTime) -> Bool {
  holder = before.names.get(name) else return not after.names.has(name)
  if not before.is_away(holder) {
    after.names.get(name) == holder and is_untouched(before, after, holder.id)
  } else if holder.away_since is some(since) and now - since >= before.keep {
    not after.names.has(name) and was_released(before, after, holder.id)
  } else {
    after.names.get(name) == Holder { id: holder.id, away_since: holder.away_since else now }
      and is_untouched(before, after, holder.id)
  }
}

spec fn keeps_unnamed(before: Broker, after: Broker) -> Bool {
  every id: ClientId {
    before.subscribers.get(id)?.name is not none or is_untouched(before, after, id)
  }
}

// Time away counts from the first call that finds it so. A late call can therefore end a
// subscription late, but never too soon.
pub fn Broker.expire(edit self, now: MonotonicTime) {
  claim keeps_counts(old self, self) and keeps_unnamed(old self, self)
  claim every name: Name { was_aged(old self, self, name, now) }

  names = @names.keys()
  for at, name in names {
    invariant keeps_counts(old self, self) and keeps_unnamed(old self, self)
    invariant every other: Name {
      if names[..at].has(other) {
        was_aged(old self, self, other, now)
      } else {
        @names.get(other) == (old @names).get(other)
          and if (old @names).get(other) is some(holder) { is_untouched(old self, self, holder.id) }
      }
    }

    prove (old @names).has(name) and not names[..at].has(name)
    edit holder = @names[name]
    if @subscribers[holder.id].outbox.link == :open { continue }
    since = holder.away_since else now
    holder.away_since = since
    if now - since >= @keep { _ = @remove_named(name) }
  }
}

// Takes the subscription out of the broker, and away from any connection that has it.
fn Broker.remove_named(edit self, name: Name) -> Subscriber {
  proved require @names.has(name)
  spec earlier = (old @names)[name].id
  claim changes_only(old self, self, earlier) and was_released(old self, self, earlier)
  claim keeps_other_names(old self, self, name)
    and not @names.has(name)
    and @names.size < old @names.size
  claim carries_on((old @subscribers)[earlier], result) and result.outbox.limit == @queue
  claim result.outbox.link == :open and result.outbox.waiting == []

  id = @names.swap_remove(name)?.id else never
  var removed = @subscribers.swap_remove(id) else never
  @followers.remove(id, removed.subscription.topics)
  if removed.release() is some(farewell) {
    @farewells[id] = farewell
    subscriber.output_signal(id).wake_all()
  }

  removed
}

pub fn Broker.forget(edit self, id: ClientId) fails Refusal {
  claim changes_only(old self, self, id)
  claim if fails { identical(self, old self) }
  claim if (old @subscribers).get(id) is some(before) and before.name is some(name) {
    succeeds
      and not @names.has(name)
      and keeps_other_names(old self, self, name)
      and @subscribers.get(id) is some(after)
      and after.name is none
      and after.subscription == before.subscription
      and after.outbox.link == before.outbox.link
      and after.outbox.waiting == before.outbox.waiting
      and after.outbox.taken == before.outbox.taken
  } else {
    fails
  }

  name = @subscribers.get(id)?.name else fail Refusal.not_named
  @names.swap_remove(name)
  @subscribers[id].forget_name()
}
