// Named subscriptions, which outlast their connections.
part of broker

// How many named subscriptions may exist.
pub type NameLimit = Int where 1 <= it <= 10_000

pub fn Broker.subscribe_as(edit self, id: ClientId, area: Area, places: Places, name: Name)
    fails Refusal {
  if @subscribers.has(id) { fail Refusal.already_subscribed }
  if @names.has(name) { fail Refusal.name_taken }
  if @names.size >= @name_limit { fail Refusal.too_many_names }

  @names[name] = id
  @subscribers[id] = Subscriber(id, area, places, @queue, name)
  @subscribers[id].review(@trends, @lead_ins, edit @followers)
}

// Moves the subscription to this connection's id, so the one that had it can't reach it again.
pub fn Broker.resume(edit self, id: ClientId, name: Name, last_id: Int?) -> CatchUp fails Refusal {
  if @subscribers.has(id) { fail Refusal.already_subscribed }
  if not @names.has(name) { fail Refusal.no_such_name }

  resumed = @remove_named(name).with_id(id)
  catch_up = resumed.outbox.journal?.catch_up(last_id) else never
  @names[name] = id
  @followers.add(id, resumed.subscription.topics)
  @subscribers[id] = resumed
  catch_up
}

// Takes the subscription out of the broker, and away from any connection that has it.
fn Broker.remove_named(edit self, name: Name) -> Subscriber {
  id = @names.swap_remove(name) else never
  var removed = @subscribers.swap_remove(id) else never
  @followers.remove(id, removed.subscription.topics)
  if removed.release() is some(farewell) {
    @farewells[id] = farewell
    subscriber.output_signal(id).wake_all()
  }

  removed
}

pub fn Broker.forget(edit self, id: ClientId) fails Refusal {
  name = @subscribers.get(id)?.name else fail Refusal.not_named
  @names.swap_remove(name)
  @subscribers[id].forget_name()
}
