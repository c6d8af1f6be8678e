// Named subscriptions, which outlast their connections.
part of broker

// How many named subscriptions may exist.
pub type NameLimit = Int where 1 <= it <= 10_000

pub fn Broker.subscribe_as(edit self, id: ClientId, area: Area, places: Places, name: Name)
    fails Refusal {
  if @subscribers.has(id) { fail Refusal.already_subscribed }
  if @names.has(name) { fail Refusal.name_taken }
  if @names.size >= @name_limit { fail Refusal.too_many_names }

  @names[name] = id
  @subscribers[id] = Subscriber(id, area, places, @queue, name)
  @subscribers[id].review(@trends, @lead_ins, edit @followers)
}

pub fn Broker.forget(edit self, id: ClientId) fails Refusal {
  name = @subscribers.get(id)?.name else fail Refusal.not_named
  @names.swap_remove(name)
  @subscribers[id].forget_name()
}
