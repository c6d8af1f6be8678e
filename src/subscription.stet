// One subscriber's places, and the topics that hold them.
import ./posts { Area, Tag, area_of }

pub type Places = Int where 1 <= it <= 32

pub data Topic { name: Tag, is_pinned: Bool }

pub table Refusal | code: Str {
  not_subscribed  | "not-subscribed"
  wrong_area      | "wrong-area"
  too_many_pins   | "too-many-pins"
  not_pinned      | "not-pinned"
}

pub type Request = subscribe(area: Area, places: Places) | pin(Tag) | unpin(Tag)

pub type Subscription {
  pub readonly area: Area,
  pub readonly places: Places,
  pub readonly pins: List<Tag> = [],
  pub readonly topics: List<Topic> = [],
}
  claim @pins.size <= @topics.size <= @places
  claim every at, pin in @pins { @topics[at].name == pin and @topics[at].is_pinned }

pub fn Subscription.new(area: Str, places: Places) -> Subscription { Subscription { area, places } }

pub fn Subscription.apply(edit self, request: Request) {
  // Nothing but its own unpin removes a pin.
  claim every pin in old @pins { @pins.has(pin) or request == :unpin(pin) }
  claim if fails { identical(self, old self) }
  claim match request {
    :subscribe(area, places) => {
      if area == @area and places >= @pins.size { succeeds and @places == places } else { fails }
    }
    :pin(tag) => @places == old @places and (fails or @pins.has(tag))
    :unpin(tag) => @places == old @places and not @pins.has(tag)
  }

  claim if request is :pin(tag) and area_of(tag) == @area and old @pins.size < @places { succeeds }

  match request {
    :subscribe(area, places) => {
      if area != @area { fail Refusal.wrong_area }
      if places < @pins.size { fail Refusal.too_many_pins }
      @places = places
    }
    :pin(tag) => {
      if area_of(tag) != @area { fail Refusal.wrong_area }
      if @pins.has(tag) { return }
      if @pins.size == @places { fail Refusal.too_many_pins }
      @pins.push(tag)
    }
    :unpin(tag) => {
      if not @pins.has(tag) { fail Refusal.not_pinned }
      @pins.retain(pin => pin != tag)
    }
  }

  @topics = @pins.map(name => Topic { name, is_pinned: true })
}

pub type Change = attached(Topic) | detached(Tag)

// Detachments come first, so a client that applies these in order never exceeds its places.
pub fn Subscription.changes_since(self, before: [Topic]) -> List<Change> {
  var changes = List<Change>()
  for topic in before {
    if not @topics.any(kept => kept.name == topic.name) { changes.push(:detached(topic.name)) }
  }

  for topic in @topics {
    if not before.any(earlier => earlier.name == topic.name) { changes.push(:attached(topic)) }
  }

  changes
}
